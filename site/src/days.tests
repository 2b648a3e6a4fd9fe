import test_tabs { BrowserTab, css, open_tab, wait }
import ./driving { earn, make_first_pickup, pilot_page }
import ./helpers { FixedSeed, chosen, open_with_bests, shrink_window, start, tile, tiles, week_key }
import ./rules/shift { Shift }
import ./seeds { Seeds }

with test_tabs, Seeds = FixedSeed { seed: 1 }

test "with nothing saved, Monday is chosen, and the later days say what opens them" {
  tab = open_tab("/")
  expect chosen(tab) == "Monday"
  expect tiles(tab) == [
    "Monday No best",
    "Tuesday No best",
    "Wednesday Earn 400 on Tue",
    "Thursday Earn 400 on Wed",
    "Friday Earn 400 on Thu",
  ]
  expect Day.all.map(day => tab.is_disabled(tile(day))) == [false, false, true, true, true]
}

test "the choice starts on the first open day that's short of 400, or else on Friday" {
  (bests, expected): (List<Int>, Text) =
    each(([400, 2400, 399], "Wednesday"), ([400, 400, 400, 400, 400], "Friday"))
  tab = open_with_bests(bests)
  expect chosen(tab) == expected
  tab.click("Start the shift")
  expect tab.texts(css(".today h2")) == [expected]
}

test "the keyboard chooses among the open days, and passes over the shut ones" {
  tab = open_with_bests([0, 400])
  while not tab.is_focused(tile(:monday)) { tab.press("shift+tab") }

  var seen = List<Text>()
  for key in ["right", "right", "right", "end"] {
    tab.press(key)
    seen.push(chosen(tab))
  }

  expect seen == ["Tuesday", "Wednesday", "Monday", "Wednesday"]
  while not tab.is_focused("Start the shift") { tab.press("tab") }

  tab.press("enter")
  expect tab.texts(css(".today h2")) == ["Wednesday"]
}

test "a finger chooses a day, which the title explains and the demonstration plays" {
  (day, words, tide) = each(
    (Day.monday, "no tide", "Tide 0.0 m, still"),
    (Day.wednesday, "express", "Tide +0.2 m, rising"),
    (Day.friday, "two-meter tide", "Tide +0.4 m, rising"),
  )
  tab = open_with_bests([0, 400, 400, 400])
  tab.set_frame_rate(5)
  tab.tap(tile(day))
  wait(3s)
  expect tab.has_text(css(".summary"), words) and tab.texts(css(".tide")) == [tide]
}

test "a chosen day can't be started once the bests that opened it have been wiped" {
  tab = open_with_bests([400, 400])
  expect chosen(tab) == "Wednesday"
  tab.store(:local, week_key, "\{}")
  tab.click("Start the shift")
  expect tab.is_visible("Start the shift") and chosen(tab) == "Monday"
}

test "starting over keeps the day, and neither that nor a reload saves an unfinished day" {
  tab = start(day: :friday)
  make_first_pickup(tab)
  tab.click("Pause")
  tab.click("Start over")
  expect tab.texts(css(".today h2")) == ["Friday"]
  make_first_pickup(tab)
  expect tab.texts(css(".coins b")) == ["2"]
  tab.reload()
  expect tiles(tab)[4] == "Friday No best"
}

// Following the board doesn't earn 900 coins on every seed.
test "going back to the title from the tea break drops a day that would have been a best"
    with Seeds = FixedSeed { seed: 24 } {
  set_time_limit(10m)
  tab = open_with_bests([0, 100])
  tab.set_frame_rate(4)
  tab.click(tile(:tuesday))
  tab.click("Start the shift")
  earn(tab, 900)
  tab.click("Pause")
  tab.click("Back to the title")
  wait(3s)
  expect tab.is_focused("Start the shift") and tab.count(css("dialog")) == 0
  expect tiles(tab)[1..3] == ["Tuesday 100", "Wednesday Earn 400 on Tue"]
  expect tab.is_disabled(tile(:wednesday))
}

fn go_back_from_tea_break(tab: BrowserTab) {
  tab.click("Pause")
  tab.click("Back to the title")
}

test "going back for the switch keeps the day, until a reload" {
  set_time_limit(2m)
  tab = open_with_bests([0, 900])
  tab.set_frame_rate(10)
  tab.click(tile(:wednesday))
  tab.click("Start the shift")
  make_first_pickup(tab)
  go_back_from_tea_break(tab)
  expect chosen(tab) == "Wednesday"
  wait(3s)
  expect tab.has_text(css(".summary"), "express")
  expect tab.texts(css(".tide")) == ["Tide +0.2 m, rising"]

  tab.click("Gentle ride")
  tab.click("Start the shift")
  expect tab.texts(css(".today .day-name > *")) == ["Wednesday", "Gentle"]
  expect tab.texts(css(".clock")) == ["3:00"] and tab.texts(css(".coins b")) == ["0"]
  go_back_from_tea_break(tab)
  tab.reload()
  expect chosen(tab) == "Monday"
}

// On this day the pilot has earned just 100 coins after 22 seconds.
test "from the results, the choice starts afresh" with Seeds = FixedSeed { seed: 22 } {
  set_time_limit(5m)
  tab = open_with_bests([0, 900])
  tab.set_frame_rate(4)
  tab.click(tile(:wednesday))
  tab.click("Start the shift")
  var shift = Shift(:wednesday, 22, :full)
  shrink_window(tab)
  pilot_page(tab, edit shift, 22_000, 250)
  wait(162s)
  tab.click("Back to the title")
  expect chosen(tab) == "Monday" and tab.is_disabled(tile(:thursday))
  expect tiles(tab)[2] == "Wednesday 100"
}

test "a day that's been shut during the tea break isn't kept" {
  tab = open_with_bests([0, 900])
  tab.click(tile(:wednesday))
  tab.click("Start the shift")
  tab.click("Pause")
  tab.store(:local, week_key, none)
  tab.click("Back to the title")
  expect chosen(tab) == "Monday" and tab.is_disabled(tile(:wednesday))
}

test "whichever day is left in its tea break, Start then starts that day" {
  set_time_limit(2m)
  tab = open_with_bests(each([], [400, 400], [0, 400, 400, 400], [400, 400, 400, 400, 400]))
  tab.resize(360, 640)
  for day in Day.all.filter(day => not tab.is_disabled(tile(day))) {
    tab.click(tile(day))
    tab.click("Start the shift")
    go_back_from_tea_break(tab)
    expect chosen(tab) == day.title
    tab.click("Start the shift")
    expect tab.texts(css(".today h2")) == [day.title]
    go_back_from_tea_break(tab)
  }
}
