import test_tabs { BrowserTab, becomes_true, css, open_blank_tab, open_tab, wait }
import ./driving { earn }
import ./helpers {
  FixedSeed, gentle_key, open_with_bests, save_bests, save_one_day, shrink_window, start, tile,
  tiles,
}
import ./seeds { Seeds }

with test_tabs, Seeds = FixedSeed { seed: 1 }

fn percent(tab: BrowserTab) -> Int {
  label = tab.attribute(css("#chart"), "aria-label") else panic("the chart has no label")
  label.words().list()[4].strip_suffix("%")?.to_int() else panic("that isn't a speed")
}

// Five seconds are enough to reach either top.
fn top_percent(tab: BrowserTab) -> Int {
  tab.key_down("up")
  wait(5s)
  top = percent(tab)
  tab.key_up("up")
  top
}

test "the switch starts off and is remembered, and the bests and the mute setting stay as they were" {
  (tab, has_played) = (open_blank_tab(), each(false, true))
  if has_played {
    save_one_day(tab, 1500, is_muted: true)
    save_bests(tab, [700])
  }

  tab.visit("/")
  expect not tab.is_checked("Gentle ride")
  for is_on in [true, false] {
    tab.click("Gentle ride")
    tab.reload()
    expect tab.is_checked("Gentle ride") == is_on and tab.is_visible("Unmute") == has_played
    expect tab.texts(css("[role=tab] small"))[..2].join(" ")
      == if has_played { "700 1,500" } else { "No best No best" }
  }
}

test "a tab from before the gentle ride can't turn the switch off by saving" {
  tab = open_tab("/")
  tab.click("Gentle ride")
  save_one_day(tab, 0, is_muted: true)
  save_bests(tab, [700])
  tab.reload()
  expect tab.is_checked("Gentle ride")
}

test "the keyboard and a finger work the switch, and neither starts the day" {
  tab = open_tab("/")
  tab.press("shift+tab")
  tab.press("space")
  expect tab.is_checked("Gentle ride") and tab.is_focused("Gentle ride")
  tab.tap(css(".gentle-switch"))
  expect not tab.is_checked("Gentle ride") and tab.is_visible("Start the shift")
}

test "holding the motor stops at 75% on a gentle day, and at 100% on any other" {
  (is_gentle, top) = each((true, 75), (false, 100))
  expect top_percent(start(frame_rate: 4, day: :monday, is_gentle: is_gentle)) == top
}

test "the demonstration starts its day afresh when the switch is flipped, here or in another tab" {
  set_time_limit(2m)
  tab = open_tab("/")
  tab.set_frame_rate(5)
  tab.click(tile(:tuesday))
  for is_here in [true, false] {
    wait(3s)
    expect tab.texts(css(".tide")) == ["Tide +0.2 m, rising"]
    if is_here { tab.click("Gentle ride") } else { tab.store(:local, gentle_key, "false") }

    expect tab.texts(css(".tide")) == ["Tide 0.0 m, rising"] and percent(tab) == 0
    expect tab.is_checked("Gentle ride") == is_here
  }
}

test "another tab's switch leaves a day as it began, and starting over follows it" {
  set_time_limit(2m)
  (is_gentle, top, next_top) = each((true, 75, 100), (false, 100, 75))
  tab = start(frame_rate: 4, day: :wednesday, is_gentle: is_gentle)
  wait(1500ms)
  tab.store(:local, gentle_key, "{not is_gentle}")
  expect tab.texts(css(".clock")) == ["2:59"] and top_percent(tab) == top
  expect tab.is_visible("Gentle") == is_gentle
  tab.click("Pause")
  tab.click("Start over")
  expect tab.texts(css(".today h2")) == ["Wednesday"] and top_percent(tab) == next_top
  expect tab.is_visible("Gentle") != is_gentle
}

test "the switch works even if the browser can't save it" {
  tab = open_tab("/")
  tab.set_frame_rate(4)
  tab.set_storage_full(true)
  tab.click("Gentle ride")
  expect tab.is_checked("Gentle ride")
  tab.click("Start the shift")
  expect top_percent(tab) == 75
}

test "a gentle day's coins count toward its one best, and open the next day, which is gentle too" {
  set_time_limit(10m)
  tab = open_with_bests([400, 400, 300])
  tab.set_frame_rate(4)
  tab.click("Gentle ride")
  tab.click("Start the shift")
  earn(tab, 400)
  shrink_window(tab)
  expect becomes_true(184s, () => tab.is_visible(css(".results")))
  expect tab.texts(css(".results .day-name > *")) == ["Gentle", "Wednesday is over"]
  expect tab.is_visible("That's your best Wednesday yet!")

  coins = tab.texts(css(".results dd"))[0]
  tab.click("On to Thursday")
  expect tab.texts(css(".today .day-name > *")) == ["Thursday", "Gentle"] and top_percent(tab) == 75
  tab.reload()
  tab.click("Gentle ride")
  expect not tab.is_checked("Gentle ride")
  expect tiles(tab)[2..4] == ["Wednesday {coins}", "Thursday No best"]
}
