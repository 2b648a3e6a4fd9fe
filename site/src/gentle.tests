import test_tabs { BrowserTab, becomes_true, css, open_tab, wait }
import ./driving { earn }
import ./helpers {
  FixedSeed, gentle_key, open_with_bests, shrink_window, speed_percent, start, tiles,
}
import ./seeds { Seeds }

with test_tabs, Seeds = FixedSeed { seed: 1 }

// Five seconds are enough to reach either top.
fn top_percent(tab: BrowserTab) -> Int {
  tab.key_down("up")
  wait(5s)
  top = speed_percent(tab)
  tab.key_up("up")
  top
}

test "the keyboard and a finger work the switch, and neither starts the day" {
  tab = open_tab("/")
  tab.press("shift+tab")
  tab.press("space")
  expect tab.is_checked("Gentle ride") and tab.is_focused("Gentle ride")
  tab.tap(css(".gentle-switch"))
  expect not tab.is_checked("Gentle ride") and tab.is_visible("Start the shift")
}

test "holding the motor stops at 75% on a gentle day, and at 100% on any other" {
  (is_gentle, top) = each((true, 75), (false, 100))
  expect top_percent(start(frame_rate: 4, day: :monday, is_gentle: is_gentle)) == top
}

test "another tab's switch leaves a day as it began, and starting over follows it" {
  set_time_limit(2m)
  (is_gentle, top, next_top) = each((true, 75, 100), (false, 100, 75))
  tab = start(frame_rate: 4, day: :wednesday, is_gentle: is_gentle)
  wait(1500ms)
  tab.store(:local, gentle_key, "{not is_gentle}")
  expect tab.texts(css(".clock")) == ["2:59"] and top_percent(tab) == top
  expect tab.is_visible("Gentle") == is_gentle
  tab.click("Pause")
  tab.click("Start over")
  expect tab.texts(css(".today h2")) == ["Wednesday"] and top_percent(tab) == next_top
  expect tab.is_visible("Gentle") != is_gentle
}

test "the switch works even if the browser can't save it" {
  tab = open_tab("/")
  tab.set_frame_rate(4)
  tab.set_storage_full(true)
  tab.click("Gentle ride")
  expect tab.is_checked("Gentle ride")
  tab.click("Start the shift")
  expect top_percent(tab) == 75
}

test "a gentle day's coins count toward its one best, and open the next day, which is gentle too" {
  set_time_limit(10m)
  tab = open_with_bests([400, 400, 300])
  tab.set_frame_rate(4)
  tab.click("Gentle ride")
  tab.click("Start the shift")
  earn(tab, 400)
  shrink_window(tab)
  expect becomes_true(184s, () => tab.is_visible(css(".results")))
  expect tab.texts(css(".results .day-name > *")) == ["Gentle", "Wednesday is over"]
  expect tab.is_visible("That's your best Wednesday yet!")

  coins = tab.texts(css(".results dd"))[0]
  tab.click("On to Thursday")
  expect tab.texts(css(".today .day-name > *")) == ["Thursday", "Gentle"] and top_percent(tab) == 75
  tab.reload()
  tab.click("Gentle ride")
  expect not tab.is_checked("Gentle ride")
  expect tiles(tab)[2..4] == ["Wednesday {coins}", "Thursday No best"]
}
