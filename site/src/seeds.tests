import test_tabs { css }
import ./driving { pilot_page }
import ./helpers { FixedSeed, restore_window, shrink_window, start }
import ./rules/shift { Shift }

test "the page plays just the day that the rules do, given its seed and the pilot's presses"
    with test_tabs, Seeds = FixedSeed { seed: 19 } {
  set_time_limit(2m)
  frame_ms = each(100, 250)
  tab = start(frame_rate: 1000 / frame_ms)
  var shift = Shift(:tuesday, 19, :full)
  shrink_window(tab)
  pilot_page(tab, edit shift, 20_000, frame_ms)
  restore_window(tab)
  expect tab.texts(css(".coins b")) == ["{shift.till.coins}"] and shift.delivered_count() > 2
  expect tab.texts(css(".route b"))
    == shift.post.parcels.filter(it => it.is_open()).map(it => "{it.to.title}")
  expect tab.attribute(css("#chart"), "aria-label")
    == "The ride is at {shift.motor.speed() / 10}% of its speed range"
}
