import test_tabs { css, open_blank_tab, open_tab, wait }
import ./driving { drive }
import ./helpers { FixedSeed, figure, speed_percent, start }
import ./seeds { Seeds }

with test_tabs

// Both gates for the bakery take in a fifth of the speed range.
test "README.md's example makes a first pickup, however long the player takes to begin"
    with Seeds = FixedSeed { seed: 1 } {
  set_time_limit(5m)
  tab = open_tab("/")
  tab.set_frame_rate(10)
  tab.click("Start the shift")
  expect tab.texts(css(".route"))[0] == "Bakery → Dolly" and figure(tab, ".coins b") == 0
  wait(each(0s, 2s, 7s))
  drive(tab, 1s)
  for _ in 0..100 {
    if figure(tab, ".coins b") > 0 { break }
    drive(tab, 100ms, is_held: speed_percent(tab) < 20)
  }

  expect figure(tab, ".coins b") == 2
  expect tab.texts(css(".route"))[0] is "Chair 4 → Dolly" | "Chair 5 → Dolly"
}

test "on a phone, the harbor, the chart and the motor all fit, and a finger on any of them drives" {
  (width, height) = each((360, 640), (740, 360))
  tab = open_blank_tab()
  tab.add_touch_screen()
  tab.resize(width, height)
  tab.visit("/")
  tab.tap("Start the shift")
  expect not tab.overflows_horizontally(css("html"))
  for part in ["#harbor", "#chart", ".motor button"] {
    box = tab.bounding_box(css(part))
    expect box.height >= 50.0 and box.y + box.height <= F64(height)
    tab.finger_down(css(part), 150.0, 30.0)
    expect tab.attribute(css(".motor button"), "aria-pressed") == "true"
    tab.finger_up()
    expect tab.attribute(css(".motor button"), "aria-pressed") == "false"
  }
}

test "no run of keys and clicks breaks the page" {
  set_time_limit(5m)
  expect start().run_random_steps(40) succeeds
}
