import test_tabs { css, open_blank_tab }
import ./helpers { start }

with test_tabs

test "on a phone, the harbor, the chart and the motor all fit, and a finger on any of them drives" {
  (width, height) = each((360, 640), (740, 360))
  tab = open_blank_tab()
  tab.add_touch_screen()
  tab.resize(width, height)
  tab.visit("/")
  tab.tap("Start the shift")
  expect not tab.overflows_horizontally(css("html"))
  for part in ["#harbor", "#chart", ".motor button"] {
    box = tab.bounding_box(css(part))
    expect box.height >= 50.0 and box.y + box.height <= F64(height)
    tab.finger_down(css(part), 150.0, 30.0)
    expect tab.attribute(css(".motor button"), "aria-pressed") == "true"
    tab.finger_up()
    expect tab.attribute(css(".motor button"), "aria-pressed") == "false"
  }
}

test "no run of keys and clicks breaks the page" {
  set_time_limit(5m)
  expect start().run_random_steps(40) succeeds
}
