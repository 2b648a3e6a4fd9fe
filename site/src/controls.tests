import test_tabs { BrowserTab, css, open_tab }
import ./helpers { start }

with test_tabs

fn is_driving(tab: BrowserTab) -> Bool {
  tab.attribute(css(".motor button"), "aria-pressed") == "true"
}

test "a key drives the motor for as long as it's held" {
  (tab, key) = (start(), each("space", "up", "enter"))
  tab.key_down(key)
  expect is_driving(tab)
  tab.key_up(key)
  expect not is_driving(tab)
}

test "a press that slides away still lets go" {
  tab = start()
  tab.point_at(css(each("#harbor", ".motor button")), 100.0, 30.0)
  tab.pointer_down()
  tab.point_at(css(".booth"), 8.0, 300.0)
  expect is_driving(tab)
  tab.pointer_up()
  expect not is_driving(tab)
}

test "the motor runs until the last hand is off it" {
  tab = start()
  tab.key_down("space")
  tab.point_at(css("#harbor"), 300.0, 300.0)
  tab.pointer_down()
  tab.key_up("space")
  expect is_driving(tab)
  tab.pointer_up()
  expect not is_driving(tab)
}

test "Space starts the shift, and doesn't leave the motor on" {
  tab = open_tab("/")
  tab.press("space")
  expect tab.is_visible("Hold to drive") and not is_driving(tab)
}
