import test_tabs { css, open_blank_tab, wait }
import ./helpers { harbor_color, start }

with test_tabs

const dolly_teal = "5fe3cf"
const marigold_orange = "ffa840"

test "the opening parcels sit on their senders' roofs, in their addressees' colors" {
  tab = start()
  wait(1s)
  expect harbor_color(tab, -4.75, -1.05) == dolly_teal
  expect harbor_color(tab, 9.2, -10.7) == marigold_orange
}

test "on a phone, the harbor, the chart and the motor all fit, and a finger on any of them drives" {
  (width, height) = each((360, 640), (740, 360))
  tab = open_blank_tab()
  tab.add_touch_screen()
  tab.resize(width, height)
  tab.visit("/")
  tab.tap("Start the shift")
  expect not tab.overflows_horizontally(css("html"))
  for part in ["#harbor", "#chart", ".motor button"] {
    box = tab.bounding_box(css(part))
    expect box.height >= 50.0 and box.y + box.height <= F64(height)
    tab.finger_down(css(part), 150.0, 30.0)
    expect tab.attribute(css(".motor button"), "aria-pressed") == "true"
    tab.finger_up()
    expect tab.attribute(css(".motor button"), "aria-pressed") == "false"
  }
}
