import test_tabs { BrowserTab, css, wait }
import /site/src/rules/day { Day }
import /site/src/rules/harbor { Stop }
import ../helpers { FixedSeed, start }
import ../pixels { bright_white, chart_x, crate_pine, harbor_color, pixel }
import ../seeds { Seeds }
import ./camera

with test_tabs, Seeds = FixedSeed { seed: 1 }

// Whether the color is anywhere in a column of the chart's pixels.
fn is_in_chart_column(tab: BrowserTab, hue: Str, x: F64) -> Bool {
  height = tab.bounding_box(css("#chart")).height.to_int_clamped()
  List.filled_by(height / 2, row => F64(row * 2)).any(y => pixel(tab, "#chart", x, y) == hue)
}

// An idle ride has turned by this many degrees when the test looks, just after the third job came.
const turned = 38.732 * 16.5

test "the third job has a bolt or a crate's planks, in the harbor and on the chart, by its kind" {
  set_time_limit(5m)
  day = each(Day.tuesday, Day.wednesday, Day.thursday)
  tab = start(frame_rate: 4, day: day)
  wait(16_600ms)
  route = tab.texts(css(".route"))[2]
  sender = Stop.all.first_where(it => route.starts_with(it.title)) else panic("no sender")
  (x, y) = camera.above(sender, harbor.perch(sender, harbor.tide_at(day, 16_500)).up)
  expect (harbor_color(tab, x + 0.85, y - 1.15) == bright_white) == (day == :wednesday)
  expect (harbor_color(tab, x, y - 1.12) == crate_pine) == (day == :thursday)

  columns = List.filled_by(6, sixth => {
    chart_x(tab, (F64(sender.bearing - sixth * 60) - turned).floor_mod(360.0))
  })

  expect columns.any(column => is_in_chart_column(tab, bright_white, column)) == (day == :wednesday)
  expect columns.any(column => is_in_chart_column(tab, crate_pine, column)) == (day == :thursday)
}
