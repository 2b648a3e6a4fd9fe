// How the page tests read the two canvases. The colors and the measures are written out here, and
// not taken from drawing/, so that a slip there shows.
import test_tabs { BrowserTab, css }

pub const bright_white = "ffffff"
pub const bright_gold = "ffc94d"
pub const pickup_cream = "fff4dc"
pub const crate_pine = "e0b06c"
pub const chart_blue = "1d3350"
pub const dolly_teal = "5fe3cf"
pub const marigold_orange = "ffa840"

pub fn pixel(tab: BrowserTab, selector: Str, x: F64, y: F64) -> Text {
  found = tab.color_at(css(selector), x, y)
  "{found.r.hex(2)}{found.g.hex(2)}{found.b.hex(2)}"
}

// The color at a point that's so many meters to the right of the ride's foot, and so many below.
// In the usual window, a meter is 20 pixels.
pub fn harbor_color(tab: BrowserTab, x: F64, y: F64) -> Text {
  middle = tab.bounding_box(css("#harbor")).width / 2.0
  pixel(tab, "#harbor", middle + (x - 0.7) * 20.0, 400.0 + (y + 9.5) * 20.0)
}

// How many pixels from the chart's left edge it shows what's so many degrees ahead.
pub fn chart_x(tab: BrowserTab, degrees: F64) -> F64 {
  44.0 + (tab.bounding_box(css("#chart")).width - 58.0) * degrees / 360.0
}

// The chart's color at so many degrees ahead, and at a share of the speed range. `nudge` looks that
// many pixels to the right.
pub fn chart_color(tab: BrowserTab, degrees: F64, share: F64, nudge: F64 = 0.0) -> Text {
  height = tab.bounding_box(css("#chart")).height
  pixel(tab, "#chart", chart_x(tab, degrees) + nudge, height - 14.0 - (height - 28.0) * share)
}
