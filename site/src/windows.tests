// In each size of window, nothing that the player needs is covered or cut off. The chart's own
// gates are tested in drawing/.
import test_tabs { BoundingBox, BrowserTab, css, wait }
import ./drawing/camera { Frame }
import ./drawing/livery
import ./drawing/plates { in_pixels, plate_box }
import ./driving { make_two_pickups, pilot_page }
import ./helpers {
  FixedSeed, open_with_bests, redraw_in, shrink_window, start, start_hurried, windows,
}
import ./pixels { bright_gold, pixel }
import ./rules/harbor { Stop, Tide }
import ./rules/shift { Shift }
import ./seeds { Seeds }

with test_tabs

// Where a stop's waiting parcel and its hoop are drawn, with room for an express parcel's bolt.
fn hoop_box(stop: Stop, tide: Tide, frame: Frame) -> BoundingBox {
  (x, y) = camera.above(stop, harbor.perch(stop, tide).up)
  in_pixels(frame, (x - 1.8, y - 2.3), (x + 1.8, y + 2.0))
}

// All that a stop's pay passes over as it rises, even if it's "+250" in the largest figures.
fn pay_box(stop: Stop, tide: Tide, frame: Frame) -> BoundingBox {
  (x, y) = camera.above(stop, harbor.perch(stop, tide).up)
  in_pixels(frame, (x - 3.3, y - 5.0), (x + 3.3, y - 0.3))
}

fn frame_in(tab: BrowserTab, window_size: (Int, Int)) -> Frame {
  redraw_in(tab, window_size)
  harbor = tab.bounding_box(css("#harbor"))
  camera.frame_for(harbor.width, harbor.height)
}

// The gauges and buttons, once it's checked that each shows without scrolling, and that none covers
// another, the chart or, at any tide, a stop's name.
fn tidy_controls(tab: BrowserTab, frame: Frame, window_size: (Int, Int)) -> List<BoundingBox> {
  controls =
    tab.bounding_boxes(css(":is(button, [role=tab], .gentle-switch, .gauge):not(dialog *)"))
  for at, box in controls {
    expect box.x + box.width <= F64(window_size.0) and box.y + box.height <= F64(window_size.1)
    expect not box.overlaps(tab.bounding_box(css("#chart")))
    expect not controls[..at].any(other => other.overlaps(box))
    for tide in -200..=200 {
      expect Stop.all.filter(stop => plate_box(stop, tide, frame).overlaps(box)) == []
    }
  }

  expect not tab.overflows_horizontally(css(".booth"))
  controls
}

test "no gauge or button covers another, the chart, a parcel, a hoop, the pay or a name" {
  set_time_limit(5m)
  is_title = each(false, true)
  tab = open_with_bests(each([], [2400, 12_000, 2400, 2400, 12_000]))
  tab.set_frame_rate(10)
  if not is_title {
    tab.click("Start the shift")
    make_two_pickups(tab)
    tab.press("p")
  }

  for window_size in windows {
    frame = frame_in(tab, window_size)
    var controls = tidy_controls(tab, frame, window_size)
    expect controls.size == if is_title { 9 } else { 7 }

    // A plate really is where these tests take it to be: it's dark, against the hills or the sky.
    plate = plate_box(:clock_tower, 0, frame)
    expect pixel(tab, "#harbor", plate.x + plate.height / 2.0, plate.y + 1.5) < "50"

    // The tide's words can be a little longer than these, and "12,345" coins push the streak along.
    tide_gauge = tab.bounding_box(css(".tide"))
    controls.push(BoundingBox { ..tide_gauge, width: tide_gauge.width + 8.0 })
    if not is_title {
      takings = tab.bounding_box(css(".takings"))
      grown = BoundingBox { ..takings, width: takings.width + 50.0 }
      expect not tab.bounding_boxes(css(".clock, .top-bar button")).any(it => it.overlaps(grown))
      controls.push(grown)
    }

    for tide in -200..=200 by 20 {
      for stop in Stop.all {
        for box in [
          hoop_box(stop, tide, frame),
          pay_box(stop, tide, frame),
          plate_box(stop, tide, frame),
        ] {
          expect (window_size, stop, controls.filter(it => it.overlaps(box)))
            == (window_size, stop, [])
        }
      }
    }
  }
}

fn has_color(tab: BrowserTab, box: BoundingBox, hue: Str) -> Bool {
  for across in 0..30 {
    for down in 0..30 {
      (x, y) = (box.x + box.width * F64(across) / 30.0, box.y + box.height * F64(down) / 30.0)
      if pixel(tab, "#harbor", x, y) == hue { return true }
    }
  }

  false
}

test "during a streak, the Lighthouse's pay shows whole, and so does a parcel that waits there"
    with Seeds = FixedSeed { seed: 19 } {
  set_time_limit(10m)
  tab = start_hurried()
  var shift = Shift(:tuesday, 19, :full)
  pilot_page(tab, edit shift, 47_000, 250)
  coins = shift.till.coins
  for (time_ms, is_pay) in [(47_500, true), (149_250, false)] {
    shrink_window(tab)
    pilot_page(tab, edit shift, time_ms, 250)
    if is_pay { expect shift.till.coins == coins + 57 }
    tab.press("p")
    time_left = "{shift.till.streak_left_ms(time_ms) / 20}% 100%"
    expect tab.attribute(css(".streak"), "style")?.contains(time_left) == true
    for window_size in windows {
      frame = frame_in(tab, window_size)
      (box, hue) = if is_pay {
        (pay_box(:lighthouse, 0, frame), bright_gold)
      } else {
        (hoop_box(:lighthouse, 0, frame), livery.hue(:albatross).hex(6))
      }

      expect has_color(tab, box, hue) and tab.texts(css(".streak")) == ["×3 streak"]
      expect not tidy_controls(tab, frame, window_size).any(it => it.overlaps(box))
    }

    tab.press("p")
  }
}

test "the tea break's three buttons all show whole, and none covers another" {
  set_time_limit(2m)
  (width, height) = each(windows)
  tab = start()
  tab.resize(width, height)
  tab.click("Pause")
  wait(500ms)
  expect tab.texts(css("dialog button")) == ["Back to the title", "Start over", "Back to work"]

  (frame, buttons) = (tab.bounding_box(css("dialog")), tab.bounding_boxes(css("dialog button")))
  expect frame.y >= 0.0 and frame.y + frame.height <= F64(height)
  for at, box in buttons {
    expect frame.x <= box.x and box.x + box.width <= frame.x + frame.width
    expect frame.y <= box.y and box.y + box.height <= frame.y + frame.height
    expect not buttons[..at].any(other => other.overlaps(box))
  }
}
