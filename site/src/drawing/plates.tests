import test_tabs { BoundingBox, BrowserTab, css, wait }
import /site/src/rules/shift { Shift }
import ../driving { make_two_pickups, pilot_page }
import ../helpers { FixedSeed, open_with_bests, shrink_window, start, start_hurried, windows }
import ../pixels { bright_gold, pixel }
import ../seeds { Seeds }
import ./camera { Frame }

// Where a plate lies in the harbor, in pixels. No test's font has letters that are this wide.
fn box_of(stop: Stop, tide: Tide, frame: Frame) -> BoundingBox {
  scale = enlargement(frame.scale)
  half = (F64(stop.title.size) * 0.21 + 0.45) * scale
  (x, y) = middle(stop, tide, half)
  in_pixels(frame, (x - half, y - half_height * scale), (x + half, y + half_height * scale))
}

fn in_pixels(frame: Frame, top_left: Point, bottom_right: Point) -> BoundingBox {
  BoundingBox {
    x: (top_left.0 - frame.left) * frame.scale,
    y: (top_left.1 - frame.top) * frame.scale,
    width: (bottom_right.0 - top_left.0) * frame.scale,
    height: (bottom_right.1 - top_left.1) * frame.scale,
  }
}

test "no hoop covers the Clock Tower's name, at any tide or size" {
  (width, height) = each((883.0, 800.0), (360.0, 320.0), (360.0, 217.0), (420.0, 360.0))
  frame = camera.frame_for(width, height)
  for tide in -200..=200 by 20 {
    for stop in Stop.all {
      (x, y) = camera.above(stop, harbor.perch(stop, tide).up)
      across = 1.6 * F64(stop.bearing).to_radians().cos().abs() + 0.18
      hoop = in_pixels(frame, (x - across, y - 1.96), (x + across, y + 1.96))
      expect not hoop.overlaps(box_of(:clock_tower, tide, frame))
    }
  }
}

test "no button or gauge covers another, the chart or a name, on the title or in play"
    with test_tabs {
  set_time_limit(5m)
  (width, height) = each((1280, 800), (390, 800), (360, 640), (740, 360))
  tab = open_with_bests(each([], [2400, 12_000, 2400, 2400, 12_000]))
  tab.set_frame_rate(10)
  tab.resize(width, height)
  for is_title in [true, false] {
    if not is_title {
      tab.click("Start the shift")
      make_two_pickups(tab)
    }

    wait(200ms)
    harbor = tab.bounding_box(css("#harbor"))
    frame = camera.frame_for(harbor.width, harbor.height)
    controls = tab.bounding_boxes(css("button, [role=tab], .gentle-switch, .gauge"))
    expect controls.size == if is_title { 9 } else { 7 }
    for at, box in controls {
      expect box.x + box.width <= F64(width) and box.y + box.height <= F64(height)
      expect not box.overlaps(tab.bounding_box(css("#chart")))
      expect not controls[..at].any(other => other.overlaps(box))
      for tide in -200..=200 by 50 {
        expect Stop.all.filter(stop => box_of(stop, tide, frame).overlaps(box)) == []
      }
    }

    // The plate really is where this test takes it to be: it's dark, against the hills or the sky.
    plate = box_of(:clock_tower, 0, frame)
    expect pixel(tab, "#harbor", plate.x + plate.height / 2.0, plate.y + 1.5) < "50"
    expect not tab.overflows_horizontally(css(".booth"))
  }
}

// Where a stop's waiting parcel and its hoop are drawn, with room for an express parcel's bolt.
fn hoop_box(stop: Stop, tide: Tide, frame: Frame) -> BoundingBox {
  (x, y) = camera.above(stop, harbor.perch(stop, tide).up)
  in_pixels(frame, (x - 1.8, y - 2.3), (x + 1.8, y + 2.0))
}

// All that a stop's pay passes over as it rises, even if it's "+250" in the largest figures.
fn pay_box(stop: Stop, tide: Tide, frame: Frame) -> BoundingBox {
  (x, y) = camera.above(stop, harbor.perch(stop, tide).up)
  in_pixels(frame, (x - 3.3, y - 5.0), (x + 3.3, y - 0.3))
}

fn frame_in(tab: BrowserTab, window_size: (Int, Int)) -> Frame {
  tab.resize(window_size.0, window_size.1, pixel_ratio: 2.0)
  wait(250ms)
  harbor = tab.bounding_box(css("#harbor"))
  camera.frame_for(harbor.width, harbor.height)
}

// The gauges and buttons, once it's checked that none covers another, the chart or a stop's name.
fn tidy_controls(tab: BrowserTab, frame: Frame, tide: Tide) -> List<BoundingBox> {
  controls = tab.bounding_boxes(css(".gauge, .top-bar button, .motor button"))
  for at, box in controls {
    expect not box.overlaps(tab.bounding_box(css("#chart")))
    expect not controls[..at].any(other => other.overlaps(box))
    expect Stop.all.filter(stop => box_of(stop, tide, frame).overlaps(box)) == []
  }

  controls
}

fn has_color(tab: BrowserTab, box: BoundingBox, hue: Str) -> Bool {
  for across in 0..30 {
    for down in 0..30 {
      (x, y) = (box.x + box.width * F64(across) / 30.0, box.y + box.height * F64(down) / 30.0)
      if pixel(tab, "#harbor", x, y) == hue { return true }
    }
  }

  false
}

test "during a streak, the Lighthouse's pay shows whole, and so does a parcel that waits there"
    with test_tabs, Seeds = FixedSeed { seed: 19 } {
  set_time_limit(10m)
  tab = start_hurried()
  var shift = Shift(:tuesday, 19)
  pilot_page(tab, edit shift, 47_000, 250)
  coins = shift.till.coins
  for (time_ms, is_pay) in [(47_500, true), (149_250, false)] {
    shrink_window(tab)
    pilot_page(tab, edit shift, time_ms, 250)
    if is_pay { expect shift.till.coins == coins + 57 }
    tab.press("p")
    time_left = "{shift.till.streak_left_ms(time_ms) / 20}% 100%"
    expect tab.attribute(css(".streak"), "style")?.contains(time_left) == true
    for window_size in windows {
      frame = frame_in(tab, window_size)
      (box, hue) = if is_pay {
        (pay_box(:lighthouse, 0, frame), bright_gold)
      } else {
        (hoop_box(:lighthouse, 0, frame), livery.hue(:albatross).hex(6))
      }

      expect has_color(tab, box, hue) and tab.texts(css(".streak")) == ["×3 streak"]
      expect not tidy_controls(tab, frame, shift.tide()).any(it => it.overlaps(box))
    }

    tab.press("p")
  }
}

test "at any tide, no gauge or button covers a waiting parcel, a hoop, the pay or a name"
    with test_tabs {
  set_time_limit(5m)
  is_title = each(false, true)
  tab = if is_title { open_with_bests([]) } else { start() }
  if not is_title {
    make_two_pickups(tab)
    tab.press("p")
  }

  for window_size in windows {
    frame = frame_in(tab, window_size)
    var controls = tidy_controls(tab, frame, 0)
    expect controls.size == if is_title { 2 } else { 7 }

    // The tide's words can be a little longer than these, and "12,345" coins push the streak along.
    tide_gauge = tab.bounding_box(css(".tide"))
    controls.push(BoundingBox { ..tide_gauge, width: tide_gauge.width + 8.0 })
    if not is_title {
      takings = tab.bounding_box(css(".takings"))
      grown = BoundingBox { ..takings, width: takings.width + 50.0 }
      expect not tab.bounding_boxes(css(".clock, .top-bar button")).any(it => it.overlaps(grown))
      controls.push(grown)
    }

    for tide in -200..=200 by 20 {
      for stop in Stop.all {
        for box in [
          hoop_box(stop, tide, frame),
          pay_box(stop, tide, frame),
          box_of(stop, tide, frame),
        ] {
          expect (window_size, stop, controls.filter(it => it.overlaps(box)))
            == (window_size, stop, [])
        }
      }
    }
  }
}
