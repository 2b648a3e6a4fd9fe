import test_tabs { BoundingBox, css, wait }
import ../helpers { open_with_bests, pixel }
import ./camera { Frame }

// Where a plate lies in the harbor, in pixels. No test's font has letters that are this wide.
fn box_of(stop: Stop, tide: Tide, frame: Frame) -> BoundingBox {
  scale = enlargement(frame.scale)
  half = (F64(stop.title.size) * 0.21 + 0.45) * scale
  (x, y) = middle(stop, tide, half)
  in_pixels(frame, (x - half, y - half_height * scale), (x + half, y + half_height * scale))
}

fn in_pixels(frame: Frame, top_left: Point, bottom_right: Point) -> BoundingBox {
  BoundingBox {
    x: (top_left.0 - frame.left) * frame.scale,
    y: (top_left.1 - frame.top) * frame.scale,
    width: (bottom_right.0 - top_left.0) * frame.scale,
    height: (bottom_right.1 - top_left.1) * frame.scale,
  }
}

test "no hoop covers the Clock Tower's name, at any tide or size" {
  (width, height) = each((883.0, 800.0), (360.0, 320.0), (360.0, 217.0), (420.0, 360.0))
  frame = camera.frame_for(width, height)
  for tide in -200..=200 by 20 {
    for stop in Stop.all {
      (x, y) = camera.above(stop, harbor.perch(stop, tide).up)
      across = 1.6 * F64(stop.bearing).to_radians().cos().abs() + 0.18
      hoop = in_pixels(frame, (x - across, y - 1.96), (x + across, y + 1.96))
      expect not hoop.overlaps(box_of(:clock_tower, tide, frame))
    }
  }
}

test "no button or gauge covers another, the chart or a name, on the title or in play"
    with test_tabs {
  set_time_limit(5m)
  (width, height) = each((1280, 800), (390, 800), (360, 640), (740, 360))
  tab = open_with_bests(each([], [2400, 12_000, 2400, 2400, 12_000]))
  tab.set_frame_rate(10)
  tab.resize(width, height)
  for is_title in [true, false] {
    if not is_title {
      tab.click("Start the shift")
      helpers.make_two_pickups(tab)
    }

    wait(200ms)
    harbor = tab.bounding_box(css("#harbor"))
    frame = camera.frame_for(harbor.width, harbor.height)
    controls = tab.bounding_boxes(css("button, [role=tab], .gentle-switch, .gauge"))
    expect controls.size == if is_title { 9 } else { 7 }
    for at, box in controls {
      expect box.x + box.width <= F64(width) and box.y + box.height <= F64(height)
      expect not box.overlaps(tab.bounding_box(css("#chart")))
      expect not controls[..at].any(other => other.overlaps(box))
      for tide in -200..=200 by 50 {
        expect Stop.all.filter(stop => box_of(stop, tide, frame).overlaps(box)) == []
      }
    }

    // The plate really is where this test takes it to be: it's dark, against the hills or the sky.
    plate = box_of(:clock_tower, 0, frame)
    expect pixel(tab, "#harbor", plate.x + plate.height / 2.0, plate.y + 1.5) < "50"
    expect not tab.overflows_horizontally(css(".booth"))
  }
}
