import test_tabs { BoundingBox }
import ./camera { Frame }

// Where a plate lies in the harbor, in pixels. No test's font has letters that are this wide.
pub fn plate_box(stop: Stop, tide: Tide, frame: Frame) -> BoundingBox {
  scale = enlargement(frame.scale)
  half = (F64(stop.title.size) * 0.21 + 0.45) * scale
  (x, y) = middle(stop, tide, half)
  in_pixels(frame, (x - half, y - half_height * scale), (x + half, y + half_height * scale))
}

pub fn in_pixels(frame: Frame, top_left: Point, bottom_right: Point) -> BoundingBox {
  BoundingBox {
    x: (top_left.0 - frame.left) * frame.scale,
    y: (top_left.1 - frame.top) * frame.scale,
    width: (bottom_right.0 - top_left.0) * frame.scale,
    height: (bottom_right.1 - top_left.1) * frame.scale,
  }
}

test "no hoop covers the Clock Tower's name, at any tide or size" {
  (width, height) = each((883.0, 800.0), (360.0, 320.0), (360.0, 217.0), (420.0, 360.0))
  frame = camera.frame_for(width, height)
  for tide in -200..=200 by 20 {
    for stop in Stop.all {
      (x, y) = camera.above(stop, harbor.perch(stop, tide).up)
      across = 1.6 * F64(stop.bearing).to_radians().cos().abs() + 0.18
      hoop = in_pixels(frame, (x - across, y - 1.96), (x + across, y + 1.96))
      expect not hoop.overlaps(plate_box(:clock_tower, tide, frame))
    }
  }
}
