// Whatever stands on the seabed, and so stays put while the tide climbs its walls.
import ./camera { squash }
import ./color { white }
import ./pen { Pen }

const quay_height = 1.5

// A round stone quay. The origin is at mean tide, and `tide` is in meters.
pub fn quay(pen: Pen, radius: F64, tide: F64, seconds: F64) {
  foam = radius + 0.35 + 0.12 * (seconds * 1.4 + radius * 9.0).sin()
  pen.faded(0.3).oval(white, (0.0, -tide), foam, foam * squash)

  // Weed grows up to the high-water mark.
  for (hue, bottom, top) in [(0x3f6156, tide, 1.0), (0x9a9187, 1.0, quay_height)] {
    pen.oval(hue, (0.0, -bottom), radius, radius * squash)
    pen.box(hue, (-radius, -top), radius * 2.0, top - bottom)
  }

  pen.oval(0xdccfb6, (0.0, -quay_height), radius, radius * squash)
}
