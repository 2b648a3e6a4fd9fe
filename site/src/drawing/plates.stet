// The plates that bear the stops' names.
import /site/src/rules/harbor { Stop, Tide, ordinary_high_tide }
import ./camera
import ./color { ink }
import ./livery
import ./pen { Pen, Point }

const lettering = 0.72
const half_height = 0.56

// On a small screen, a plate is enlarged until it can be read.
fn enlargement(pixels_a_meter: F64) -> F64 { max(1.0, 13.0 / pixels_a_meter) }

pub fn draw(pen: Pen, stop: Stop, tide: Tide, pixels_a_meter: F64) {
  (half, scale) = (pen.width_of(stop.title, lettering) / 2.0 + 0.45, enlargement(pixels_a_meter))
  pen.placed(middle(stop, tide, half * scale), scale: scale, () => {
    pen.faded(0.8)
      .box(ink, (-half, -half_height), half * 2.0, half_height * 2.0, rounding: half_height)
    pen.write(livery.hue(stop), stop.title, (0.0, 0.0), lettering)
  })
}

// A plate lies at its stop's foot, unless a hoop would cover it there.
fn middle(stop: Stop, tide: Tide, half_width: F64) -> Point {
  match stop {
    // Dolly's hoop rises over the tower's foot, so its plate hangs beside the clock.
    :clock_tower => {
      (x, y) = camera.above(stop, 850)
      (x + 1.6 + half_width, y)
    }
    // Friday's low water would sink this one behind the bakery's hoop.
    :marigold => camera.above(stop, max(tide, -ordinary_high_tide) - 120)
    _ if stop.is_afloat => camera.above(stop, tide - 120)
    // A building's plate floats up with a flood, or Dolly would rise in front of the inn's.
    else => camera.above(stop, max(tide - ordinary_high_tide, 0) - 160)
  }
}
