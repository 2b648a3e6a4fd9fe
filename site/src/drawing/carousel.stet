// The swing ride: its tower, its striped crown and its chairs.
import /site/src/rules/motor
import /site/src/rules/ride { Chair, Spot, crown_height, crown_radius }
import /site/src/rules/shift { Shift }
import ./camera { meters, nearness, project, squash }
import ./color { cream, gold, ink, lamplight, mix, red, white }
import ./parcels
import ./pen { Pen, Point }

const panel_degrees = 20.0
const teal = 0x1f8a8a

fn turned(shift: Shift) -> F64 { F64(shift.motor.turned) / F64(motor.degree) }

fn bearing_of(shift: Shift, chair: Chair) -> F64 { turned(shift) + F64(chair.bearing) }

fn chair_point(shift: Shift, chair: Chair) -> Point {
  spot = ride.flight(chair, shift.post.load_on(chair), shift.motor.speed())
  project(spot, bearing_of(shift, chair))
}

pub fn chair_nearness(shift: Shift, chair: Chair) -> F64 {
  nearness(ride.seat(chair, shift.motor.speed()).out, bearing_of(shift, chair))
}

pub fn tower(pen: Pen, shift: Shift, lamps: F64, seconds: F64) {
  foot = Spot { out: 230, up: max(shift.tide(), 150) }
  stripes(pen, turned(shift), red, foot, Spot { out: 230, up: 230 })
  stripes(pen, turned(shift), red, Spot { out: 230, up: 230 }, Spot { out: 90, up: 360 })
  column(pen)
  crown(pen, turned(shift))
  bulbs(pen.bright(), turned(shift), lamps, seconds)

  flutter = (seconds * 6.0).sin() * 0.18
  pen.line(gold, 0.14, [(0.0, -25.0), (0.0, -27.6)])
  pen.disc(gold, (0.0, -25.3), 0.42)
  pen.shape(red, [(0.0, -27.6), (1.0, -27.4 + flutter), (2.0, -27.1 - flutter), (0.0, -26.6)])
}

fn column(pen: Pen) {
  for band in 0..12 {
    (y, radius) = (-3.6 - F64(band) * 1.35, 0.92 - F64(band) * 0.025)
    hue = if band % 2 == 0 { cream } else { teal }
    pen.oval(hue, (0.0, y), radius, radius * squash)
    pen.shape(hue, [
      (-radius, y),
      (radius, y),
      (radius - 0.025, y - 1.35),
      (0.025 - radius, y - 1.35),
    ])
  }

  pen.faded(0.16).shape(ink, [(0.3, -3.2), (0.92, -3.5), (0.62, -19.8), (0.2, -19.8)])
}

fn crown(pen: Pen, degrees: F64) {
  eaves = Spot { out: 470, up: crown_height + 110 }
  shoulder = Spot { out: 220, up: crown_height + 290 }
  stripes(pen, degrees, teal, Spot { out: 440, up: crown_height - 10 }, eaves)
  pen.ring(gold, 0.36, (0.0, -meters(eaves.up)), meters(eaves.out), meters(eaves.out) * squash)
  stripes(pen, degrees, red, eaves, shoulder)
  stripes(pen, degrees, red, shoulder, Spot { out: 10, up: crown_height + 520 })
}

// A turning ring of panels between two circles. The far ones are drawn first.
fn stripes(pen: Pen, degrees: F64, hue: Int, bottom: Spot, top: Spot) {
  panels = List.filled_by(18, panel => (panel, degrees + F64(panel) * panel_degrees))
  for (panel, middle) in panels.sorted_by(it => nearness(100, it.1)) {
    (from, to) = (middle - panel_degrees / 2.0 - 0.4, middle + panel_degrees / 2.0 + 0.4)
    pen.shape(
      mix(if panel % 2 == 0 { hue } else { cream }, ink, 0.1 + 0.1 * middle.to_radians().cos()),
      [project(bottom, from), project(bottom, to), project(top, to), project(top, from)],
    )
  }
}

fn bulbs(pen: Pen, degrees: F64, lamps: F64, seconds: F64) {
  for bulb in 0..18 {
    bearing = degrees + F64(bulb) * panel_degrees
    if nearness(100, bearing) < 0.0 { continue }
    at = project(Spot { out: 450, up: crown_height + 30 }, bearing)
    pen.faded(lamps * (0.7 + 0.2 * (seconds * 3.0 + F64(bulb)).sin())).glow(lamplight, at, 1.1)
    pen.disc(mix(gold, white, lamps), at, 0.17)
  }
}

pub fn chair_shadow(pen: Pen, shift: Shift, chair: Chair) {
  below = Spot { out: ride.seat(chair, shift.motor.speed()).out, up: shift.tide() }
  pen.faded(0.18).oval(ink, project(below, bearing_of(shift, chair)), 0.9, 0.9 * squash)
}

pub fn draw_chair(pen: Pen, shift: Shift, chair: Chair, lamps: F64) {
  hook = project(Spot { out: crown_radius, up: crown_height - 20 }, bearing_of(shift, chair))
  at = chair_point(shift, chair)
  (across, up) = (hook.0 - at.0, at.1 - hook.1)

  // A chain that points away from the viewer looks short, and shouldn't tip its chair over.
  tilt = across.atan2(max(up, 9.0)) * 0.8
  for side in [-0.8, 0.8] {
    arm = (at.0 + side * tilt.cos(), at.1 + side * tilt.sin())
    pen.faded(0.45).line(ink, 0.13, [hook, arm])
    pen.line(cream, 0.06, [hook, arm])
  }

  pen.faded(lamps * 0.5).glow(lamplight, at, 2.2)
  pen.placed(at, tilt: tilt, () => {
    pen.box(0xa82f2f, (-0.75, -0.9), 1.5, 1.3, rounding: 0.45)
    if shift.post.id_at(:aboard(chair)) is some(id) {
      parcels.parcel(pen, shift.post.parcels[id], (0.0, -0.68))
    }

    pen.bright().box(gold, (-0.98, -0.08), 1.96, 1.1, rounding: 0.42)
    pen.bright().box(cream, (-0.86, 0.04), 1.72, 0.86, rounding: 0.32)
    pen.bright().write(ink, "{chair.number}", (0.0, 0.47), 0.9)
  })
}
