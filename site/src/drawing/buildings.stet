// Whatever stands on the seabed, and so stays put while the tide climbs its walls.
import math { tau }
import /site/src/rules/harbor { Stop }
import ./camera { meters, squash }
import ./color { Color, cream, ink, lamplight, mix, shaded, timber, white }
import ./daylight
import ./livery
import ./pen { Pen, Point }

const quay_height = 1.5
const paving = 0xdccfb6

// A round stone quay. The origin is at mean tide, and `tide` is in meters.
pub fn quay(pen: Pen, radius: F64, tide: F64, seconds: F64) {
  foam = radius + 0.35 + 0.12 * (seconds * 1.4 + radius * 9.0).sin()
  pen.faded(0.3).oval(white, (0.0, -tide), foam, foam * squash)

  // Friday's high water covers the quay, which shows faintly through it.
  if tide > quay_height {
    return pen.faded(0.7 - (tide - quay_height))
      .oval(paving, (0.0, -quay_height), radius, radius * squash)
  }

  // Weed grows up to the ordinary high-water mark.
  for (hue, bottom, top) in [(0x3f6156, tide, 1.0), (0x9a9187, max(tide, 1.0), quay_height)] {
    if bottom > top { continue }
    pen.oval(hue, (0.0, -bottom), radius, radius * squash)
    pen.box(hue, (-radius, -top), radius * 2.0, top - bottom)
  }

  pen.oval(paving, (0.0, -quay_height), radius, radius * squash)
}

// Leaves out as much of a building as the water covers. Its front wall stands a little forward.
pub fn above_water(pen: Pen, tide: F64, draw_building: fn()) {
  if tide > quay_height { pen.above(0.4 - tide, draw_building) } else { draw_building() }
}

pub fn draw(pen: Pen, stop: Stop, time_of_day: F64, seconds: F64) {
  // The roof ends a little below the parcel that sits on it.
  (hue, roof, lamps) = (livery.hue(stop), 0.7 - meters(stop.height), daylight.at(time_of_day).lamps)
  match stop {
    :bakery => bakery(pen, hue, roof, lamps)
    :lighthouse => lighthouse(pen, hue, roof, lamps, seconds)
    :clock_tower => clock_tower(pen, hue, roof, lamps, time_of_day)
    else => inn(pen, hue, roof, lamps)
  }
}

fn wall(pen: Pen, hue: Color, half_width: F64, top: F64) {
  height = 0.4 - quay_height - top
  pen.box(hue, (-half_width, top), half_width * 2.0, height)
  pen.box(shaded(hue), (half_width * 0.7, top), half_width * 0.3, height)
}

fn pane(pen: Pen, center: Point, lamps: F64, width: F64 = 0.6) {
  pen.faded(lamps * 0.45).glow(lamplight, center, 1.3)
  pen.bright().box(
    mix(0x40607e, lamplight, lamps),
    (center.0 - width / 2.0, center.1 - 0.42),
    width,
    0.84,
    rounding: 0.12,
  )
}

fn door(pen: Pen, x: F64) { pen.box(timber, (x - 0.4, -2.45), 0.8, 1.35, rounding: 0.12) }

fn bakery(pen: Pen, hue: Color, roof: F64, lamps: F64) {
  wall(pen, cream, 2.1, roof + 1.1)
  pen.shape(0xb5583f, [(-2.5, roof + 1.25), (-1.6, roof), (1.6, roof), (2.5, roof + 1.25)])
  pane(pen, (-0.8, -1.95), lamps, width: 1.8)
  door(pen, 0.9)
  for stripe in 0..9 {
    pen.box(
      if stripe % 2 == 0 { hue } else { white },
      (-2.25 + F64(stripe) * 0.5, -3.25),
      0.5,
      0.8,
      rounding: 0.2,
    )
  }
}

fn inn(pen: Pen, hue: Color, roof: F64, lamps: F64) {
  wall(pen, 0xf3e2bf, 1.8, roof + 2.2)
  pen.shape(shaded(hue), [(-2.3, roof + 2.4), (-0.4, roof), (0.4, roof), (2.3, roof + 2.4)])
  pen.line(hue, 0.25, [(-2.3, roof + 2.4), (2.3, roof + 2.4)])
  pen.line(timber, 0.14, [(0.0, -6.1), (0.0, -2.9)])
  for y in [-5.4, -3.7] {
    pen.line(timber, 0.14, [(-1.75, y + 0.85), (1.75, y + 0.85)])
    for x in [-0.85, 0.85] { pane(pen, (x, y), lamps) }
  }

  door(pen, 0.0)
}

// Its clock runs from six in the morning to ten at night.
fn clock_tower(pen: Pen, hue: Color, roof: F64, lamps: F64, time_of_day: F64) {
  wall(pen, 0xd9b596, 1.35, roof + 2.5)
  pen.shape(hue, [(-1.8, roof + 2.6), (-0.2, roof), (0.2, roof), (1.8, roof + 2.6)])
  pen.shape(shaded(hue), [(0.8, roof + 2.6), (0.2, roof), (1.8, roof + 2.6)])
  pane(pen, (0.0, -4.4), lamps)
  door(pen, 0.0)

  face = (0.0, roof + 4.1)
  hour = 6.0 + time_of_day * 16.0
  pen.disc(timber, face, 1.1)
  pen.bright().disc(cream, face, 0.95)
  for (turns, length) in [(hour / 12.0, 0.5), (hour, 0.78)] {
    pen.placed(face, tilt: turns * tau, () => pen.line(ink, 0.12, [(0.0, 0.0), (0.0, -length)]))
  }
}

fn lighthouse(pen: Pen, hue: Color, roof: F64, lamps: F64, seconds: F64) {
  gallery = roof + 2.3
  rise = (gallery + quay_height) / 5.0
  for band in 0..5 {
    (y, radius) = (F64(band) * rise - quay_height, 1.6 - F64(band) * 0.13)
    paint = if band % 2 == 0 { hue } else { white }
    pen.oval(paint, (0.0, y), radius, radius * 0.3)
    pen.shape(paint, [
      (-radius, y),
      (radius, y),
      (radius - 0.13, y + rise),
      (0.13 - radius, y + rise),
    ])
  }

  door(pen, 0.0)
  lamp = (0.0, gallery - 0.75)
  beam(pen.bright().faded(lamps * 0.035), lamp, (seconds * 0.8).sin() * 22.0)
  pen.faded(lamps * 0.8).glow(lamplight, lamp, 3.5)
  pen.bright().box(mix(0xcfeaf2, lamplight, lamps), (-0.7, gallery - 1.4), 1.4, 1.4)
  pen.box(0x27405e, (-1.4, gallery - 0.15), 2.8, 0.4, rounding: 0.15)
  pen.shape(0x27405e, [(-1.1, gallery - 1.35), (-0.2, roof), (0.2, roof), (1.1, gallery - 1.35)])
}

// Wedges of different lengths pile up near the lamp, so the beam fades with distance.
fn beam(pen: Pen, lamp: Point, length: F64) {
  for wedge in 1..=9 {
    pen.placed(lamp, scale: F64(wedge) / 9.0, () => {
      pen.shape(lamplight, [(0.0, 0.0), (length, -1.9), (length, 1.9)])
    })
  }
}
