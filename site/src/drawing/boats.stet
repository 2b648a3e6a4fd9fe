// The boats. Each is drawn from its waterline, with its mast at the origin and its bow to the
// right.
import /site/src/rules/harbor { Stop }
import ./camera { meters }
import ./color { Color, cream, ink, lamplight, mix, shaded, timber, white }
import ./livery
import ./pen { Pen }

pub fn draw(pen: Pen, stop: Stop, lamps: F64, seconds: F64) {
  (hue, masthead) = (livery.hue(stop), -meters(stop.height))
  breeze = (seconds * 1.3 + F64(stop.bearing)).sin()
  pen.faded(0.2).oval(ink, (0.0, 0.45), 3.1, 0.8)
  pen.faded(0.35).oval(white, (0.0, 0.0), 3.2 + breeze * 0.15, 0.4)

  pen.faded(0.7).line(cream, 0.05, [(-3.1, -1.4), (0.0, masthead + 1.2), (3.6, -1.7)])
  match stop {
    :albatross => square_sails(pen, hue, breeze)
    :dolly => wheelhouse(pen, hue, lamps, seconds)
    else => sloop_sails(pen, hue, masthead + 1.8, breeze)
  }

  pen.line(timber, 0.22, [(0.0, -1.0), (0.0, masthead + 0.7)])
  hull(pen, hue, lamps)
}

fn hull(pen: Pen, hue: Color, lamps: F64) {
  pen.shape(0x9c4a38, [
    (-3.2, -1.4), (1.2, -1.3), (3.7, -1.7), (3.1, -0.5), (2.4, 0.1), (-2.6, 0.1),
  ])
  pen.line(hue, 0.26, [(-3.15, -1.4), (1.2, -1.3), (3.65, -1.7)])
  for x in [-1.5, -0.3, 0.9] {
    pen.bright().disc(mix(0xa9cbe0, lamplight, lamps), (x, -0.65), 0.17)
  }
}

fn sloop_sails(pen: Pen, hue: Color, peak: F64, breeze: F64) {
  belly = breeze * 0.1
  pen.shape(hue, [
    (-0.2, peak),
    (-1.3 - belly, peak * 0.76),
    (-2.3 - belly, peak * 0.48),
    (-2.9, -2.1),
    (-0.2, -2.1),
  ])
  pen.shape(cream, [(0.3, peak + 0.8), (2.0 + belly, peak * 0.52), (3.2, -2.0), (0.5, -2.3)])
  pen.line(timber, 0.16, [(0.0, -2.05), (-3.05, -2.05)])
}

fn square_sails(pen: Pen, hue: Color, breeze: F64) {
  for (top, drop, half, cloth) in [
    (-4.7, 2.3, 2.3, hue),
    (-6.9, 1.9, 1.8, cream),
    (-8.5, 1.3, 1.2, hue),
  ] {
    (belly, waist, foot) = (0.35 + breeze * 0.1, top + drop * 0.55, top + drop)
    pen.shape(cloth, [
      (-half, top),
      (half, top),
      (half + belly, waist),
      (half, foot),
      (-half, foot),
      (belly - half, waist),
    ])
    pen.line(timber, 0.14, [(-half - 0.2, top), (half + 0.2, top)])
  }
}

fn wheelhouse(pen: Pen, hue: Color, lamps: F64, seconds: F64) {
  for puff in 0..4 {
    age = (seconds * 0.35 + F64(puff) / 4.0).floor_mod(1.0)
    pen.faded(0.55 * (1.0 - age))
      .disc(white, (-1.7 - age * 1.4, -4.6 - age * 2.8), 0.3 + age * 0.55)
  }

  pen.box(hue, (-2.2, -4.5), 1.0, 2.4)
  pen.box(ink, (-2.25, -4.6), 1.1, 0.45, rounding: 0.1)
  pen.box(shaded(cream), (-2.6, -2.3), 3.0, 1.1, rounding: 0.15)
  pen.box(cream, (0.2, -3.5), 2.0, 2.3)
  pen.box(hue, (0.0, -3.8), 2.5, 0.4, rounding: 0.2)
  for x in [0.5, 1.3] {
    pen.bright().box(mix(0x40607e, lamplight, lamps), (x, -3.1), 0.6, 0.75, rounding: 0.12)
  }
}
