// The parcels, and the hoops that show how close a chair has to come to them.
import math { tau }
import /site/src/rules/forecast { Chance }
import /site/src/rules/harbor { Stop, perch }
import /site/src/rules/post { Parcel }
import /site/src/rules/reach { arms_length }
import /site/src/rules/ride { Spot, flight }
import /site/src/rules/shift { Shift }
import ./camera { project }
import ./color { cream, ink, shaded, timber, white }
import ./livery
import ./marks
import ./pen { Pen, Point }

pub fn perch_point(shift: Shift, stop: Stop) -> Point {
  camera.above(stop, perch(stop, shift.tide()).up)
}

// A plain parcel is a box with a bow, an express one is round with a bolt, and a crate is wooden.
pub fn parcel(pen: Pen, item: Parcel, center: Point, scale: F64 = 1.0) {
  (lit, hue, letter) = (pen.bright(), livery.hue(item.to), livery.letter(item.to))
  pen.placed(center, scale: scale, () => match item.kind {
    :plain => {
      for side in [-0.24, 0.24] { lit.ring(cream, 0.1, (side, -0.82), 0.22, 0.14) }

      lit.box(ink, (-0.8, -0.72), 1.6, 1.44, rounding: 0.24)
      lit.box(shaded(hue), (-0.72, -0.64), 1.44, 1.28, rounding: 0.18)
      lit.box(hue, (-0.72, -0.64), 1.44, 1.12, rounding: 0.18)
      lit.write(ink, letter, (0.0, -0.06), 1.0)
    }
    :express => {
      lit.disc(ink, (0.0, -0.14), 0.92)
      lit.disc(hue, (0.0, -0.14), 0.83)
      lit.write(ink, letter, (0.0, -0.14), 1.0)
      marks.bolt(lit, (0.85, -1.15), 1.9)
    }
    :crate => {
      marks.crate(lit, (0.0, -0.4), 2.1)
      lit.box(ink, (-0.56, -0.96), 1.12, 1.12)
      lit.box(hue, (-0.5, -0.9), 1.0, 1.0)
      lit.write(ink, letter, (0.0, -0.4), 0.95)
    }
  })
}

pub fn tray(pen: Pen, shift: Shift, stop: Stop) {
  (x, y) = perch_point(shift, stop)
  pen.box(timber, (x - 0.9, y + 0.66), 1.8, 0.26, rounding: 0.13)
  id = shift.post.id_at(:waiting(stop)) else return
  waiting = shift.post.parcels[id]
  growth = min(F64(shift.time_ms - waiting.posted_ms) / 250.0, 1.0)
  parcel(pen, waiting, (x, y), scale: growth)
}

// A hoop encloses just the places that are within reach of the stop. The dot is where a chair would
// go by at the present speed. The hoop lights up if it will be round the dot when the chair
// arrives.
pub fn hoop(pen: Pen, shift: Shift, stop: Stop, coming: [Chance]) {
  chance = coming.first_where(it => it.stop == stop) else return
  hue = livery.hue(chance.addressee)
  rim = rim_of(stop, perch(stop, shift.tide()))
  (spot, is_lined_up) = aim(shift, chance, coming)
  dot = project(spot, F64(stop.bearing))
  if is_lined_up {
    pen.faded(0.75).glow(hue, perch_point(shift, stop), 3.6)
    pen.faded(0.4).shape(white, rim)
  } else {
    trail(pen, dot, perch_point(shift, stop))
  }

  pen.faded(0.6).line(ink, 0.36, rim)
  pen.line(if is_lined_up { white } else { hue }, 0.22, rim)
  pen.disc(ink, dot, 0.36)
  pen.disc(hue, dot, 0.27)
}

// Where the chance's chair would go by, and whether anything would change hands. It may be on
// course to hand over a crate, though not to grab what's waiting there.
fn aim(shift: Shift, chance: Chance, coming: [Chance]) -> (Spot, Bool) {
  (chair, speed) = (chance.chair, shift.motor.speed())
  is_lined_up = coming.any(it => it.stop == chance.stop and it.chair == chair and it.suits(speed))
  (flight(chair, shift.post.load_on(chair), speed), is_lined_up)
}

fn rim_of(stop: Stop, center: Spot) -> List<Point> {
  List.filled_by(29, step => {
    angle = tau * F64(step) / 28.0
    out = center.out + (F64(arms_length) * angle.cos()).to_int_clamped()
    up = center.up + (F64(arms_length) * angle.sin()).to_int_clamped()
    project(Spot { out, up }, F64(stop.bearing))
  })
}

fn trail(pen: Pen, from: Point, to: Point) {
  (across, down) = (to.0 - from.0, to.1 - from.1)
  steps = (across.hypot(down) / 0.5).to_int_clamped()
  for step in 0..steps {
    share = F64(step) / F64(steps)
    pen.faded(0.8).disc(white, (from.0 + across * share, from.1 + down * share), 0.07)
  }
}
