// Confetti and coins, for each parcel that changes hands, and fireworks to end the day.
import math { tau }
import /site/src/rules/harbor { Stop }
import /site/src/rules/shift { Handover, Shift }
import ./backdrop { scatter }
import ./color { Color, cream, gold, ink, white }
import ./livery
import ./parcels
import ./pen { Pen, Point }

const cheer_seconds = 1.5

pub data Cheer { handover: Handover, began: F64 }

// This goes from 0 to 1.
pub fn Cheer.age(self, seconds: F64) -> F64 { (seconds - @began) / cheer_seconds }

pub fn draw(pen: Pen, shift: Shift, cheer: Cheer, seconds: F64) {
  Handover { id, stop, is_delivery, pay, streak, .. } = cheer.handover
  age = cheer.age(seconds)
  (x, y) = parcels.perch_point(shift, stop)
  ripple = 1.0 + eased(age) * 2.6
  pen.faded(1.0 - age * 2.5).ring(white, 0.2, (x, y), ripple, ripple)
  if is_delivery {
    burst(pen, livery.hue(stop), (x, y), 3.0 + F64(streak) * 0.7, age)
    sinking = (x, y + age * age * 12.0)
    parcels.parcel(pen.faded(2.0 - age * 4.0), shift.post.parcels[id], sinking, scale: 1.0 - age)
  }

  (hue, size) = if is_delivery { (gold, 1.4 + F64(streak) * 0.2) } else { (cream, 1.1) }
  pen.faded(4.0 - age * 4.0)
    .write(hue, "+{pay}", (x, y - 1.5 - eased(age) * 2.2), size, outline: ink)
}

fn eased(age: F64) -> F64 { 1.0 - (1.0 - age).powi(3) }

fn burst(pen: Pen, hue: Color, center: Point, radius: F64, age: F64) {
  for spark in 0..30 {
    angle = tau * F64(spark) / 30.0
    flown = radius * eased(age) * (0.5 + 0.5 * scatter(spark, 11))
    at = (center.0 + flown * angle.cos(), center.1 + flown * angle.sin() + age * age * 1.8)
    pen.faded(2.0 - age * 2.0).disc(if spark % 3 == 0 { white } else { hue }, at, 0.2 - age * 0.1)
  }
}

pub fn fireworks(pen: Pen, seconds: F64) {
  for index, stop in Stop.all[..5] {
    clock = seconds / 2.2 + F64(index) / 5.0
    rocket = clock.to_int_clamped() * 5 + index
    side = if rocket % 2 == 0 { -1.0 } else { 1.0 }
    center = (side * (8.0 + scatter(rocket, 12) * 10.0), -20.0 - scatter(rocket, 13) * 6.0)
    age = clock.floor_mod(1.0)
    pen.faded(0.4 - age * 0.6).glow(livery.hue(stop), center, 6.0)
    burst(pen, livery.hue(stop), center, 4.2, age)
  }
}
