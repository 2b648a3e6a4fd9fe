fn Motor.run_for(edit self, ms: Int, is_driving: Bool) {
  for _ in 0..ms { @run(is_driving) }
}

// A motor that has just come up to this speed.
pub fn motor_at(speed: Speed, pace: Pace) -> Motor {
  var motor = Motor(pace)
  while motor.speed() < speed { motor.run(true) }

  motor
}

test "holding reaches top speed in about four seconds, and letting go idles in about five" {
  var motor = Motor(:full)
  motor.run_for(4000, true)
  expect 930 < motor.speed() < full_speed
  motor.run_for(3000, true)
  expect motor.speed() == full_speed
  motor.run_for(4900, false)
  expect 0 < motor.speed() < 40
  motor.run_for(200, false)
  expect motor.speed() == 0
}

// 1.3 times 0.52 radians is 38.7319 degrees, and 1.3 times 1.3 radians is 96.8299.
test "an idle ride still turns, and one that's flat out turns two and a half times as fast" {
  var idle = Motor(:full), flat_out = Motor { pace: :full, revs: full_speed * fine }
  idle.run_for(1000, false)
  flat_out.run_for(1000, true)
  expect idle.turned == 38_732_000 and flat_out.turned == 96_830_000
}

test "a chair passes a stop once a turn, just where it was due to" (
  chair: Chair,
  stop: Stop,
  revs: Revs,
  is_driving: Bool,
) {
  var motor = Motor { pace: :full, revs, turned: 2_500_000 }, total = 0, passes = 0
  while total < full_turn {
    before = motor
    motor.run(is_driving)
    angle = (motor.turned - before.turned).floor_mod(full_turn)
    has_passed = motor.passes_since(before).has((chair, stop))
    expect has_passed == (before.angle_until(chair, stop) <= angle)
    if has_passed { passes += 1 }
    total += angle
  }

  expect passes == 1
}

expect Motor(:full).angle_until(:four, :bakery) == 55_000_000
expect Motor(:full).angle_until(:four, :dolly) == 360_000_000

test "a gentle ride climbs as any other does, stops at 75%, and sinks at once when it's let go" {
  (pace, from_the_top) = each((Pace.gentle, [750, 736, 556]), (Pace.full, [1000, 986, 806]))
  var motor = Motor(pace), speeds = List<Int>()
  for (ms, is_driving) in [
    (2000, true), (1164, true), (1, true), (6835, true), (100, false), (900, false),
  ] {
    motor.run_for(ms, is_driving)
    speeds.push(motor.speed())
  }

  expect speeds[..3] == [470, 749, 750] and speeds[3..] == from_the_top
}

type Presses = List<(u8, Bool)> where it.size <= 30

test "until it meets its top, a gentle ride turns just as any other does" (presses: Presses) {
  var gentle = Motor(:gentle), full = Motor(:full)
  for (hundredths, is_driving) in presses {
    for _ in 0..Int(hundredths) * 10 {
      gentle.run(is_driving)
      full.run(is_driving)
      if full.revs > 750_000 { return }
      expect gentle == Motor { ..full, pace: :gentle }
    }
  }
}
