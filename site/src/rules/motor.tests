fn Motor.run_for(edit self, ms: Int, is_driving: Bool) {
  for _ in 0..ms { @run(is_driving) }
}

test "holding reaches top speed in about four seconds, and letting go idles in about five" {
  var motor = Motor()
  motor.run_for(4000, true)
  expect 930 < motor.speed() < top_speed
  motor.run_for(3000, true)
  expect motor.speed() == top_speed
  motor.run_for(4900, false)
  expect 0 < motor.speed() < 40
  motor.run_for(200, false)
  expect motor.speed() == 0
}

// 1.3 times 0.52 radians is 38.7319 degrees, and 1.3 times 1.3 radians is 96.8299.
test "an idle ride still turns, and one that's flat out turns two and a half times as fast" {
  var idle = Motor(), flat_out = Motor { revs: top_speed * fine }
  idle.run_for(1000, false)
  flat_out.run_for(1000, true)
  expect idle.turned == 38_732_000 and flat_out.turned == 96_830_000
}

test "a chair passes a stop once a turn, just where it was due to" (
  chair: Chair,
  stop: Stop,
  revs: Revs,
  is_driving: Bool,
) {
  var motor = Motor { revs, turned: 2_500_000 }, total = 0, passes = 0
  while total < full_turn {
    before = motor
    motor.run(is_driving)
    angle = (motor.turned - before.turned).floor_mod(full_turn)
    has_passed = motor.passes_since(before).has((chair, stop))
    expect has_passed == (before.angle_until(chair, stop) <= angle)
    if has_passed { passes += 1 }
    total += angle
  }

  expect passes == 1
}

expect Motor().angle_until(:four, :bakery) == 55_000_000
expect Motor().angle_until(:four, :dolly) == 360_000_000
