fn Motor.run_for(edit self, ms: Int, is_driving: Bool) {
  for _ in 0..ms / 10 { _ = @run(10, is_driving) }
}

test "holding reaches top speed in about four seconds, and letting go idles in about five" {
  var motor = Motor()
  motor.run_for(4000, true)
  expect 930 < motor.speed() < top_speed
  motor.run_for(3000, true)
  expect motor.speed() == top_speed
  motor.run_for(4900, false)
  expect 0 < motor.speed() < 40
  motor.run_for(200, false)
  expect motor.speed() == 0
}

test "an idle ride still turns" {
  var motor = Motor()
  expect motor.run(10, false) == 387
}

test "a chair passes a stop once a turn, whatever the step" (chair: Chair, stop: Stop, ms: StepMs) {
  var motor = Motor { revs: top_speed * fine, turned: 2500 }, total = 0, passes = 0
  while total < full_turn {
    gap = motor.angle_until(chair, stop)
    angle = motor.run(ms, true)
    if gap <= angle { passes += 1 }
    total += angle
  }

  expect passes == 1
}

expect Motor().angle_until(:four, :bakery) == 55_000
expect Motor().angle_until(:four, :dolly) == 360_000
