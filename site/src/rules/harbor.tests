fn tides(day: Day) -> List<Tide> {
  [0, 7500, 22_500, 45_000, 67_500, 90_000].map(time_ms => tide_at(day, time_ms))
}

expect tides(:monday) == [0, 0, 0, 0, 0, 0]
expect [Day.tuesday, :wednesday, :thursday].all(day => tides(day) == [0, 50, 100, 0, -100, 0])
expect tides(:friday) == [0, 100, 200, 0, -200, 0] and tide_at(:friday, 22_000) == 200
expect [0, 22_000, 23_000, 67_000, 68_000].map(is_tide_rising) == [true, true, false, false, true]

test "the tide lifts a mast, and leaves a roof where it is" {
  expect perch(:dolly, 90) == Spot { out: 1377, up: 926 }
  expect perch(:dolly, -90) == Spot { out: 1377, up: 746 }
  expect perch(:bakery, 90) == perch(:bakery, -90)
}

test "the tide never jumps" (day: Day, time_ms: u32) {
  rise = tide_at(day, Int(time_ms) + 100) - tide_at(day, time_ms)
  expect rise.abs() <= if day == :friday { 2 } else { 1 }
}
