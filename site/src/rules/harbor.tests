expect [0, 7500, 22_500, 45_000, 67_500, 90_000].map(tide_at) == [0, 50, 100, 0, -100, 0]
expect [0, 22_000, 23_000, 67_000, 68_000].map(is_tide_rising) == [true, true, false, false, true]

test "the tide lifts a mast, and leaves a roof where it is" {
  expect perch(:dolly, 90) == Spot { out: 1377, up: 926 }
  expect perch(:dolly, -90) == Spot { out: 1377, up: 746 }
  expect perch(:bakery, 90) == perch(:bakery, -90)
}

test "the tide never jumps" (time_ms: u32) {
  expect (tide_at(Int(time_ms) + 100) - tide_at(time_ms)).abs() <= 1
}
