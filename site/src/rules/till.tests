fn fees(kind: Kind, waits_ms: [Int]) -> List<Int> { waits_ms.map(ms => delivery_fee(kind, ms)) }

expect fees(:plain, [0, 2999, 3000, 29_999, 30_000, 170_000]) == [20, 20, 19, 11, 10, 10]
expect fees(:express, [0, 15_000, 15_001, 40_000]) == [50, 50, 15, 10]
expect fees(:crate, [0, 7000, 40_000]) == [40, 36, 20]

test "a streak grows with each quick handover, up to five, and ends after a gap" {
  var till = Till(), pay = List<Int>()
  for now_ms in [100, 100, 2100, 2200, 2300, 2400, 4401, 5000] {
    pay.push(till.ring_up(10, now_ms))
  }

  expect pay == [10, 20, 30, 40, 50, 50, 10, 20]
  expect till.coins == 230 and till.best_streak == 5
  expect till.streak_at(7000) == 2 and till.streak_at(7001) == 0
  expect till.streak_left_ms(6500) == 500
}
