import ./pilot

test "at dawn, each chair that could carry an opening job has a chance at it" {
  coming = chances(Shift(:tuesday, 1))
  expect coming.map(it => (it.id, it.chair.number, it.angle / 1_000_000))
    == [(0, 4, 55), (1, 3, 105), (1, 2, 225), (0, 5, 295)]
  expect [0, 200, 600].map(speed => advise(coming, 0, speed)) == [:faster, :steady, :slower]
  expect advise([], 0, 200) == :wait
}

test "all day, parcels change hands when the forecast said that they would, and only then" {
  set_time_limit(120s)
  var shift = Shift(:tuesday, each(1, 2)), pay = 0
  while not shift.is_over() {
    (coming, before) = (chances(shift), shift.motor)
    handovers = shift.advance(100, pilot.should_drive(coming, before.speed()))
    angle = (shift.motor.turned - before.turned).floor_mod(360_000_000)
    passed = coming.filter(chance => chance.angle <= angle)
    for handover in handovers {
      expect passed.any(
        it => (it.id, it.chair, it.stop) == (handover.id, handover.chair, handover.stop)
      )
      pay += handover.pay
    }

    // The speed can change by 24 in this time, so a chance at the edge of its band may go either
    // way.
    for chance in passed {
      was_made = handovers.any(it => it.id == chance.id)
      margin = min(before.speed() - chance.band.slowest, chance.band.fastest - before.speed())
      if margin.abs() > 30 { expect was_made == (margin > 0) }
    }
  }

  expect shift.till.coins == pay
  expect shift.delivered_count() >= 30
}

// Chair 4 has 293 degrees to go, which takes 6.26 seconds, and the tide rises from 10 cm to 52.
test "a mast's gate is set for the tide that the chair will find there" {
  var shift = Shift(:tuesday, 1)
  _ = shift.advance(1100, true)
  _ = shift.advance(400, false)
  delivery = chances(shift).first_where(it => it.is_delivery()) else panic("nothing is aboard")
  expect delivery.wait_ms / 100 == 62 and shift.tide() == 10
  expect delivery.band == reach.band(:four, :dolly, 52)
  expect delivery.band != reach.band(:four, :dolly, 10)
}

// Chair 4 reaches Albatross's mast only when the tide is over a third of the way up.
test "a chair that needs the tide's help has a gate only while it has that help" {
  (time_ms, numbers) = each((110_000, [4, 5]), (155_000, [5]))
  var shift = Shift(:tuesday, 2)
  _ = shift.advance(time_ms, false)
  gates = chances(shift).filter(it => it.stop == :albatross and it.addressee == :lighthouse)
  expect gates.map(it => it.chair.number).sorted() == numbers
}
