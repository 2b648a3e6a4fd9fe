import ./day { Day }
import ./motor { motor_at }
import ./players { end_of, play }
import ./ride { Pace }
import ./shift { staged }

test "at dawn, each chair that could carry an opening job has a chance at it" {
  shift = Shift(:tuesday, 1, :full)
  coming = chances(shift)
  expect coming.map(it => (it.id, it.chair.number, it.angle / 1_000_000))
    == [(0, 4, 55), (1, 3, 105), (1, 2, 225), (0, 5, 295)]
}

test "all day, parcels change hands when the forecast said that they would, and only then" {
  set_time_limit(120s)
  frames = play(Shift(each(Day.all), each(1, 2), each(Pace.all)), :pilot, 100)
  var pay = 0
  for frame in frames {
    (before, handovers) = (frame.before.motor, frame.handovers)
    angle = (frame.after.motor.turned - before.turned).floor_mod(360_000_000)
    passed = frame.coming.filter(chance => chance.angle <= angle)
    for handover in handovers {
      expect passed.any(
        it => (it.id, it.chair, it.stop) == (handover.id, handover.chair, handover.stop)
      )
      pay += handover.pay
    }

    // The speed can change by 24 in this time, so a chance at the edge of its band may go either
    // way.
    for chance in passed {
      was_made = handovers.any(it => it.id == chance.id)
      margin = min(before.speed() - chance.band.slowest, chance.band.fastest - before.speed())
      expect chance.band.fastest <= before.pace.top_speed
      if margin.abs() > 30 { expect was_made == (margin > 0) }
    }
  }

  expect end_of(frames).till.coins == pay
  expect end_of(frames).delivered_count() >= 30
}

// Chair 4 has 293 degrees to go, which takes 6.26 seconds, and the tide rises from 10 cm to 52.
test "a mast's gate is set for the tide that the chair will find there" {
  var shift = Shift(:tuesday, 1, :full)
  _ = shift.advance(1100, true)
  _ = shift.advance(400, false)
  delivery = chances(shift).first_where(it => it.is_delivery()) else panic("nothing is aboard")
  expect delivery.wait_ms / 100 == 62 and shift.tide() == 10
  expect delivery.band == reach.band(:four, :light, :dolly, 52, shift.pace())
  expect delivery.band != reach.band(:four, :light, :dolly, 10, shift.pace())
}

// Chair 4 reaches Albatross's mast only when the tide is over a third of the way up.
test "a chair that needs the tide's help has a gate only while it has that help" {
  (time_ms, numbers) = each((110_000, [4, 5]), (155_000, [5]))
  var shift = Shift(:tuesday, 2, :full)
  _ = shift.advance(time_ms, false)
  gates = chances(shift).filter(it => it.stop == :albatross and it.addressee == :lighthouse)
  expect gates.map(it => it.chair.number).sorted() == numbers
}

test "a chair that couldn't deliver a crate has no gate for it" {
  var post = Post(:full)
  expect post.offer(:crate, :lighthouse, :clock_tower, 0, 0)
  expect chances(staged(:monday, 0, motor_at(800, :full), post)).map(it => it.chair) == [:three]
}
