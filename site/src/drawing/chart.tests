import /site/src/rules/day { Day }
import /site/src/rules/motor { degree }
import /site/src/rules/pilot
import /site/src/rules/ride { Pace }

const phone = Plot { width: 336.0, height: 200.0 }

fn chance_at(id: Int, degrees: Int, slowest: Speed, fastest: Speed) -> Chance {
  band = reach.Band { slowest, fastest }
  Chance {
    id,
    kind: :plain,
    addressee: :inn,
    chair: :two,
    stop: :inn,
    angle: degrees * degree,
    wait_ms: 0,
    band,
  }
}

// Chair 2 swaps parcels at the inn, and chair 5 comes to Dolly 15 degrees later.
test "a pair of gates doesn't hide the one that comes just after them" {
  coming = [chance_at(0, 0, 300, 485), chance_at(1, 0, 300, 485), chance_at(2, 15, 358, 481)]
  expect phone.columns(coming) == [35.0, 53.0, 71.0]
}

test "a crowd of gates at the right edge backs up, and none is cut off" {
  coming = [chance_at(0, 355, 300, 485), chance_at(1, 360, 300, 485), chance_at(2, 360, 358, 481)]
  expect phone.columns(coming) == [286.0, 304.0, 322.0]
}

test "all day, no gate is covered or cut off, and one that has room stands just where it's due" {
  set_time_limit(2m)
  plot = Plot { ..phone, width: each(280.0, 440.0) }
  var shift = Shift(each(Day.tuesday, Day.friday), each(1, 2, 3), pace: each(Pace.all))
  while not shift.is_over() {
    coming = forecast.chances(shift)
    columns = plot.columns(coming)
    for at, chance in coming {
      (due, slowest, fastest) =
        (plot.x(F64(chance.angle)), chance.band.slowest, chance.band.fastest)
      expect 9.0 <= columns[at] <= plot.width - 13.0

      var has_room = true
      for other_at, other in coming {
        if other_at == at or other.band.fastest < slowest or fastest < other.band.slowest {
          continue
        }

        gap = (columns[at] - columns[other_at]).abs()
        expect gap > 17.99
        if gap < 18.01 { has_room = false }
      }

      if has_room { expect columns[at] == due }
    }

    _ = shift.advance(200, pilot.should_drive(coming, shift.motor.speed()))
  }
}
