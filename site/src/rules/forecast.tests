import ./day { Day }
import ./players { end_of, hover, play }
import ./ride { Pace }

test "at dawn, each chair that could carry an opening job has a chance at it" {
  shift = Shift(:tuesday, 1)
  coming = chances(shift)
  expect coming.map(it => (it.id, it.chair.number, it.angle / 1_000_000))
    == [(0, 4, 55), (1, 3, 105), (1, 2, 225), (0, 5, 295)]
  expect [0, 200, 600].map(speed => advise(shift, coming, 0, speed)) == [:faster, :steady, :slower]
}

test "all day, parcels change hands when the forecast said that they would, and only then" {
  set_time_limit(120s)
  frames = play(Shift(each(Day.all), each(1, 2), pace: each(Pace.all)), :pilot, 100)
  var pay = 0
  for frame in frames {
    (before, handovers) = (frame.before.motor, frame.handovers)
    angle = (frame.after.motor.turned - before.turned).floor_mod(360_000_000)
    passed = frame.coming.filter(chance => chance.angle <= angle)
    for handover in handovers {
      expect passed.any(
        it => (it.id, it.chair, it.stop) == (handover.id, handover.chair, handover.stop)
      )
      pay += handover.pay
    }

    // The speed can change by 24 in this time, so a chance at the edge of its band may go either
    // way.
    for chance in passed {
      was_made = handovers.any(it => it.id == chance.id)
      margin = min(before.speed() - chance.band.slowest, chance.band.fastest - before.speed())
      expect chance.band.fastest <= before.pace.top_speed
      if margin.abs() > 30 { expect was_made == (margin > 0) }
    }
  }

  expect end_of(frames).till.coins == pay
  expect end_of(frames).delivered_count() >= 30
}

// Chair 4 has 293 degrees to go, which takes 6.26 seconds, and the tide rises from 10 cm to 52.
test "a mast's gate is set for the tide that the chair will find there" {
  var shift = Shift(:tuesday, 1)
  _ = shift.advance(1100, true)
  _ = shift.advance(400, false)
  delivery = chances(shift).first_where(it => it.is_delivery()) else panic("nothing is aboard")
  expect delivery.wait_ms / 100 == 62 and shift.tide() == 10
  expect delivery.band == reach.band(:four, :light, :dolly, 52, shift.pace())
  expect delivery.band != reach.band(:four, :light, :dolly, 10, shift.pace())
}

// Chair 4 reaches Albatross's mast only when the tide is over a third of the way up.
test "a chair that needs the tide's help has a gate only while it has that help" {
  (time_ms, numbers) = each((110_000, [4, 5]), (155_000, [5]))
  var shift = Shift(:tuesday, 2)
  _ = shift.advance(time_ms, false)
  gates = chances(shift).filter(it => it.stop == :albatross and it.addressee == :lighthouse)
  expect gates.map(it => it.chair.number).sorted() == numbers
}

fn advice_for(shift: Shift, id: Int) -> Advice {
  advise(shift, chances(shift), id, shift.motor.speed())
}

// Only chair 5 reaches the bakery at 15% of the range, and it can't reach Dolly above +1.34 m.
test "on Friday a chair waits for the water, with no gate, and delivers once it has fallen" {
  var shift = Shift(:friday, 1), waits = 0
  while shift.post.parcels[0].place != :aboard(:five) { _ = hover(edit shift, 150, 20) }

  while shift.post.parcels[0].is_open() {
    due_ms = shift.time_ms
      + (F64(shift.motor.angle_until(:five, :dolly)) / shift.motor.turn_rate()).to_int_clamped()
    is_waiting = advice_for(shift, 0) == :tide
    expect is_waiting == chances(shift).all(chance => chance.id != 0)
    if 10_600 <= due_ms <= 34_400 { expect is_waiting }
    if due_ms < 10_500 or 34_500 < due_ms { expect not is_waiting }
    if is_waiting { waits += 1 }
    _ = hover(edit shift, if shift.time_ms < 11_000 { 150 } else { 470 }, 20)
  }

  expect waits > 1000 and 34_400 < shift.time_ms < 45_000
}

fn advice_on_route(shift: Shift, from: Stop, to: Stop) -> Advice {
  id = shift.post.id_at(:waiting(from)) else panic("nothing is waiting there")
  expect shift.post.parcels[id].to == to
  advice_for(shift, id)
}

// At 105 seconds chairs 4 and 5 could both fetch Dolly's parcel, if they weren't full.
test "the pilot's Tuesday says that the chairs are full, and never to wait for the tide" {
  for frame in play(Shift(:tuesday, 7), :pilot, 100) {
    (shift, coming) = (frame.before, frame.coming)
    if shift.time_ms == 105_000 {
      expect advice_on_route(shift, :dolly, :bakery).label == "Chairs full"
      expect advice_on_route(shift, :albatross, :lighthouse).label == "Chairs full"
    }

    for id, parcel in shift.post.parcels {
      if parcel.is_open() {
        expect advise(shift, coming, id, shift.motor.speed()) != :tide
      }
    }
  }
}

// Whether some chair, if it were empty, would grab the parcel as it next went by, at some speed.
fn slow_has_gate_if_emptied(shift: Shift, parcel: Parcel) -> Bool {
  for chair in Chair.all {
    if not reach.calls_at(chair, parcel.kind.load, parcel.to, shift.pace()) { continue }
    wait_ms = F64(shift.motor.angle_until(chair, parcel.from)) / shift.motor.turn_rate()
    tide = tide_at(shift.day, shift.time_ms + wait_ms.to_int_clamped())
    for speed in 0..=(if shift.pace() == :gentle { 750 } else { 1000 }) {
      if reach.is_close(chair, :light, parcel.from, tide, speed) { return true }
    }
  }

  false
}

// The board's advice, worked out by trying every speed at every tide of the day.
fn slow_reason(shift: Shift, parcel: Parcel) -> Advice {
  if parcel.place is :waiting(_) and slow_has_gate_if_emptied(shift, parcel) { return :wait }
  for chair in Chair.all {
    load = shift.post.parcels.first_where(it => it.place == :aboard(chair))
    is_free = reach.calls_at(chair, parcel.kind.load, parcel.to, shift.pace())
      and (load is none or load?.to == parcel.from)
    is_its_chair = if parcel.place is :waiting(_) {
      is_free
    } else {
      parcel.place == :aboard(chair)
    }

    if not is_its_chair { continue }
    for tide in -shift.day.high_tide..=shift.day.high_tide {
      for speed in 0..=(if shift.pace() == :gentle { 750 } else { 1000 }) {
        (stop, weight) = (parcel.next_stop(), load?.kind.load else :light)
        if reach.is_close(chair, weight, stop, tide, speed)
            and (parcel.place is :aboard(_) or reach.is_close(chair, :light, stop, tide, speed)) {
          return :tide
        }
      }
    }
  }

  :wait
}

test "a parcel with no gate waits for the tide if no emptied chair would do, and some tide would" {
  set_time_limit(2m)
  day = each(Day.all)
  var seen = Set<Advice>()
  for frame in play(Shift(day, 3, pace: each(Pace.all)), :pilot, 100) {
    (shift, coming) = (frame.before, frame.coming)
    for id, parcel in shift.post.parcels {
      if not parcel.is_open() or shift.time_ms % 1000 != 0 { continue }
      if coming.any(chance => chance.id == id) { continue }
      expect advice_for(shift, id) == slow_reason(shift, parcel)
      seen.add(advice_for(shift, id))
    }
  }

  expect seen.has(:wait)
  expect seen.has(:tide) == (day == :friday)
}

// The pilot's coins and jobs in a whole day, and the sum of each payment times its moment.
fn piloted(shift: Shift) -> (Int, Int, Int) {
  frames = play(shift, :pilot, 100)
  fingerprint = frames.sum(frame => frame.handovers.sum(it => it.time_ms * it.pay))
  (end_of(frames).till.coins, end_of(frames).post.parcels.size, fingerprint)
}

// These figures are from the game as it was before it had a gentle ride.
test "with the switch off, each day offers and pays the pilot just what it did before" {
  (day, recorded) = each(
    (Day.monday, (2497, 56, 256_949_465)),
    (Day.tuesday, (3303, 67, 307_270_158)),
    (Day.wednesday, (4549, 67, 404_146_672)),
    (Day.thursday, (3347, 61, 332_867_686)),
    (Day.friday, (2383, 54, 271_550_731)),
  )
  expect piloted(Shift(day, 4)) == recorded
}

// These are from the game as it was before the board's advice asked about emptying the chairs.
test "each gentle day offers and pays the pilot just what it did before" {
  (day, recorded) = each(
    (Day.monday, (2529, 58, 245_509_943)),
    (Day.tuesday, (4006, 71, 432_015_228)),
    (Day.wednesday, (5618, 71, 601_162_973)),
    (Day.thursday, (4059, 64, 379_853_112)),
    (Day.friday, (3708, 58, 425_743_591)),
  )
  expect piloted(Shift(day, 4, pace: :gentle)) == recorded
}
