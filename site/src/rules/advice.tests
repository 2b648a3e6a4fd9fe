// The board's advice for each parcel, which forecast.stet works out.
import ./day { Day }
import ./forecast { Advice, advise, chances }
import ./harbor { Stop, tide_at }
import ./motor { Motor, motor_at }
import ./players { hover, play }
import ./post { Parcel, Pass, Post }
import ./reach
import ./ride { Chair, Pace }
import ./shift { Shift, staged }

fn advice_for(shift: Shift, id: Int) -> Advice {
  advise(shift, chances(shift), id, shift.motor.speed())
}

test "a parcel with a gate is told how the speed has to change" {
  shift = Shift(:tuesday, 1, :full)
  expect [0, 200, 600].map(speed => advise(shift, chances(shift), 0, speed))
    == [:faster, :steady, :slower]
}

// Only chair 5 reaches the bakery at 15% of the range, and it can't reach Dolly above +1.34 m.
test "on Friday a chair waits for the water, with no gate, and delivers once it has fallen" {
  var shift = Shift(:friday, 1, :full), waits = 0
  while shift.post.parcels[0].place != :aboard(:five) { _ = hover(edit shift, 150, 20) }

  while shift.post.parcels[0].is_open() {
    due_ms = shift.time_ms
      + (F64(shift.motor.angle_until(:five, :dolly)) / shift.motor.turn_rate()).to_int_clamped()
    is_waiting = advice_for(shift, 0) == :wait_for_tide
    expect is_waiting == chances(shift).all(chance => chance.id != 0)
    if 10_600 <= due_ms <= 34_400 { expect is_waiting }
    if due_ms < 10_500 or 34_500 < due_ms { expect not is_waiting }
    if is_waiting { waits += 1 }
    _ = hover(edit shift, if shift.time_ms < 11_000 { 150 } else { 470 }, 20)
  }

  expect waits > 1000 and 34_400 < shift.time_ms < 45_000
}

// At Friday's high water, chair 1 reaches Kittiwake only from 76.6% up.
test "a gentle ride waits for the tide where a full one would go faster" {
  (pace, advice) = each((Pace.full, "Faster"), (Pace.gentle, "Wait for tide"))
  var post = Post(pace)
  expect post.offer(:plain, :inn, :kittiwake, 0, 0)
  expect post.grab(Pass { chair: :one, stop: :inn, tide: 0, speed: 400 }) == 0
  expect advice_for(staged(:friday, 20_000, motor_at(600, pace), post), 0).label == advice
}

// The advice for a parcel that waits at Dolly for Albatross, 18 seconds into an idle day, while
// these chairs have parcels for the bakery. It's none if the parcel has a gate.
fn advice_at_dolly(day: Day, pace: Pace, full_chairs: [Chair]) -> Advice? {
  var motor = Motor(pace), post = Post(pace)
  for _ in 0..18_000 { motor.run(false) }

  expect post.offer(:plain, :dolly, :albatross, 0, 0)
  for chair in full_chairs {
    speed = reach.band(chair, :light, :albatross, 0, pace)?.slowest else panic("it's out of reach")
    expect post.offer(:plain, :albatross, :bakery, 0, 0)
    expect post.grab(Pass { chair, stop: :albatross, tide: 0, speed }) is not none
  }

  shift = staged(day, 18_000, motor, post)
  coming = chances(shift)
  if coming.any(chance => chance.id == 0) { none } else { advise(shift, coming, 0, 0) }
}

test "a parcel that a full chair could fetch says so, though a free one could at another tide" {
  pace = each(Pace.all)
  expect advice_at_dolly(:tuesday, pace, [:five])?.label == "Chairs full"
  expect advice_at_dolly(:tuesday, pace, []) is none
}

test "a parcel that no chair reaches at Friday's high water waits for it, if a chair is free" {
  pace = each(Pace.all)
  expect advice_at_dolly(:friday, pace, [])?.label == "Wait for tide"
  expect advice_at_dolly(:friday, pace, [:five])?.label == "Wait for tide"
  expect advice_at_dolly(:friday, pace, [:five, :six])?.label == "Chairs full"
}

fn advice_on_route(shift: Shift, from: Stop, to: Stop) -> Advice {
  id = shift.post.id_at(:waiting(from)) else panic("nothing is waiting there")
  expect shift.post.parcels[id].to == to
  advice_for(shift, id)
}

// At 105 seconds chairs 4 and 5 could both fetch Dolly's parcel, if they weren't full.
test "the pilot's Tuesday says that the chairs are full, and never to wait for the tide" {
  for frame in play(Shift(:tuesday, 7, :full), :pilot, 100) {
    (shift, coming) = (frame.before, frame.coming)
    if shift.time_ms == 105_000 {
      expect advice_on_route(shift, :dolly, :bakery).label == "Chairs full"
      expect advice_on_route(shift, :albatross, :lighthouse).label == "Chairs full"
    }

    for id, parcel in shift.post.parcels {
      if parcel.is_open() {
        expect advise(shift, coming, id, shift.motor.speed()) != :wait_for_tide
      }
    }
  }
}

// The same moment of the day, with no parcel but this one, and so with every chair empty.
fn with_only(shift: Shift, parcel: Parcel) -> Shift {
  var post = Post(shift.pace())
  expect post.offer(parcel.kind, parcel.from, parcel.to, 0, parcel.posted_ms)
  staged(shift.day, shift.time_ms, shift.motor, post)
}

test "a parcel that emptying the chairs would give a gate says so, and only Friday says to wait" {
  set_time_limit(2m)
  var blocked = 0
  for frame in play(Shift(each(Day.all), each(1, 2, 7), each(Pace.all)), :pilot, 200) {
    (shift, coming) = (frame.before, frame.coming)
    for id, parcel in shift.post.parcels {
      if not parcel.is_open() or coming.any(chance => chance.id == id) { continue }
      advice = advise(shift, coming, id, shift.motor.speed()).label
      if advice == "Wait for tide" { expect shift.day == :friday }
      if parcel.place is :waiting(_) and not chances(with_only(shift, parcel)).is_empty() {
        expect advice == "Chairs full"
        blocked += 1
      }
    }
  }

  expect blocked > 0
}

// Whether some chair, if it were empty, would grab the parcel as it next went by, at some speed.
fn slow_has_gate_if_emptied(shift: Shift, parcel: Parcel) -> Bool {
  for chair in Chair.all {
    if not reach.calls_at(chair, parcel.kind.load, parcel.to, shift.pace()) { continue }
    wait_ms = F64(shift.motor.angle_until(chair, parcel.from)) / shift.motor.turn_rate()
    tide = tide_at(shift.day, shift.time_ms + wait_ms.to_int_clamped())
    for speed in 0..=(if shift.pace() == :gentle { 750 } else { 1000 }) {
      if reach.is_close(chair, :light, parcel.from, tide, speed) { return true }
    }
  }

  false
}

// The board's advice, worked out by trying every speed at every tide of the day.
fn slow_reason(shift: Shift, parcel: Parcel) -> Advice {
  if parcel.place is :waiting(_) and slow_has_gate_if_emptied(shift, parcel) { return :chairs_full }
  for chair in Chair.all {
    carried = shift.post.parcels.first_where(it => it.place == :aboard(chair))
    is_free = reach.calls_at(chair, parcel.kind.load, parcel.to, shift.pace())
      and (carried is none or carried?.to == parcel.from)
    is_its_chair = if parcel.place is :waiting(_) {
      is_free
    } else {
      parcel.place == :aboard(chair)
    }

    if not is_its_chair { continue }
    for tide in -shift.day.high_tide..=shift.day.high_tide {
      for speed in 0..=(if shift.pace() == :gentle { 750 } else { 1000 }) {
        (stop, load) = (parcel.next_stop(), carried?.kind.load else :light)
        if reach.is_close(chair, load, stop, tide, speed)
            and (parcel.place is :aboard(_) or reach.is_close(chair, :light, stop, tide, speed)) {
          return :wait_for_tide
        }
      }
    }
  }

  :chairs_full
}

test "a parcel with no gate waits for the tide if no emptied chair would do, and some tide would" {
  set_time_limit(2m)
  day = each(Day.all)
  var seen = Set<Advice>()
  for frame in play(Shift(day, 3, each(Pace.all)), :pilot, 100) {
    (shift, coming) = (frame.before, frame.coming)
    for id, parcel in shift.post.parcels {
      if not parcel.is_open() or shift.time_ms % 1000 != 0 { continue }
      if coming.any(chance => chance.id == id) { continue }
      expect advice_for(shift, id) == slow_reason(shift, parcel)
      seen.add(advice_for(shift, id))
    }
  }

  expect seen.has(:chairs_full)
  expect seen.has(:wait_for_tide) == (day == :friday)
}
