import ./forecast
import ./motor { motor_at }
import ./players { hover }

// A shift that's put together at some moment, and not played up to it.
pub fn staged(day: Day, time_ms: Int, motor: Motor, post: Post, seed: Int = 1) -> Shift {
  Shift { day, time_ms, motor, post, rng: random.new(seed) }
}

// A Monday with no jobs, on which the ride has just come up to this speed.
fn shift_at(speed: Speed, pace: Pace) -> Shift {
  staged(:monday, 0, motor_at(speed, pace), Post(pace))
}

test "the first job is picked up low down, and delivered a little higher" {
  var shift = Shift(:tuesday, 1, :full)
  [pickup] = hover(edit shift, 200, 9000) else panic("expected one pickup")
  expect (pickup.id, pickup.stop, pickup.is_delivery, pickup.pay) == (0, :bakery, false, 2)

  delivery = hover(edit shift, 450, 8000).first_where(it => it.id == 0) else panic("not delivered")
  expect (delivery.chair, delivery.stop, delivery.is_delivery) == (pickup.chair, :dolly, true)
  expect shift.delivered_count() == 1
}

test "an idle ride earns nothing, jobs stop piling up at seven, and the day ends on time" {
  var shift = Shift(:tuesday, 1, :full)
  expect shift.advance(14_000, false).is_empty() and shift.post.parcels.size == 2
  expect shift.advance(165_999, false).is_empty() and not shift.is_over()
  expect shift.advance(5000, true).is_empty() and shift.is_over()
  expect shift.time_ms == 180_000 and shift.post.parcels.size == 7 and shift.till.coins == 0
}

test "a ride that's flat out flies over everything" {
  var shift = Shift(:tuesday, 1, :full)
  _ = shift.advance(5000, true)
  expect shift.advance(shift_ms, true).is_empty()
}

test "a chair can hand over one parcel and leave with another" {
  var shift = Shift(:tuesday, 1, :full)
  expect shift.post.grab(Pass { chair: :four, stop: :bakery, tide: 0, speed: 220 }) == 0
  while shift.motor.speed() < 440 { shift.motor.run(true) }

  expect shift.post.offer(:plain, :dolly, :lighthouse, 0, 0)
  expect shift.call_at(:four, :dolly).map(it => (it.id, it.is_delivery, it.pay))
    == [(0, true, 20), (2, false, 4)]
}

type FrameMs = Int where 0 <= it <= 250
type Frames = List<FrameMs> where it.any(ms => ms > 0)

// Plays for `ms`, in frames of the given lengths, which repeat.
fn Shift.advance_in(edit self, ms: Int, is_driving: Bool, frames: [Int]) -> List<Handover> {
  var handovers = List<Handover>(), left_ms = ms
  while left_ms > 0 {
    for frame_ms in frames {
      handovers.append(@advance(min(frame_ms, left_ms), is_driving))
      left_ms -= min(frame_ms, left_ms)
    }
  }

  handovers
}

// Sweeps the speed up and down, and expects the frames to make no difference to anything.
fn expect_same_game(seed: Int, presses: Int, frames: [Int]) {
  var whole = Shift(:tuesday, seed, :full), cut = Shift(:tuesday, seed, :full)
  for press in 0..presses {
    held_ms = if press % 24 < 10 { 500 } else { 250 }
    for (ms, is_driving) in [(held_ms, true), (770 - held_ms, false)] {
      expect cut.advance_in(ms, is_driving, frames) == whole.advance(ms, is_driving)
      expect cut.time_ms == whole.time_ms and cut.motor == whole.motor
      expect cut.post == whole.post and cut.till == whole.till
    }
  }

  expect whole.delivered_count() > 0
}

test "one long frame plays as many short ones do, all day, on any usual screen" {
  frames: List<Int> = each([20], [7], [16], [17], [16, 17, 17], [8, 8, 9], [33, 250, 0, 4])
  expect_same_game(1, 240, frames)
}

test "uneven frames play the same game too" (frames: Frames) {
  expect_same_game(5, 40, frames.map(ms => Int(ms)))
}

test "after hours the ride winds down past waiting parcels, and leaves them there" {
  var shift = Shift(:tuesday, 1, :full)
  _ = shift.advance(shift_ms, true)
  closed = shift
  expect shift.advance(5000, false).is_empty() and shift.motor == closed.motor
  shift.coast(6000)
  expect closed.motor.speed() == 1000 and shift.motor.speed() == 0
  expect shift.post == closed.post and shift.till == closed.till and shift.time_ms == 180_000
}

// Posts a parcel at 30 seconds, and has chair 4 grab it.
fn Shift.load_chair_four(edit self, kind: Kind, to: Stop) {
  id = @post.parcels.size
  expect @post.offer(kind, :bakery, to, 0, 30_000)
  expect @post.grab(Pass { chair: :four, stop: :bakery, tide: 0, speed: 220 }) == id
}

test "a delivery pays by its parcel's kind, its wait and the streak" {
  (kind, time_ms, streak, pay) = each(
    (Kind.express, 45_000, 3, 150),
    (Kind.express, 45_001, 3, 45),
    (Kind.crate, 37_000, 1, 36),
    (Kind.crate, 70_000, 1, 20),
  )
  var shift = shift_at(450, :full)
  shift.time_ms = time_ms
  shift.load_chair_four(kind, :dolly)
  for _ in 1..streak { _ = shift.till.ring_up(2, time_ms) }

  expect shift.call_at(:four, :dolly).map(it => it.pay) == [pay]
}

test "an express parcel's seconds count down for as long as it would pay 50" {
  var shift = shift_at(0, :full), left = List<Int?>()
  shift.load_chair_four(:express, :dolly)
  for time_ms in [30_000, 30_999, 31_000, 44_999, 45_000, 45_001] {
    shift.time_ms = time_ms
    left.push(shift.express_seconds_left(shift.post.parcels[0]))
  }

  expect left == [15, 15, 14, 1, 0, none]
}

test "a crate is handed over from where its chair sags to, and the next parcel grabbed from above" {
  (kind, speed, moved) = each(
    (Kind.plain, 750, "delivery pickup"),
    (Kind.crate, 750, ""),
    (Kind.crate, 900, "delivery pickup"),
    (Kind.crate, 990, "delivery"),
  )
  var shift = shift_at(speed, :full)
  shift.time_ms = 30_000
  shift.load_chair_four(kind, :lighthouse)
  expect shift.post.offer(:plain, :lighthouse, :dolly, 0, 30_000)

  gates = forecast.chances(shift).filter(it => it.chair == :four and it.suits(speed))
  handovers = shift.call_at(:four, :lighthouse)
  expect handovers.map(it => if it.is_delivery { "delivery" } else { "pickup" }).join(" ") == moved
  expect gates.map(it => it.id) == handovers.map(it => it.id)
}

test "a Tuesday that stays under 75% opens the same way, gentle or not" {
  var shift = Shift(:tuesday, 1, each(Pace.all))
  var handovers = shift.advance(1100, true) + shift.advance(400, false)
  while shift.time_ms < 7000 {
    handovers.append(shift.advance(1, shift.motor.speed() < 470))
  }

  expect handovers[..3].map(it => (it.chair.number, it.stop, it.time_ms, it.pay))
    == [(4, :bakery, 1247, 2), (3, :inn, 2265, 4), (4, :dolly, 6569, 18)]
}

test "a gentle ride that's held all day stays at 75%, and winds down from there" {
  var shift = Shift(each(Day.all), 1, :gentle)
  _ = shift.advance(3165, true)
  while not shift.is_over() {
    expect shift.motor.speed() == 750
    _ = shift.advance(50, true)
  }

  shift.coast(1000)
  expect shift.motor.speed() == 556
}

test "at a gentle ride's top, chair 2 delivers to the Clock Tower, and chair 4 has to come down" {
  (chair, speed, delivered) = each((Chair.two, 750, 1), (Chair.four, 750, 0), (Chair.four, 700, 1))
  (from, grab_speed) = if chair == :two { (Stop.inn, 400) } else { (Stop.bakery, 220) }
  var shift = shift_at(speed, :gentle)
  expect shift.post.offer(:plain, from, :clock_tower, 0, 0)
  expect shift.post.grab(Pass { chair, stop: from, tide: 0, speed: grab_speed }) == 0

  gates = forecast.chances(shift).count(it => it.suits(speed))
  expect shift.call_at(chair, :clock_tower).size == delivered and gates == delivered
}
