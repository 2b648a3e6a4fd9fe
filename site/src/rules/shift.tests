import ./forecast
import ./players { hover, play, sweep }

test "the first job is picked up low down, and delivered a little higher" {
  var shift = Shift(:tuesday, 1)
  [pickup] = hover(edit shift, 200, 9000) else panic("expected one pickup")
  expect (pickup.id, pickup.stop, pickup.is_delivery, pickup.pay) == (0, :bakery, false, 2)

  delivery = hover(edit shift, 450, 8000).first_where(it => it.id == 0) else panic("not delivered")
  expect (delivery.chair, delivery.stop, delivery.is_delivery) == (pickup.chair, :dolly, true)
  expect shift.delivered_count() == 1
}

test "an idle ride earns nothing, jobs stop piling up at seven, and the day ends on time" {
  var shift = Shift(:tuesday, 1)
  expect shift.advance(14_000, false).is_empty() and shift.post.parcels.size == 2
  expect shift.advance(165_999, false).is_empty() and not shift.is_over()
  expect shift.advance(5000, true).is_empty() and shift.is_over()
  expect shift.time_ms == 180_000 and shift.post.parcels.size == 7 and shift.till.coins == 0
}

test "a ride that's flat out flies over everything" {
  var shift = Shift(:tuesday, 1)
  _ = shift.advance(5000, true)
  expect shift.advance(shift_ms, true).is_empty()
}

test "a chair can hand over one parcel and leave with another" {
  var shift = Shift(:tuesday, 1)
  expect shift.post.grab(Pass { chair: :four, stop: :bakery, tide: 0, speed: 220 }) == 0
  while shift.motor.speed() < 440 { shift.motor.run(true) }

  expect shift.post.offer(:plain, :dolly, :lighthouse, 0, 0)
  expect shift.call_at(:four, :dolly).map(it => (it.id, it.is_delivery, it.pay))
    == [(0, true, 20), (2, false, 4)]
}

type FrameMs = Int where 0 <= it <= 250
type Frames = List<FrameMs> where it.any(ms => ms > 0)

// Plays for `ms`, in frames of the given lengths, which repeat.
fn Shift.advance_in(edit self, ms: Int, is_driving: Bool, frames: [Int]) -> List<Handover> {
  var handovers = List<Handover>(), left_ms = ms
  while left_ms > 0 {
    for frame_ms in frames {
      handovers.append(@advance(min(frame_ms, left_ms), is_driving))
      left_ms -= min(frame_ms, left_ms)
    }
  }

  handovers
}

// Sweeps the speed up and down, and expects the frames to make no difference to anything.
fn expect_same_game(seed: Int, presses: Int, frames: [Int]) {
  var whole = Shift(:tuesday, seed), cut = Shift(:tuesday, seed)
  for press in 0..presses {
    held_ms = if press % 24 < 10 { 500 } else { 250 }
    for (ms, is_driving) in [(held_ms, true), (770 - held_ms, false)] {
      expect cut.advance_in(ms, is_driving, frames) == whole.advance(ms, is_driving)
      expect cut.time_ms == whole.time_ms and cut.motor == whole.motor
      expect cut.post == whole.post and cut.till == whole.till
    }
  }

  expect whole.delivered_count() > 0
}

test "one long frame plays as many short ones do, all day, on any usual screen" {
  frames: List<Int> = each([20], [7], [16], [17], [16, 17, 17], [8, 8, 9], [33, 250, 0, 4])
  expect_same_game(1, 240, frames)
}

test "uneven frames play the same game too" (frames: Frames) {
  expect_same_game(5, 40, frames.map(ms => Int(ms)))
}

test "with no deliveries, a third job comes at 16 seconds and the seventh at 76" {
  var shift = Shift(:tuesday, each(1..=4))
  _ = shift.advance(shift_ms, false)
  expect shift.post.parcels.map(parcel => parcel.posted_ms)
    == [0, 0, 16_000, 30_000, 46_000, 60_000, 76_000]
}

table allowed_jobs(seconds: Int) -> Int {
  0..=14  => 2
  15..=29 => 3
  30..=44 => 4
  45..=59 => 5
  60..=74 => 6
  else    => 7
}

test "all day, a job comes every two seconds if there's room for it, and at no other time" {
  var shift = Shift(each(Day.all), each(1, 2))
  for seconds in 1..=180 {
    count_before = shift.post.parcels.size
    _ = sweep(edit shift, 1)
    open = shift.post.parcels[..count_before].count(parcel => parcel.place is not :delivered(_))
    has_room = open < allowed_jobs(seconds) and (open < 5 or shift.day != :monday)
    is_due = seconds % 2 == 0 and seconds < 180 and has_room
    expect shift.post.parcels[count_before..].map(parcel => parcel.posted_ms)
      == if is_due { [seconds * 1000][..] } else { [] }
  }

  // With fewer jobs open, a blind sweep gets through fewer.
  expect shift.post.parcels.size >= if shift.day == :monday { 15 } else { 20 }
}

test "no job is posted as the day ends, though there's room for one" {
  var shift = Shift(:tuesday, 1)
  shift.time_ms = 177_999
  _ = shift.advance(5000, false)
  expect shift.post.parcels.map(parcel => parcel.posted_ms) == [0, 0, 178_000]
}

test "after hours the ride winds down past waiting parcels, and leaves them there" {
  var shift = Shift(:tuesday, 1)
  _ = shift.advance(shift_ms, true)
  closed = shift
  expect shift.advance(5000, false).is_empty() and shift.motor == closed.motor
  shift.coast(6000)
  expect closed.motor.speed() == 1000 and shift.motor.speed() == 0
  expect shift.post == closed.post and shift.till == closed.till and shift.time_ms == 180_000
}

// Every route that the next job takes, on one seed or another, if it comes at this moment.
fn next_routes(day: Day, post: Post, time_ms: Int) -> Set<(Stop, Stop)> {
  var offered = Set<(Stop, Stop)>()
  for seed in 0..400 {
    var shift = Shift { day, time_ms: time_ms - 1, post, rng: random.new(seed) }
    _ = shift.advance(1, false)
    job = shift.post.parcels[post.parcels.size]
    offered.add((job.from, job.to))
  }

  offered
}

// The opening jobs are left waiting at the bakery and the inn, so no other can start there.
test "the third job may be any that one chair could carry" {
  offered = next_routes(:tuesday, Shift(:tuesday, 1).post, 16_000)
  for from in Stop.all {
    for to in Stop.all {
      has_carrier = Chair.all.any(chair => reach.can_carry(chair, :light, from, to, 0, :full))
      expect offered.has((from, to)) == (has_carrier and from != to and from is not :bakery | :inn)
    }
  }
}

// These figures are from the game as it was before it had a week. The last adds up each payment
// times its moment.
test "Tuesday offers and pays just what the one-day game did" {
  (seed, coins, jobs, fingerprint) =
    each((1, 654, 29, 59_871_162), (2, 712, 34, 80_033_020), (3, 427, 26, 41_213_491))
  var shift = Shift(:tuesday, seed)
  handovers = sweep(edit shift, 180)
  expect shift.till.coins == coins and shift.post.parcels.size == jobs
  expect handovers.sum(it => it.time_ms * it.pay) == fingerprint
}

test "an idle Monday has five jobs from 46 seconds until dark, and any other day has seven" {
  var shift = Shift(each(Day.all), each(1..=4))
  _ = shift.advance(shift_ms, false)
  posted = shift.post.parcels.map(parcel => parcel.posted_ms)
  expect posted[..5] == [0, 0, 16_000, 30_000, 46_000]
  expect posted.size == if shift.day == :monday { 5 } else { 7 }
}

test "Friday's high water holds back a job that no chair could carry just then" {
  (at_high, at_mean) = (next_routes(:friday, Post(), 22_000), next_routes(:friday, Post(), 44_000))
  expect at_high.has((:bakery, :dolly)) and not at_high.has((:albatross, :dolly))
  expect at_mean.has((:albatross, :dolly))
}

table first_kinds(day: Day) -> Str {
  :monday or :tuesday => "ppppppppppppppppp"
  :wednesday          => "ppeppeppeppeppepp"
  :thursday           => "ppcppcppcppcppcpp"
  :friday             => "ppeppcppeppcppepp"
}

test "every third job is of the day's own kind, counting the opening two" {
  var shift = Shift(each(Day.all), 1)
  _ = sweep(edit shift, 180)
  kinds = shift.post.parcels[..17].map(parcel => parcel.kind.name.first_bytes(1))
  expect kinds.join("") == first_kinds(shift.day)
}

// A Monday with no jobs, on which the ride has just come up to this speed.
fn shift_at(speed: Speed, pace: Pace = :full) -> Shift {
  var shift = Shift {
    day: :monday,
    motor: Motor(pace: pace),
    post: Post(pace: pace),
    rng: random.new(1),
  }

  while shift.motor.speed() < speed { shift.motor.run(true) }

  shift
}

// Posts a parcel at 30 seconds, and has chair 4 grab it.
fn Shift.load_chair_four(edit self, kind: Kind, to: Stop) {
  id = @post.parcels.size
  expect @post.offer(kind, :bakery, to, 0, 30_000)
  expect @post.grab(Pass { chair: :four, stop: :bakery, tide: 0, speed: 220 }) == id
}

test "a delivery pays by its parcel's kind, its wait and the streak" {
  (kind, time_ms, streak, pay) = each(
    (Kind.express, 45_000, 3, 150),
    (Kind.express, 45_001, 3, 45),
    (Kind.crate, 37_000, 1, 36),
    (Kind.crate, 70_000, 1, 20),
  )
  var shift = shift_at(450)
  shift.time_ms = time_ms
  shift.load_chair_four(kind, :dolly)
  for _ in 1..streak { _ = shift.till.ring_up(2, time_ms) }

  expect shift.call_at(:four, :dolly).map(it => it.pay) == [pay]
}

test "an express parcel's seconds count down for as long as it would pay 50" {
  var shift = shift_at(0), left = List<Int?>()
  shift.load_chair_four(:express, :dolly)
  for time_ms in [30_000, 30_999, 31_000, 44_999, 45_000, 45_001] {
    shift.time_ms = time_ms
    left.push(shift.express_seconds_left(shift.post.parcels[0]))
  }

  expect left == [15, 15, 14, 1, 0, none]
}

test "a crate is handed over from where its chair sags to, and the next parcel grabbed from above" {
  (kind, speed, moved) = each(
    (Kind.plain, 750, "delivery pickup"),
    (Kind.crate, 750, ""),
    (Kind.crate, 900, "delivery pickup"),
    (Kind.crate, 990, "delivery"),
  )
  var shift = shift_at(speed)
  shift.time_ms = 30_000
  shift.load_chair_four(kind, :lighthouse)
  expect shift.post.offer(:plain, :lighthouse, :dolly, 0, 30_000)

  gates = forecast.chances(shift).filter(it => it.chair == :four and it.suits(speed))
  handovers = shift.call_at(:four, :lighthouse)
  expect handovers.map(it => if it.is_delivery { "delivery" } else { "pickup" }).join(" ") == moved
  expect gates.map(it => it.id) == handovers.map(it => it.id)
}

test "a chair that couldn't deliver a crate has no gate for it" {
  var shift = shift_at(800)
  expect shift.post.offer(:crate, :lighthouse, :clock_tower, 0, 0)
  expect forecast.chances(shift).map(it => it.chair) == [:three]
}

test "a crate is only offered on a route that suits a crate" {
  var post = Post()
  for from in [Stop.kittiwake, :marigold] { expect post.offer(:plain, from, :inn, 0, 0) }

  offered = next_routes(:thursday, post, 30_000)
  expect offered.has((:inn, :bakery)) and not offered.has((:bakery, :clock_tower))
}

test "a Tuesday that stays under 75% opens the same way, gentle or not" {
  var shift = Shift(:tuesday, 1, pace: each(Pace.all))
  var handovers = shift.advance(1100, true) + shift.advance(400, false)
  while shift.time_ms < 7000 {
    handovers.append(shift.advance(1, shift.motor.speed() < 470))
  }

  expect handovers[..3].map(it => (it.chair.number, it.stop, it.time_ms, it.pay))
    == [(4, :bakery, 1247, 2), (3, :inn, 2265, 4), (4, :dolly, 6569, 18)]
}

test "a gentle ride that's held all day stays at 75%, and winds down from there" {
  var shift = Shift(each(Day.all), 1, pace: :gentle)
  _ = shift.advance(3165, true)
  while not shift.is_over() {
    expect shift.motor.speed() == 750
    _ = shift.advance(50, true)
  }

  shift.coast(1000)
  expect shift.motor.speed() == 556
}

test "at a gentle ride's top, chair 2 delivers to the Clock Tower, and chair 4 has to come down" {
  (chair, speed, delivered) = each((Chair.two, 750, 1), (Chair.four, 750, 0), (Chair.four, 700, 1))
  (from, grab_speed) = if chair == :two { (Stop.inn, 400) } else { (Stop.bakery, 220) }
  var shift = shift_at(speed, pace: :gentle)
  expect shift.post.offer(:plain, from, :clock_tower, 0, 0)
  expect shift.post.grab(Pass { chair, stop: from, tide: 0, speed: grab_speed }) == 0

  gates = forecast.chances(shift).count(it => it.suits(speed))
  expect shift.call_at(chair, :clock_tower).size == delivered and gates == delivered
}

// At Friday's high water, chair 1 reaches Kittiwake only from 76.6% up.
test "a gentle ride waits for the tide where a full one would go faster" {
  (pace, advice) = each((Pace.full, "Faster"), (Pace.gentle, "Wait for tide"))
  var shift = Shift { ..shift_at(600, pace: pace), day: :friday, time_ms: 20_000 }
  expect shift.post.offer(:plain, :inn, :kittiwake, 0, 0)
  expect shift.post.grab(Pass { chair: :one, stop: :inn, tide: 0, speed: 400 }) == 0
  expect forecast.advise(shift, forecast.chances(shift), 0, 600).label == advice
}

// The advice for a parcel that waits at Dolly for Albatross, 18 seconds into an idle day, while
// these chairs have parcels for the bakery. It's none if the parcel has a gate.
fn advice_at_dolly(day: Day, pace: Pace, full_chairs: [Chair]) -> forecast.Advice? {
  var shift = Shift { ..shift_at(0, pace: pace), day, time_ms: 18_000 }
  for _ in 0..18_000 { shift.motor.run(false) }

  expect shift.post.offer(:plain, :dolly, :albatross, 0, 0)
  for chair in full_chairs {
    speed = reach.band(chair, :light, :albatross, 0, pace)?.slowest else panic("it's out of reach")
    expect shift.post.offer(:plain, :albatross, :bakery, 0, 0)
    expect shift.post.grab(Pass { chair, stop: :albatross, tide: 0, speed }) is not none
  }

  coming = forecast.chances(shift)
  if coming.any(chance => chance.id == 0) { none } else { forecast.advise(shift, coming, 0, 0) }
}

test "a parcel that a full chair could fetch says so, though a free one could at another tide" {
  pace = each(Pace.all)
  expect advice_at_dolly(:tuesday, pace, [:five])?.label == "Chairs full"
  expect advice_at_dolly(:tuesday, pace, []) is none
}

test "a parcel that no chair reaches at Friday's high water waits for it, if a chair is free" {
  pace = each(Pace.all)
  expect advice_at_dolly(:friday, pace, [])?.label == "Wait for tide"
  expect advice_at_dolly(:friday, pace, [:five])?.label == "Wait for tide"
  expect advice_at_dolly(:friday, pace, [:five, :six])?.label == "Chairs full"
}

// The same moment of the day, with no parcel but this one, and so with every chair empty.
fn Shift.with_only(self, parcel: Parcel) -> Shift {
  var post = Post(pace: @pace())
  expect post.offer(parcel.kind, parcel.from, parcel.to, 0, parcel.posted_ms)
  Shift { ..self, post }
}

test "a parcel that emptying the chairs would give a gate says so, and only Friday says to wait" {
  set_time_limit(2m)
  var blocked = 0
  for frame in play(Shift(each(Day.all), each(1, 2, 7), pace: each(Pace.all)), :pilot, 200) {
    (shift, coming) = (frame.before, frame.coming)
    for id, parcel in shift.post.parcels {
      if not parcel.is_open() or coming.any(chance => chance.id == id) { continue }
      advice = forecast.advise(shift, coming, id, shift.motor.speed()).label
      if advice == "Wait for tide" { expect shift.day == :friday }
      if parcel.place is :waiting(_) and not forecast.chances(shift.with_only(parcel)).is_empty() {
        expect advice == "Chairs full"
        blocked += 1
      }
    }
  }

  expect blocked > 0
}
