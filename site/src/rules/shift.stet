// One day's work, from dawn to dark: the clock, the jobs that come in and the chairs that pass.
import random
import ./day { Day }
import ./harbor { Stop, Tide, tide_at }
import ./kind { Kind }
import ./ledger { fee_due, is_fair, pays_each_end_once, streak_after }
import ./motor { Motor, degree, turn_between }
import ./passes { are_served, serve_next }
import ./post { Parcel, Pass, Place, Post, carries_on }
import ./reach { calls_at, can_carry, comes_close }
import ./ride { Chair, Pace, Speed }
import ./till { Till, delivery_fee, express_ms, pickup_fee }

pub const shift_ms = 180_000

const job_interval_ms = 2000

// Every day opens with the same two jobs, which are the first that a rising chair comes to.
const opening_jobs: List<(Stop, Stop)> = [(:bakery, :dolly), (:inn, :marigold)]

// A parcel has changed hands.
pub data Handover {
  id: Int,
  chair: Chair,
  stop: Stop,
  time_ms: Int,
  speed: Speed,
  is_delivery: Bool,
  pay: Int,
  streak: Int,
}

pub type Shift {
  pub readonly day: Day,
  pub readonly time_ms: Int = 0,
  pub readonly motor: Motor,
  pub readonly till: Till = Till(),
  pub readonly post: Post,
  rng: random.Rng,
  // Every handover of the day, in order. Only claims read this, so the page never keeps it.
  ledger: ProofOnly<List<Handover>> = proof_only([]),
}
  claim 0 <= @time_ms <= 180_000
  claim every parcel in @post.parcels { 0 <= parcel.posted_ms <= @time_ms }
  // No job is already too late when it's posted.
  claim every parcel in @post.parcels { parcel.posted_ms < 180_000 }
  // Two jobs may be open at dawn, and one more for every 15 seconds, but never more than seven.
  claim @post.open_count() <= 2 + @time_ms / 15_000 and @post.open_count() <= 7
  claim if @day == :monday { @post.open_count() <= 5 }
  claim every id, parcel in @post.parcels { is_kind_due(@day, id + 1, parcel.kind) }
  // Jobs and grabs are judged by the speeds that this day's motor has.
  claim @post.pace == @motor.pace
  // One chair could have carried each job at the very tide at which it was posted.
  claim every parcel in @post.parcels {
    any chair: Chair {
      can_carry(
        chair,
        parcel.kind.load,
        parcel.from,
        parcel.to,
        tide_at(@day, parcel.posted_ms),
        @pace(),
      )
    }
  }
  claim pays_each_end_once(@ledger, @post.parcels)
  claim every entry in @ledger {
    0 <= entry.id < @post.parcels.size and is_fair(entry, @post.parcels[entry.id], @day)
  }
  claim @till.coins == @ledger.sum(entry => entry.pay)
  // A handover within two seconds of the last adds one to the streak, and any other starts afresh.
  claim every at, entry in @ledger {
    entry.streak == min(streak_after(@ledger, at, entry.time_ms) + 1, 5)
  }
  claim every time_ms: Int {
    @till.streak_at(time_ms) == streak_after(@ledger, @ledger.size, time_ms)
  }
  // Whatever the page does with a shift, no parcel is lost or goes backward, and nor does the
  // clock.
  claim every method {
    carries_on(old @post.parcels, @post.parcels) and @time_ms >= old @time_ms
  }
  claim every method { @day == old @day }
  // A day stays gentle, or not, from its start to its end.
  claim every method { @pace() == old @pace() }
  // After hours, nothing is offered, changes hands or is paid for.
  claim every pub method {
    if old @time_ms == 180_000 { identical(@post, old @post) and identical(@till, old @till) }
  }

// Every third job is of the day's own kind, and Friday's take turns, express first.
spec fn is_kind_due(day: Day, number: Int, kind: Kind) -> Bool {
  is_express = (day == :wednesday and number % 3 == 0) or (day == :friday and number % 6 == 3)
  is_crate = (day == :thursday and number % 3 == 0) or (day == :friday and number % 6 == 0)
  (kind == :express) == is_express and (kind == :crate) == is_crate
}

pub fn Shift.new(day: Day, seed: Int, pace: Pace) -> Shift {
  claim result.day == day and result.pace() == pace

  var post = Post(pace)
  for (from, to) in opening_jobs { _ = post.offer(:plain, from, to, tide_at(day, 0), 0) }

  Shift { day, motor: Motor(pace), post, rng: random.new(seed) }
}

pub fn Shift.pace(self) -> Pace { @motor.pace }
pub fn Shift.tide(self) -> Tide { tide_at(@day, @time_ms) }
pub fn Shift.is_over(self) -> Bool { @time_ms >= shift_ms }
pub fn Shift.delivered_count(self) -> Int { @post.parcels.count(parcel => not parcel.is_open()) }

// What delivering the parcel now would pay, before any streak.
pub fn Shift.fee_for(self, parcel: Parcel) -> Int {
  claim if parcel.posted_ms <= @time_ms {
    result == fee_due(parcel.kind, @time_ms - parcel.posted_ms)
  }

  delivery_fee(parcel.kind, @time_ms - parcel.posted_ms)
}

// How long an open parcel has left to earn the express fee, rounded up, if it still can.
pub fn Shift.express_seconds_left(self, parcel: Parcel) -> Int? {
  claim if parcel.is_open() and parcel.posted_ms <= @time_ms < 180_000 {
    (result is not none) == (@fee_for(parcel) == 50)
  }

  left_ms = parcel.posted_ms + express_ms - @time_ms
  if parcel.kind != :express or not parcel.is_open() or left_ms < 0 or @is_over() { return none }
  left_ms.ceil_div(1000)
}

// Every frame is cut into steps of one millisecond, so that all screens play exactly the same game.
pub fn Shift.advance(edit self, ms: Int, is_driving: Bool) -> List<Handover> {
  claim @time_ms == min(old @time_ms + max(ms, 0), 180_000)
  claim if old @time_ms == 180_000 { result.is_empty() }
  claim @ledger == old @ledger + result
  claim every handover in result { old @time_ms < handover.time_ms <= @time_ms }
  claim if ms == 1 and old @time_ms < 180_000 { is_fair_step(old self, self) }
  claim identical(self, after_steps(old self, @time_ms - old @time_ms, is_driving))

  var handovers = List<Handover>()
  for done_ms in 0..min(ms, shift_ms - @time_ms) {
    invariant identical(self, after_steps(old self, done_ms, is_driving))

    handovers.append(@step(is_driving))
  }

  handovers
}

spec fn after_steps(shift: Shift, count: Int, is_driving: Bool) -> Shift {
  if count <= 0 {
    shift
  } else {
    after_step(after_steps(shift, count - 1, is_driving), is_driving)
  }
}

// A claim can't call `step` itself, since that edits its shift.
fn after_step(take shift: Shift, is_driving: Bool) -> Shift {
  if not shift.is_over() { _ = shift.step(is_driving) }
  shift
}

// After hours the ride winds down, and no more parcels change hands.
pub fn Shift.coast(edit self, ms: Int) {
  // Before dark, this would carry chairs past their stops unnoticed.
  require @is_over()

  for _ in 0..ms { @motor.run(false) }
}

// The ride has turned a little, and each pass was judged by the tide and the speed of that moment.
spec fn is_fair_step(was: Shift, now: Shift) -> Bool {
  (tide, speed) = (tide_at(now.day, now.time_ms), now.motor.speed())
  0 < turn_between(was.motor, now.motor) <= degree
    and are_served(
      was.post.parcels,
      now.post.parcels,
      now.motor.passes_since(was.motor),
      tide,
      speed,
      now.pace(),
    )
}

fn Shift.step(edit self, is_driving: Bool) -> List<Handover> {
  proved require @time_ms < shift_ms
  claim @time_ms == old @time_ms + 1
  claim @ledger == old @ledger + result
  claim every handover in result {
    handover.time_ms == @time_ms and handover.speed == @motor.speed()
  }

  claim is_fair_step(old self, self)

  before = @motor
  @motor.run(is_driving)
  @time_ms += 1

  var handovers = List<Handover>()
  passing = @motor.passes_since(before)
  for at, (chair, stop) in passing {
    // The passes so far have been served, and `serve_next` adds this one to them.
    invariant @post.parcels.size == old @post.parcels.size
      and carries_on(old @post.parcels, @post.parcels)
    invariant are_served(
      old @post.parcels,
      @post.parcels,
      passing[..at],
      @tide(),
      @motor.speed(),
      @pace(),
    )

    spec parcels = @post.parcels
    handovers.append(@call_at(chair, stop))
    proof serve_next(
      old @post.parcels,
      parcels,
      @post.parcels,
      passing,
      at,
      @tide(),
      @motor.speed(),
      @pace(),
    )
  }

  if @time_ms % job_interval_ms == 0 { @offer_job() }
  handovers
}

type Exchange = delivery | pickup

// A chair hands over first, so that it can leave with another parcel.
fn Shift.call_at(edit self, chair: Chair, stop: Stop) -> List<Handover> {
  claim @ledger == old @ledger + result
  claim @time_ms == old @time_ms and @motor == old @motor
  claim @post.parcels.size == old @post.parcels.size
  claim are_served(
    old @post.parcels,
    @post.parcels,
    [(chair, stop)],
    @tide(),
    @motor.speed(),
    @pace(),
  )
  claim every handover in result {
    handover.time_ms == @time_ms and handover.speed == @motor.speed()
  }

  var handovers = List<Handover>()
  if @exchange(chair, stop, :delivery) is some(delivery) { handovers.push(delivery) }
  if @exchange(chair, stop, :pickup) is some(pickup) { handovers.push(pickup) }
  handovers
}

// Moves a parcel and pays for it, if there's one to move. Its claims keep `call_at`'s proof quick.
fn Shift.exchange(edit self, chair: Chair, stop: Stop, which: Exchange) -> Handover? {
  spec is_near = comes_close(chair, :light, stop, old @tide(), old @motor.speed())
  spec is_empty = every parcel in old @post.parcels { parcel.place != :aboard(chair) }
  claim @post.parcels.size == old @post.parcels.size
  claim if which == :delivery {
    every id, was in old @post.parcels {
      is_due = was.place == :aboard(chair)
        and was.to == stop
        and comes_close(chair, was.kind.load, stop, old @tide(), old @motor.speed())
      @post.parcels[id].place == if is_due { Place.delivered(stop) } else { was.place }
    }
  }

  claim if which == :pickup {
    every id, was in old @post.parcels {
      is_due = is_near
        and is_empty
        and was.place == :waiting(stop)
        and calls_at(chair, was.kind.load, was.to, @pace())
      @post.parcels[id].place == if is_due { Place.aboard(chair) } else { was.place }
    }
  }

  (time_ms, speed, is_delivery) = (@time_ms, @motor.speed(), which == :delivery)
  pass = Pass { chair, stop, tide: @tide(), speed }
  id = try if is_delivery { @post.hand_over(pass) } else { @post.grab(pass) }
  (kind, waited_ms) = (@post.parcels[id].kind, time_ms - @post.parcels[id].posted_ms)
  fee = if is_delivery { delivery_fee(kind, waited_ms) } else { pickup_fee }
  prove @till.streak_at(time_ms) == streak_after(@ledger, @ledger.size, time_ms)
  pay = @till.ring_up(fee, time_ms)
  streak = @till.streak_at(time_ms)
  handover = Handover { id, chair, stop, time_ms, speed, is_delivery, pay, streak }
  prove streak == min(streak_after(@ledger, @ledger.size, time_ms) + 1, 5)
  @ledger = proof_only(@ledger + [handover])
  handover
}

// The harbor gets busier as the day goes on.
fn job_limit(day: Day, time_ms: Int) -> Int { min(2 + time_ms / 15_000, day.most_jobs) }

fn Shift.offer_job(edit self) {
  if @is_over() or @post.open_count() >= job_limit(@day, @time_ms) { return }
  kind = @day.kind_of_job(@post.parcels.size + 1)
  routes = Stop.all.flat_map(from => {
    Stop.all.filter(to => @post.can_offer(kind, from, to, @tide())).map(to => (from, to))
  })

  (from, to) = @rng.choice(routes) else return
  _ = @post.offer(kind, from, to, @tide(), @time_ms)
}
