// The motor, which the player drives, and how far it has turned the ride.
import ./harbor { Stop }
import ./ride { Chair, Pace, Speed, full_speed, spin }

// Angles here are in millionths of a degree, so that even a millisecond's turn is measured finely.
pub const degree = 1_000_000
pub const full_turn = 360 * degree

// A motor's revs are thousandths of a Speed.
const fine = 1000

// These are the revs gained or lost in a millisecond, and how fast one gives way to the other.
const full_drive = 240
const full_drag = -200
const take_up = 3

// A real ride of this size turns a little too slowly to be fun.
const hurry = 1.3

type Revs = Int where 0 <= it <= full_speed * fine

pub type Motor {
  pub readonly pace: Pace,
  revs: Revs = 0,
  drive: Int = 0,
  pub readonly turned: Int = 0,
}
  claim 0 <= @turned < full_turn
  // A gentle ride never goes above 75%.
  claim if @pace == :gentle { @revs <= 750_000 and @speed() <= 750 }
  claim every method { @pace == old @pace }

pub fn Motor.new(pace: Pace) -> Motor { Motor { pace } }

pub fn Motor.speed(self) -> Speed { @revs / fine }

// How far the ride turns in a millisecond.
pub fn Motor.turn_rate(self) -> F64 { (hurry * spin(@speed())).to_degrees() * F64(degree) / 1000.0 }

// How far the ride has turned from one moment to another, less any whole turns.
pub spec fn turn_between(before: Motor, after: Motor) -> Int {
  (after.turned - before.turned).floor_mod(full_turn)
}

// The chair was short of the stop, and has now reached it or gone beyond.
pub spec fn has_passed(before: Motor, after: Motor, chair: Chair, stop: Stop) -> Bool {
  gap = (stop.bearing * degree - (before.turned + chair.bearing * degree)).floor_mod(full_turn)
  0 < gap <= turn_between(before, after)
}

// Runs for one millisecond.
pub fn Motor.run(edit self, is_driving: Bool) {
  claim 0 < turn_between(old self, self) <= degree

  @drive = (@drive + if is_driving { take_up } else { -take_up }).clamp(full_drag, full_drive)
  wanted = @revs + @drive
  @revs = wanted.clamp(0, @pace.top_speed * fine)

  // At either end of the range nothing builds up, so the next press or release answers at once.
  if @revs != wanted { @drive = 0 }

  angle = @turn_rate().round().to_int_clamped(1, degree)
  @turned = (@turned + angle) % full_turn
}

// Which chairs have gone by which stops in the millisecond since `before`. Every bearing is a whole
// degree, so there are none unless the ride has just reached one.
pub fn Motor.passes_since(self, before: Motor) -> List<(Chair, Stop)> {
  proved require turn_between(before, self) <= degree
  claim every chair: Chair {
    every stop: Stop {
      result.has((chair, stop)) == has_passed(before, self, chair, stop)
    }
  }

  claim are_apart(result)

  var passes = List<(Chair, Stop)>()
  degrees = @turned / degree
  if degrees == before.turned / degree { return passes }
  prove every chair: Chair {
    every stop: Stop {
      has_passed(before, self, chair, stop) == ((chair.bearing + degrees) % 360 == stop.bearing)
    }
  }

  for at, chair in Chair.all {
    invariant every pass in passes {
      Int(pass.0) < at and (pass.0.bearing + degrees) % 360 == pass.1.bearing
    }

    invariant every other: Chair {
      every stop: Stop {
        if Int(other) < at and (other.bearing + degrees) % 360 == stop.bearing {
          passes.has((other, stop))
        }
      }
    }

    if stop_on((chair.bearing + degrees) % 360) is some(stop) { passes.push((chair, stop)) }
  }

  passes
}

fn stop_on(bearing: Int) -> Stop? {
  claim every stop: Stop { (result == stop) == (stop.bearing == bearing) }

  Stop.all.first_where(stop => stop.bearing == bearing)
}

// No chair is at two stops at once, and no stop has two chairs.
pub spec fn are_apart(passes: [(Chair, Stop)]) -> Bool {
  every later in 0..passes.size {
    every earlier in 0..later {
      passes[earlier].0 != passes[later].0 and passes[earlier].1 != passes[later].1
    }
  }
}

// How far the ride has to turn before the chair next passes the stop. A chair that's exactly there
// has had its chance, and has a whole turn to go.
pub fn Motor.angle_until(self, chair: Chair, stop: Stop) -> Int {
  claim 0 < result <= full_turn
  claim (@turned + result + (chair.bearing - stop.bearing) * degree) % full_turn == 0

  full_turn - (@turned + (chair.bearing - stop.bearing) * degree).floor_mod(full_turn)
}
