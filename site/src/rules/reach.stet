// Which chairs can reach which stops, and at what speeds.
import ./harbor { Stop, Tide, ordinary_high_tide, perch }
import ./ride { Chair, Load, Pace, Speed, flight, seat }

pub const arms_length = 160

// Whether a chair that passes a stop comes close enough to grab or hand over a parcel.
pub fn is_close(chair: Chair, load: Load, stop: Stop, tide: Tide, speed: Speed) -> Bool {
  claim result == comes_close(chair, load, stop, tide, speed)

  across = flight(chair, load, speed).out - perch(stop, tide).out
  up = flight(chair, load, speed).up - perch(stop, tide).up
  across * across + up * up <= arms_length * arms_length
}

// Claims call this in place of `is_close`, which keeps its squares out of their proofs.
pub spec fn comes_close(chair: Chair, load: Load, stop: Stop, tide: Tide, speed: Speed) -> Bool {
  opaque

  across = seat(chair, speed).out - perch(stop, tide).out
  up = seat(chair, speed).up - (if load == :heavy { 120 } else { 0 }) - perch(stop, tide).up
  across * across + up * up <= 160 * 160
}

// Some speed in the ride's range brings the chair close enough. A gentle ride's range is shorter,
// so it reaches less.
pub fn reaches(chair: Chair, load: Load, stop: Stop, tide: Tide, pace: Pace) -> Bool {
  claim result == any speed: Speed {
    speed <= pace.top_speed and comes_close(chair, load, stop, tide, speed)
  }

  claim if always_reaches(chair, load, stop, pace) and -100 <= tide <= 100 { result }

  band(chair, load, stop, tide, pace) is not none
}

// A chair has to reach a stop at all ordinary tides to count, whatever the day, or a job could be
// left high and dry.
pub spec fn always_reaches(chair: Chair, load: Load, stop: Stop, pace: Pace) -> Bool {
  opaque

  every tide: Tide {
    if -100 <= tide <= 100 {
      any speed: Speed {
        speed <= pace.top_speed and comes_close(chair, load, stop, tide, speed)
      }
    }
  }
}

pub data Band { slowest: Speed, fastest: Speed }

// The speeds in the ride's range at which a chair comes close enough to a stop.
pub fn band(chair: Chair, load: Load, stop: Stop, tide: Tide, pace: Pace) -> Band? {
  claim if result is some(found) {
    comes_close(chair, load, stop, tide, found.slowest)
      and comes_close(chair, load, stop, tide, found.fastest)
      and found.fastest <= pace.top_speed
  }

  claim every speed: Speed {
    if speed <= pace.top_speed and comes_close(chair, load, stop, tide, speed) {
      result is some(found) and found.slowest <= speed <= found.fastest
    }
  }

  top_speed = pace.top_speed
  var slowest = 0, fastest: Int = top_speed
  while slowest <= top_speed and not is_close(chair, load, stop, tide, slowest) { slowest += 1 }
  if slowest > top_speed { return none }
  while fastest > slowest and not is_close(chair, load, stop, tide, fastest) { fastest -= 1 }
  Band { slowest, fastest }
}

fn survey(chair: Chair, load: Load, stop: Stop, pace: Pace) -> Bool {
  claim result == always_reaches(chair, load, stop, pace)

  // A speed that suits one tide mostly suits the next, which saves a search.
  var speed: Speed = 0
  for tide in -ordinary_high_tide..=ordinary_high_tide {
    invariant speed <= pace.top_speed
    invariant every done: Tide {
      if -100 <= done < tide { reaches(chair, load, stop, done, pace) }
    }

    if is_close(chair, load, stop, tide, speed) { continue }
    speed = band(chair, load, stop, tide, pace)?.fastest else return false
  }

  true
}

// A chair with this load reaches this stop at all ordinary tides, on a ride of this pace.
data Call { chair: Chair, load: Load, stop: Stop, pace: Pace }

type Timetable { calls: Set<Call> }
  claim every call: Call {
    @calls.has(call) == always_reaches(call.chair, call.load, call.stop, call.pace)
  }

fn possible_calls() -> List<Call> {
  claim every call: Call { result.has(call) }

  Chair.all.flat_map(chair => {
    Load.all.flat_map(load => {
      Stop.all.flat_map(stop => Pace.all.map(pace => Call { chair, load, stop, pace }))
    })
  })
}

fn Timetable.new() -> Timetable {
  made = possible_calls().filter(call => survey(call.chair, call.load, call.stop, call.pace))
  Timetable { calls: Set.of(made) }
}

// The survey is slow, so it's made when the page is built.
const timetable = Timetable()

// Claims about a whole step call this in place of `always_reaches`, which keeps their proofs quick.
pub fn calls_at(chair: Chair, load: Load, stop: Stop, pace: Pace) -> Bool {
  claim result == always_reaches(chair, load, stop, pace)

  timetable.calls.has(Call { chair, load, stop, pace })
}

// The chair reaches the sender empty and the addressee loaded, at all ordinary tides and this one.
pub fn can_carry(chair: Chair, load: Load, from: Stop, to: Stop, tide: Tide, pace: Pace) -> Bool {
  spec is_usual =
    always_reaches(chair, :light, from, pace) and always_reaches(chair, load, to, pace)
  claim result
    == (is_usual
      and reaches(chair, :light, from, tide, pace)
      and reaches(chair, load, to, tide, pace))

  calls_at(chair, :light, from, pace)
    and calls_at(chair, load, to, pace)
    and reaches(chair, :light, from, tide, pace)
    and reaches(chair, load, to, tide, pace)
}
