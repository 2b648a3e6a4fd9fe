// Which chairs can reach which stops, and at what speeds.
import ./harbor { Stop, Tide, high_tide, perch }
import ./ride { Chair, Speed, Spot, seat, top_speed }

pub const arms_length = 160

// Whether a chair that passes a stop comes close enough to grab or hand over a parcel.
pub fn is_close(chair: Chair, stop: Stop, tide: Tide, speed: Speed) -> Bool {
  claim result == is_within(160, seat(chair, speed), perch(stop, tide))

  across = seat(chair, speed).out - perch(stop, tide).out
  up = seat(chair, speed).up - perch(stop, tide).up
  across * across + up * up <= arms_length * arms_length
}

spec fn is_within(distance: Int, one: Spot, other: Spot) -> Bool {
  (across, up) = (one.out - other.out, one.up - other.up)
  across * across + up * up <= distance * distance
}

// A chair has to reach a stop at every tide to count, or a job could be left high and dry.
pub spec fn always_reaches(chair: Chair, stop: Stop) -> Bool {
  opaque

  every tide: Tide {
    any speed: Speed { is_close(chair, stop, tide, speed) }
  }
}

pub data Band { slowest: Speed, fastest: Speed }

// The speeds at which a chair comes close enough to a stop.
pub fn band(chair: Chair, stop: Stop, tide: Tide) -> Band? {
  claim if result is some(found) {
    is_close(chair, stop, tide, found.slowest) and is_close(chair, stop, tide, found.fastest)
  }

  claim every speed: Speed {
    if is_close(chair, stop, tide, speed) {
      result is some(found) and found.slowest <= speed <= found.fastest
    }
  }

  var slowest = 0, fastest = top_speed
  while slowest <= top_speed and not is_close(chair, stop, tide, slowest) { slowest += 1 }
  if slowest > top_speed { return none }
  while fastest > slowest and not is_close(chair, stop, tide, fastest) { fastest -= 1 }
  Band { slowest, fastest }
}

// The survey tries only every so many speeds, since nobody could hold the ride in a narrower band.
const survey_step = 25

fn is_in_range(chair: Chair, stop: Stop, tide: Tide) -> Bool {
  claim if result {
    any speed: Speed { is_close(chair, stop, tide, speed) }
  }

  for speed in 0..=top_speed by survey_step {
    if is_close(chair, stop, tide, speed) { return true }
  }

  false
}

fn survey(chair: Chair, stop: Stop) -> Bool {
  claim if result { always_reaches(chair, stop) }

  for tide in -high_tide..=high_tide {
    if not is_in_range(chair, stop, tide) { return false }
  }

  true
}

// A chair, and a stop that it calls at.
type Call { chair: Chair, stop: Stop }
  claim always_reaches(@chair, @stop)

fn find_calls() -> List<Call> {
  var found = List<Call>()
  for chair in Chair.all {
    for stop in Stop.all {
      if survey(chair, stop) { found.push(Call { chair, stop }) }
    }
  }

  found
}

fn calls_at(calls: [Call], chair: Chair, stop: Stop) -> Bool {
  claim if result { always_reaches(chair, stop) }

  calls.any(call => call.chair == chair and call.stop == stop)
}

// The survey is slow, so it's made when the page is built.
const timetable = find_calls()

pub fn can_carry(chair: Chair, from: Stop, to: Stop) -> Bool {
  claim result == (always_reaches(chair, from) and always_reaches(chair, to))

  calls_at(timetable, chair, from) and calls_at(timetable, chair, to)
}
