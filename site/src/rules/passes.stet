// What has to happen to the parcels when chairs go by stops. These are only for claims.
import ./harbor { Stop, Tide }
import ./motor { are_apart }
import ./post { Parcel, Place, carries_on }
import ./reach { calls_at, comes_close }
import ./ride { Chair, Pace, Speed }

// Each parcel has changed hands if, and only if, one of the passes called for it.
pub spec fn are_served(
  before: [Parcel],
  after: [Parcel],
  passes: [(Chair, Stop)],
  tide: Tide,
  speed: Speed,
  pace: Pace,
) -> Bool {
  before.size <= after.size and every id, was in before {
    match was.place {
      :waiting(stop) => after[id].place is not :delivered(_) and every chair: Chair {
        (after[id].place == :aboard(chair))
          == (passes.has((chair, stop))
            and comes_close(chair, :light, stop, tide, speed)
            and calls_at(chair, was.kind.load, was.to, pace)
            and has_room(before, chair, stop, tide, speed))
      }
      :aboard(chair) => after[id].place
        == if passes.has((chair, was.to))
            and comes_close(chair, was.kind.load, was.to, tide, speed) {
              Place.delivered(was.to)
            } else {
              was.place
            }
      :delivered(_) => after[id].place == was.place
    }
  }
}

// The chair is empty, or will be once it has handed over here.
pub spec fn has_room(
  parcels: [Parcel],
  chair: Chair,
  stop: Stop,
  tide: Tide,
  speed: Speed,
) -> Bool {
  every parcel in parcels {
    if parcel.place == :aboard(chair) {
      parcel.to == stop and comes_close(chair, parcel.kind.load, stop, tide, speed)
    }
  }
}

// Passes that share no chair and no stop can be served one after another.
pub proof fn serve_next(
  start: [Parcel],
  before: [Parcel],
  after: [Parcel],
  passes: [(Chair, Stop)],
  at: Int,
  tide: Tide,
  speed: Speed,
  pace: Pace,
) {
  require 0 <= at < passes.size and are_apart(passes)
  require before.size == start.size and carries_on(start, before)
  require are_served(start, before, passes[..at], tide, speed, pace)
  require are_served(before, after, [passes[at]], tide, speed, pace)
  claim are_served(start, after, passes[..at + 1], tide, speed, pace)

  (chair, stop) = passes[at]
  prove every other: Stop { not passes[..at].has((chair, other)) }
  prove every other: Chair { not passes[..at].has((other, stop)) }

  prove has_room(start, chair, stop, tide, speed) == has_room(before, chair, stop, tide, speed)
}
