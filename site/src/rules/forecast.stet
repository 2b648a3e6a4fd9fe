// Looks one turn ahead, for the chances that each parcel has to change hands.
import ./harbor { Stop, Tide, tide_at }
import ./kind { Kind }
import ./post { Parcel, Post }
import ./reach { Band }
import ./ride { Chair, Speed }
import ./shift { Shift }

// A chair will pass a stop after the ride turns by `angle`, and will serve it at a speed in `band`.
pub data Chance {
  id: Int,
  kind: Kind,
  addressee: Stop,
  chair: Chair,
  stop: Stop,
  angle: Int,
  wait_ms: Int,
  band: Band,
}

pub fn Chance.is_delivery(self) -> Bool { @stop == @addressee }
pub fn Chance.suits(self, speed: Speed) -> Bool { @band.slowest <= speed <= @band.fastest }

// The soonest comes first.
pub fn chances(shift: Shift) -> List<Chance> {
  var found = List<Chance>()
  for id, parcel in shift.post.parcels {
    found.append(chairs_for(shift.post, parcel).filter_map(chair => next_chance(shift, id, chair)))
  }

  found.sorted_by(chance => chance.angle)
}

// The chairs that would make the parcel's next handover, if they came close enough.
fn chairs_for(post: Post, parcel: Parcel) -> List<Chair> {
  match parcel.place {
    :waiting(_) => Chair.all.filter(chair => could_collect(post, chair, parcel))
    :aboard(chair) => [chair]
    :delivered(_) => []
  }
}

// A full chair counts too, if it will be emptied at the very stop where the parcel is waiting.
fn could_collect(post: Post, chair: Chair, parcel: Parcel) -> Bool {
  carried_id = post.id_at(:aboard(chair)) else return post.would_grab(chair, parcel)
  post.parcels[carried_id].to == parcel.from
    and reach.calls_at(chair, parcel.kind.load, parcel.to, post.pace)
}

// The band allows for how far the tide will have moved by the time that the chair gets there.
// There's no chance if that tide puts the stop out of the chair's reach.
fn next_chance(shift: Shift, id: Int, chair: Chair) -> Chance? {
  parcel = shift.post.parcels[id]
  stop = parcel.next_stop()
  angle = shift.motor.angle_until(chair, stop)
  wait_ms = ms_until(shift, chair, stop)
  band = try band_for(shift.post, chair, parcel, tide_on_arrival(shift, chair, stop))
  Chance { id, kind: parcel.kind, addressee: parcel.to, chair, stop, angle, wait_ms, band }
}

// How soon the chair next passes the stop, at the present speed.
fn ms_until(shift: Shift, chair: Chair, stop: Stop) -> Int {
  (F64(shift.motor.angle_until(chair, stop)) / shift.motor.turn_rate()).to_int_clamped()
}

fn tide_on_arrival(shift: Shift, chair: Chair, stop: Stop) -> Tide {
  tide_at(shift.day, shift.time_ms + ms_until(shift, chair, stop))
}

// A chair that arrives with a crate has to come close enough to hand that over, and then close
// enough, empty, to grab the next parcel.
fn band_for(post: Post, chair: Chair, parcel: Parcel, tide: Tide) -> Band? {
  (stop, load) = (parcel.next_stop(), post.load_on(chair))
  arriving = try reach.band(chair, load, stop, tide, post.pace)
  if parcel.place is :aboard(_) or load == :light { return arriving }

  emptied = try reach.band(chair, :light, stop, tide, post.pace)
  slowest = max(arriving.slowest, emptied.slowest)
  fastest = min(arriving.fastest, emptied.fastest)
  if slowest > fastest { return none }
  Band { slowest, fastest }
}

pub table Advice | label: Str {
  faster         | "Faster"
  slower         | "Slower"
  steady         | "Steady"
  chairs_full    | "Chairs full"
  wait_for_tide  | "Wait for tide"
}

// What the player should do for one parcel.
pub fn advise(shift: Shift, coming: [Chance], id: Int, speed: Speed) -> Advice {
  require 0 <= id < shift.post.parcels.size
  spec job = shift.post.parcels[id]
  spec suits_empty_chair = job.place is :waiting(_) and any chair: Chair {
    tide = tide_on_arrival(shift, chair, job.from)
    reach.always_reaches(chair, job.kind.load, job.to, shift.pace())
      and reach.reaches(chair, :light, job.from, tide, shift.pace())
  }

  // Nobody is told to wait for the water where an empty chair would fetch the parcel.
  claim if suits_empty_chair { result != :wait_for_tide }
  claim if suits_empty_chair and coming.all(chance => chance.id != id) { result == :chairs_full }

  // Every job suits some chair at all ordinary tides, and only Friday has any others.
  claim if job.place is :waiting(_) and result == :wait_for_tide { shift.day == :friday }

  if coming.any(chance => chance.id == id and chance.suits(speed)) { return :steady }
  if coming.first_where(chance => chance.id == id) is some(next) {
    return if speed < next.band.slowest { :faster } else { :slower }
  }

  if is_only_tide_in_the_way(shift, shift.post.parcels[id]) { return :wait_for_tide }
  :chairs_full
}

// The player can empty a chair but can't hurry the tide, so full chairs are blamed first.
fn is_only_tide_in_the_way(shift: Shift, parcel: Parcel) -> Bool {
  not would_emptying_help(shift, parcel) and would_tide_help(shift, parcel)
}

// Whether a waiting parcel would have a chance if every chair were empty.
fn would_emptying_help(shift: Shift, parcel: Parcel) -> Bool {
  :waiting(stop) = parcel.place else return false
  Chair.all.any(chair => {
    reach.calls_at(chair, parcel.kind.load, parcel.to, shift.pace())
      and reach.reaches(chair, :light, stop, tide_on_arrival(shift, chair, stop), shift.pace())
  })
}

// Whether a chair that's free for the parcel would reach it at some tide of this day. One that ever
// does so does at low, mean or high water.
fn would_tide_help(shift: Shift, parcel: Parcel) -> Bool {
  high = shift.day.high_tide
  chairs_for(shift.post, parcel).any(chair => {
    [-high, 0, high].any(tide => band_for(shift.post, chair, parcel, tide) is not none)
  })
}
