// The parcels, and where each of them is. The brief's three rules are claims on the types here, and
// no other file can make or move a parcel.
import ./harbor { Stop, Tide }
import ./kind { Kind }
import ./reach { always_reaches, calls_at, can_carry, comes_close, is_close }
import ./ride { Chair, Load, Pace, Speed }

pub type Place = waiting(Stop) | aboard(Chair) | delivered(Stop)

// Chairs and stops keep no lists of their own, so a parcel's one `place` is all that says where it
// is.
pub type Parcel {
  pub readonly kind: Kind,
  pub readonly from: Stop,
  pub readonly to: Stop,
  pub readonly posted_ms: Int,
  pub readonly place: Place,
}
  claim @from != @to
  claim if @place is :waiting(stop) { stop == @from }
  // Nobody but the addressee ever gets it.
  claim if @place is :delivered(stop) { stop == @to }

// The limits on a chair's load and on open jobs both rest on this.
pub fn Parcel.is_open(self) -> Bool {
  claim result == (@place is :waiting(_) | :aboard(_))

  @place is not :delivered(_)
}

// Where the parcel next changes hands.
pub fn Parcel.next_stop(self) -> Stop {
  if @place is :waiting(_) { @from } else { @to }
}

// Every parcel is still there, with the same kind, sender, addressee and date. None has gone back a
// stage, or from one chair to another.
pub spec fn carries_on(before: [Parcel], after: [Parcel]) -> Bool {
  before.size <= after.size and every id in 0..before.size { leads_to(before[id], after[id]) }
}

spec fn leads_to(was: Parcel, now: Parcel) -> Bool {
  now.kind == was.kind
    and now.from == was.from
    and now.to == was.to
    and now.posted_ms == was.posted_ms
    and (now.place == was.place or was.place is :waiting(_) or now.place is :delivered(_))
}

// A parcel's id is its position in the list. The pace is that of the ride which has to carry them.
pub type Post { pub readonly pace: Pace, pub readonly parcels: List<Parcel> }
  // A single chair can reach both ends of each job: the sender empty, and the addressee loaded.
  claim every parcel in @parcels {
    any chair: Chair {
      always_reaches(chair, :light, parcel.from, @pace)
        and always_reaches(chair, parcel.kind.load, parcel.to, @pace)
    }
  }
  // No parcel is ever stranded on a chair that can't take it home.
  claim every parcel in @parcels {
    if parcel.place is :aboard(chair) { always_reaches(chair, parcel.kind.load, parcel.to, @pace) }
  }
  // A chair carries at most one parcel, and a stop has at most one waiting.
  claim every i, one in @parcels {
    every j, other in @parcels {
      if i != j and one.is_open() { one.place != other.place }
    }
  }
  claim every method { carries_on(old @parcels, @parcels) }
  claim every method { @pace == old @pace }

pub fn Post.new(pace: Pace) -> Post { Post { pace, parcels: [] } }

pub fn Post.open_count(self) -> Int { @parcels.count(parcel => parcel.is_open()) }

pub fn Post.id_at(self, place: Place) -> Int? {
  @parcels.find_where(parcel => parcel.place == place)
}

pub fn Post.load_on(self, chair: Chair) -> Load {
  @parcels[@id_at(:aboard(chair)) else return :light].kind.load
}

pub fn Post.can_offer(self, kind: Kind, from: Stop, to: Stop, tide: Tide) -> Bool {
  from != to
    and @id_at(:waiting(from)) is none
    and Chair.all.any(chair => can_carry(chair, kind.load, from, to, tide, @pace))
}

// Returns false if the job is refused.
pub fn Post.offer(edit self, kind: Kind, from: Stop, to: Stop, tide: Tide, posted_ms: Int) -> Bool {
  spec is_free = every parcel in old @parcels { parcel.place != :waiting(from) }
  spec has_carrier = any chair: Chair { can_carry(chair, kind.load, from, to, tide, old @pace) }
  claim result == (from != to and is_free and has_carrier)
  claim result == old @can_offer(kind, from, to, tide)
  claim if result {
    @parcels == old @parcels + [Parcel { kind, from, to, posted_ms, place: :waiting(from) }]
  }

  claim if not result { identical(self, old self) }

  if not @can_offer(kind, from, to, tide) { return false }
  @parcels.push(Parcel { kind, from, to, posted_ms, place: :waiting(from) })
  true
}

// The moment at which a chair goes by a stop.
pub data Pass { chair: Chair, stop: Stop, tide: Tide, speed: Speed }

fn Pass.is_near(self, load: Load) -> Bool { is_close(@chair, load, @stop, @tide, @speed) }

spec fn Pass.comes_near(self, load: Load) -> Bool {
  comes_close(@chair, load, @stop, @tide, @speed)
}

// The two lists differ only in that one parcel has gone from one place to another.
spec fn has_moved(before: [Parcel], after: [Parcel], id: Int, from: Place, to: Place) -> Bool {
  after.size == before.size
    and 0 <= id < before.size
    and before[id].place == from
    and after[id].place == to
    and after[id].kind == before[id].kind
    and after[id].from == before[id].from
    and after[id].to == before[id].to
    and after[id].posted_ms == before[id].posted_ms
    and every other in 0..before.size { other == id or after[other] == before[other] }
}

// Returns the id of the parcel that the chair hands over, if any.
pub fn Post.hand_over(edit self, pass: Pass) -> Int? {
  spec is_due = any parcel in old @parcels {
    parcel.place == :aboard(pass.chair)
      and parcel.to == pass.stop
      and pass.comes_near(parcel.kind.load)
  }

  claim (result is not none) == is_due
  claim if result is some(id) {
    has_moved(old @parcels, @parcels, id, :aboard(pass.chair), :delivered(pass.stop))
  }

  claim if result is none { identical(self, old self) }

  id = try @id_at(:aboard(pass.chair))
  if @parcels[id].to != pass.stop or not pass.is_near(@parcels[id].kind.load) { return none }
  @parcels[id].place = :delivered(pass.stop)
  id
}

// A chair leaves alone a parcel that it might be stuck with.
pub fn Post.would_grab(self, chair: Chair, parcel: Parcel) -> Bool {
  @id_at(:aboard(chair)) is none and calls_at(chair, parcel.kind.load, parcel.to, @pace)
}

// Returns the id of the parcel that the chair grabs, if any.
pub fn Post.grab(edit self, pass: Pass) -> Int? {
  spec is_empty = every parcel in old @parcels { parcel.place != :aboard(pass.chair) }
  spec is_wanted = any parcel in old @parcels {
    parcel.place == :waiting(pass.stop)
      and always_reaches(pass.chair, parcel.kind.load, parcel.to, old @pace)
  }

  claim (result is not none) == (is_empty and is_wanted and pass.comes_near(:light))
  claim if result is some(id) {
    has_moved(old @parcels, @parcels, id, :waiting(pass.stop), :aboard(pass.chair))
  }

  claim if result is none { identical(self, old self) }

  id = try @id_at(:waiting(pass.stop))
  if not @would_grab(pass.chair, @parcels[id]) or not pass.is_near(:light) { return none }
  @parcels[id].place = :aboard(pass.chair)
  id
}
