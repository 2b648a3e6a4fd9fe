// When jobs come in a day, and which ones. Whether a job is fair to offer is tested in post.tests.
import ./day { Day }
import ./harbor { Stop }
import ./motor { Motor }
import ./players { sweep }
import ./post { Post }
import ./reach
import ./ride { Chair }
import ./shift { Shift, shift_ms, staged }

test "with no deliveries, a third job comes at 16 seconds and the seventh at 76" {
  var shift = Shift(:tuesday, each(1..=4), :full)
  _ = shift.advance(shift_ms, false)
  expect shift.post.parcels.map(parcel => parcel.posted_ms)
    == [0, 0, 16_000, 30_000, 46_000, 60_000, 76_000]
}

test "an idle Monday has five jobs from 46 seconds until dark, and any other day has seven" {
  var shift = Shift(each(Day.all), each(1..=4), :full)
  _ = shift.advance(shift_ms, false)
  posted = shift.post.parcels.map(parcel => parcel.posted_ms)
  expect posted[..5] == [0, 0, 16_000, 30_000, 46_000]
  expect posted.size == if shift.day == :monday { 5 } else { 7 }
}

table allowed_jobs(seconds: Int) -> Int {
  0..=14  => 2
  15..=29 => 3
  30..=44 => 4
  45..=59 => 5
  60..=74 => 6
  else    => 7
}

test "all day, a job comes every two seconds if there's room for it, and at no other time" {
  var shift = Shift(each(Day.all), each(1, 2), :full)
  for seconds in 1..=180 {
    count_before = shift.post.parcels.size
    _ = sweep(edit shift, 1)
    open = shift.post.parcels[..count_before].count(parcel => parcel.place is not :delivered(_))
    has_room = open < allowed_jobs(seconds) and (open < 5 or shift.day != :monday)
    is_due = seconds % 2 == 0 and seconds < 180 and has_room
    expect shift.post.parcels[count_before..].map(parcel => parcel.posted_ms)
      == if is_due { [seconds * 1000][..] } else { [] }
  }

  // With fewer jobs open, a blind sweep gets through fewer.
  expect shift.post.parcels.size >= if shift.day == :monday { 15 } else { 20 }
}

test "no job is posted as the day ends, though there's room for one" {
  var shift = staged(:tuesday, 177_999, Motor(:full), Shift(:tuesday, 1, :full).post)
  _ = shift.advance(5000, false)
  expect shift.post.parcels.map(parcel => parcel.posted_ms) == [0, 0, 178_000]
}

table first_kinds(day: Day) -> Str {
  :monday or :tuesday => "ppppppppppppppppp"
  :wednesday          => "ppeppeppeppeppepp"
  :thursday           => "ppcppcppcppcppcpp"
  :friday             => "ppeppcppeppcppepp"
}

test "every third job is of the day's own kind, counting the opening two" {
  var shift = Shift(each(Day.all), 1, :full)
  _ = sweep(edit shift, 180)
  kinds = shift.post.parcels[..17].map(parcel => parcel.kind.name.first_bytes(1))
  expect kinds.join("") == first_kinds(shift.day)
}

// Every route that the next job takes, on one seed or another, if it comes at this moment.
fn next_routes(day: Day, post: Post, time_ms: Int) -> Set<(Stop, Stop)> {
  var offered = Set<(Stop, Stop)>()
  for seed in 0..400 {
    var shift = staged(day, time_ms - 1, Motor(:full), post, seed: seed)
    _ = shift.advance(1, false)
    job = shift.post.parcels[post.parcels.size]
    offered.add((job.from, job.to))
  }

  offered
}

// The opening jobs are left waiting at the bakery and the inn, so no other can start there.
test "the third job may be any that one chair could carry" {
  offered = next_routes(:tuesday, Shift(:tuesday, 1, :full).post, 16_000)
  for from in Stop.all {
    for to in Stop.all {
      has_carrier = Chair.all.any(chair => reach.can_carry(chair, :light, from, to, 0, :full))
      expect offered.has((from, to)) == (has_carrier and from != to and from is not :bakery | :inn)
    }
  }
}

test "Friday's high water holds back a job that no chair could carry just then" {
  (at_high, at_mean) =
    (next_routes(:friday, Post(:full), 22_000), next_routes(:friday, Post(:full), 44_000))
  expect at_high.has((:bakery, :dolly)) and not at_high.has((:albatross, :dolly))
  expect at_mean.has((:albatross, :dolly))
}

test "a crate is only offered on a route that suits a crate" {
  var post = Post(:full)
  for from in [Stop.kittiwake, :marigold] { expect post.offer(:plain, from, :inn, 0, 0) }

  offered = next_routes(:thursday, post, 30_000)
  expect offered.has((:inn, :bakery)) and not offered.has((:bakery, :clock_tower))
}
