import ./ride

fn callers(stop: Stop) -> List<Int> {
  Chair.all.filter(chair => calls_at(chair, :light, stop, :full)).map(chair => chair.number)
}

// A chair flies along an arc round its hook, so it reaches what lies within an arm of that arc.
test "a stop is served by just the chairs whose chains are about the right length" {
  stop = each(Stop.all)
  fitting = Chair.all.filter(chair => {
    [-ordinary_high_tide, ordinary_high_tide].all(tide => {
      spot = perch(stop, tide)
      F64(spot.out - 400).hypot(F64(2000 - spot.up)).is_near(F64(chair.chain), 160.0)
    })
  })

  expect callers(stop) == fitting.map(chair => chair.number)
  expect callers(stop).size >= 2
}

test "two stops that are each reached, but by different chairs, have no carrier" {
  expect callers(:kittiwake) == [1, 2] and callers(:albatross) == [5, 6]
  expect not Chair.all.any(chair => can_carry(chair, :light, :kittiwake, :albatross, 0, :full))
  expect Chair.all.filter(chair => can_carry(chair, :light, :inn, :lighthouse, 0, :full))
    == [:three]
}

test "each band is unbroken, wide enough to hold, and clear of both ends of the range" {
  stop = each(Stop.all)
  for chair in Chair.all.filter(it => calls_at(it, :light, stop, :full)) {
    for tide in -ordinary_high_tide..=ordinary_high_tide by 20 {
      Band { slowest, fastest } = band(chair, :light, stop, tide, :full) else panic("out of reach")
      expect fastest - slowest >= 60 and 100 < slowest and fastest < ride.full_speed
      for speed in slowest..=fastest { expect is_close(chair, :light, stop, tide, speed) }
    }
  }
}

test "a higher tide takes more speed at a mast, and the same at a roof" {
  at_low = band(:six, :light, :albatross, -ordinary_high_tide, :full) else panic("out of reach")
  at_high = band(:six, :light, :albatross, ordinary_high_tide, :full) else panic("out of reach")
  expect at_high.slowest > at_low.slowest + 80
  expect band(:six, :light, :bakery, -ordinary_high_tide, :full)
    == band(:six, :light, :bakery, ordinary_high_tide, :full)
}

fn carriers(from: Stop, to: Stop, tide: Tide) -> List<Int> {
  Chair.all
    .filter(chair => can_carry(chair, :light, from, to, tide, :full))
    .map(chair => chair.number)
}

// At +2 m chair 4 reaches both Albatross and Dolly, but it misses Albatross at most ordinary tides.
test "a carrier has to suit the tide of the moment, as well as the ordinary ones" {
  expect carriers(:bakery, :dolly, 0) == [4, 5] and carriers(:bakery, :dolly, 200) == [4]
  expect carriers(:albatross, :dolly, 0) == [5] and carriers(:albatross, :dolly, 200) == []
  expect carriers(:dolly, :albatross, 200) == []
  expect reaches(:four, :light, :albatross, 200, :full)
    and reaches(:four, :light, :dolly, 200, :full)
}

expect band(:four, :light, :lighthouse, 0, :full) == Band { slowest: 703, fastest: 978 }
expect band(:four, :heavy, :lighthouse, 0, :full) == Band { slowest: 788, fastest: 1000 }
expect band(:four, :light, :lighthouse, 0, :gentle) == Band { slowest: 703, fastest: 750 }
expect band(:four, :heavy, :lighthouse, 0, :gentle) is none

test "a gentle ride loses just the calls that take over 75% at some ordinary tide" {
  lost = Load.all.map(load => {
    Chair.all.flat_map(chair => {
      Stop.all
        .filter(stop => calls_at(chair, load, stop, :full) != calls_at(chair, load, stop, :gentle))
        .map(stop => "{chair.number} {stop.title}")
    })
  })

  expect lost == [["3 Lighthouse"], ["1 Kittiwake", "3 Lighthouse", "4 Lighthouse"]]
}

// The forecast relies on both of these.
test "a usual band is unbroken, and if any tide has a band, so does low, mean or high water" {
  set_time_limit(2m)
  (chair, load, stop, pace) = (each(Chair.all), each(Load.all), each(Stop.all), each(Pace.all))
  for high in [100, 200] {
    var is_ever_reached = false
    for tide in -high..=high {
      Band { slowest, fastest } = band(chair, load, stop, tide, pace) else continue
      is_ever_reached = true

      // Rounding leaves a few gaps where a chair only just grazes a stop.
      if not calls_at(chair, load, stop, pace) or tide.abs() > 100 { continue }
      for speed in slowest..=fastest { expect is_close(chair, load, stop, tide, speed) }
    }

    expect is_ever_reached == [-high, 0, high].any(tide => reaches(chair, load, stop, tide, pace))
  }
}
