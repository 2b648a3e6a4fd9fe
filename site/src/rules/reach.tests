fn callers(stop: Stop) -> List<Int> {
  Chair.all.filter(chair => calls_at(chair, :light, stop)).map(chair => chair.number)
}

// A chair flies along an arc round its hook, so it reaches what lies within an arm of that arc.
test "a stop is served by just the chairs whose chains are about the right length" {
  stop = each(Stop.all)
  fitting = Chair.all.filter(chair => {
    [-ordinary_high_tide, ordinary_high_tide].all(tide => {
      spot = perch(stop, tide)
      F64(spot.out - 400).hypot(F64(2000 - spot.up)).is_near(F64(chair.chain), 160.0)
    })
  })

  expect callers(stop) == fitting.map(chair => chair.number)
  expect callers(stop).size >= 2
}

test "two stops that are each reached, but by different chairs, have no carrier" {
  expect callers(:kittiwake) == [1, 2] and callers(:albatross) == [5, 6]
  expect not Chair.all.any(chair => can_carry(chair, :light, :kittiwake, :albatross, 0))
  expect Chair.all.filter(chair => can_carry(chair, :light, :inn, :lighthouse, 0)) == [:three]
}

test "each band is unbroken, wide enough to hold, and clear of both ends of the range" {
  for (chair, stop) in timetable.light {
    for tide in -ordinary_high_tide..=ordinary_high_tide by 20 {
      Band { slowest, fastest } = band(chair, :light, stop, tide) else panic("out of reach")
      expect fastest - slowest >= 60 and 100 < slowest and fastest < top_speed
      for speed in slowest..=fastest { expect is_close(chair, :light, stop, tide, speed) }
    }
  }
}

test "a higher tide takes more speed at a mast, and the same at a roof" {
  at_low = band(:six, :light, :albatross, -ordinary_high_tide) else panic("out of reach")
  at_high = band(:six, :light, :albatross, ordinary_high_tide) else panic("out of reach")
  expect at_high.slowest > at_low.slowest + 80
  expect band(:six, :light, :bakery, -ordinary_high_tide)
    == band(:six, :light, :bakery, ordinary_high_tide)
}

fn carriers(from: Stop, to: Stop, tide: Tide) -> List<Int> {
  Chair.all.filter(chair => can_carry(chair, :light, from, to, tide)).map(chair => chair.number)
}

// At +2 m chair 4 reaches both Albatross and Dolly, but it misses Albatross at most ordinary tides.
test "a carrier has to suit the tide of the moment, as well as the ordinary ones" {
  expect carriers(:bakery, :dolly, 0) == [4, 5] and carriers(:bakery, :dolly, 200) == [4]
  expect carriers(:albatross, :dolly, 0) == [5] and carriers(:albatross, :dolly, 200) == []
  expect carriers(:dolly, :albatross, 200) == []
  expect reaches(:four, :light, :albatross, 200) and reaches(:four, :light, :dolly, 200)
}

expect band(:four, :light, :lighthouse, 0) == Band { slowest: 703, fastest: 978 }
expect band(:four, :heavy, :lighthouse, 0) == Band { slowest: 788, fastest: 1000 }

// The forecast relies on both of these.
test "a usual band is unbroken, and if any tide has a band, so does low, mean or high water" {
  set_time_limit(2m)
  (chair, load, stop) = (each(Chair.all), each(Load.all), each(Stop.all))
  for high in [100, 200] {
    var is_ever_reached = false
    for tide in -high..=high {
      Band { slowest, fastest } = band(chair, load, stop, tide) else continue
      is_ever_reached = true

      // Rounding leaves a few gaps where a chair only just grazes a stop.
      if not calls_at(chair, load, stop) or tide.abs() > 100 { continue }
      for speed in slowest..=fastest { expect is_close(chair, load, stop, tide, speed) }
    }

    expect is_ever_reached == [-high, 0, high].any(tide => reaches(chair, load, stop, tide))
  }
}
