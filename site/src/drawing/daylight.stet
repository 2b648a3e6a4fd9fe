// The colors of the day, which runs from dawn to night in the course of a shift.
import ./color { Color, mix }

// `lamps` goes from 0, when they're off, to 1.
pub data Daylight { sky: Color, horizon: Color, sea: Color, light: Color, lamps: F64 }

// These are evenly spaced through the shift.
const hours = [
  Daylight { sky: 0x6f9fd8, horizon: 0xffd9b0, sea: 0x22788f, light: 0xfff0e2, lamps: 0.0 },
  Daylight { sky: 0x55aae8, horizon: 0xdff3f2, sea: 0x1688a3, light: 0xffffff, lamps: 0.0 },
  Daylight { sky: 0x3f9fe8, horizon: 0xc9eefa, sea: 0x1085a8, light: 0xffffff, lamps: 0.0 },
  Daylight { sky: 0x569bd8, horizon: 0xffe9bb, sea: 0x187b98, light: 0xfff4dd, lamps: 0.0 },
  Daylight { sky: 0x6a68ad, horizon: 0xffa35e, sea: 0x28577f, light: 0xffdcc8, lamps: 0.3 },
  Daylight { sky: 0x262c66, horizon: 0xc9607c, sea: 0x1a2f5c, light: 0xbcaad0, lamps: 1.0 },
  Daylight { sky: 0x0b1233, horizon: 0x33427e, sea: 0x12264f, light: 0x939cd0, lamps: 1.0 },
]

// The time of day goes from 0, at dawn, to 1, when the shift ends.
pub fn at(time_of_day: F64) -> Daylight {
  hour = time_of_day * F64(hours.size - 1)
  index = hour.floor().to_int_clamped(0, hours.size - 2)
  (from, to, share) = (hours[index], hours[index + 1], hour - F64(index))
  Daylight {
    sky: mix(from.sky, to.sky, share),
    horizon: mix(from.horizon, to.horizon, share),
    sea: mix(from.sea, to.sea, share),
    light: mix(from.light, to.light, share),
    lamps: from.lamps + (to.lamps - from.lamps) * share,
  }
}

expect at(0.0) == hours[0] and at(1.0) == hours[6]
