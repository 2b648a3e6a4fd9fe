// The boats and buildings round the ride, and the tide that lifts the boats.
import math { tau }
import ./day { Day }
import ./ride { Spot }

pub const ordinary_high_tide = 100

const highest_tide = 200
const tide_period_ms = 90_000

pub type Tide = Int where -highest_tide <= it <= highest_tide

// A bearing is in degrees, clockwise from the right. A height is the one at mean tide.
pub table Stop | title: Str    | is_afloat: Bool | bearing: Int | distance: Int | height: Int {
  albatross    | "Albatross"   | true            | 15           | 1727          | 1036
  dolly        | "Dolly"       | true            | 60           | 1377          | 836
  bakery       | "Bakery"      | false           | 115          | 992           | 535
  kittiwake    | "Kittiwake"   | true            | 155          | 1350          | 1335
  lighthouse   | "Lighthouse"  | false           | 195          | 1723          | 1383
  marigold     | "Marigold"    | true            | 240          | 1305          | 1095
  clock_tower  | "Clock Tower" | false           | 295          | 1498          | 1231
  inn          | "Inn"         | false           | 345          | 1010          | 943
}

// The masthead or rooftop where a stop's parcels are collected and handed over.
pub fn perch(stop: Stop, tide: Tide) -> Spot {
  spec is_mast = stop is :albatross | :dolly | :kittiwake | :marigold
  claim result.out == stop.distance and result.up - stop.height == if is_mast { tide } else { 0 }

  Spot { out: stop.distance, up: stop.height + if stop.is_afloat { tide } else { 0 } }
}

pub fn tide_at(day: Day, time_ms: Int) -> Tide {
  claim result.abs() <= match day {
    :monday => 0
    :friday => 200
    else => 100
  }

  high = day.high_tide
  (F64(high) * tide_phase(time_ms).sin()).round().to_int_clamped(-high, high)
}

pub fn is_tide_rising(time_ms: Int) -> Bool { tide_phase(time_ms).cos() > 0.0 }

fn tide_phase(time_ms: Int) -> F64 { tau * F64(time_ms % tide_period_ms) / F64(tide_period_ms) }
