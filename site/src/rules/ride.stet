// The swing ride: its chairs, and where each one flies at each speed.
// The rules measure lengths in whole centimeters, so that "close enough" has an exact answer.

// Every speed is measured on one scale, which ends here. A day's own limit is its pace's top_speed.
pub const full_speed = 1000

pub const crown_radius = 400
pub const crown_height = 2000

const heavy_sag = 120
const gravity = 981.0

// These are in radians a second.
const idle_spin = 0.52
const top_spin = 1.3

// At 0 the ride idles. It never stops turning.
pub type Speed = Int where 0 <= it <= full_speed

// A gentle ride has only the lower three quarters of the range. A speed means the same on both.
pub table Pace | top_speed: Speed {
  full         | full_speed
  gentle       | 750
}

claim Pace.full.top_speed == 1000 and Pace.gentle.top_speed == 750

// Chairs are numbered by their chains. A bearing, in degrees, is where one hangs from the crown.
pub table Chair | number: Int | chain: Int | bearing: Int {
  one           | 1           | 1100       | 0
  two           | 2           | 1220       | 120
  three         | 3           | 1340       | 240
  four          | 4           | 1460       | 60
  five          | 5           | 1580       | 180
  six           | 6           | 1700       | 300
}

// An empty chair flies just as one with a light load does.
pub type Load = light | heavy

// A place as seen from the side: how far out from the ride's axis, and how far above mean tide.
pub data Spot { out: Int, up: Int }

// Each step of speed multiplies the spin by the same amount, so that the chairs rise evenly.
pub fn spin(speed: Speed) -> F64 {
  idle_spin * (top_spin / idle_spin).pow(F64(speed) / F64(full_speed))
}

const seats: List<List<Spot>> = Chair.all.map(chair => {
  List.filled_by(full_speed + 1, speed => settle(F64(chair.chain), spin(speed)))
})

pub fn seat(chair: Chair, speed: Speed) -> Spot { seats[Int(chair)][speed] }

// Where a chair flies with its load.
pub fn flight(chair: Chair, load: Load, speed: Speed) -> Spot {
  claim result.out == seat(chair, speed).out
  claim seat(chair, speed).up - result.up == if load == :heavy { 120 } else { 0 }

  Spot { out, up } = seat(chair, speed)
  Spot { out, up: if load == :heavy { up - heavy_sag } else { up } }
}

// A chain lines up with the sum of gravity and the outward pull. That pull grows as the chair moves
// out, so the angle is found by repeating the sum until it settles.
fn settle(chain: F64, radians_a_second: F64) -> Spot {
  var angle = 0.8
  for _ in 0..24 {
    radius = F64(crown_radius) + chain * angle.sin()
    angle = (radians_a_second.powi(2) * radius).atan2(gravity)
  }

  Spot {
    out: crown_radius + (chain * angle.sin()).round().to_int_clamped(),
    up: crown_height - (chain * angle.cos()).round().to_int_clamped(),
  }
}
