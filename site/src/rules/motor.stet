// The motor, which the player drives, and how far it has turned the ride.
import ./harbor { Stop }
import ./ride { Chair, Speed, spin, top_speed }

// Angles here are in millionths of a degree, so that even a millisecond's turn is measured finely.
pub const degree = 1_000_000
pub const full_turn = 360 * degree

// A motor's revs are thousandths of a Speed.
const fine = 1000

// These are the revs gained or lost in a millisecond, and how fast one gives way to the other.
const full_drive = 240
const full_drag = -200
const take_up = 3

// A real ride of this size turns a little too slowly to be fun.
const hurry = 1.3

type Revs = Int where 0 <= it <= top_speed * fine

pub type Motor { revs: Revs = 0, drive: Int = 0, pub readonly turned: Int = 0 }

pub fn Motor.new() -> Motor { Motor {} }

pub fn Motor.speed(self) -> Speed { @revs / fine }

// How far the ride turns in a millisecond.
pub fn Motor.turn_rate(self) -> F64 { (hurry * spin(@speed())).to_degrees() * F64(degree) / 1000.0 }

// Runs for one millisecond.
pub fn Motor.run(edit self, is_driving: Bool) {
  @drive = (@drive + if is_driving { take_up } else { -take_up }).clamp(full_drag, full_drive)
  wanted = @revs + @drive
  @revs = wanted.clamp(0, top_speed * fine)

  // At either end of the range nothing builds up, so the next press or release answers at once.
  if @revs != wanted { @drive = 0 }

  angle = @turn_rate().round().to_int_clamped(1, degree)
  @turned = (@turned + angle) % full_turn
}

// Which chairs have gone by which stops in the millisecond since `before`. Every bearing is a whole
// degree, so there are none unless the ride has just reached one.
pub fn Motor.passes_since(self, before: Motor) -> List<(Chair, Stop)> {
  var passes = List<(Chair, Stop)>()
  degrees = @turned / degree
  if degrees == before.turned / degree { return passes }
  for chair in Chair.all {
    for stop in Stop.all {
      if (chair.bearing + degrees) % 360 == stop.bearing { passes.push((chair, stop)) }
    }
  }

  passes
}

// How far the ride has to turn before the chair next passes the stop. A chair that's exactly there
// has had its chance, and has a whole turn to go.
pub fn Motor.angle_until(self, chair: Chair, stop: Stop) -> Int {
  claim 0 < result <= full_turn
  claim (@turned + result + (chair.bearing - stop.bearing) * degree) % full_turn == 0

  full_turn - (@turned + (chair.bearing - stop.bearing) * degree).floor_mod(full_turn)
}
