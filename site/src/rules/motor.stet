// The motor, which the player drives, and how far it has turned the ride.
import ./harbor { Stop }
import ./ride { Chair, Speed, spin, top_speed }

// Angles here are in thousandths of a degree, and a motor's revs are thousandths of a Speed.
const fine = 1000
pub const full_turn = 360 * fine

// These are the revs gained or lost in a millisecond, and how fast one gives way to the other.
const full_drive = 240
const full_drag = -200
const take_up = 3

// A real ride of this size turns a little too slowly to be fun.
const hurry = 1.3

pub const longest_step_ms = 20
pub type StepMs = Int where 1 <= it <= longest_step_ms
type Revs = Int where 0 <= it <= top_speed * fine

pub type Motor { revs: Revs = 0, drive: Int = 0, pub readonly turned: Int = 0 }

pub fn Motor.new() -> Motor { Motor {} }

pub fn Motor.speed(self) -> Speed { @revs / fine }

// How far the ride turns in a millisecond.
pub fn Motor.turn_rate(self) -> F64 { (hurry * spin(@speed())).to_degrees() }

// Returns how far the ride turned.
pub fn Motor.run(edit self, ms: StepMs, is_driving: Bool) -> Int {
  @drive = (@drive + ms * if is_driving { take_up } else { -take_up }).clamp(full_drag, full_drive)
  wanted = @revs + @drive * ms
  @revs = wanted.clamp(0, top_speed * fine)

  // At either end of the range nothing builds up, so the next press or release answers at once.
  if @revs != wanted { @drive = 0 }

  angle = (@turn_rate() * F64(ms)).round().to_int_clamped(0, full_turn)
  @turned = (@turned + angle) % full_turn
  angle
}

// How far the ride has to turn before the chair next passes the stop. A chair that's exactly there
// has had its chance, and has a whole turn to go.
pub fn Motor.angle_until(self, chair: Chair, stop: Stop) -> Int {
  claim 0 < result <= full_turn
  claim (@turned + result + (chair.bearing - stop.bearing) * fine) % full_turn == 0

  full_turn - (@turned + (chair.bearing - stop.bearing) * fine).floor_mod(full_turn)
}
