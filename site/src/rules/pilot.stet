// A stand-in for the player, who works the ride behind the title screen.
import ./forecast { Chance }
import ./ride { Speed }

// This is a little more than the motor needs to change its speed by one.
const ms_per_speed = 6

// The pilot heads for the soonest chance that there's still time to make, and plans no further.
pub fn should_drive(coming: [Chance], speed: Speed) -> Bool {
  target = coming.first_where(chance => shortfall(chance, speed) * ms_per_speed <= chance.wait_ms)
  speed < (target.map(it => (it.band.slowest + it.band.fastest) / 2) else ride.full_speed / 2)
}

fn shortfall(chance: Chance, speed: Speed) -> Int {
  max(chance.band.slowest - speed, speed - chance.band.fastest)
}
