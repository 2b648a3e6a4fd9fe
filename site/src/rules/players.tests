// The players who work the ride in the tests of the rules.
import ./forecast { Chance }
import ./pilot
import ./ride { Speed }
import ./shift { Handover, Shift }

pub type Player = pilot | nobody

// One frame of a day. `coming` is the forecast at its start, which is what the player goes by.
pub data PlayedFrame {
  before: Shift,
  coming: List<Chance>,
  is_driving: Bool,
  handovers: List<Handover>,
  after: Shift,
}

// Plays on to `until_ms`, or else to dark, and returns each frame in order.
pub fn play(
  take shift: Shift,
  player: Player,
  frame_ms: Int,
  until_ms: Int = 180_000,
) -> List<PlayedFrame> {
  var frames = List<PlayedFrame>()
  while shift.time_ms < until_ms {
    (before, coming) = (copy shift, forecast.chances(shift))
    is_driving = player == :pilot and pilot.should_drive(coming, shift.motor.speed())
    handovers = shift.advance(frame_ms, is_driving)
    frames.push(PlayedFrame { before, coming, is_driving, handovers, after: shift })
  }

  frames
}

pub fn end_of(frames: [PlayedFrame]) -> Shift { frames.last()?.after else panic("no frames") }

// Feathers the motor to stay near one speed, deciding anew every 20 ms.
pub fn hover(edit shift: Shift, speed: Speed, ms: Int) -> List<Handover> {
  var handovers = List<Handover>()
  for _ in 0..ms / 20 {
    handovers.append(shift.advance(20, shift.motor.speed() < speed))
  }

  handovers
}

// Sweeps the speed from 92% down to 15% and back every 28 seconds, without looking.
pub fn sweep(edit shift: Shift, seconds: Int) -> List<Handover> {
  var handovers = List<Handover>()
  for _ in 0..seconds {
    second = shift.time_ms / 1000 + 1
    handovers.append(hover(edit shift, 150 + (second % 28 - 14).abs() * 55, 1000))
  }

  handovers
}
