// What the page knows: the shift that's being worked, and whether the motor is held.
import ./drawing/cheers { Cheer }
import ./rules/day { Day }
import ./rules/forecast
import ./rules/pilot
import ./rules/shift { Shift }
import ./saved
import ./seeds { Seeds }
import ./sound

// After a longer stall than this, the game goes on from where it was.
const longest_frame_ms = 250

// `closing` is a moment of fireworks, between the end of a shift and its results.
pub type Phase = title | playing | paused | closing | results

// Something that's holding the motor on. It runs until the last of them lets go.
pub type Grip = key(Text) | pointer(Int)

pub var phase = Phase.title

// On the title, this is a demonstration of the chosen day.
pub var today = new_shift(saved.progress.first_choice())
pub var is_new_best = false

// This clock is for decoration, and goes on after a shift ends.
pub var seconds = 0.0

pub var recent: List<Cheer> = []
var grips = Set<Grip>()

pub live is_driving = @grips.size > 0

// Only a shift that's being played is driven, and the ride never coasts past parcels before dark.
tested claim if @is_driving { @phase == :playing }
tested claim if @phase is :closing | :results { @today.is_over() }

pub live coming: List<forecast.Chance> = if @today.is_over() {
  []
} else {
  forecast.chances(@today)
}

fn new_shift(day: Day) -> Shift { Shift(day, Seeds.next(), saved.pace) }

// A release may never be heard once the screen has changed, so each change lets go of the motor.
fn enter(next: Phase) {
  @phase = next
  @grips = Set<Grip>()
}

fn begin_day(next: Phase, day: Day) {
  @today = new_shift(day)
  @recent = []
  enter(next)
}

fn is_open(day: Day) -> Bool { saved.progress.is_open(day) }

// A day that was chosen can be shut after all, if the browser's storage has been wiped since.
pub fn start(day: Day) {
  claim before begin_day(next, begun) { next != :playing or last is_open(begun) returned true }

  if not is_open(day) { return show_title() }
  sound.wake()
  begin_day(:playing, day)
}

pub fn show_title() { begin_day(:title, saved.progress.first_choice()) }

// The player may only be going back for the switch, so the title keeps the day if it's still open.
pub fn leave_day() {
  if is_open(@today.day) { begin_day(:title, @today.day) } else { show_title() }
}

pub fn choose(day: Day) {
  if day != @today.day { begin_day(:title, day) }
}

// The switch may be flipped in another tab too, which mustn't disturb a day that's being played.
task follow_switch {
  restart on saved.pace

  if @phase == :title and @today.pace() != saved.pace { begin_day(:title, @today.day) }
}

action close_day() {
  skip if running

  enter(:closing)
  @is_new_best = @today.till.coins > saved.progress.best(@today.day)
  saved.record_day(@today.day, @today.till.coins)
  await sleep(2500ms)
  enter(:results)
}

pub fn pause() {
  if @phase == :playing { enter(:paused) }
}

pub fn resume() {
  if @phase == :paused { enter(:playing) }
}

// A key that's let go in another window is never reported, and nobody is watching the ride.
task pause_when_away {
  loop {
    await Window.wait_for(["blur", "visibilitychange"])
    pause()
  }
}

pub fn hold(grip: Grip) {
  if @phase == :playing { @grips.add(grip) }
}

pub fn release(grip: Grip) { @grips.swap_remove(grip) }

task run_frames {
  var last_ms = (await Window.next_frame()).to_int_clamped()
  loop {
    now_ms = (await Window.next_frame()).to_int_clamped()
    play_frame(min(now_ms - last_ms, longest_frame_ms))
    last_ms = now_ms
  }
}

fn play_frame(ms: Int) {
  match @phase {
    :title => {
      work(ms, pilot.should_drive(@coming, @today.motor.speed()))
      if @today.is_over() { begin_day(:title, @today.day) }
    }
    :playing => {
      work(ms, @is_driving)
      if @today.is_over() { close_day() }
    }
    :closing | :results => @today.coast(ms)
    :paused => return
  }

  @seconds += F64(ms) / 1000.0
  @recent.retain(cheer => cheer.age(@seconds) < 1.0)
}

fn work(ms: Int, is_driven: Bool) {
  for handover in @today.advance(ms, is_driven) {
    @recent.push(Cheer { handover, began: @seconds })
    if @phase == :playing { sound.chime(handover) }
  }
}

// The organ is geared to the ride, so the player can hear the speed.
task play_organ {
  run while @phase == :playing

  var beat = 0
  loop {
    sound.play_beat(beat)
    beat += 1
    await sleep(Duration.from_ms(460 - @today.motor.speed() / 4))
  }
}
