// The keys and the buttons.
import icons { Icon }
import widgets/shortcuts { Command }
import ./game
import ./saved

pub type Shortcut = pause | mute

pub const commands: List<Command<Shortcut>> = [
  Command { id: :pause, label: "Pause or resume", keys: "p" },
  Command { id: :mute, label: "Turn the sound off or on", keys: "m" },
]

var listener = shortcuts.Listener()

fn is_motor_key(event: KeyEvent) -> Bool { event.key is " " | "ArrowUp" }

pub fn press_key(event: KeyEvent) {
  if is_motor_key(event) { hold_key(event) }
  if event.repeat { return }
  match @listener.press(event, commands) else return {
    :pause => if game.phase == :paused { game.resume() } else { game.pause() }
    :mute => saved.toggle_mute()
  }
}

// Space also clicks whichever button has the focus. It mustn't if it's meant for the motor, which
// includes a tap just after dark, and a hold that has outlasted the play.
fn is_meant_for_motor(event: KeyEvent) -> Bool {
  game.phase is :playing | :closing or (event.key == " " and event.repeat)
}

fn hold_key(event: KeyEvent) {
  if not is_meant_for_motor(event) { return }
  event.prevent_default()
  game.hold(:key(event.key))
}

pub fn release_key(event: KeyEvent) {
  if is_motor_key(event) and is_meant_for_motor(event) { event.prevent_default() }
  game.release(:key(event.key))
}

// Pressing anywhere in this drives the motor. Its empty `on.pointermove` makes it follow a pointer
// that slides off, so that it still hears the release.
pub view HoldArea(children: view(), ...div) {
  <div
    ...
    on.pointerdown={if event.button == 0 { game.hold(:pointer(event.id)) }}
    on.pointermove={}
    on.pointerup={game.release(:pointer(event.id))}
    on.pointercancel={game.release(:pointer(event.id))}
    on.contextmenu={if game.is_driving { event.prevent_default() }}
  >
    children()
  </div>
}

pub view MotorButton() {
  <HoldArea class="motor">
    <button autofocus aria-pressed={game.is_driving} on.keydown.enter={hold_key(event)}>
      "Hold to drive"
    </button>
  </HoldArea>
}

pub view PauseButton() {
  <button
    class="icon"
    aria-label="Pause"
    data-tip="Pause"
    data-tip-keys="P"
    on.click={game.pause()}
  >
    <Icon name={icons.pause}/>
  </button>
}

pub view MuteButton() {
  label = if saved.is_muted { "Unmute" } else { "Mute" }

  <button
    class="icon"
    aria-label={label}
    data-tip={label}
    data-tip-keys="M"
    on.click={saved.toggle_mute()}
  >
    <Icon name={if saved.is_muted { icons.volume_x } else { icons.volume_2 }}/>
  </button>
}
