// The keys and the buttons.
import ./game

fn is_motor_key(event: KeyEvent) -> Bool { event.key is " " | "ArrowUp" }

pub fn press_key(event: KeyEvent) {
  if is_motor_key(event) { hold_key(event) }
}

fn hold_key(event: KeyEvent) {
  if game.phase != :playing { return }
  event.prevent_default()
  game.hold(:key(event.key))
}

pub fn release_key(event: KeyEvent) {
  // Otherwise Space would also click whichever button has the focus.
  if is_motor_key(event) and game.phase == :playing { event.prevent_default() }
  game.release(:key(event.key))
}

// Pressing anywhere in this drives the motor. Its empty `on.pointermove` makes it follow a pointer
// that slides off, so that it still hears the release.
pub view HoldArea(children: view(), ...div) {
  <div
    ...
    on.pointerdown={if event.button == 0 { game.hold(:pointer(event.id)) }}
    on.pointermove={}
    on.pointerup={game.release(:pointer(event.id))}
    on.pointercancel={game.release(:pointer(event.id))}
    on.contextmenu={if game.is_driving { event.prevent_default() }}
  >
    children()
  </div>
}

pub view MotorButton() {
  <HoldArea class="motor">
    <button autofocus aria-pressed={game.is_driving} on.keydown.enter={hold_key(event)}>
      "Hold to drive"
    </button>
  </HoldArea>
}
