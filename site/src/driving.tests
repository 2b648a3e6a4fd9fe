// How the page tests work the motor. The rules' tests have their own players, in rules/.
import test_tabs { BrowserTab, css, wait }
import ./helpers { figure, restore_window }
import ./rules/players { play }
import ./rules/shift { Shift }

// Lets time pass with the motor held, or not. It's let go at the end.
pub fn drive(tab: BrowserTab, time: Duration, is_held: Bool = true) {
  if is_held { tab.key_down("space") }
  wait(time)
  if is_held { tab.key_up("space") }
}

// About a second of driving puts chair 4 level with the bakery's roof as it first goes by.
pub fn make_first_pickup(tab: BrowserTab) {
  drive(tab, 1100ms)
  wait(400ms)
}

// Climbing on brings chair 3 to the inn, just over a second later.
pub fn make_two_pickups(tab: BrowserTab) {
  make_first_pickup(tab)
  drive(tab, 1s)
}

// Plays as someone would who does what the board advises for the oldest job that has a gate.
fn follow_board(tab: BrowserTab, is_done: fn() -> Bool) {
  for _ in 0..720 {
    if is_done() { return }
    advice = tab.texts(css(".advice")).first_where(it => it is "Faster" | "Slower" | "Steady")
    if advice == "Faster" { drive(tab, 500ms) } else { wait(250ms) }
  }

  panic("following the board didn't get there")
}

// What the page showed just before a delivery.
pub data LastShown { coins: Int, fee: Int }

// Follows the board from the first pickup until Dolly has her parcel.
pub fn make_first_delivery(tab: BrowserTab) -> LastShown {
  var shown: LastShown? = none
  follow_board(tab, () => {
    if not tab.texts(css(".route")).has("Chair 4 → Dolly") { return true }
    shown = LastShown { coins: figure(tab, ".coins b"), fee: figure(tab, ".fee") }
    false
  })

  shown else panic("chair 4 didn't have Dolly's parcel")
}

// Follows the board until the day has earned so much. For speed, that's in about the smallest
// window that has a board, and the usual window is back at the end.
pub fn earn(tab: BrowserTab, goal: Int) {
  tab.resize(620, 610)
  follow_board(tab, () => figure(tab, ".coins b") >= goal)
  restore_window(tab)
}

// Gives the page the presses that the pilot makes on its own copy of the day. Each step of a tab is
// slow, so a run of frames with the same press is one wait.
pub fn pilot_page(tab: BrowserTab, edit shift: Shift, until_ms: Int, frame_ms: Int) {
  frames = play(shift, :pilot, frame_ms, until_ms: until_ms)
  for at, frame in frames {
    if frames.get(at + 1)?.is_driving == frame.is_driving { continue }
    drive(tab, Duration.from_ms(frame.after.time_ms - shift.time_ms), is_held: frame.is_driving)
    shift = frame.after
  }
}
