import test_tabs { BrowserTab, css, open_blank_tab, open_tab, wait }
import ./rules/day { Day }
import ./rules/players { play }
import ./rules/shift { Shift }
import ./seeds { Seeds }

// The sizes of window in which nothing that the player steers by may be covered or cut off.
pub const windows: List<(Int, Int)> = [
  (1280, 800), (1366, 650), (390, 800), (360, 640), (360, 560), (375, 553), (320, 568), (740, 360),
]

// A test that gets past the two opening jobs names its seed with this, since that picks the rest.
pub data FixedSeed { seed: Int }

pub FixedSeed is Seeds {
  fn next(self) -> Int { @seed }
}

pub fn tile(day: Day) -> Text { css("[role=tab]", showing: day.title) }

// Where the browser keeps what's saved. These are written out here, and not taken from saved.stet,
// since a key that changed would lose every player's save.
pub const one_day_key = "swing-chair-delivery"
pub const week_key = "swing-chair-delivery-week"
pub const gentle_key = "swing-chair-delivery-gentle"

// Saves what the one-day game did, which is still where the mute setting is kept.
pub fn save_one_day(tab: BrowserTab, best: Int, is_muted: Bool = false) {
  tab.store(:local, one_day_key, `{"best_coins":` + "{best}" + `,"is_muted":` + "{is_muted}}")
}

// Saves these bests, from Monday on. A page that's open hears that as another tab's doing.
pub fn save_bests(tab: BrowserTab, bests: [Int]) {
  pairs = List.filled_by(bests.size, at => `["` + Day.all[at].name + `",` + "{bests[at]}]")
  tab.store(:local, week_key, `{"bests":[` + pairs.join(",") + "]}")
}

pub fn open_with_bests(bests: [Int]) -> BrowserTab {
  tab = open_blank_tab()
  save_bests(tab, bests)
  tab.visit("/")
  tab
}

// Starts a shift at a low frame rate, which keeps long tests quick.
pub fn start(frame_rate: Int = 10, day: Day = :tuesday, is_gentle: Bool = false) -> BrowserTab {
  tab = if day is :monday | :tuesday { open_tab("/") } else { open_with_bests([0, 400, 400, 400]) }
  tab.set_frame_rate(frame_rate)
  tab.click(tile(day))
  if is_gentle { tab.click("Gentle ride") }
  tab.click("Start the shift")
  tab
}

// Gives the page the presses that the pilot makes on its own copy of the day. Each step of a tab is
// slow, so a run of frames with the same press is one wait, in a window that's quick to draw.
pub fn pilot_page(tab: BrowserTab, edit shift: Shift, until_ms: Int, frame_ms: Int) {
  tab.resize(360, 480)
  frames = play(shift, :pilot, frame_ms, until_ms: until_ms)
  for at, frame in frames {
    if frames.get(at + 1)?.is_driving == frame.is_driving { continue }
    if frame.is_driving { tab.key_down("up") }
    wait(Duration.from_ms(frame.after.time_ms - shift.time_ms))
    if frame.is_driving { tab.key_up("up") }
    shift = frame.after
  }

  tab.resize(1280, 800)
}

// Plays as someone would who does just what the board advises for the oldest job.
pub fn follow_advice(tab: BrowserTab, is_done: fn() -> Bool) {
  for _ in 0..300 {
    if is_done() { return }
    is_too_slow = tab.texts(css(".advice")).first() == "Faster"
    if is_too_slow { tab.key_down("space") }
    wait(if is_too_slow { 400ms } else { 100ms })
    if is_too_slow { tab.key_up("space") }
  }

  panic("following the advice didn't get there")
}

// About a second of driving puts chair 4 level with the bakery's roof as it first goes by.
pub fn make_first_pickup(tab: BrowserTab) {
  tab.key_down("space")
  wait(1100ms)
  tab.key_up("space")
  wait(400ms)
}

// Climbing on brings chair 3 to the inn, just over a second later.
pub fn make_two_pickups(tab: BrowserTab) {
  make_first_pickup(tab)
  tab.key_down("space")
  wait(1s)
  tab.key_up("space")
}

// Follows the board until the day has earned so much, in about the smallest window that has one.
pub fn earn(tab: BrowserTab, goal: Int) {
  tab.resize(620, 610)
  for quarter in 0..720 {
    coins =
      tab.texts(css(".coins b"))[0].replace(",", "").to_int() else panic("that isn't a number")
    if coins >= goal { return }
    advice = tab.texts(css(".advice")).first_where(it => it is "Faster" | "Slower" | "Steady")
    is_driving = advice == "Faster" or (advice == "Steady" and quarter % 2 == 0)
    if is_driving { tab.key_down("up") }
    wait(250ms)
    if is_driving { tab.key_up("up") }
  }

  panic("following the board didn't earn that much")
}
