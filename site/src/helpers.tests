// How the page tests open the page, size its window, fill its storage and read it.
import test_tabs { BrowserTab, css, open_blank_tab, open_tab, wait }
import ./rules/day { Day }
import ./seeds { Seeds }

// The sizes of window in which nothing that the player steers by may be covered or cut off.
pub const windows: List<(Int, Int)> = [
  (1280, 800), (1366, 650), (390, 800), (360, 640), (360, 560), (375, 553), (320, 568), (740, 360),
]

// Every frame of a wait is drawn, so a long test goes much faster in a small window.
pub fn shrink_window(tab: BrowserTab) { tab.resize(360, 480) }

// Gives the window the size that every tab opens with.
pub fn restore_window(tab: BrowserTab) { tab.resize(1280, 800) }

// Gives the page another window, with two dots to a pixel as on a phone, and lets it draw there.
pub fn redraw_in(tab: BrowserTab, window_size: (Int, Int)) {
  tab.resize(window_size.0, window_size.1, pixel_ratio: 2.0)
  wait(250ms)
}

// A test that looks past the two opening jobs names its seed with this, since that picks the rest.
pub data FixedSeed { seed: Int }

pub FixedSeed is Seeds {
  fn next(self) -> Int { @seed }
}

pub fn tile(day: Day) -> Text { css("[role=tab]", showing: day.title) }

// What each day's tile says, from Monday on, and which one is chosen.
pub fn tiles(tab: BrowserTab) -> List<Text> { tab.texts(css("[role=tab]")) }
pub fn chosen(tab: BrowserTab) -> Text { tab.texts(css("[aria-selected=true] b"))[0] }

// Where the browser keeps what's saved. These are written out here, and not taken from saved.stet,
// since a key that changed would lose every player's save.
pub const one_day_key = "swing-chair-delivery"
pub const week_key = "swing-chair-delivery-week"
pub const gentle_key = "swing-chair-delivery-gentle"

// Saves what the one-day game did, which is still where the mute setting is kept.
pub fn save_one_day(tab: BrowserTab, best: Int, is_muted: Bool = false) {
  tab.store(:local, one_day_key, `{"best_coins":` + "{best}" + `,"is_muted":` + "{is_muted}}")
}

// Saves these bests, from Monday on. A page that's open hears that as another tab's doing.
pub fn save_bests(tab: BrowserTab, bests: [Int]) {
  pairs = List.filled_by(bests.size, at => `["` + Day.all[at].name + `",` + "{bests[at]}]")
  tab.store(:local, week_key, `{"bests":[` + pairs.join(",") + "]}")
}

pub fn open_with_bests(bests: [Int]) -> BrowserTab {
  tab = open_blank_tab()
  save_bests(tab, bests)
  tab.visit("/")
  tab
}

// Starts a shift at a low frame rate, which keeps long tests quick.
pub fn start(frame_rate: Int = 10, day: Day = :tuesday, is_gentle: Bool = false) -> BrowserTab {
  tab = if day is :monday | :tuesday { open_tab("/") } else { open_with_bests([0, 400, 400, 400]) }
  tab.set_frame_rate(frame_rate)
  tab.click(tile(day))
  if is_gentle { tab.click("Gentle ride") }
  tab.click("Start the shift")
  tab
}

// Starts a shift that runs as fast as it can, at 4 frames a second in a small window.
pub fn start_hurried(day: Day = :tuesday, is_gentle: Bool = false) -> BrowserTab {
  tab = start(frame_rate: 4, day: day, is_gentle: is_gentle)
  shrink_window(tab)
  tab
}

// Hurries through the rest of the day, and leaves its results open in the usual window.
pub fn wait_for_results(tab: BrowserTab) {
  shrink_window(tab)
  tab.set_frame_rate(4)
  wait(184s)
  restore_window(tab)
}

// The first number that the page shows in such an element.
pub fn figure(tab: BrowserTab, selector: Str) -> Int {
  tab.texts(css(selector))[0].replace(",", "").to_int() else panic("that isn't a number")
}

// The speed that the chart reports, as a percentage.
pub fn speed_percent(tab: BrowserTab) -> Int {
  label = tab.attribute(css("#chart"), "aria-label") else panic("the chart has no label")
  label.words().list()[4].strip_suffix("%")?.to_int() else panic("that isn't a speed")
}
