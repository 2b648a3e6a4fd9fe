import test_tabs { BrowserTab, css, wait }
import ./driving { drive, make_first_delivery, make_first_pickup }
import ./helpers { FixedSeed, start, start_hurried, windows }
import ./pixels { dolly_teal, harbor_color }
import ./rules/day { Day }
import ./seeds { Seeds }

with test_tabs, Seeds = FixedSeed { seed: 1 }

test "the board lists the opening jobs, whose tips shrink while they wait" {
  tab = start()
  expect tab.texts(css(".route")) == ["Bakery → Dolly", "Inn → Marigold"]
  expect tab.texts(css(".fee")) == ["20", "20"]
  wait(6500ms)
  expect tab.texts(css(".fee")) == ["18", "18"]
}

test "the advice follows the speed" {
  tab = start()
  expect tab.texts(css(".advice")) == ["Faster", "Faster"]
  tab.key_down("space")
  wait(900ms)
  expect tab.texts(css(".advice")) == ["Steady", "Faster"]
  wait(4s)
  expect tab.texts(css(".advice")) == ["Slower", "Slower"]
}

test "a parcel leaves its roof for a chair, and doing as the board advises delivers it" {
  set_time_limit(5m)
  tab = start()
  make_first_pickup(tab)
  expect tab.texts(css(".route"))[0] == "Chair 4 → Dolly"
  expect harbor_color(tab, -4.75, -1.05) != dolly_teal
  _ = make_first_delivery(tab)
}

// With no deliveries, the third job comes at 16 seconds.
fn wait_for_third_job(day: Day, width: Int, height: Int, is_gentle: Bool = false) -> BrowserTab {
  tab = start_hurried(day: day, is_gentle: is_gentle)
  wait(16_600ms)
  tab.resize(width, height)
  tab
}

test "the board names a crate, and shows its double fee" {
  set_time_limit(2m)
  tab = wait_for_third_job(:thursday, 1280, 800)
  expect tab.texts(css(".kind")) == ["Crate"] and tab.texts(css(".fee")) == ["15", "15", "40"]
  expect tab.count(css("li:nth-child(3) .stamp-crate")) == 1
}

test "the board counts down an express parcel's seconds, and then its fee is a plain one" {
  set_time_limit(5m)
  tab = wait_for_third_job(:wednesday, 1280, 800)
  expect tab.texts(css(".kind")) == ["Express, 15 s left"] and tab.texts(css(".fee"))[2] == "50"
  expect tab.texts(css(".countdown b")).is_empty()
  wait(14s)
  expect tab.texts(css(".kind")) == ["Express, 1 s left"] and tab.texts(css(".fee"))[2] == "50"
  wait(1s)
  expect tab.texts(css(".kind")) == ["Express"] and tab.texts(css(".fee"))[2] == "15"
}

test "a phone, which has no board, shows an express parcel's seconds over the chart" {
  set_time_limit(5m)
  (width, height) = each((360, 640), (740, 360))
  tab = wait_for_third_job(:wednesday, width, height)
  expect not tab.is_visible(css(".jobs")) and tab.texts(css(".countdown b")) == ["15 s"]
  wait(2s)
  expect tab.texts(css(".countdown b")) == ["13 s"]
}

// Express parcels come at least six seconds apart, so at most three count down at once, and only
// one of those has two digits. The seconds stand beside the word only on a phone.
test "on a gentle Wednesday, the word Gentle leaves room for every express parcel's seconds" {
  set_time_limit(5m)
  tab = wait_for_third_job(:wednesday, 1280, 800, is_gentle: true)
  expect not tab.bounding_box(css(".gentle")).overlaps(tab.bounding_box(css(".kind")))
  tab.resize(360, 640)
  wide = tab.bounding_box(css(".countdown")).width
  wait(6s)
  for (width, height) in windows.filter(it => min(it.0, it.1) < 600) {
    tab.resize(width, height)
    expect tab.texts(css(".countdown b")) == ["9 s"]
    (word, seconds) = (tab.bounding_box(css(".gentle")), tab.bounding_box(css(".countdown")))
    gap = 4.8
    expect word.x + word.width + wide + seconds.width + 3.0 * gap <= seconds.x
  }
}

// A late press leaves the parcel for chair 5, which can't reach Dolly near Friday's high water.
test "the board says when a chair has to wait for the tide" {
  set_time_limit(2m)
  tab = start(frame_rate: 4, day: :friday)
  wait(6500ms)
  drive(tab, 1s)
  for pause in [500ms, 12s] {
    wait(pause)
    expect tab.texts(css(".route"))[0] == "Chair 5 → Dolly"
    expect tab.texts(css(".advice"))[0] == "Wait for tide"
  }

  expect not tab.overflows_horizontally(css(".advice"))
}
