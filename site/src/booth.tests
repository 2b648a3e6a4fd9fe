import test_tabs { BrowserTab, css, open_tab, wait }
import ./driving { drive, make_first_delivery, make_first_pickup }
import ./helpers { FixedSeed, start, start_hurried, windows }
import ./pixels { bright_gold, chart_blue, chart_color, dolly_teal, harbor_color }
import ./rules/day { Day }
import ./seeds { Seeds }

with test_tabs, Seeds = FixedSeed { seed: 1 }

test "the board lists the opening jobs, whose tips shrink while they wait" {
  tab = start()
  expect tab.texts(css(".route")) == ["Bakery → Dolly", "Inn → Marigold"]
  expect tab.texts(css(".fee")) == ["20", "20"]
  wait(6500ms)
  expect tab.texts(css(".fee")) == ["18", "18"]
}

test "the advice follows the speed" {
  tab = start()
  expect tab.texts(css(".advice")) == ["Faster", "Faster"]
  tab.key_down("space")
  wait(900ms)
  expect tab.texts(css(".advice")) == ["Steady", "Faster"]
  wait(4s)
  expect tab.texts(css(".advice")) == ["Slower", "Slower"]
}

test "a parcel leaves its roof for a chair, and doing as the board advises delivers it" {
  set_time_limit(5m)
  tab = start()
  make_first_pickup(tab)
  expect tab.texts(css(".route"))[0] == "Chair 4 → Dolly"
  expect harbor_color(tab, -4.75, -1.05) != dolly_teal
  _ = make_first_delivery(tab)
}

test "the chart's marker rises with the speed" {
  tab = start()
  wait(200ms)
  expect chart_color(tab, 0.0, 0.0) == bright_gold
  tab.key_down("space")
  wait(5s)
  expect chart_color(tab, 0.0, 1.0) == bright_gold and chart_color(tab, 0.0, 0.0) != bright_gold
}

fn is_grey(hue: Str) -> Bool {
  levels = [0, 2, 4].map(at => hue[at..at + 2].parse_digits(16) else panic("that isn't a color"))
  (levels[2] - levels[0]).abs() < 25
}

test "a gentle day's chart keeps its scale, and is grey above 75%, where the marker stops" {
  is_gentle = each(true, false)
  tab = start(frame_rate: 4, is_gentle: is_gentle)
  tab.key_down("space")
  wait(5s)
  expect (chart_color(tab, 0.0, 0.75) == bright_gold) == is_gentle
  expect [0.72, 0.78, 0.97].map(share => is_grey(chart_color(tab, 340.0, share)))
    == [false, is_gentle, is_gentle]
}

test "the demonstration's chart is grey at the top just while the switch is on" {
  tab = open_tab("/")
  for is_on in [true, false] {
    tab.click("Gentle ride")
    wait(100ms)
    expect is_grey(chart_color(tab, 340.0, 0.9)) == is_on
  }
}

// Chair 5 starts 295 degrees from the bakery, and an idle ride turns by 38.7 degrees a second.
test "a pickup's gate is drawn as far ahead as its chair is, at the speed that it takes" {
  tab = start(frame_rate: 60)
  wait(1s)
  for (share, is_gate) in [(0.05, false), (0.2, true), (0.35, false)] {
    expect [7.0, 8.0, 9.0].any(nudge => chart_color(tab, 256.3, share, nudge: nudge) == dolly_teal)
      == is_gate
  }

  // It's hollow, as the legend says.
  expect chart_color(tab, 256.3, 0.245, nudge: -2.0) == chart_blue
}

// Chair 4 starts over Dolly, and the ride has turned by 67 degrees when the first pickup is done.
// The chair comes close enough to the mast from about 40% of the speed range to 53%.
test "a delivery's gate is solid, and stands where its chair will meet the addressee" {
  tab = start()
  make_first_pickup(tab)
  for (share, is_gate) in [(0.37, false), (0.42, true), (0.51, true), (0.56, false)] {
    for nudge in [-4.0, 0.0, 4.0] {
      expect (chart_color(tab, 293.0, share, nudge: nudge) == dolly_teal) == is_gate
    }
  }

  for nudge in [-13.0, 13.0] {
    expect chart_color(tab, 293.0, 0.46, nudge: nudge) != dolly_teal
  }
}

// Those of the angles that are tinted gold. The chart's paper is blue, with or without a grid line.
fn in_streak_zone(tab: BrowserTab, angles: [F64]) -> List<F64> {
  angles.filter(degrees => chart_color(tab, degrees, 0.9).starts_with("4"))
}

// The pickup comes at 1.25 seconds. At 1.5 the ride turns by 47 degrees a second, so the 1.75
// seconds that are left make 82 degrees. A second later it turns by 39, and they make 29.
test "the streak zone spans what the ride will pass before the streak runs out" {
  (tab, angles) = (start(), [5.0, 25.0, 34.0, 77.0, 87.0])
  make_first_pickup(tab)
  expect in_streak_zone(tab, angles) == [5.0, 25.0, 34.0, 77.0]
  wait(1s)
  expect in_streak_zone(tab, angles) == [5.0, 25.0]
  wait(800ms)
  expect in_streak_zone(tab, angles).is_empty()
}

test "there's no streak zone until a parcel has changed hands" {
  tab = start()
  wait(200ms)
  expect in_streak_zone(tab, [5.0, 25.0, 77.0]).is_empty()
}

// With no deliveries, the third job comes at 16 seconds.
fn wait_for_third_job(day: Day, width: Int, height: Int, is_gentle: Bool = false) -> BrowserTab {
  tab = start_hurried(day: day, is_gentle: is_gentle)
  wait(16_600ms)
  tab.resize(width, height)
  tab
}

test "the board names a crate, and shows its double fee" {
  set_time_limit(2m)
  tab = wait_for_third_job(:thursday, 1280, 800)
  expect tab.texts(css(".kind")) == ["Crate"] and tab.texts(css(".fee")) == ["15", "15", "40"]
  expect tab.count(css("li:nth-child(3) .stamp-crate")) == 1
}

test "the board counts down an express parcel's seconds, and then its fee is a plain one" {
  set_time_limit(5m)
  tab = wait_for_third_job(:wednesday, 1280, 800)
  expect tab.texts(css(".kind")) == ["Express, 15 s left"] and tab.texts(css(".fee"))[2] == "50"
  expect tab.texts(css(".countdown b")).is_empty()
  wait(14s)
  expect tab.texts(css(".kind")) == ["Express, 1 s left"] and tab.texts(css(".fee"))[2] == "50"
  wait(1s)
  expect tab.texts(css(".kind")) == ["Express"] and tab.texts(css(".fee"))[2] == "15"
}

test "a phone, which has no board, shows an express parcel's seconds over the chart" {
  set_time_limit(5m)
  (width, height) = each((360, 640), (740, 360))
  tab = wait_for_third_job(:wednesday, width, height)
  expect not tab.is_visible(css(".jobs")) and tab.texts(css(".countdown b")) == ["15 s"]
  wait(2s)
  expect tab.texts(css(".countdown b")) == ["13 s"]
}

// Express parcels come at least six seconds apart, so at most three count down at once, and only
// one of those has two digits. The seconds stand beside the word only on a phone.
test "on a gentle Wednesday, the word Gentle leaves room for every express parcel's seconds" {
  set_time_limit(5m)
  tab = wait_for_third_job(:wednesday, 1280, 800, is_gentle: true)
  expect not tab.bounding_box(css(".gentle")).overlaps(tab.bounding_box(css(".kind")))
  tab.resize(360, 640)
  wide = tab.bounding_box(css(".countdown")).width
  wait(6s)
  for (width, height) in windows.filter(it => min(it.0, it.1) < 600) {
    tab.resize(width, height)
    expect tab.texts(css(".countdown b")) == ["9 s"]
    (word, seconds) = (tab.bounding_box(css(".gentle")), tab.bounding_box(css(".countdown")))
    gap = 4.8
    expect word.x + word.width + wide + seconds.width + 3.0 * gap <= seconds.x
  }
}

// A late press leaves the parcel for chair 5, which can't reach Dolly near Friday's high water.
test "the board says when a chair has to wait for the tide" {
  set_time_limit(2m)
  tab = start(frame_rate: 4, day: :friday)
  wait(6500ms)
  drive(tab, 1s)
  for pause in [500ms, 12s] {
    wait(pause)
    expect tab.texts(css(".route"))[0] == "Chair 5 → Dolly"
    expect tab.texts(css(".advice"))[0] == "Wait for tide"
  }

  expect not tab.overflows_horizontally(css(".advice"))
}
