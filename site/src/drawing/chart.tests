import test_tabs { BoundingBox, BrowserTab, css, open_tab, wait }
import /site/src/rules/forecast
import /site/src/rules/reach
import /site/src/rules/ride { Pace }
import ../driving { make_first_pickup, pilot_page }
import ../helpers { FixedSeed, redraw_in, shrink_window, start, windows }
import ../pixels { bright_gold, chart_blue, chart_color, dolly_teal, pixel }
import ../seeds { Seeds }
import ./chart_layout { box_around, middle_of }

with test_tabs, Seeds = FixedSeed { seed: 1 }

test "the chart's dot rises with the speed" {
  tab = start()
  wait(200ms)
  expect chart_color(tab, 0.0, 0.0) == bright_gold
  tab.key_down("space")
  wait(5s)
  expect chart_color(tab, 0.0, 1.0) == bright_gold and chart_color(tab, 0.0, 0.0) != bright_gold
}

fn is_grey(hue: Str) -> Bool {
  levels = [0, 2, 4].map(at => hue[at..at + 2].parse_digits(16) else panic("that isn't a color"))
  (levels[2] - levels[0]).abs() < 25
}

test "a gentle day's chart keeps its scale, and is grey above 75%, where the dot stops" {
  is_gentle = each(true, false)
  tab = start(frame_rate: 4, is_gentle: is_gentle)
  tab.key_down("space")
  wait(5s)
  expect (chart_color(tab, 0.0, 0.75) == bright_gold) == is_gentle
  expect [0.72, 0.78, 0.97].map(share => is_grey(chart_color(tab, 340.0, share)))
    == [false, is_gentle, is_gentle]
}

test "the demonstration's chart is grey at the top just while the switch is on" {
  tab = open_tab("/")
  for is_on in [true, false] {
    tab.click("Gentle ride")
    wait(100ms)
    expect is_grey(chart_color(tab, 340.0, 0.9)) == is_on
  }
}

// Chair 5 starts 295 degrees from the bakery, and an idle ride turns by 38.7 degrees a second.
test "a pickup's gate is drawn as far ahead as its chair is, at the speed that it takes" {
  tab = start(frame_rate: 60)
  wait(1s)
  for (share, is_gate) in [(0.05, false), (0.2, true), (0.35, false)] {
    expect [7.0, 8.0, 9.0].any(nudge => chart_color(tab, 256.3, share, nudge: nudge) == dolly_teal)
      == is_gate
  }

  // It's hollow, as the legend says.
  expect chart_color(tab, 256.3, 0.245, nudge: -2.0) == chart_blue
}

// Chair 4 starts over Dolly, and the ride has turned by 67 degrees when the first pickup is done.
// The chair comes close enough to the mast from about 40% of the speed range to 53%.
test "a delivery's gate is solid, and stands where its chair will meet the addressee" {
  tab = start()
  make_first_pickup(tab)
  for (share, is_gate) in [(0.37, false), (0.42, true), (0.51, true), (0.56, false)] {
    for nudge in [-4.0, 0.0, 4.0] {
      expect (chart_color(tab, 293.0, share, nudge: nudge) == dolly_teal) == is_gate
    }
  }

  for nudge in [-13.0, 13.0] {
    expect chart_color(tab, 293.0, 0.46, nudge: nudge) != dolly_teal
  }
}

// Those of the angles that are tinted gold. The chart's paper is blue, with or without a grid line.
fn in_streak_zone(tab: BrowserTab, angles: [F64]) -> List<F64> {
  angles.filter(degrees => chart_color(tab, degrees, 0.9).starts_with("4"))
}

// The pickup comes at 1.25 seconds. At 1.5 the ride turns by 47 degrees a second, so the 1.75
// seconds that are left make 82 degrees. A second later it turns by 39, and they make 29.
test "the streak zone spans what the ride will pass before the streak runs out" {
  (tab, angles) = (start(), [5.0, 25.0, 34.0, 77.0, 87.0])
  make_first_pickup(tab)
  expect in_streak_zone(tab, angles) == [5.0, 25.0, 34.0, 77.0]
  wait(1s)
  expect in_streak_zone(tab, angles) == [5.0, 25.0]
  wait(800ms)
  expect in_streak_zone(tab, angles).is_empty()
}

test "there's no streak zone until a parcel has changed hands" {
  tab = start()
  wait(200ms)
  expect in_streak_zone(tab, [5.0, 25.0, 77.0]).is_empty()
}

fn chart_in(tab: BrowserTab, window_size: (Int, Int)) -> Plot {
  redraw_in(tab, window_size)
  box = tab.bounding_box(css("#chart"))
  Plot { width: box.width.round(), height: box.height.round() }
}

// How many of a box's pixels have just this color on the page's chart. That's drawn a whole number
// of pixels wide and high, and then stretched a little to fit.
fn count_in(tab: BrowserTab, box: BoundingBox, hue: Color) -> Int {
  shown = tab.bounding_box(css("#chart"))
  stretch = (shown.width / shown.width.round(), shown.height / shown.height.round())
  var count = 0
  for across in 0..box.width.to_int_clamped() {
    for down in 0..box.height.to_int_clamped() {
      (x, y) = (box.x + F64(across) + 0.5, box.y + F64(down) + 0.5)
      if pixel(tab, "#chart", x * stretch.0, y * stretch.1) == hue.hex(6) { count += 1 }
    }
  }

  count
}

test "the bolt of Dolly's express gate stands on it, and not on Marigold's thin one just above" {
  set_time_limit(5m)
  tab = start(day: :friday, is_gentle: true)
  var shift = Shift(:friday, 1, :gentle)
  shrink_window(tab)
  pilot_page(tab, edit shift, 10_100, 100)
  tab.press("p")
  coming = forecast.chances(shift)
  thin = coming.find_where(it => it.stop == :marigold and it.is_delivery()) else panic("no gate")
  express = coming.find_where(it => it.stop == :dolly and it.is_delivery()) else panic("no gate")
  expect coming[thin].band == reach.Band { slowest: 596, fastest: 615 }
  expect coming[express].band == reach.Band { slowest: 424, fastest: 570 }

  for window_size in windows {
    plot = chart_in(tab, window_size)
    gates = plot.gates(coming)
    marigolds = box_around(gates[thin].x, middle_of(plot, coming[thin]), 18.0, 12.0)
    expect count_in(tab, marigolds, white) == 0
    expect count_in(tab, box_around(gates[express].x, plot.y(570) - 7.0, 8.0, 8.0), white) > 15
    for at in [thin, express] {
      letter = box_around(gates[at].x, middle_of(plot, coming[at]), 10.0, 10.0)
      expect count_in(tab, letter, ink) > 15
    }
  }
}

// A pickup's letter is in its addressee's color on the chart's own, and a delivery's is dark on
// that color. No edge or line comes in from any side of it.
fn expect_readable(tab: BrowserTab, plot: Plot, chance: Chance, x: F64) {
  (hue, y) = (livery.hue(chance.addressee), middle_of(plot, chance))
  (lettering, ground) = if chance.is_delivery() { (ink, hue) } else { (hue, paper) }
  for side in [-5.2, 5.2] {
    expect count_in(tab, box_around(x + side, y, 1.0, 7.0), ground) == 7
    expect count_in(tab, box_around(x, y + side, 7.0, 1.0), ground) == 7
  }

  expect count_in(tab, box_around(x, y, 8.0, 8.0), lettering) >= 7
}

test "a thin pickup gate under the grey ends at 75%, and no edge runs through its letter" {
  set_time_limit(5m)
  tab = start(frame_rate: 4, day: :monday, is_gentle: true)
  var shift = Shift(:monday, 1, :gentle)
  _ = shift.advance(47_000, false)
  wait(47s)
  tab.press("p")
  coming = forecast.chances(shift)
  at = coming.find_where(it => (it.stop, it.addressee) == (:lighthouse, :albatross))
    else panic("no gate")
  expect coming[at].band.fastest == 750

  for window_size in windows {
    plot = chart_in(tab, window_size)
    (x, hue) = (plot.gates(coming)[at].x, livery.hue(:albatross))
    expect_readable(tab, plot, coming[at], x)
    for side in [-7.6, 7.6] {
      expect count_in(tab, box_around(x + side, middle_of(plot, coming[at]), 1.0, 1.0), hue) == 1
      expect count_in(tab, box_around(x + side, plot.y(750) - 3.5, 1.0, 6.0), hue) == 0
    }
  }
}

// The dot and its flash pass over the gates that have come to it, so those are left out.
test "every gate's letter can be read, and says if it's a pickup, however thin the gate is" {
  set_time_limit(10m)
  pace = each(Pace.all)
  tab = start(frame_rate: 4, day: :friday, is_gentle: pace == :gentle)
  var shift = Shift(:friday, 1, pace), thin = Set<Bool>(), crossed = 0
  for moment in 1..=12 {
    shrink_window(tab)
    pilot_page(tab, edit shift, moment * 5000, 250)
    tab.press("p")
    coming = forecast.chances(shift)
    plot = chart_in(tab, windows[moment % windows.size])
    for gate in plot.gates(coming) {
      if gate.x < 90.0 { continue }
      (chance, middle) = (gate.chance, middle_of(plot, gate.chance))
      expect_readable(tab, plot, chance, gate.x)
      if middle - plot.y(chance.band.fastest) < 5.0 { thin.add(chance.is_delivery()) }
      if (middle - plot.y(shift.motor.speed())).abs() < 3.0 { crossed += 1 }
    }

    tab.press("p")
  }

  // The speed's line came to some letters, and the gentle day had thin gates of both sorts.
  expect crossed > 0 and (pace == :full or thin.size == 2)
}
