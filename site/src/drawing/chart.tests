import random
import test_tabs { BoundingBox, BrowserTab, css, wait }
import /site/src/rules/day { Day }
import /site/src/rules/harbor { Stop }
import /site/src/rules/kind { Kind }
import /site/src/rules/motor { degree }
import /site/src/rules/players { Player, play }
import /site/src/rules/post { Post }
import /site/src/rules/ride { Chair, Pace }
import ../driving { pilot_page }
import ../helpers { FixedSeed, shrink_window, start, windows }
import ../pixels { pixel }
import ../seeds { Seeds }

const phone = Plot { width: 336.0, height: 200.0 }

fn chance_at(id: Int, degrees: Int, slowest: Speed, fastest: Speed) -> Chance {
  band = reach.Band { slowest, fastest }
  Chance {
    id,
    kind: :plain,
    addressee: :inn,
    chair: :two,
    stop: :inn,
    angle: degrees * degree,
    wait_ms: 0,
    band,
  }
}

// Chair 2 swaps parcels at the inn, and chair 5 comes to Dolly 15 degrees later.
test "a pair of gates doesn't hide the one that comes just after them" {
  coming = [chance_at(0, 0, 300, 485), chance_at(1, 0, 300, 485), chance_at(2, 15, 358, 481)]
  expect phone.columns(coming) == [35.0, 53.0, 71.0]
}

test "a crowd of gates at the right edge backs up, and none is cut off" {
  coming = [chance_at(0, 355, 300, 485), chance_at(1, 360, 300, 485), chance_at(2, 360, 358, 481)]
  expect phone.columns(coming) == [286.0, 304.0, 322.0]
}

test "all day, no gate is covered or cut off, and one that has room stands just where it's due" {
  set_time_limit(2m)
  plot = Plot { ..phone, width: each(280.0, 440.0) }
  shift = Shift(each(Day.tuesday, Day.friday), each(1, 2, 3), pace: each(Pace.all))
  for frame in play(shift, :pilot, 200) {
    coming = frame.coming
    columns = plot.columns(coming)
    boxes = List.filled_by(coming.size, at => drawn(plot, coming[at], columns[at]).boxes())
    for at, chance in coming {
      (due, slowest, fastest) =
        (plot.x(F64(chance.angle)), chance.band.slowest, chance.band.fastest)
      expect 9.0 <= columns[at] <= plot.width - 13.0

      var has_room = true
      for other_at, other in coming {
        if other_at == at { continue }
        if slowest <= other.band.fastest and other.band.slowest <= fastest {
          expect (columns[at] - columns[other_at]).abs() > 17.99
        }

        // Each of two marks keeps four pixels clear, and a crate has the room that a bolt needs.
        room = [chance, other].sum(it => if it.kind == :plain { 0.0 } else { 6.8 }) + 0.01
        if boxes[at].any(mine => boxes[other_at].any(it => gap_between(mine, it) < room)) {
          has_room = false
        }
      }

      if has_room { expect columns[at] == due }
    }
  }
}

fn box_around(x: F64, y: F64, width: F64, height: F64) -> BoundingBox {
  BoundingBox { x: x - width / 2.0, y: y - height / 2.0, width, height }
}

fn middle_of(plot: Plot, chance: Chance) -> F64 {
  (plot.y(chance.band.slowest) + plot.y(chance.band.fastest)) / 2.0
}

// The clear space between two boxes, which is negative if they overlap.
fn gap_between(one: BoundingBox, other: BoundingBox) -> F64 {
  across = max(one.x - other.x - other.width, other.x - one.x - one.width)
  down = max(one.y - other.y - other.height, other.y - one.y - one.height)
  max(across, down)
}

// All that's drawn for one chance. `gate` takes in the letter, which a thin gate is too low for.
data Drawn { gate: BoundingBox, mark: BoundingBox? }

fn drawn(plot: Plot, chance: Chance, x: F64) -> Drawn {
  height = plot.y(chance.band.slowest) - plot.y(chance.band.fastest)
  Drawn {
    gate: box_around(x, middle_of(plot, chance), 18.0 * plot.zoom, max(height, 12.0 * plot.zoom)),
    mark: match chance.kind {
      :plain => none
      :express => box_around(x, plot.mark_y(chance), 14.0 * plot.zoom, 18.6 * plot.zoom)
      :crate => box_around(x, plot.mark_y(chance), 13.0 * plot.zoom, 13.0 * plot.zoom)
    },
  }
}

fn Drawn.boxes(self) -> List<BoundingBox> {
  if @mark is some(box) { [@gate, box] } else { [@gate] }
}

// Nothing is cut off or covered, and a mark is next to its own gate and well clear of any other.
fn expect_all_clear(plot: Plot, coming: [Chance]) {
  columns = plot.columns(coming)
  all = List.filled_by(coming.size, at => drawn(plot, coming[at], columns[at]))
  for at, one in all {
    for box in one.boxes() {
      expect 0.0 <= box.x and box.x + box.width <= plot.width - 4.0
      expect 1.0 <= box.y and box.y + box.height <= plot.height - 1.0
    }

    if one.mark is some(box) { expect gap_between(box, one.gate) <= 1.01 }
    for other_at, other in all {
      if other_at == at { continue }
      expect gap_between(one.gate, other.gate) > -0.01
      mark = one.mark else continue
      expect other.boxes().all(it => gap_between(mark, it) > 3.99 * plot.zoom)
    }
  }
}

// The chart in each of the windows, in play, and then the smallest that the title has.
const charts: List<Plot> = [
  Plot { width: 357.0, height: 341.0 },
  Plot { width: 383.0, height: 191.0 },
  Plot { width: 366.0, height: 263.0 },
  Plot { width: 336.0, height: 173.0 },
  Plot { width: 336.0, height: 133.0 },
  Plot { width: 351.0, height: 130.0 },
  Plot { width: 296.0, height: 137.0 },
  Plot { width: 296.0, height: 213.0 },
  Plot { width: 296.0, height: 120.0 },
]

test "all day, at any size, no gate, letter or mark covers another gate's, or is cut off" {
  set_time_limit(5m)
  day = each(Day.wednesday, Day.thursday, Day.friday)
  for frame in play(Shift(day, each(1, 2), pace: each(Pace.all)), each(Player.all), 100) {
    if frame.before.time_ms % 500 != 0 { continue }
    for chart in charts {
      plot = plot_for(chart.width, chart.height, frame.coming)
      expect_all_clear(plot, frame.coming)
      expect plot.zoom == 1.0
    }
  }
}

// The most that a player could leave waiting, by delivering only the plain parcels: a marked one at
// seven stops, with every chair empty.
fn crowd_of_marks(seed: Int) -> List<Chance> {
  var rng = random.new(seed), stops = Stop.all.list(), crowd = List<Chance>()
  rng.shuffle(edit stops)
  (tide, turned, pace) = (rng.below(401) - 200, rng.below(full_turn), Pace.all[rng.below(2)])
  for id, stop in stops[..7] {
    kind = if rng.below(3) == 0 { Kind.crate } else { Kind.express }
    routes = Stop.all.filter(to => Post(pace: pace).can_offer(kind, stop, to, 0))
    addressee = rng.choice(routes) else continue
    for chair in Chair.all.filter(it => reach.calls_at(it, kind.load, addressee, pace)) {
      band = reach.band(chair, :light, stop, tide, pace) else continue
      angle = ((stop.bearing - chair.bearing) * degree - turned).floor_mod(full_turn)
      crowd.push(Chance { id, kind, addressee, chair, stop, angle, wait_ms: 0, band })
    }
  }

  crowd.sorted_by(chance => chance.angle)
}

test "even when every waiting parcel has a mark, nothing is covered or cut off" {
  set_time_limit(5m)
  var zooms = List<F64>()
  for seed in 0..500 {
    crowd = crowd_of_marks(seed)
    for chart in charts {
      plot = plot_for(chart.width, chart.height, crowd)
      expect_all_clear(plot, crowd)
      zooms.push(plot.zoom)
    }
  }

  expect zooms.min() == 0.8
}

// Gives a paused page another window, with two dots to a pixel as on a phone.
fn chart_in(tab: BrowserTab, window_size: (Int, Int)) -> Plot {
  tab.resize(window_size.0, window_size.1, pixel_ratio: 2.0)
  wait(250ms)
  box = tab.bounding_box(css("#chart"))
  Plot { width: box.width.round(), height: box.height.round() }
}

// How many of a box's pixels have just this color on the page's chart. That's drawn a whole number
// of pixels wide and high, and then stretched a little to fit.
fn count_in(tab: BrowserTab, box: BoundingBox, hue: Color) -> Int {
  shown = tab.bounding_box(css("#chart"))
  stretch = (shown.width / shown.width.round(), shown.height / shown.height.round())
  var count = 0
  for across in 0..box.width.to_int_clamped() {
    for down in 0..box.height.to_int_clamped() {
      (x, y) = (box.x + F64(across) + 0.5, box.y + F64(down) + 0.5)
      if pixel(tab, "#chart", x * stretch.0, y * stretch.1) == hue.hex(6) { count += 1 }
    }
  }

  count
}

test "the bolt of Dolly's express gate stands on it, and not on Marigold's thin one just above"
    with test_tabs, Seeds = FixedSeed { seed: 1 } {
  set_time_limit(5m)
  tab = start(day: :friday, is_gentle: true)
  var shift = Shift(:friday, 1, pace: :gentle)
  shrink_window(tab)
  pilot_page(tab, edit shift, 10_100, 100)
  tab.press("p")
  coming = forecast.chances(shift)
  thin = coming.find_where(it => it.stop == :marigold and it.is_delivery()) else panic("no gate")
  express = coming.find_where(it => it.stop == :dolly and it.is_delivery()) else panic("no gate")
  expect coming[thin].band == reach.Band { slowest: 596, fastest: 615 }
  expect coming[express].band == reach.Band { slowest: 424, fastest: 570 }

  for window_size in windows {
    plot = chart_in(tab, window_size)
    columns = plot.columns(coming)
    marigolds = box_around(columns[thin], middle_of(plot, coming[thin]), 18.0, 12.0)
    expect count_in(tab, marigolds, white) == 0
    expect count_in(tab, box_around(columns[express], plot.y(570) - 7.0, 8.0, 8.0), white) > 15
    for at in [thin, express] {
      letter = box_around(columns[at], middle_of(plot, coming[at]), 10.0, 10.0)
      expect count_in(tab, letter, ink) > 15
    }
  }
}

// A pickup's letter is in its addressee's color on the chart's own, and a delivery's is dark on
// that color. No edge or line comes in from any side of it.
fn expect_readable(tab: BrowserTab, plot: Plot, chance: Chance, x: F64) {
  (hue, y) = (livery.hue(chance.addressee), middle_of(plot, chance))
  (lettering, ground) = if chance.is_delivery() { (ink, hue) } else { (hue, paper) }
  for side in [-5.2, 5.2] {
    expect count_in(tab, box_around(x + side, y, 1.0, 7.0), ground) == 7
    expect count_in(tab, box_around(x, y + side, 7.0, 1.0), ground) == 7
  }

  expect count_in(tab, box_around(x, y, 8.0, 8.0), lettering) >= 7
}

test "a thin pickup gate under the grey ends at 75%, and no edge runs through its letter"
    with test_tabs, Seeds = FixedSeed { seed: 1 } {
  set_time_limit(5m)
  tab = start(frame_rate: 4, day: :monday, is_gentle: true)
  var shift = Shift(:monday, 1, pace: :gentle)
  _ = shift.advance(47_000, false)
  wait(47s)
  tab.press("p")
  coming = forecast.chances(shift)
  at = coming.find_where(it => (it.stop, it.addressee) == (:lighthouse, :albatross))
    else panic("no gate")
  expect coming[at].band.fastest == 750

  for window_size in windows {
    plot = chart_in(tab, window_size)
    (x, hue) = (plot.columns(coming)[at], livery.hue(:albatross))
    expect_readable(tab, plot, coming[at], x)
    for side in [-7.6, 7.6] {
      expect count_in(tab, box_around(x + side, middle_of(plot, coming[at]), 1.0, 1.0), hue) == 1
      expect count_in(tab, box_around(x + side, plot.y(750) - 3.5, 1.0, 6.0), hue) == 0
    }
  }
}

// The marker and its flash pass over the gates that have come to it, so those are left out.
test "every gate's letter can be read, and says if it's a pickup, however thin the gate is"
    with test_tabs, Seeds = FixedSeed { seed: 1 } {
  set_time_limit(10m)
  pace = each(Pace.all)
  tab = start(frame_rate: 4, day: :friday, is_gentle: pace == :gentle)
  var shift = Shift(:friday, 1, pace: pace), thin = Set<Bool>(), crossed = 0
  for moment in 1..=12 {
    shrink_window(tab)
    pilot_page(tab, edit shift, moment * 5000, 250)
    tab.press("p")
    coming = forecast.chances(shift)
    plot = chart_in(tab, windows[moment % windows.size])
    for at, x in plot.columns(coming) {
      if x < 90.0 { continue }
      (chance, middle) = (coming[at], middle_of(plot, coming[at]))
      expect_readable(tab, plot, chance, x)
      if middle - plot.y(chance.band.fastest) < 5.0 { thin.add(chance.is_delivery()) }
      if (middle - plot.y(shift.motor.speed())).abs() < 3.0 { crossed += 1 }
    }

    tab.press("p")
  }

  // The speed's line came to some letters, and the gentle day had thin gates of both sorts.
  expect crossed > 0 and (pace == :full or thin.size == 2)
}
