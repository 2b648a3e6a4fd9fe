import test_tabs { BoundingBox, BrowserTab, css, wait }
import /site/src/rules/day { Day }
import /site/src/rules/motor { degree }
import /site/src/rules/pilot
import /site/src/rules/ride { Pace }
import ../helpers { FixedSeed, pilot_page, pixel, start, windows }
import ../seeds { Seeds }

const phone = Plot { width: 336.0, height: 200.0 }

fn chance_at(id: Int, degrees: Int, slowest: Speed, fastest: Speed) -> Chance {
  band = reach.Band { slowest, fastest }
  Chance {
    id,
    kind: :plain,
    addressee: :inn,
    chair: :two,
    stop: :inn,
    angle: degrees * degree,
    wait_ms: 0,
    band,
  }
}

// Chair 2 swaps parcels at the inn, and chair 5 comes to Dolly 15 degrees later.
test "a pair of gates doesn't hide the one that comes just after them" {
  coming = [chance_at(0, 0, 300, 485), chance_at(1, 0, 300, 485), chance_at(2, 15, 358, 481)]
  expect phone.columns(coming) == [35.0, 53.0, 71.0]
}

test "a crowd of gates at the right edge backs up, and none is cut off" {
  coming = [chance_at(0, 355, 300, 485), chance_at(1, 360, 300, 485), chance_at(2, 360, 358, 481)]
  expect phone.columns(coming) == [286.0, 304.0, 322.0]
}

test "all day, no gate is covered or cut off, and one that has room stands just where it's due" {
  set_time_limit(2m)
  plot = Plot { ..phone, width: each(280.0, 440.0) }
  var shift = Shift(each(Day.tuesday, Day.friday), each(1, 2, 3), pace: each(Pace.all))
  while not shift.is_over() {
    coming = forecast.chances(shift)
    columns = plot.columns(coming)
    for at, chance in coming {
      (due, slowest, fastest) =
        (plot.x(F64(chance.angle)), chance.band.slowest, chance.band.fastest)
      expect 9.0 <= columns[at] <= plot.width - 13.0

      var has_room = true
      for other_at, other in coming {
        if other_at == at or other.band.fastest < slowest or fastest < other.band.slowest {
          continue
        }

        gap = (columns[at] - columns[other_at]).abs()
        expect gap > 17.99
        if gap < 18.01 { has_room = false }
      }

      if has_room { expect columns[at] == due }
    }

    _ = shift.advance(200, pilot.should_drive(coming, shift.motor.speed()))
  }
}

// Gives a paused page another window, with two dots to a pixel as on a phone.
fn chart_in(tab: BrowserTab, window_size: (Int, Int)) -> Plot {
  tab.resize(window_size.0, window_size.1, pixel_ratio: 2.0)
  wait(250ms)
  box = tab.bounding_box(css("#chart"))
  Plot { width: box.width.round(), height: box.height.round() }
}

fn box_around(x: F64, y: F64, width: F64, height: F64) -> BoundingBox {
  BoundingBox { x: x - width / 2.0, y: y - height / 2.0, width, height }
}

fn middle_of(plot: Plot, chance: Chance) -> F64 {
  (plot.y(chance.band.slowest) + plot.y(chance.band.fastest)) / 2.0
}

// How many of a box's pixels have just this color on the page's chart.
fn count_in(tab: BrowserTab, box: BoundingBox, hue: Color) -> Int {
  var count = 0
  for across in 0..box.width.to_int_clamped() {
    for down in 0..box.height.to_int_clamped() {
      found = pixel(tab, "#chart", box.x + F64(across) + 0.5, box.y + F64(down) + 0.5)
      if found == hue.hex(6) { count += 1 }
    }
  }

  count
}

test "the bolt of Dolly's express gate stands on it, and not on Marigold's thin one just above"
    with test_tabs, Seeds = FixedSeed { seed: 1 } {
  set_time_limit(5m)
  tab = start(day: :friday, is_gentle: true)
  var shift = Shift(:friday, 1, pace: :gentle)
  pilot_page(tab, edit shift, 10_100, 100)
  tab.press("p")
  coming = forecast.chances(shift)
  thin = coming.find_where(it => it.stop == :marigold and it.is_delivery()) else panic("no gate")
  express = coming.find_where(it => it.stop == :dolly and it.is_delivery()) else panic("no gate")
  expect coming[thin].band == reach.Band { slowest: 596, fastest: 615 }
  expect coming[express].band == reach.Band { slowest: 424, fastest: 570 }

  for window_size in windows {
    plot = chart_in(tab, window_size)
    columns = plot.columns(coming)
    marigolds = box_around(columns[thin], middle_of(plot, coming[thin]), 18.0, 12.0)
    expect count_in(tab, marigolds, white) == 0
    expect count_in(tab, box_around(columns[express], plot.y(570) - 7.0, 8.0, 8.0), white) > 15
    for at in [thin, express] {
      letter = box_around(columns[at], middle_of(plot, coming[at]), 10.0, 10.0)
      expect count_in(tab, letter, ink) > 15
    }
  }
}
