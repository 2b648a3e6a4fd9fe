import random
import test_tabs { BoundingBox }
import /site/src/rules/day { Day }
import /site/src/rules/harbor { Stop }
import /site/src/rules/kind { Kind }
import /site/src/rules/motor { degree }
import /site/src/rules/players { Player, play }
import /site/src/rules/post { Post }
import /site/src/rules/reach
import /site/src/rules/ride { Chair, Pace, Speed }
import /site/src/rules/shift { Shift }

const phone = Plot { width: 336.0, height: 200.0 }

fn chance_at(id: Int, degrees: Int, slowest: Speed, fastest: Speed) -> Chance {
  band = reach.Band { slowest, fastest }
  Chance {
    id,
    kind: :plain,
    addressee: :inn,
    chair: :two,
    stop: :inn,
    angle: degrees * degree,
    wait_ms: 0,
    band,
  }
}

// The third gate comes a hair later, so it isn't of that pass.
test "a delivery and a pickup in the same pass stand on either side of it" {
  delivery = chance_at(0, 0, 200, 300)
  pickup = Chance { ..delivery, id: 1, addressee: :dolly }
  due = phone.due_gates([delivery, pickup, Chance { ..delivery, id: 2, angle: 60_000 }], 1.0)
  expect due.map(gate => (gate.x - phone.x(F64(gate.chance.angle))).round()) == [-9.0, 9.0, 0.0]
}

// Chair 2 swaps parcels at the inn, and chair 5 comes to Dolly 15 degrees later.
test "a pair of gates doesn't hide the one that comes just after them" {
  coming = [chance_at(0, 0, 300, 485), chance_at(1, 0, 300, 485), chance_at(2, 15, 358, 481)]
  expect phone.gates(coming).map(gate => gate.x) == [35.0, 53.0, 71.0]
}

test "a crowd of gates at the right edge backs up, and none is cut off" {
  coming = [chance_at(0, 355, 300, 485), chance_at(1, 360, 300, 485), chance_at(2, 360, 358, 481)]
  expect phone.gates(coming).map(gate => gate.x) == [286.0, 304.0, 322.0]
}

test "all day, no gate is covered or cut off, and one that has room stands just where it's due" {
  set_time_limit(2m)
  plot = Plot { ..phone, width: each(280.0, 440.0) }
  shift = Shift(each(Day.tuesday, Day.friday), each(1, 2, 3), each(Pace.all))
  for frame in play(shift, :pilot, 200) {
    (coming, gates) = (frame.coming, plot.gates(frame.coming))
    (columns, boxes) = (gates.map(gate => gate.x), gates.map(gate => drawn(plot, gate).boxes()))
    for at, chance in coming {
      (due, slowest, fastest) =
        (plot.x(F64(chance.angle)), chance.band.slowest, chance.band.fastest)
      expect 9.0 <= columns[at] <= plot.width - 13.0

      var has_room = true
      for other_at, other in coming {
        if other_at == at { continue }
        if slowest <= other.band.fastest and other.band.slowest <= fastest {
          expect (columns[at] - columns[other_at]).abs() > 17.99
        }

        // Each of two marks keeps four pixels clear, and a crate has the room that a bolt needs.
        room = [chance, other].sum(it => if it.kind == :plain { 0.0 } else { 6.8 }) + 0.01
        if boxes[at].any(mine => boxes[other_at].any(it => gap_between(mine, it) < room)) {
          has_room = false
        }
      }

      if has_room { expect columns[at] == due }
    }
  }
}

pub fn box_around(x: F64, y: F64, width: F64, height: F64) -> BoundingBox {
  BoundingBox { x: x - width / 2.0, y: y - height / 2.0, width, height }
}

pub fn middle_of(plot: Plot, chance: Chance) -> F64 {
  (plot.y(chance.band.slowest) + plot.y(chance.band.fastest)) / 2.0
}

// The clear space between two boxes, which is negative if they overlap.
fn gap_between(one: BoundingBox, other: BoundingBox) -> F64 {
  across = max(one.x - other.x - other.width, other.x - one.x - one.width)
  down = max(one.y - other.y - other.height, other.y - one.y - one.height)
  max(across, down)
}

// All that's drawn for one chance. `gate` takes in the letter, which a thin gate is too low for.
// The sizes are written out, and not taken from the layout, so that a slip there shows.
data Drawn { gate: BoundingBox, mark: BoundingBox? }

fn drawn(plot: Plot, gate: Gate) -> Drawn {
  (chance, x, zoom) = (gate.chance, gate.x, gate.zoom)
  height = plot.y(chance.band.slowest) - plot.y(chance.band.fastest)
  Drawn {
    gate: box_around(x, middle_of(plot, chance), 18.0 * zoom, max(height, 12.0 * zoom)),
    mark: match chance.kind {
      :plain => none
      :express => box_around(x, gate.mark_y(), 14.0 * zoom, 18.6 * zoom)
      :crate => box_around(x, gate.mark_y(), 13.0 * zoom, 13.0 * zoom)
    },
  }
}

fn Drawn.boxes(self) -> List<BoundingBox> {
  if @mark is some(box) { [@gate, box] } else { [@gate] }
}

// Nothing is cut off or covered, and a mark is next to its own gate and well clear of any other.
fn expect_all_clear(plot: Plot, gates: [Gate]) {
  all = gates.map(gate => drawn(plot, gate))
  for at, one in all {
    for box in one.boxes() {
      expect 0.0 <= box.x and box.x + box.width <= plot.width - 4.0
      expect 1.0 <= box.y and box.y + box.height <= plot.height - 1.0
    }

    if one.mark is some(box) { expect gap_between(box, one.gate) <= 1.01 }
    for other_at, other in all {
      if other_at == at { continue }
      expect gap_between(one.gate, other.gate) > -0.01
      mark = one.mark else continue
      expect other.boxes().all(it => gap_between(mark, it) > 3.99 * gates[at].zoom)
    }
  }
}

// The chart in each of the windows, in play, and then the smallest that the title has.
const charts: List<Plot> = [
  Plot { width: 357.0, height: 341.0 },
  Plot { width: 383.0, height: 191.0 },
  Plot { width: 366.0, height: 263.0 },
  Plot { width: 336.0, height: 173.0 },
  Plot { width: 336.0, height: 133.0 },
  Plot { width: 351.0, height: 130.0 },
  Plot { width: 296.0, height: 137.0 },
  Plot { width: 296.0, height: 213.0 },
  Plot { width: 296.0, height: 120.0 },
]

test "all day, at any size, no gate, letter or mark covers another gate's, or is cut off" {
  set_time_limit(5m)
  day = each(Day.wednesday, Day.thursday, Day.friday)
  for frame in play(Shift(day, each(1, 2), each(Pace.all)), each(Player.all), 100) {
    if frame.before.time_ms % 500 != 0 { continue }
    for chart in charts {
      gates = chart.gates(frame.coming)
      expect_all_clear(chart, gates)
      expect gates.map(gate => gate.chance) == frame.coming and gates.all(gate => gate.zoom == 1.0)
    }
  }
}

// The most that a player could leave waiting, by delivering only the plain parcels: a marked one at
// seven stops, with every chair empty.
fn crowd_of_marks(seed: Int) -> List<Chance> {
  var rng = random.new(seed), stops = Stop.all.list(), crowd = List<Chance>()
  rng.shuffle(edit stops)
  (tide, turned, pace) = (rng.below(401) - 200, rng.below(full_turn), Pace.all[rng.below(2)])
  for id, stop in stops[..7] {
    kind = if rng.below(3) == 0 { Kind.crate } else { Kind.express }
    routes = Stop.all.filter(to => Post(pace).can_offer(kind, stop, to, 0))
    addressee = rng.choice(routes) else continue
    for chair in Chair.all.filter(it => reach.calls_at(it, kind.load, addressee, pace)) {
      band = reach.band(chair, :light, stop, tide, pace) else continue
      angle = ((stop.bearing - chair.bearing) * degree - turned).floor_mod(full_turn)
      crowd.push(Chance { id, kind, addressee, chair, stop, angle, wait_ms: 0, band })
    }
  }

  crowd.sorted_by(chance => chance.angle)
}

test "even when every waiting parcel has a mark, nothing is covered or cut off" {
  set_time_limit(5m)
  var zooms = List<F64>()
  for seed in 0..500 {
    crowd = crowd_of_marks(seed)
    for chart in charts {
      gates = chart.gates(crowd)
      expect_all_clear(chart, gates)
      expect gates.map(gate => gate.chance) == crowd
      zooms.append(gates.map(gate => gate.zoom))
    }
  }

  expect zooms.min() == 0.8
}
