// Where each gate stands on the chart. Speed runs up it, and the ride's next turn runs across it,
// so each chance is a gate that slides toward the player's dot. Lengths are in pixels.
import /site/src/rules/forecast { Chance }
import /site/src/rules/motor { full_turn }
import /site/src/rules/ride { full_speed }
import ./marks

pub const now_x = 44.0
pub const margin = 14.0

const gate_width = 18.0
pub const letter_size = 12.0
pub const bolt_size = 16.0
pub const crate_size = 13.0

// Either mark gets the room that the larger one needs, to the nearest fifth of a pixel.
const mark_width = to_fifths(max(bolt_size * marks.bolt_width, crate_size))
const mark_height = to_fifths(max(bolt_size * marks.bolt_height, crate_size))

// A mark's middle is this far from its gate, which leaves a pixel between a crate and the gate.
const mark_offset = crate_size / 2.0 + 1.0

// Other gates keep this far from a mark, so that it's plain whose it is.
const mark_clearance = 4.0

fn to_fifths(length: F64) -> F64 { (length * 5.0).round() / 5.0 }

pub data Plot { width: F64, height: F64 }

pub fn Plot.x(self, angle: F64) -> F64 {
  now_x + (@width - now_x - margin) * angle / F64(full_turn)
}

pub fn Plot.y(self, speed: Int) -> F64 {
  @height - margin - (@height - margin * 2.0) * F64(speed) / F64(full_speed)
}

// A chance in its place on the chart. `x` is its middle, and it spans its speeds from `top` to
// `bottom`. `zoom` scales its width, its letter and its mark, and never those speeds.
pub data Gate { chance: Chance, x: F64, top: F64, bottom: F64, zoom: F64 }

pub fn Gate.width(self) -> F64 { gate_width * @zoom }
pub fn Gate.middle_y(self) -> F64 { (@top + @bottom) / 2.0 }

// A kind's mark stands on top of its gate, since a gate can be too thin to hold it. Where the
// chart's edge would cut it off, it hangs underneath.
pub fn Gate.mark_y(self) -> F64 {
  (part, offset) = (@lettered_part(), mark_offset * @zoom)
  fits_above = part.top - offset > mark_height * @zoom / 2.0 + 1.0
  if fits_above { part.top - offset } else { part.bottom + offset }
}

// A gate for each chance, in the same order. On a small chart, a great crowd of marks could back
// gates up past the dot, or off the edge. They're then all made a little smaller.
pub fn Plot.gates(self, coming: [Chance]) -> List<Gate> {
  var gates = List<Gate>()
  for zoom in [1.0, 0.9, 0.8, 0.7, 0.6] {
    due = @due_gates(coming, zoom)
    gates = @in_rows(due)
    if not has_backed_past_dot(due, gates) { break }
  }

  gates
}

fn has_backed_past_dot(due: [Gate], placed: [Gate]) -> Bool {
  for at, gate in placed {
    if min(now_x, due[at].x) - gate.x > 0.5 { return true }
  }

  false
}

// Each gate stands at its own moment. Those that share one, and would hide each other, stand on
// either side of it.
fn Plot.due_gates(self, coming: [Chance], zoom: F64) -> List<Gate> {
  gates = coming.map(chance => {
    (top, bottom) = (@y(chance.band.fastest), @y(chance.band.slowest))
    Gate { chance, x: @x(F64(chance.angle)), top, bottom, zoom }
  })

  gates.map(gate => {
    crowd = gates.filter(other => {
      other.chance.angle == gate.chance.angle and spacing(other.parts(), gate.parts()) is not none
    })

    place = crowd.find(gate) else 0
    Gate { ..gate, x: gate.x + (F64(place) - F64(crowd.size - 1) / 2.0) * gate.width() }
  })
}

// A gate that would lie behind a sooner one waits beside it, and a crowd that would run over the
// right edge backs up from there.
fn Plot.in_rows(self, take gates: List<Gate>) -> List<Gate> {
  parts = gates.map(gate => gate.parts())
  for at in 0..gates.size {
    for sooner in 0..at {
      gap = spacing(parts[sooner], parts[at]) else continue
      gates[at].x = max(gates[at].x, gates[sooner].x + gap)
    }
  }

  for at in reverse 0..gates.size {
    gates[at].x = min(gates[at].x, @x(F64(full_turn)))
    for later in at + 1..gates.size {
      gap = spacing(parts[at], parts[later]) else continue
      gates[at].x = min(gates[at].x, gates[later].x - gap)
    }
  }

  gates
}

// The room that a gate, or its mark, keeps for itself on either side of the gate's `x`.
data Part { top: F64, bottom: F64, width: F64 }

// A gate can be thinner than its letter, which then stands out above and below.
fn Gate.lettered_part(self) -> Part {
  half = max(@middle_y() - @top, letter_size * @zoom / 2.0)
  Part { top: @middle_y() - half, bottom: @middle_y() + half, width: @width() }
}

fn Gate.parts(self) -> List<Part> {
  if @chance.kind == :plain { return [@lettered_part()] }
  (y, half) = (@mark_y(), (mark_height / 2.0 + mark_clearance) * @zoom)
  width = (mark_width + mark_clearance * 2.0) * @zoom
  [@lettered_part(), Part { top: y - half, bottom: y + half, width }]
}

// How far apart two gates' middles have to be, or none if one passes clear above the other.
fn spacing(one: [Part], other: [Part]) -> F64? {
  one
    .flat_map(mine => {
      level = other.filter(theirs => mine.top <= theirs.bottom and theirs.top <= mine.bottom)
      level.map(theirs => (mine.width + theirs.width) / 2.0)
    })
    .max()
}
