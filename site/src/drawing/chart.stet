// The chart of what's coming round. Speed runs up it, and the ride's next turn runs across it, so
// each chance is a gate that slides toward the player's marker.
import browser
import /site/src/rules/forecast { Chance }
import /site/src/rules/motor { full_turn }
import /site/src/rules/reach
import /site/src/rules/ride { Speed, top_speed }
import /site/src/rules/shift { Shift }
import ./cheers { Cheer }
import ./color { Color, cream, gold, ink, white }
import ./livery
import ./marks
import ./pen { Pen, for_canvas }

const paper = 0x1d3350
const mist = 0xa9bdd6
const grey = 0x74767a

// These are in pixels.
const now_x = 44.0
const margin = 14.0
const gate_width = 18.0
const letter_size = 12.0
const mark_width = 14.0
const mark_height = 18.6

// Other gates keep this far from a mark, so that it's plain whose it is.
const mark_clearance = 4.0

// `zoom` scales each gate's width, letter and mark, and never the speeds that it spans.
type Plot { width: F64, height: F64, zoom: F64 = 1.0 }

fn Plot.x(self, angle: F64) -> F64 { now_x + (@width - now_x - margin) * angle / F64(full_turn) }

fn Plot.y(self, speed: Int) -> F64 {
  @height - margin - (@height - margin * 2.0) * F64(speed) / F64(top_speed)
}

fn Plot.middle(self, chance: Chance) -> F64 {
  (@y(chance.band.fastest) + @y(chance.band.slowest)) / 2.0
}

pub fn draw(
  canvas: HTMLCanvasElement,
  shift: Shift,
  coming: [Chance],
  recent: [Cheer],
  seconds: F64,
) {
  pen = for_canvas(canvas) else return
  plot = plot_for(F64(canvas.client_width), F64(canvas.client_height), coming)
  grid(pen, plot, shift.motor.turned)
  streak_zone(pen, plot, shift)
  out_of_range(pen, plot, shift.pace().top_speed)
  columns = plot.columns(coming)
  for at, chance in coming {
    if chance.suits(shift.motor.speed()) { halo(pen, plot, chance, columns[at]) }
  }

  for at, chance in coming { gate(pen, plot, chance, columns[at]) }

  speed_line(pen, plot, shift.motor.speed())
  for at, chance in coming {
    mark(pen, plot, chance, columns[at])
    letter(pen, plot, chance, columns[at])
  }

  marker(pen, plot, shift.motor.speed())
  if recent.last() is some(cheer) { flash(pen, plot.y(shift.motor.speed()), cheer, seconds) }
}

fn grid(pen: Pen, plot: Plot, turned: Int) {
  pen.box(paper, (0.0, 0.0), plot.width, plot.height)
  for spoke in 0..12 {
    x = plot.x(F64((spoke * full_turn / 12 - turned).floor_mod(full_turn)))
    pen.faded(0.06).line(white, 1.0, [(x, 0.0), (x, plot.height)])
  }

  pen.faded(0.5).line(mist, 2.0, [(now_x, 0.0), (now_x, plot.height)])
  pen.write(mist, "FAST", (19.0, margin), 9.0)
  pen.write(mist, "SLOW", (19.0, plot.height - margin), 9.0)
}

// A gate in this zone comes soon enough to keep the streak going, at the present speed.
fn streak_zone(pen: Pen, plot: Plot, shift: Shift) {
  angle = F64(shift.till.streak_left_ms(shift.time_ms)) * shift.motor.turn_rate()
  pen.faded(0.16).box(gold, (now_x, 0.0), plot.x(angle) - now_x, plot.height)
}

// The scale is the same on every day, so a gentle one has speeds at the top that it can't use.
// They're hatched, since a plain grey looks too like the streak zone.
fn out_of_range(pen: Pen, plot: Plot, top: Speed) {
  if top == top_speed { return }
  depth = plot.y(top)
  pen.faded(0.8).box(grey, (0.0, 0.0), plot.width, depth)
  for x in 0..(plot.width + depth).to_int_clamped() by 12 {
    pen.faded(0.2).line(ink, 1.0, [(F64(x), 0.0), (F64(x) - depth, depth)])
  }
}

// On a small chart, a great crowd of marks could back gates up past the marker, or off the edge.
// They're then all drawn a little smaller.
fn plot_for(width: F64, height: F64, coming: [Chance]) -> Plot {
  var plot = Plot { width, height }
  for smaller in [0.9, 0.8, 0.7, 0.6] {
    if plot.has_room_for(coming) { break }
    plot.zoom = smaller
  }

  plot
}

fn Plot.has_room_for(self, coming: [Chance]) -> Bool {
  for at, x in @columns(coming) {
    if min(now_x, @due_x(coming[at], coming)) - x > 0.5 { return false }
  }

  true
}

// The room that something takes in its gate's column.
data Part { top: F64, bottom: F64, width: F64 }

// A gate can be thinner than its letter, which then stands out above and below.
fn Plot.lettered_part(self, chance: Chance) -> Part {
  half = max(@middle(chance) - @y(chance.band.fastest), letter_size * @zoom / 2.0)
  Part { top: @middle(chance) - half, bottom: @middle(chance) + half, width: gate_width * @zoom }
}

// A kind's mark stands on top of its gate, since a gate can be too thin to hold it. Where the
// chart's edge would cut it off, it hangs underneath.
fn Plot.mark_y(self, chance: Chance) -> F64 {
  (part, step) = (@lettered_part(chance), 7.5 * @zoom)
  if part.top - step > mark_height * @zoom / 2.0 + 1.0 {
    part.top - step
  } else {
    part.bottom + step
  }
}

fn Plot.parts(self, chance: Chance) -> List<Part> {
  if chance.kind == :plain { return [@lettered_part(chance)] }
  (y, half) = (@mark_y(chance), (mark_height / 2.0 + mark_clearance) * @zoom)
  width = (mark_width + mark_clearance * 2.0) * @zoom
  [@lettered_part(chance), Part { top: y - half, bottom: y + half, width }]
}

// How far apart two gates' columns have to be, or none if one passes clear above the other.
fn spacing(one: [Part], other: [Part]) -> F64? {
  one
    .flat_map(mine => {
      level = other.filter(theirs => mine.top <= theirs.bottom and theirs.top <= mine.bottom)
      level.map(theirs => (mine.width + theirs.width) / 2.0)
    })
    .max()
}

// Where the middle of each gate is drawn. One that would lie behind a sooner gate waits beside it,
// and a crowd that would run over the right edge backs up from there.
fn Plot.columns(self, coming: [Chance]) -> List<F64> {
  parts = coming.map(chance => @parts(chance))
  var columns = coming.map(chance => @due_x(chance, coming))
  for at in 0..coming.size {
    for sooner in 0..at {
      gap = spacing(parts[sooner], parts[at]) else continue
      columns[at] = max(columns[at], columns[sooner] + gap)
    }
  }

  for at in reverse 0..coming.size {
    columns[at] = min(columns[at], @x(F64(full_turn)))
    for later in at + 1..coming.size {
      gap = spacing(parts[at], parts[later]) else continue
      columns[at] = min(columns[at], columns[later] - gap)
    }
  }

  columns
}

// Gates that come at the same moment, and would hide each other, stand on either side of it.
fn Plot.due_x(self, chance: Chance, coming: [Chance]) -> F64 {
  crowd = coming.filter(other => {
    other.angle == chance.angle and spacing(@parts(other), @parts(chance)) is not none
  })

  place = crowd.find(chance) else 0
  @x(F64(chance.angle)) + (F64(place) - F64(crowd.size - 1) / 2.0) * gate_width * @zoom
}

// A gate that the ride is on course for glows. That's drawn first, so that it tints no other gate.
fn halo(pen: Pen, plot: Plot, chance: Chance, x: F64) {
  (top, width) = (plot.y(chance.band.fastest) - 4.0, gate_width * plot.zoom + 8.0)
  height = plot.y(chance.band.slowest) + 4.0 - top
  pen.faded(0.4)
    .box(livery.hue(chance.addressee), (x - width / 2.0, top), width, height, rounding: 10.0)
}

fn gate(pen: Pen, plot: Plot, chance: Chance, x: F64) {
  (top, width) = (plot.y(chance.band.fastest), gate_width * plot.zoom)
  height = plot.y(chance.band.slowest) - top
  hue = livery.hue(chance.addressee)
  rounding = match chance.kind {
    :plain => 6.0
    :express => 9.0
    :crate => 0.0
  }

  pen.box(hue, (x - width / 2.0, top), width, height, rounding: rounding)
  if not chance.is_delivery() {
    pen.box(
      paper,
      (x - width / 2.0 + 2.0, top + 2.0),
      width - 4.0,
      max(height - 4.0, 0.0),
      rounding: max(rounding - 2.0, 0.0),
    )
  }
}

// A letter has a patch of its own, so that no edge, line or mark runs into it. A thin gate shows
// its speeds on either side of that, and the patch is hollow or solid as the gate is.
fn letter(pen: Pen, plot: Plot, chance: Chance, x: F64) {
  (hue, y, size) = (livery.hue(chance.addressee), plot.middle(chance), letter_size * plot.zoom)
  (ground, lettering) = if chance.is_delivery() { (hue, ink) } else { (paper, hue) }
  pen.box(ground, (x - size / 2.0, y - size / 2.0), size, size, rounding: 2.0)
  pen.write(lettering, livery.letter(chance.addressee), (x, y), size)
}

fn mark(pen: Pen, plot: Plot, chance: Chance, x: F64) {
  center = (x, plot.mark_y(chance))
  match chance.kind {
    :plain => {}
    :express => marks.bolt(pen, center, 16.0 * plot.zoom)
    :crate => marks.crate(pen, center, 13.0 * plot.zoom)
  }
}

fn speed_line(pen: Pen, plot: Plot, speed: Speed) {
  y = plot.y(speed)
  pen.faded(0.75).line(cream, 1.5, [(now_x, y), (plot.width, y)])
}

fn marker(pen: Pen, plot: Plot, speed: Speed) {
  y = plot.y(speed)
  pen.faded(0.5).glow(gold, (now_x, y), 20.0)
  pen.disc(ink, (now_x, y), 9.0)
  pen.disc(gold, (now_x, y), 7.0)
}

// A player who's watching the chart sees a handover here too.
fn flash(pen: Pen, y: F64, cheer: Cheer, seconds: F64) {
  age = cheer.age(seconds)
  radius = 10.0 + age * 70.0
  pen.faded(1.0 - age * 3.0).ring(gold, 3.0, (now_x, y), radius, radius)
  if cheer.handover.streak > 1 {
    pen.faded(4.0 - age * 4.0)
      .write(gold, "×{cheer.handover.streak}", (18.0, y), 17.0, outline: paper)
  }
}

test "a delivery and a pickup in the same pass both show" {
  band = reach.Band { slowest: 200, fastest: 300 }
  drop = Chance {
    id: 0,
    kind: :plain,
    addressee: :bakery,
    chair: :four,
    stop: :bakery,
    angle: 900,
    wait_ms: 20,
    band,
  }

  coming = [
    drop,
    Chance { ..drop, id: 1, addressee: :dolly },
    Chance { ..drop, id: 2, angle: 60_000 },
  ]
  plot = Plot { width: 336.0, height: 200.0 }
  expect coming.map(it => (plot.due_x(it, coming) - plot.x(F64(it.angle))).round())
    == [-9.0, 9.0, 0.0]
}
