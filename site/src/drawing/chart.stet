// Paints the chart of what's coming round. chart_layout.stet decides where its gates stand.
import browser
import /site/src/rules/forecast { Chance }
import /site/src/rules/motor { full_turn }
import /site/src/rules/ride { Speed, full_speed }
import /site/src/rules/shift { Shift }
import ./chart_layout { Gate, Plot, bolt_size, crate_size, letter_size, margin, now_x }
import ./cheers { Cheer }
import ./color { Color, cream, gold, ink, white }
import ./livery
import ./marks
import ./pen { Pen, for_canvas }

const paper = 0x1d3350
const mist = 0xa9bdd6
const grey = 0x74767a

pub fn draw(
  canvas: HTMLCanvasElement,
  shift: Shift,
  coming: [Chance],
  recent: [Cheer],
  seconds: F64,
) {
  pen = for_canvas(canvas) else return
  plot = Plot { width: F64(canvas.client_width), height: F64(canvas.client_height) }
  (gates, speed) = (plot.gates(coming), shift.motor.speed())
  grid(pen, plot, shift.motor.turned)
  streak_zone(pen, plot, shift)
  out_of_range(pen, plot, shift.pace().top_speed)
  for gate in gates {
    if gate.chance.suits(speed) { halo(pen, gate) }
  }

  for gate in gates { body(pen, gate) }

  speed_line(pen, plot, speed)
  for gate in gates {
    kind_mark(pen, gate)
    letter(pen, gate)
  }

  speed_dot(pen, plot, speed)
  if recent.last() is some(cheer) { flash(pen, plot.y(speed), cheer, seconds) }
}

fn grid(pen: Pen, plot: Plot, turned: Int) {
  pen.box(paper, (0.0, 0.0), plot.width, plot.height)
  for spoke in 0..12 {
    x = plot.x(F64((spoke * full_turn / 12 - turned).floor_mod(full_turn)))
    pen.faded(0.06).line(white, 1.0, [(x, 0.0), (x, plot.height)])
  }

  pen.faded(0.5).line(mist, 2.0, [(now_x, 0.0), (now_x, plot.height)])
  pen.write(mist, "FAST", (19.0, margin), 9.0)
  pen.write(mist, "SLOW", (19.0, plot.height - margin), 9.0)
}

// A gate in this zone comes soon enough to keep the streak going, at the present speed.
fn streak_zone(pen: Pen, plot: Plot, shift: Shift) {
  angle = F64(shift.till.streak_left_ms(shift.time_ms)) * shift.motor.turn_rate()
  pen.faded(0.16).box(gold, (now_x, 0.0), plot.x(angle) - now_x, plot.height)
}

// The scale is the same on every day, so a gentle one has speeds at the top that it can't use.
// They're hatched, since a plain grey looks too like the streak zone.
fn out_of_range(pen: Pen, plot: Plot, top_speed: Speed) {
  if top_speed == full_speed { return }
  depth = plot.y(top_speed)
  pen.faded(0.8).box(grey, (0.0, 0.0), plot.width, depth)
  for x in 0..(plot.width + depth).to_int_clamped() by 12 {
    pen.faded(0.2).line(ink, 1.0, [(F64(x), 0.0), (F64(x) - depth, depth)])
  }
}

// Fills a gate's rectangle, grown by so many pixels on every side, or shrunk if that's negative.
fn fill(pen: Pen, hue: Color, gate: Gate, growth: F64, rounding: F64) {
  (width, height) = (gate.width() + growth * 2.0, gate.bottom - gate.top + growth * 2.0)
  corner = (gate.x - width / 2.0, gate.top - growth)
  pen.box(hue, corner, width, max(height, 0.0), rounding: rounding)
}

// A gate that the ride is on course for glows. That's drawn first, so that it tints no other gate.
fn halo(pen: Pen, gate: Gate) {
  fill(pen.faded(0.4), livery.hue(gate.chance.addressee), gate, 4.0, 10.0)
}

// A delivery's gate is solid, and a pickup's is hollow.
fn body(pen: Pen, gate: Gate) {
  rounding = match gate.chance.kind {
    :plain => 6.0
    :express => 9.0
    :crate => 0.0
  }

  fill(pen, livery.hue(gate.chance.addressee), gate, 0.0, rounding)
  if not gate.chance.is_delivery() { fill(pen, paper, gate, -2.0, max(rounding - 2.0, 0.0)) }
}

// A letter has a patch of its own, so that no edge, line or mark runs into it. A thin gate shows
// its speeds on either side of that, and the patch is hollow or solid as the gate is.
fn letter(pen: Pen, gate: Gate) {
  (x, y, size) = (gate.x, gate.middle_y(), letter_size * gate.zoom)
  hue = livery.hue(gate.chance.addressee)
  (ground, lettering) = if gate.chance.is_delivery() { (hue, ink) } else { (paper, hue) }
  pen.box(ground, (x - size / 2.0, y - size / 2.0), size, size, rounding: 2.0)
  pen.write(lettering, livery.letter(gate.chance.addressee), (x, y), size)
}

fn kind_mark(pen: Pen, gate: Gate) {
  center = (gate.x, gate.mark_y())
  match gate.chance.kind {
    :plain => {}
    :express => marks.bolt(pen, center, bolt_size * gate.zoom)
    :crate => marks.crate(pen, center, crate_size * gate.zoom)
  }
}

fn speed_line(pen: Pen, plot: Plot, speed: Speed) {
  y = plot.y(speed)
  pen.faded(0.75).line(cream, 1.5, [(now_x, y), (plot.width, y)])
}

fn speed_dot(pen: Pen, plot: Plot, speed: Speed) {
  y = plot.y(speed)
  pen.faded(0.5).glow(gold, (now_x, y), 20.0)
  pen.disc(ink, (now_x, y), 9.0)
  pen.disc(gold, (now_x, y), 7.0)
}

// A player who's watching the chart sees a handover here too.
fn flash(pen: Pen, y: F64, cheer: Cheer, seconds: F64) {
  age = cheer.age(seconds)
  radius = 10.0 + age * 70.0
  pen.faded(1.0 - age * 3.0).ring(gold, 3.0, (now_x, y), radius, radius)
  if cheer.handover.streak > 1 {
    pen.faded(4.0 - age * 4.0)
      .write(gold, "×{cheer.handover.streak}", (18.0, y), 17.0, outline: paper)
  }
}
