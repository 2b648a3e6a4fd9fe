// The few shapes that everything is drawn from.
import browser
import math { tau }
import ./color { Color }

pub type Point = (F64, F64)

// Text is set at this size and then scaled, since browsers space tiny fonts badly.
const font_size = 32.0

// `light` tints all that the pen draws.
pub data Pen { context: CanvasRenderingContext2D, light: Color = color.white, opacity: F64 = 1.0 }

// Gives the canvas one dot for each of the screen's, and returns a pen that measures in CSS pixels.
pub fn for_canvas(canvas: HTMLCanvasElement) -> Pen? {
  context = try canvas.get_context("2d")
  density = min(window.device_pixel_ratio, 2.0)
  width = (F64(canvas.client_width) * density).to_int_clamped()
  height = (F64(canvas.client_height) * density).to_int_clamped()
  if width == 0 or height == 0 { return none }
  if canvas.width != width { canvas.width = width }
  if canvas.height != height { canvas.height = height }
  context.set_transform(density, 0, 0, density, 0, 0)
  context.line_cap = :round
  context.line_join = :round
  context.text_align = :center
  context.text_baseline = :middle
  context.font = "700 {font_size}px ui-rounded, 'Trebuchet MS', Arial, sans-serif"
  Pen { context }
}

pub fn Pen.faded(self, opacity: F64) -> Pen {
  Pen { ..self, opacity: @opacity * opacity.clamp(0.0, 1.0) }
}

// For lamps, and for whatever the player has to be able to read at night.
pub fn Pen.bright(self) -> Pen { Pen { ..self, light: color.white } }

// Runs `draw` with the origin moved to `at`.
pub fn Pen.placed(self, at: Point, scale: F64 = 1.0, tilt: F64 = 0.0, draw: fn()) {
  @context.save()
  @context.translate(at.0, at.1)
  @context.rotate(tilt)
  @context.scale(scale, scale)
  draw()
  @context.restore()
}

// Runs `draw`, which leaves no mark below `y`.
pub fn Pen.above(self, y: F64, draw: fn()) {
  @context.save()
  @context.begin_path()
  @context.rect(-1000, y - 1000.0, 2000, 1000)
  @context.clip()
  draw()
  @context.restore()
}

fn Pen.paint(self, hue: Color) -> Text { color.css(color.lit_by(hue, @light), opacity: @opacity) }

fn Pen.fill(self, hue: Color) {
  @context.fill_style = @paint(hue)
  @context.fill()
}

fn Pen.stroke(self, hue: Color, width: F64) {
  @context.stroke_style = @paint(hue)
  @context.line_width = width
  @context.stroke()
}

fn Pen.trace(self, points: [Point]) {
  @context.begin_path()
  for (x, y) in points { @context.line_to(x, y) }
}

fn Pen.trace_oval(self, center: Point, across: F64, down: F64) {
  @context.begin_path()
  @context.ellipse(center.0, center.1, across, down, 0, 0, tau)
}

pub fn Pen.shape(self, hue: Color, points: [Point]) {
  @trace(points)
  @fill(hue)
}

pub fn Pen.line(self, hue: Color, width: F64, points: [Point]) {
  @trace(points)
  @stroke(hue, width)
}

pub fn Pen.box(self, hue: Color, corner: Point, width: F64, height: F64, rounding: F64 = 0.0) {
  @context.begin_path()
  @context.round_rect(corner.0, corner.1, width, height, [rounding])
  @fill(hue)
}

pub fn Pen.oval(self, hue: Color, center: Point, across: F64, down: F64) {
  @trace_oval(center, across, down)
  @fill(hue)
}

pub fn Pen.disc(self, hue: Color, center: Point, radius: F64) { @oval(hue, center, radius, radius) }

pub fn Pen.ring(self, hue: Color, width: F64, center: Point, across: F64, down: F64) {
  @trace_oval(center, across, down)
  @stroke(hue, width)
}

// Fills a box with a color that changes from top to bottom.
pub fn Pen.wash(self, top: Color, bottom: Color, corner: Point, width: F64, height: F64) {
  gradient = @context.create_linear_gradient(0, corner.1, 0, corner.1 + height)
  gradient.add_color_stop(0, @paint(top))
  gradient.add_color_stop(1, @paint(bottom))
  @context.fill_style = gradient
  @context.fill_rect(corner.0, corner.1, width, height)
}

pub fn Pen.glow(self, hue: Color, center: Point, radius: F64) {
  if @opacity == 0.0 { return }
  gradient = @context.create_radial_gradient(center.0, center.1, 0, center.0, center.1, radius)
  gradient.add_color_stop(0, color.css(hue, opacity: @opacity))
  gradient.add_color_stop(1, color.css(hue, opacity: 0.0))
  @trace_oval(center, radius, radius)
  @context.fill_style = gradient
  @context.fill()
}

pub fn Pen.write(self, hue: Color, text: Str, center: Point, size: F64, outline: Color? = none) {
  @placed(center, scale: size / font_size, () => {
    if outline is some(edge) {
      @context.stroke_style = @paint(edge)
      @context.line_width = 7
      @context.stroke_text(text, 0, 2)
    }

    @context.fill_style = @paint(hue)
    @context.fill_text(text, 0, 2)
  })
}

pub fn Pen.width_of(self, text: Str, size: F64) -> F64 {
  @context.measure_text(text).width * size / font_size
}
