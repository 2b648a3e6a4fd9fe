// The marks that tell an express parcel and a crate from a plain one, by shape as well as color.
import ./color { ink, white }
import ./pen { Pen, Point }

const pine = 0xe0b06c
const oak = 0x5a3a22

// A bolt is drawn round the origin, at a size of 1.
const bolt_outline = 0.16

const bolt_corners: List<Point> = [
  (0.2, -0.5), (-0.36, 0.1), (-0.04, 0.1), (-0.2, 0.5), (0.36, -0.1), (0.04, -0.1), (0.2, -0.5),
]

// What a bolt covers with its outline, as shares of its size. A crate covers just its size.
pub const bolt_width = span(bolt_corners.map(corner => corner.0)) + bolt_outline
pub const bolt_height = span(bolt_corners.map(corner => corner.1)) + bolt_outline

fn span(values: [F64]) -> F64 {
  sorted = values.sorted()
  sorted[sorted.size - 1] - sorted[0]
}

pub fn bolt(pen: Pen, center: Point, size: F64) {
  pen.placed(center, scale: size, () => {
    pen.line(ink, bolt_outline, bolt_corners)
    pen.shape(white, bolt_corners)
  })
}

pub fn crate(pen: Pen, center: Point, size: F64) {
  pen.placed(center, scale: size, () => {
    pen.box(oak, (-0.5, -0.5), 1.0, 1.0)
    pen.box(pine, (-0.41, -0.41), 0.82, 0.82)
    for side in [-0.42, 0.42] { pen.line(oak, 0.11, [(side, -0.42), (-side, 0.42)]) }
  })
}
