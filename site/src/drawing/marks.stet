// The marks that tell an express parcel and a crate from a plain one, by shape as well as color.
import ./color { ink, white }
import ./pen { Pen, Point }

const pine = 0xe0b06c
const oak = 0x5a3a22

pub fn bolt(pen: Pen, center: Point, size: F64) {
  corners: List<Point> = [
    (0.2, -0.5), (-0.36, 0.1), (-0.04, 0.1), (-0.2, 0.5), (0.36, -0.1), (0.04, -0.1), (0.2, -0.5),
  ]

  pen.placed(center, scale: size, () => {
    pen.line(ink, 0.16, corners)
    pen.shape(white, corners)
  })
}

pub fn crate(pen: Pen, center: Point, size: F64) {
  pen.placed(center, scale: size, () => {
    pen.box(oak, (-0.5, -0.5), 1.0, 1.0)
    pen.box(pine, (-0.41, -0.41), 0.82, 0.82)
    for side in [-0.42, 0.42] { pen.line(oak, 0.11, [(side, -0.42), (-side, 0.42)]) }
  })
}
