// Puts the picture of the harbor together, from the back to the front.
import browser
import /site/src/rules/forecast { Chance }
import /site/src/rules/harbor { Stop }
import /site/src/rules/ride { Chair }
import /site/src/rules/shift { Shift, shift_ms }
import ./backdrop
import ./boats
import ./buildings
import ./camera { meters }
import ./carousel
import ./cheers { Cheer }
import ./color { ink }
import ./daylight
import ./livery
import ./parcels
import ./pen { Pen, for_canvas }

type Piece = tower | chair(Chair) | stop(Stop) | plate(Stop)

// `seconds` moves whatever is only decoration, such as the waves.
pub fn draw(
  canvas: HTMLCanvasElement,
  shift: Shift,
  coming: [Chance],
  recent: [Cheer],
  seconds: F64,
) {
  day = day_of(shift)
  now = daylight.at(day)
  pen = Pen { ..for_canvas(canvas) else return, light: now.light }
  frame = camera.frame_for(F64(canvas.client_width), F64(canvas.client_height))
  pen.placed((-frame.left * frame.scale, -frame.top * frame.scale), scale: frame.scale, () => {
    backdrop.draw(pen, frame, day, seconds)
    if shift.is_over() { cheers.fireworks(pen.bright(), seconds) }
    for chair in Chair.all { carousel.chair_shadow(pen, shift, chair) }

    buildings.quay(pen, 3.6, meters(shift.tide()), seconds)
    for piece in back_to_front(shift) {
      match piece {
        :tower => carousel.tower(pen, shift, now.lamps, seconds)
        :chair(chair) => carousel.draw_chair(pen, shift, chair, now.lamps)
        :plate(stop) => name_plate(pen.bright(), shift, stop, frame.scale)
        :stop(stop) => {
          draw_stop(pen, shift, stop, seconds)
          parcels.hoop(pen.bright(), shift, stop, coming)
          parcels.tray(pen, shift, stop)
        }
      }
    }

    for cheer in recent { cheers.draw(pen.bright(), shift, cheer, seconds) }
  })
}

fn day_of(shift: Shift) -> F64 { F64(shift.time_ms) / F64(shift_ms) }

fn draw_stop(pen: Pen, shift: Shift, stop: Stop, seconds: F64) {
  day = day_of(shift)
  if stop.is_afloat {
    pen.placed(camera.above(stop, shift.tide()), () => {
      boats.draw(pen, stop, daylight.at(day).lamps, seconds)
    })
  } else {
    pen.placed(camera.above(stop, 0), () => {
      buildings.quay(pen, 2.6, meters(shift.tide()), seconds)
      buildings.above_water(
        pen,
        meters(shift.tide()),
        () => buildings.draw(pen, stop, day, seconds),
      )
    })
  }
}

// On a small screen, a plate is enlarged until it can be read.
fn name_plate(pen: Pen, shift: Shift, stop: Stop, pixels_a_meter: F64) {
  half = pen.width_of(stop.title, 0.72) / 2.0 + 0.45
  at = camera.above(stop, if stop.is_afloat { shift.tide() - 120 } else { -160 })
  pen.placed(at, scale: max(1.0, 13.0 / pixels_a_meter), () => {
    pen.faded(0.8).box(ink, (-half, -0.56), half * 2.0, 1.12, rounding: 0.56)
    pen.write(livery.hue(stop), stop.title, (0.0, 0.0), 0.72)
  })
}

fn back_to_front(shift: Shift) -> List<Piece> {
  var pieces: List<Piece> = [:tower]
  for chair in Chair.all { pieces.push(:chair(chair)) }
  for stop in Stop.all { pieces.extend([:stop(stop), :plate(stop)]) }

  pieces.sorted_by(piece => match piece {
    :tower => 0.0
    :chair(chair) => carousel.chair_nearness(shift, chair)
    :stop(stop) => camera.nearness(stop.distance, F64(stop.bearing))
    // A plate stands clear of the next stop along, but behind the chairs that fly in front.
    :plate(stop) => camera.nearness(stop.distance, F64(stop.bearing)) + 12.0
  })
}
