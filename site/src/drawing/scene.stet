// Puts the picture of the harbor together, from the back to the front.
import browser
import /site/src/rules/forecast { Chance }
import /site/src/rules/harbor { Stop }
import /site/src/rules/ride { Chair }
import /site/src/rules/shift { Shift, shift_ms }
import ./backdrop
import ./boats
import ./buildings
import ./camera { meters }
import ./carousel
import ./cheers { Cheer }
import ./daylight
import ./parcels
import ./pen { Pen, for_canvas }
import ./plates

type Piece = tower | chair(Chair) | stop(Stop) | plate(Stop)

// `seconds` moves whatever is only decoration, such as the waves.
pub fn draw(
  canvas: HTMLCanvasElement,
  shift: Shift,
  coming: [Chance],
  recent: [Cheer],
  seconds: F64,
) {
  time_of_day = F64(shift.time_ms) / F64(shift_ms)
  now = daylight.at(time_of_day)
  pen = Pen { ..for_canvas(canvas) else return, light: now.light }
  frame = camera.frame_for(F64(canvas.client_width), F64(canvas.client_height))
  pen.placed((-frame.left * frame.scale, -frame.top * frame.scale), scale: frame.scale, () => {
    backdrop.draw(pen, frame, time_of_day, seconds)
    if shift.is_over() { cheers.fireworks(pen.bright(), seconds) }
    for chair in Chair.all { carousel.chair_shadow(pen, shift, chair) }

    buildings.quay(pen, 3.6, meters(shift.tide()), seconds)
    for piece in back_to_front(shift) {
      match piece {
        :tower => carousel.tower(pen, shift, now.lamps, seconds)
        :chair(chair) => carousel.draw_chair(pen, shift, chair, now.lamps)
        :plate(stop) => plates.draw(pen.bright(), stop, shift.tide(), frame.scale)
        :stop(stop) => {
          draw_stop(pen, shift, stop, time_of_day, seconds)
          parcels.hoop(pen.bright(), shift, stop, coming)
          parcels.tray(pen, shift, stop)
        }
      }
    }

    for cheer in recent { cheers.draw(pen.bright(), shift, cheer, seconds) }
  })
}

fn draw_stop(pen: Pen, shift: Shift, stop: Stop, time_of_day: F64, seconds: F64) {
  if stop.is_afloat {
    pen.placed(camera.above(stop, shift.tide()), () => {
      boats.draw(pen, stop, daylight.at(time_of_day).lamps, seconds)
    })
  } else {
    pen.placed(camera.above(stop, 0), () => {
      buildings.quay(pen, 2.6, meters(shift.tide()), seconds)
      buildings.above_water(
        pen,
        meters(shift.tide()),
        () => buildings.draw(pen, stop, time_of_day, seconds),
      )
    })
  }
}

fn back_to_front(shift: Shift) -> List<Piece> {
  var pieces: List<Piece> = [:tower]
  for chair in Chair.all { pieces.push(:chair(chair)) }
  for stop in Stop.all { pieces.extend([:stop(stop), :plate(stop)]) }

  pieces.sorted_by(piece => match piece {
    :tower => 0.0
    :chair(chair) => carousel.chair_nearness(shift, chair)
    :stop(stop) => camera.nearness(stop.distance, F64(stop.bearing))
    // A plate stands clear of the next stop along, but behind the chairs that fly in front.
    :plate(stop) => camera.nearness(stop.distance, F64(stop.bearing)) + 12.0
  })
}
