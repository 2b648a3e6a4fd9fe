// Puts the picture of the harbor together, from the back to the front.
import browser
import /site/src/rules/ride { Chair }
import /site/src/rules/shift { Shift, shift_ms }
import ./backdrop
import ./buildings
import ./camera { meters }
import ./carousel
import ./daylight
import ./pen { Pen, for_canvas }

type Piece = tower | chair(Chair)

// `seconds` moves whatever is only decoration, such as the waves.
pub fn draw(canvas: HTMLCanvasElement, shift: Shift, seconds: F64) {
  day = F64(shift.time_ms) / F64(shift_ms)
  now = daylight.at(day)
  pen = Pen { ..for_canvas(canvas) else return, light: now.light }
  frame = camera.frame_for(F64(canvas.client_width), F64(canvas.client_height))
  pen.placed((-frame.left * frame.scale, -frame.top * frame.scale), scale: frame.scale, () => {
    backdrop.draw(pen, frame, day, seconds)
    for chair in Chair.all { carousel.chair_shadow(pen, shift, chair) }

    buildings.quay(pen, 3.6, meters(shift.tide()), seconds)
    for piece in back_to_front(shift) {
      match piece {
        :tower => carousel.tower(pen, shift, now.lamps, seconds)
        :chair(chair) => carousel.draw_chair(pen, shift, chair, now.lamps)
      }
    }
  })
}

fn back_to_front(shift: Shift) -> List<Piece> {
  var pieces: List<Piece> = [:tower]
  for chair in Chair.all { pieces.push(:chair(chair)) }

  pieces.sorted_by(piece => match piece {
    :tower => 0.0
    :chair(chair) => carousel.chair_nearness(shift, chair)
  })
}
