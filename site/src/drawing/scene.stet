// Puts the picture of the harbor together.
import browser
import /site/src/rules/shift { Shift, shift_ms }
import ./backdrop
import ./camera
import ./daylight
import ./pen { Pen, for_canvas }

// `seconds` moves whatever is only decoration, such as the waves.
pub fn draw(canvas: HTMLCanvasElement, shift: Shift, seconds: F64) {
  day = F64(shift.time_ms) / F64(shift_ms)
  pen = Pen { ..for_canvas(canvas) else return, light: daylight.at(day).light }
  frame = camera.frame_for(F64(canvas.client_width), F64(canvas.client_height))
  pen.placed((-frame.left * frame.scale, -frame.top * frame.scale), scale: frame.scale, () => {
    backdrop.draw(pen, frame, day, seconds)
  })
}
