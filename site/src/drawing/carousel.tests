import /site/src/rules/forecast
import /site/src/rules/pilot

test "all Thursday, a chair is drawn 1.2 m lower for just as long as it has a crate" {
  set_time_limit(2m)
  var shift = Shift(:thursday, 1), sagging = 0
  while not shift.is_over() {
    _ = shift.advance(250, pilot.should_drive(forecast.chances(shift), shift.motor.speed()))
    for chair in Chair.all {
      has_crate = shift.post.parcels.any(it => it.place == :aboard(chair) and it.kind == :crate)
      (x, y) = project(ride.seat(chair, shift.motor.speed()), bearing_of(shift, chair))
      (drawn_x, drawn_y) = chair_point(shift, chair)
      expect drawn_x == x and drawn_y.is_near(if has_crate { y + 1.2 } else { y }, 0.001)
      if has_crate { sagging += 1 }
    }
  }

  expect sagging > 0
}
