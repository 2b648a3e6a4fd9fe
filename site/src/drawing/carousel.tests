import /site/src/rules/players { play }

test "all Thursday, a chair is drawn 1.2 m lower for just as long as it has a crate" {
  set_time_limit(2m)
  var sagging = 0
  for frame in play(Shift(:thursday, 1, :full), :pilot, 250) {
    shift = frame.after
    for chair in Chair.all {
      has_crate = shift.post.parcels.any(it => it.place == :aboard(chair) and it.kind == :crate)
      (x, y) = project(ride.seat(chair, shift.motor.speed()), bearing_of(shift, chair))
      (drawn_x, drawn_y) = chair_point(shift, chair)
      expect drawn_x == x and drawn_y.is_near(if has_crate { y + 1.2 } else { y }, 0.001)
      if has_crate { sagging += 1 }
    }
  }

  expect sagging > 0
}
