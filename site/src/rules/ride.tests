test "a chair stays at the end of its chain" (chair: Chair, speed: Speed) {
  Spot { out, up } = seat(chair, speed)
  expect F64(out - crown_radius).hypot(F64(crown_height - up)).is_near(F64(chair.chain), 1.0)
}

test "more speed never brings a chair in or down" {
  chair = each(Chair.all)
  for speed in 0..full_speed {
    expect seat(chair, speed).out <= seat(chair, speed + 1).out
    expect seat(chair, speed).up <= seat(chair, speed + 1).up
  }
}

test "a chain points along the forces on its chair" (chair: Chair, speed: Speed) {
  Spot { out, up } = seat(chair, speed)
  chain_angle = F64(out - crown_radius).atan2(F64(crown_height - up))
  expect chain_angle.is_near((spin(speed).powi(2) * F64(out)).atan2(981.0), 0.002)
}
