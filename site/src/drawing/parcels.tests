import /site/src/rules/players { play }

// No tide moves a roof, so its hoop stands just where the chair will find it.
test "all Thursday, a roof's hoop is lit just when it's round its dot, with a crate aboard or not" {
  set_time_limit(2m)
  var lit_for_crates = 0
  for frame in play(Shift(:thursday, each(1, 2)), :pilot, 100) {
    (shift, coming) = (frame.before, frame.coming)
    for chance in coming.filter(it => not it.stop.is_afloat) {
      (dot, is_lit) = aim(shift, chance, coming)
      roof = perch(chance.stop, 0)
      expect is_lit == ((dot.out - roof.out).pow(2) + (dot.up - roof.up).pow(2) <= 160 * 160)
      if is_lit and chance.kind == :crate and chance.is_delivery() { lit_for_crates += 1 }
    }
  }

  expect lit_for_crates > 0
}
