import test_tabs { BrowserTab, css, wait }
import /site/src/rules/players { play }
import ../driving { make_first_pickup }
import ../helpers { start }
import ../pixels { bright_white, dolly_teal, harbor_color, marigold_orange }

with test_tabs

test "the opening parcels sit on their senders' roofs, in their addressees' colors" {
  tab = start()
  wait(1s)
  expect harbor_color(tab, -4.75, -1.05) == dolly_teal
  expect harbor_color(tab, 9.2, -10.7) == marigold_orange
}

test "a parcel that's been grabbed is drawn on its chair" {
  (tab, is_grabbed) = (start(), each(false, true))
  if is_grabbed { make_first_pickup(tab) } else { wait(1500ms) }
  past_the_bakery = List.filled_by(12, step => harbor_color(tab, -4.0 - F64(step) * 0.25, -3.5))
  expect past_the_bakery.has(dolly_teal) == is_grabbed
}

// At idle, chair 3 hangs at about 10 degrees, which is 6.3 m out and 6.8 m up.
test "a hoop shows an arm's length round a parcel, and a dot shows where its chair would pass" {
  tab = start()
  wait(200ms)
  expect harbor_color(tab, 11.3, -10.88) == marigold_orange
  expect harbor_color(tab, 6.09, -7.58) == marigold_orange
  tab.key_down("space")
  wait(1600ms)
  expect harbor_color(tab, 11.3, -10.88) == bright_white
}

// This looks at three points of the rim, since a passing chair's chains can cover two.
fn is_dollys_hoop_lit(tab: BrowserTab) -> Bool {
  [(7.68, -2.2), (6.08, -3.5), (6.88, -4.44)].any(
    ((x, y)) => harbor_color(tab, x, y) == bright_white
  )
}

// At 39% of the speed range, chair 4 would just reach Dolly's mast where it is now. By the time
// that it gets there, the tide has lifted the mast out of its reach.
test "a hoop stays dark if the tide will have moved the mast out of reach" {
  tab = start()
  make_first_pickup(tab)
  tab.key_down("space")
  wait(900ms)
  expect not is_dollys_hoop_lit(tab)
  wait(100ms)
  expect is_dollys_hoop_lit(tab)
}

test "through both edges of a gate, going up and coming down, the hoop agrees with the board" {
  set_time_limit(5m)
  tab = start()
  make_first_pickup(tab)
  var seen = Set<Text>()
  for is_climbing in [true, false] {
    if is_climbing { tab.key_down("space") } else { tab.key_up("space") }
    for _ in 0..66 {
      wait(25ms)
      advice = tab.texts(css(".advice"))[0]
      expect is_dollys_hoop_lit(tab) == (advice == "Steady")
      seen.add(advice)
    }
  }

  expect seen == Set.of(["Faster", "Steady", "Slower"])
}

// No tide moves a roof, so its hoop stands just where the chair will find it.
test "all Thursday, a roof's hoop is lit just when it's round its dot, with a crate aboard or not" {
  set_time_limit(2m)
  var lit_for_crates = 0
  for frame in play(Shift(:thursday, each(1, 2), :full), :pilot, 100) {
    (shift, coming) = (frame.before, frame.coming)
    for chance in coming.filter(it => not it.stop.is_afloat) {
      (dot, is_lit) = aim(shift, chance, coming)
      roof = perch(chance.stop, 0)
      expect is_lit == ((dot.out - roof.out).pow(2) + (dot.up - roof.up).pow(2) <= 160 * 160)
      if is_lit and chance.kind == :crate and chance.is_delivery() { lit_for_crates += 1 }
    }
  }

  expect lit_for_crates > 0
}
