import test_tabs { css, wait }
import ./driving { make_first_delivery, make_first_pickup, make_two_pickups }
import ./helpers { FixedSeed, figure, shrink_window, start, start_hurried }
import ./pixels { harbor_color }
import ./rules/day { Day }
import ./seeds { Seeds }

with test_tabs, Seeds = FixedSeed { seed: 1 }

test "the clock counts down, and a masthead rises and falls with the tide that's shown" {
  set_time_limit(5m)
  tab = start(frame_rate: 5)
  expect tab.texts(css(".clock")) == ["3:00"] and tab.texts(css(".tide")) == ["Tide 0.0 m, rising"]

  // At mean tide, the tray on Albatross's mast is drawn 7.4 m up. It's brown, and the sea is blue.
  wait(20500ms)
  expect tab.texts(css(".clock")) == ["2:40"] and tab.texts(css(".tide")) == ["Tide +1.0 m, rising"]
  expect harbor_color(tab, 17.2, -8.42).starts_with("7a")
  expect not harbor_color(tab, 17.2, -7.08).starts_with("7a")

  // Its red hull has risen too, to where there's only air at mean tide.
  expect harbor_color(tab, 18.4, 0.4).starts_with("9c")
  wait(29500ms)
  expect tab.texts(css(".tide")) == ["Tide −0.3 m, falling"]
  expect harbor_color(tab, 17.2, -7.08).starts_with("7a")
}

test "a pickup pays two coins, and a delivery pays the fee on the board" {
  set_time_limit(5m)
  tab = start()
  expect tab.texts(css(".coins b")) == ["0"]
  make_first_pickup(tab)
  expect tab.texts(css(".coins b")) == ["2"] and tab.count(css(".streak")) == 0

  before = make_first_delivery(tab)
  expect figure(tab, ".coins b") == before.coins + before.fee
}

test "two pickups in one climb make a streak, which pays double and then runs out" {
  tab = start()
  make_two_pickups(tab)
  expect tab.texts(css(".route")) == ["Chair 4 → Dolly", "Chair 3 → Marigold"]
  expect tab.texts(css(".coins b")) == ["6"] and tab.texts(css(".streak")) == ["×2 streak"]
  wait(2s)
  expect tab.count(css(".streak")) == 0
}

// A frame of these isn't a whole number of milliseconds, so rounding each one would add up.
test "the clock keeps time on a real screen" {
  set_time_limit(5m)
  tab = start(frame_rate: each(60, 144))
  shrink_window(tab)
  wait(4950ms)
  expect tab.texts(css(".clock")) == ["2:56"]
  wait(80ms)
  expect tab.texts(css(".clock")) == ["2:55"]
}

test "a stall costs the player a quarter of a second at most" {
  tab = start(frame_rate: 1)
  wait(10s)
  expect tab.texts(css(".clock")) == ["2:58"]
}

test "the clock turns red with ten seconds left" {
  set_time_limit(10m)
  tab = start_hurried(day: :monday)
  wait(169_600ms)
  expect tab.texts(css(".clock")) == ["0:11"] and tab.count(css(".clock.is-late")) == 0
  wait(1s)
  expect tab.texts(css(".clock")) == ["0:10"] and tab.count(css(".clock.is-late")) == 1
}

test "the gauge, a masthead and the sea show Monday's still water and Friday's high water" {
  set_time_limit(5m)
  (day, gauge, tray_y, is_quay_dry) = each(
    (Day.monday, "Tide 0.0 m, still", -7.42, true),
    (Day.friday, "Tide +2.0 m, rising", -9.42, false),
  )
  tab = start(frame_rate: 4, day: day)
  wait(22_300ms)
  expect tab.texts(css(".tide")) == [gauge]
  expect harbor_color(tab, 17.2, tray_y).starts_with("7a")

  // This is the paving in front of the lighthouse's door.
  expect harbor_color(tab, -16.6, -2.8).starts_with("dc") == is_quay_dry
}
