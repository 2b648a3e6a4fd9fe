import /site/src/rules/motor { degree }

const phone = Plot { width: 336.0, height: 200.0 }

fn chance_at(id: Int, degrees: Int, slowest: Speed, fastest: Speed) -> Chance {
  band = reach.Band { slowest, fastest }
  Chance { id, addressee: :inn, chair: :two, stop: :inn, angle: degrees * degree, wait_ms: 0, band }
}

// Chair 2 swaps parcels at the inn, and chair 5 comes to Dolly 15 degrees later.
test "a pair of gates doesn't hide the one that comes just after them" {
  coming = [chance_at(0, 0, 300, 485), chance_at(1, 0, 300, 485), chance_at(2, 15, 358, 481)]
  expect phone.columns(coming) == [35.0, 53.0, 71.0]
}
