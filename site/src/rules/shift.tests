// Feathers the motor to stay near one speed, as a player would.
fn Shift.hover(edit self, speed: Int, ms: Int) -> List<Handover> {
  var handovers = List<Handover>()
  for _ in 0..ms / 20 { handovers.append(@advance(20, @motor.speed() < speed)) }

  handovers
}

test "the first job is picked up low down, and delivered a little higher" {
  var shift = Shift(1)
  [pickup] = shift.hover(200, 9000) else panic("expected one pickup")
  expect (pickup.id, pickup.stop, pickup.is_delivery, pickup.pay) == (0, :bakery, false, 2)

  delivery = shift.hover(450, 8000).first_where(it => it.id == 0) else panic("not delivered")
  expect (delivery.chair, delivery.stop, delivery.is_delivery) == (pickup.chair, :dolly, true)
  expect shift.delivered_count() == 1
}

test "an idle ride earns nothing, jobs stop piling up at seven, and the day ends on time" {
  var shift = Shift(1)
  expect shift.advance(14_000, false).is_empty() and shift.post.parcels.size == 2
  expect shift.advance(165_999, false).is_empty() and not shift.is_over()
  expect shift.advance(5000, true).is_empty() and shift.is_over()
  expect shift.time_ms == 180_000 and shift.post.parcels.size == 7 and shift.till.coins == 0
}

test "a ride that's flat out flies over everything" {
  var shift = Shift(1)
  _ = shift.advance(5000, true)
  expect shift.advance(shift_ms, true).is_empty()
}

test "a chair can hand over one parcel and leave with another" {
  var shift = Shift(1)
  expect shift.post.grab(Pass { chair: :four, stop: :bakery, tide: 0, speed: 220 }) == 0
  while shift.motor.speed() < 440 { _ = shift.motor.run(20, true) }

  expect shift.post.offer(:dolly, :lighthouse, 0)
  expect shift.call_at(:four, :dolly).map(it => (it.id, it.is_delivery, it.pay))
    == [(0, true, 20), (2, false, 4)]
}

test "one long frame plays as many short ones do" {
  var slow = Shift(5), fast = Shift(5)
  _ = slow.advance(4000, true)
  for _ in 0..200 { _ = fast.advance(20, true) }

  expect slow.motor == fast.motor and slow.post == fast.post
}
