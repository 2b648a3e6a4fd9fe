// Whole days whose jobs and pay were recorded from the game. They catch any change in how a day
// plays, so record them afresh only when a rule is meant to change.
import ./day { Day }
import ./players { end_of, play, sweep }
import ./ride { Pace }
import ./shift { Handover, Shift }

// A day's coins and its count of jobs, and the sum of each payment times its moment.
fn summary(ended: Shift, handovers: [Handover]) -> (Int, Int, Int) {
  (ended.till.coins, ended.post.parcels.size, handovers.sum(it => it.time_ms * it.pay))
}

test "a Tuesday of sweeping blindly offers and pays what was recorded" {
  (seed, recorded) =
    each((1, (654, 29, 59_871_162)), (2, (712, 34, 80_033_020)), (3, (427, 26, 41_213_491)))
  var shift = Shift(:tuesday, seed, :full)
  handovers = sweep(edit shift, 180)
  expect summary(shift, handovers) == recorded
}

test "each day, gentle or not, offers and pays the pilot what was recorded" {
  (day, pace, recorded) = each(
    (Day.monday, Pace.full, (2497, 56, 256_949_465)),
    (Day.tuesday, Pace.full, (3303, 67, 307_270_158)),
    (Day.wednesday, Pace.full, (4549, 67, 404_146_672)),
    (Day.thursday, Pace.full, (3347, 61, 332_867_686)),
    (Day.friday, Pace.full, (2383, 54, 271_550_731)),
    (Day.monday, Pace.gentle, (2529, 58, 245_509_943)),
    (Day.tuesday, Pace.gentle, (4006, 71, 432_015_228)),
    (Day.wednesday, Pace.gentle, (5618, 71, 601_162_973)),
    (Day.thursday, Pace.gentle, (4059, 64, 379_853_112)),
    (Day.friday, Pace.gentle, (3708, 58, 425_743_591)),
  )
  frames = play(Shift(day, 4, pace), :pilot, 100)
  expect summary(end_of(frames), frames.flat_map(frame => frame.handovers)) == recorded
}
