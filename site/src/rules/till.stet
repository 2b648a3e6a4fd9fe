// What the work pays. The claims give their figures as README.md does, and not by these names, so
// that a slip in a constant breaks them.
import ./kind { Kind }

pub const streak_gap_ms = 2000
pub const pickup_fee = 2
pub const express_ms = 15_000

const longest_streak = 5
const express_fee = 50
const fare = 10
const full_tip = 10
const ms_per_lost_coin = 3000

pub fn delivery_fee(kind: Kind, waited_ms: Int) -> Int {
  spec plain = max(20 - waited_ms / 3000, 10)
  claim 10 <= result <= 50
  claim if waited_ms >= 0 {
    result == match kind {
      :plain => plain
      :express => if waited_ms <= 15_000 { 50 } else { plain }
      :crate => 2 * plain
    }
  }

  match kind {
    :express if waited_ms <= express_ms => express_fee
    :crate => 2 * plain_fee(waited_ms)
    else => plain_fee(waited_ms)
  }
}

// A plain parcel pays a fare, and a tip that shrinks while the addressee waits.
fn plain_fee(waited_ms: Int) -> Int {
  claim 10 <= result <= 20
  claim if waited_ms >= 0 { result == max(20 - waited_ms / 3000, 10) }

  fare + (full_tip - waited_ms / ms_per_lost_coin).clamp(0, full_tip)
}

pub type Till {
  pub readonly coins: Int = 0,
  pub readonly best_streak: Int = 0,
  streak: Int = 0,
  streak_ends_ms: Int = 0,
}
  claim 0 <= @streak <= @best_streak <= 5

pub fn Till.new() -> Till { Till {} }

pub fn Till.streak_left_ms(self, now_ms: Int) -> Int {
  claim result >= 0
  claim if result > 0 { now_ms + result == @streak_ends_ms } else { now_ms >= @streak_ends_ms }

  max(@streak_ends_ms - now_ms, 0)
}

// This is 0 between streaks.
pub fn Till.streak_at(self, now_ms: Int) -> Int {
  if now_ms <= @streak_ends_ms { @streak } else { 0 }
}

// Handovers that come close together make a streak, which multiplies their fees. Returns the pay.
pub fn Till.ring_up(edit self, fee: Int, now_ms: Int) -> Int {
  spec streak = min(old @streak_at(now_ms) + 1, 5)
  claim 1 <= @streak_at(now_ms) <= 5
  claim result == fee * streak
  claim @coins == old @coins + result
  claim @best_streak == max(old @best_streak, streak)

  // The streak lasts for two seconds, and no longer.
  claim every then_ms: Int {
    @streak_at(then_ms) == if then_ms <= now_ms + 2000 { streak } else { 0 }
  }

  @streak = min(@streak_at(now_ms) + 1, longest_streak)
  @best_streak = max(@best_streak, @streak)
  @streak_ends_ms = now_ms + streak_gap_ms
  @coins += fee * @streak
  fee * @streak
}
