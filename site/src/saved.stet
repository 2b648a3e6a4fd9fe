// What the browser keeps from one visit to the next.
import json { Json }
import storage
import ./rules/day { Day }
import ./rules/week { Week }

// `best_coins` is from before there was a week, when every day was a Tuesday.
data Saved { best_coins: Int = 0, is_muted: Bool = false }
Saved is Json

live slot = storage.slot("swing-chair-delivery", Saved {})

// The week has a slot of its own, or a tab that still has the one-day game would save over it.
live week_slot = storage.slot("swing-chair-delivery-week", Week())

pub live progress: Week = with_tuesday(@week_slot.value, @slot.value.best_coins)
pub live is_muted = @slot.value.is_muted

fn with_tuesday(take bests: Week, coins: Int) -> Week {
  bests.finish(:tuesday, coins)
  bests
}

pub fn record_day(day: Day, coins: Int) { @week_slot.change(it => it.finish(day, coins)) }

pub fn toggle_mute() { @slot.change(it => it.is_muted = not it.is_muted) }
