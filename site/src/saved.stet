// What the browser keeps from one visit to the next.
import json { Json }
import storage
import ./rules/day { Day }
import ./rules/ride { Pace }
import ./rules/week { Week }

// `best_coins` is from before there was a week, when every day was a Tuesday.
data Saved { best_coins: Int = 0, is_muted: Bool = false }
Saved is Json

live slot = storage.slot("swing-chair-delivery", Saved {})

// The week has a slot of its own, or a tab that still has the one-day game would save over it.
live week_slot = storage.slot("swing-chair-delivery-week", Week())

// So has the switch, which a tab from before the gentle ride would drop when it saved.
live gentle_slot = storage.slot("swing-chair-delivery-gentle", false)

pub live progress: Week = with_tuesday(@week_slot.value, @slot.value.best_coins)
pub live is_muted = @slot.value.is_muted

// The pace of the next day to start. A day that's under way has its own.
pub live pace: Pace = if @gentle_slot.value { :gentle } else { :full }

fn with_tuesday(take bests: Week, coins: Int) -> Week {
  bests.finish(:tuesday, coins)
  bests
}

pub fn record_day(day: Day, coins: Int) { @week_slot.change(it => it.finish(day, coins)) }

pub fn toggle_mute() { @slot.change(it => it.is_muted = not it.is_muted) }

pub fn set_gentle(is_on: Bool) { @gentle_slot.set(is_on) }
