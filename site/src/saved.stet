// What the browser keeps from one visit to the next.
import json { Json }
import storage

data Saved { best_coins: Int = 0, is_muted: Bool = false }
Saved is Json

live slot = storage.slot("swing-chair-delivery", Saved {})

pub live best_coins = @slot.value.best_coins
pub live is_muted = @slot.value.is_muted

pub fn record_day(coins: Int) {
  @slot.change(it => it.best_coins = max(it.best_coins, coins))
}

pub fn toggle_mute() { @slot.change(it => it.is_muted = not it.is_muted) }
