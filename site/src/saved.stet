// What the browser keeps from one visit to the next.
import json { Json }
import storage

data Saved { best_coins: Int = 0 }
Saved is Json

live slot = storage.slot("swing-chair-delivery", Saved {})

pub live best_coins = @slot.value.best_coins

pub fn record_day(coins: Int) {
  @slot.change(it => it.best_coins = max(it.best_coins, coins))
}
