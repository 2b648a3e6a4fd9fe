// How far the player has got: each day's best, and the days that those have opened.
import json { Json }
import ./day { Day }

pub const coins_to_open = 400

pub type Week { bests: Map<Day, Int> = Map() }
  // A best never falls, and an open day never shuts.
  claim every method {
    every day: Day {
      @best(day) >= old @best(day) and (@is_open(day) or not old @is_open(day))
    }
  }

pub Week is Json

pub fn Week.new() -> Week { Week {} }

// This is 0 until the day has been finished with some coins.
pub fn Week.best(self, day: Day) -> Int { @bests.get(day) else 0 }

pub fn Week.is_open(self, day: Day) -> Bool {
  claim result == match day {
    :monday | :tuesday => true
    :wednesday => @best(:tuesday) >= 400
    :thursday => @best(:wednesday) >= 400
    :friday => @best(:thursday) >= 400
  }

  @best(opener_of(day) else return true) >= coins_to_open
}

// The day whose takings open this one, unless it's always open.
pub fn opener_of(day: Day) -> Day? {
  if day == :tuesday { none } else { day.previous() }
}

pub fn Week.open_day_after(self, day: Day) -> Day? {
  claim every other: Day {
    (result == other) == (Int(other) == Int(day) + 1 and @is_open(other))
  }

  next = try Day.all.get(Int(day) + 1)
  if @is_open(next) { next } else { none }
}

pub fn Week.finish(edit self, day: Day, coins: Int) {
  claim @best(day) == max(old @best(day), coins)
  claim every other: Day { other == day or @best(other) == old @best(other) }

  @bests[day] = max(@best(day), coins)
}

// The day that the title starts on.
pub fn Week.first_choice(self) -> Day {
  claim @is_open(result) and (@best(result) < 400 or result == :friday)
  claim every day: Day {
    if Int(day) < Int(result) { @best(day) >= 400 }
  }

  Day.all.first_where(day => @is_open(day) and @best(day) < coins_to_open) else :friday
}
