// What the harbor calls you at the end of the day. Sweeping the speed up and down without looking
// earns about 500 coins. The pilot averages from about 2,400 on Monday to 4,600 on Wednesday.

pub table Rank | title: Str      | coins: Int {
  apprentice   | "Apprentice"    | 0
  courier      | "Courier"       | 400
  postmaster   | "Postmaster"    | 1200
  legend       | "Harbor Legend" | 2400
}

pub fn earned_by(coins: Int) -> Rank {
  Rank.all.last_where(rank => rank.coins <= coins) else :apprentice
}

pub fn next_above(coins: Int) -> Rank? { Rank.all.first_where(rank => rank.coins > coins) }

expect [0, 399, 400, 2399, 2400].map(earned_by)
  == [:apprentice, :apprentice, :courier, :postmaster, :legend]

expect next_above(400) == Rank.postmaster and next_above(2400) is none
