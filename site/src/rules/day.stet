// The five days of the working week, and what sets each one apart.

// A day's tide goes this many centimeters above the mean, and as many below.
pub table Day | title: Str  | high_tide: Int | most_jobs: Int {
  monday      | "Monday"    | 0              | 5
  tuesday     | "Tuesday"   | 100            | 7
  wednesday   | "Wednesday" | 100            | 7
  thursday    | "Thursday"  | 100            | 7
  friday      | "Friday"    | 200            | 7
}
