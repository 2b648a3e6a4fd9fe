// The five days of the working week, and what sets each one apart.
import json { Json }
import ./kind { Kind }

// A day's tide goes this many centimeters above the mean, and as many below.
pub table Day | title: Str  | high_tide: Int | most_jobs: Int {
  monday      | "Monday"    | 0              | 5
  tuesday     | "Tuesday"   | 100            | 7
  wednesday   | "Wednesday" | 100            | 7
  thursday    | "Thursday"  | 100            | 7
  friday      | "Friday"    | 200            | 7
}

pub Day is Json

pub fn Day.previous(self) -> Day? { Day.all.get(Int(self) - 1) }

// A day's jobs are numbered from 1, and the opening two count.
pub fn Day.kind_of_job(self, number: Int) -> Kind {
  if number % 3 != 0 { return :plain }
  match self {
    :monday | :tuesday => :plain
    :wednesday => :express
    :thursday => :crate
    :friday => if number / 3 % 2 == 1 { :express } else { :crate }
  }
}
