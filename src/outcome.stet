// How many cells a listing takes, and how much ground they claim, without the cells themselves.
import ./target { Target, is_met }

pub data Outcome { cell_count: Int = 0, areas: Areas = Areas {} }

pub fn Outcome.plus(self, other: Outcome) -> Outcome {
  Outcome { cell_count: @cell_count + other.cell_count, areas: @areas.plus(other.areas) }
}

// These are in square kilometers, for one scene or for many.
pub data Areas { usable: F64 = 0, listed: F64 = 0 }

pub fn Areas.plus(self, other: Areas) -> Areas {
  Areas { usable: @usable + other.usable, listed: @listed + other.listed }
}

// If the cells fit exactly, rounding can leave the difference a hair below 0.
pub fn Areas.false_coverage(self) -> F64 { max(@listed - @usable, 0) }

// Returns the false coverage as a percentage of the usable area, if there is any of that.
pub fn Areas.overstatement(self) -> F64? {
  if @usable > 0 { 100 * @false_coverage() / @usable } else { none }
}

pub fn Areas.meets(self, goal: Target) -> Bool { is_met(goal, @overstatement()) }
