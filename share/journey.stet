// A way home, with its times in minutes since midnight.

// `hardest` is a run's `difficulty`.
pub table Ability | title: Str   | hardest: Int {
  lifts_only      | "Lifts only" | 0
  blue            | "Blue"       | 1
  red             | "Red"        | 2
  black           | "Black"      | 3
}

// How long before a bus leaves a visitor has to be in its village.
pub const minutes_before_bus = 3

// One lift, run or bus. The skier is at its queue or its stop at `reaches`, and gets on at
// `boards`.
pub data Leg {
  link_id: Text,  // the bus's id if `is_bus`, and otherwise the lift's or the run's
  is_bus: Bool,
  from_id: Text,
  to_id: Text,
  reaches: Int,
  boards: Int,
  arrives: Int,
}

pub data Journey { leaves: Int, arrives: Int, legs: List<Leg> }

pub fn Journey.takes_bus(self) -> Bool { @legs.any(leg => leg.is_bus) }
