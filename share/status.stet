// How each lift and run is doing today. Times are in minutes since midnight.
import ./clock
import ./resort { Link }

pub data LinkStatus { key id: Text, link: Link, from: Text, to: Text }

pub fn LinkStatus.way(self) -> Text { "{@from} {if @link.is_two_way { "↔" } else { "→" }} {@to}" }

// The first minute at which nobody can get on.
pub fn LinkStatus.closes(self) -> Int { clock.minute_of(@link.closes) }

pub table Condition | title: Str           | tone: Literal | is_open: Bool {
  running           | "Running"            | "success"     | true
  finished          | "Closed for the day" | "muted"       | false
}

pub fn LinkStatus.condition(self, minute: Int) -> Condition {
  if minute >= @closes() { :finished } else { :running }
}
