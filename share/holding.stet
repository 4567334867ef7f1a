// When a lift can be held open for stragglers.
import calls
import ./clock
import ./status { HeldTime, LinkStatus }

pub const minutes_per_press = 10
pub const most_minutes_late = 30

// Returns the closing time that one press would give, or fails with the reason why it can't be
// held.
pub fn next_close(lift: LinkStatus, minute: Size, gives_orders: Bool) -> HeldTime {
  (name, closes, usual) = (lift.link.name, lift.closes(), lift.usual_close())
  if lift.closure is not none {
    fail calls.invalid("The controller has closed {name}, so it can't be held.")
  }

  if lift.stop is not none {
    fail calls.invalid("{name} is stopped, so it can't be held.")
  }

  if minute >= closes {
    fail calls.invalid("{name} closed at {clock.text(closes)}, so it's too late to hold it.")
  }

  held = HeldTime.of(closes + minutes_per_press)
    else fail calls.invalid("{name} can't be held past 23:59.")
  if held > usual + most_minutes_late {
    limit = "{most_minutes_late} minutes past its usual {clock.text(usual)}"
    fail calls.invalid("{name} can't be held more than {limit}.")
  }

  if not gives_orders and lift.ordered_close is some(ordered) and held > ordered {
    order = "The controller is closing {name} at {clock.text(ordered)}"
    fail calls.invalid("{order}. Ask the controller to hold it.")
  }

  held
}
