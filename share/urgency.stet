// How near a last departure is.

pub table Urgency | is_about_to_end: Bool {
  cut_off         | false
  urgent          | true
  soon            | true
  fine            | false
}

// `leave_by` is none if there has been no way home today. Its own minute is still in time.
pub fn of(leave_by: Int?, minute: Int) -> Urgency {
  left = (leave_by else return :cut_off) - minute
  if left < 0 { return :cut_off }
  if left <= 15 { return :urgent }
  if left <= 60 { :soon } else { :fine }
}

expect of(600, 601) is :cut_off and of(none, 0) is :cut_off
expect of(600, 600) is :urgent and of(600, 585) is :urgent
expect of(600, 584) is :soon and of(600, 540) is :soon
expect of(600, 539) is :fine

pub fn time_left(leave_by: Int?, minute: Int) -> Text {
  left = (leave_by else return "No way back") - minute
  if left < 0 { return "Cut off" }
  if left == 0 { return "Leave now" }
  if left < 60 { "{left} min left" } else { "{left / 60} h {(left % 60).zero_pad(2)} min left" }
}

expect time_left(600, 541) == "59 min left" and time_left(600, 540) == "1 h 00 min left"
