// Times of day at the resort. Routes are worked out in whole minutes since midnight.
import time { TimeOfDay }

// Seconds are dropped, as they are wherever a time is shown.
pub fn minute_of(of_day: TimeOfDay) -> Int {
  claim result * 60_000 <= of_day.ms_since_midnight() < (result + 1) * 60_000

  of_day.hour * 60 + of_day.minute
}

// A time after midnight wraps round, as a clock does.
pub fn text(minute: Int) -> Text {
  "{(minute / 60 % 24).zero_pad(2)}:{(minute % 60).zero_pad(2)}"
}

// From midnight until the resort opens. A page that has no signal counts on past midnight.
pub fn is_before_opening(minute: Int, opens: Int) -> Bool {
  minute < opens or 24 * 60 <= minute < 24 * 60 + opens
}
