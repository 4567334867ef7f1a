// Closing a lift or a run before its usual time, or the time that it's held until, for one day.
import calls { Seen }
import time { Date, TimeOfDay }
import ../share/clock
import ../share/resort { Link }
import ../share/status { HeldTime }
import ./state { EarlyClose }
import ./today

// The minute of an early closing, unless it was for another day.
pub fn minute_on(early_close: EarlyClose?, day: Date) -> Int? {
  saved = try early_close
  if saved.day == day { saved.minute } else { none }
}

// Returns what to save in place of `saved`, or fails with the reason why `closes` won't do.
pub fn replace(
  saved: EarlyClose?,
  seen: Seen<Int?>,
  closes: TimeOfDay?,
  link: Link,
  held: HeldTime?,
  now: Moment,
) -> EarlyClose? {
  claim succeeds == may_replace(saved, seen.value, closes, link, held, now)
  claim if succeeds { result == asked_for(closes, now) }

  local = today.at_resort(now)
  seen.check_unchanged(
    minute_on(saved, local.date),
    message: "Someone has just changed when {link.name} closes. Check it, and try again.",
  )

  EarlyClose { day: local.date, minute: checked_minute(try closes, link, held, now) }
}

// Fails with the reason, if it's no time for an early closing.
pub fn checked_minute(closes: TimeOfDay, link: Link, held: HeldTime?, now: Moment) -> Int {
  (minute, usual) = (clock.minute_of(closes), clock.minute_of(link.closes))
  if minute < clock.minute_of(today.at_resort(now).time) {
    fail calls.invalid("{clock.text(minute)} has already passed.", field: "closes")
  }

  if held is some(until) {
    if minute >= until {
      reason = "It's held until {clock.text(until)}, so choose an earlier time."
      fail calls.invalid(reason, field: "closes")
    }
  } else if minute >= usual {
    fail calls.invalid("Choose a time before the usual {clock.text(usual)}.", field: "closes")
  }

  minute
}

// A line for the log.
pub fn describe(early_close: EarlyClose?, words: Str) -> Text {
  saved = early_close else return "Early closing cancelled"
  "{words} at {clock.text(saved.minute)}"
}

// ## What the claims mean

// It's for today, in Switzerland.
pub spec fn asked_for(closes: TimeOfDay?, now: Moment) -> EarlyClose? {
  at = try closes
  EarlyClose { day: today.at_resort(now).date, minute: clock.minute_of(at) }
}

// The sender has seen today's early closing, if there is one, and any new one is from this minute
// on and before the held time, or else the usual one.
pub spec fn may_replace(
  saved: EarlyClose?,
  seen: Int?,
  closes: TimeOfDay?,
  link: Link,
  held: HeldTime?,
  now: Moment,
) -> Bool {
  local = today.at_resort(now)
  seen == (if saved?.day == local.date { saved?.minute } else { none })
    and if closes is some(at) {
      clock.minute_of(local.time) <= clock.minute_of(at) < (held else clock.minute_of(link.closes))
    }
}
