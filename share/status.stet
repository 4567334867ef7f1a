// How each lift, run and bus is doing today. Times are in minutes since midnight.
import json { Json }
import ./clock
import ./resort { Bus, DepartureTime, Link }

pub type WaitMinutes = Int where 0 <= it <= 180, "Enter a wait from 0 to 180 minutes."

// A hold can't reach into another day.
pub type HeldTime = Int where 0 <= it < 24 * 60

pub table Reason | title: Str {
  unstated       | "No reason given"
  wind           | "Wind"
  visibility     | "Poor visibility"
  fault          | "Technical fault"
  avalanche_risk | "Avalanche risk"
}

// Gives "Stopped (wind)", or just "Stopped".
pub fn Reason.added_to(self, words: Str) -> Text {
  if self is :unstated { words } else { "{words} ({@title.lower_ascii()})" }
}

// Why something isn't running. Each new report of it has a new `revision`.
pub data Halt { reason: Reason, since: Moment, revision: Text }

// All of a halt is public.
pub Halt is Json

pub data LinkStatus {
  key id: Text,
  link: Link,
  from: Text,
  to: Text,
  opens: Int,             // as the whole resort does
  closure: Halt? = none,  // by a controller
  stop: Halt? = none,     // from the gate
  wait: WaitMinutes = 0,
  wait_reported: Moment? = none,
  reported_close: Int? = none,   // an early closing that an attendant has reported
  ordered_close: Int? = none,    // and one that a controller has ordered
  held_close: HeldTime? = none,  // a hold past the usual time
}

pub fn LinkStatus.way(self) -> Text { "{@from} {if @link.is_two_way { "↔" } else { "→" }} {@to}" }

pub fn LinkStatus.usual_close(self) -> Int { clock.minute_of(@link.closes) }

// When it closes, if that isn't early. A held time stands in for the usual one.
pub fn LinkStatus.latest_close(self) -> Int { @held_close else @usual_close() }

// The first minute at which nobody can get on.
pub fn LinkStatus.closes(self) -> Int {
  // It's open exactly when none of its three closing times has come.
  claim every minute: Int {
    (minute < result)
      == (minute < (@held_close else (@link.closes.hour * 60 + @link.closes.minute))
        and (if @reported_close is some(reported) { minute < reported })
        and (if @ordered_close is some(ordered) { minute < ordered }))
  }

  latest = @latest_close()
  min(latest, min(@reported_close else latest, @ordered_close else latest))
}

// The time that it would have closed at, but for an early closing or else a hold.
pub fn LinkStatus.replaced_close(self) -> Int? {
  if @closes() < @latest_close() { return @latest_close() }
  if @held_close is none { none } else { @usual_close() }
}

pub table Condition | title: Str           | tone: Literal | is_open: Bool {
  closed            | "Closed"             | "danger"      | false
  stopped           | "Stopped"            | "danger"      | false
  closing_early     | "Closing early"      | "warning"     | true
  open_late         | "Open late"          | "primary"     | true
  running           | "Running"            | "success"     | true
  not_open_yet      | "Opens"              | "muted"       | false
  finished          | "Closed for the day" | "muted"       | false
}

pub fn LinkStatus.condition(self, minute: Int) -> Condition {
  // The board never calls something open that a route couldn't use, or the other way round.
  claim result.is_open == (@closure is none and @stop is none and @opens <= minute < @closes())

  // Nothing that an attendant reports hides a controller's closure.
  claim (result is :closed) == (@closure is not none)

  if @closure is not none { return :closed }
  if @stop is not none { return :stopped }

  // One that closes by the opening won't open at all.
  if @closes() > @opens and clock.is_before_opening(minute, @opens) { return :not_open_yet }
  if minute >= @closes() or @closes() <= @opens { return :finished }
  if @closes() < @latest_close() { return :closing_early }
  if @held_close is none { :running } else { :open_late }
}

pub fn LinkStatus.condition_text(self, minute: Int) -> Text {
  condition = @condition(minute)
  if condition is :not_open_yet {
    "{condition.title} at {clock.text(@opens)}"
  } else {
    condition.title
  }
}

// One of today's departures that won't run. Each new cancellation of it has a new `revision`.
pub data Cancelled { departs: DepartureTime, revision: Text }

pub data BusStatus { key id: Text, bus: Bus, from: Text, to: Text, cancelled: List<Cancelled> }

pub fn BusStatus.way(self) -> Text { "{@from} → {@to}" }

// Today's departures that aren't cancelled, whether or not they've left.
pub fn BusStatus.running(self) -> List<DepartureTime> {
  claim every departs: DepartureTime {
    result.has(departs)
      == (@bus.departures.has(departs) and every it in @cancelled { it.departs != departs })
  }

  @bus.departures.filter(departs => not @cancelled.any(it => it.departs == departs))
}
