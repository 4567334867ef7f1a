// A controller's cancelling of one of today's bus departures, and restoring of it.
import calls { Seen }
import server/backend { Staff, Tx }
import ../share/clock
import ../share/resort { Bus, DepartureTime }
import ./buses
import ./log
import ./state { Cancellation, State }
import ./today

export mutation cancel(_: Staff, edit db: State, edit tx: Tx, id: Text, departs: DepartureTime) {
  claim succeeds == is_to_come(old db, id, departs, old tx.now)
  claim if succeeds {
    today.is_cancelled(db, id, departs, old tx.now)
      and changes_only(db, old db, id, departs)
      and is_logged(db, old db, old tx, id)
  }

  bus = find_to_come(db, id, departs, tx.now)
  cancellation = Cancellation { day: today.at_resort(tx.now).date, revision: tx.new_id() }
  db.cancellations.put((id, departs), cancellation)
  log.record(edit db.log, edit tx, bus.name, "Departure at {clock.text(departs)} cancelled")
}

// `seen` is the cancellation's revision.
export mutation restore(
  _: Staff,
  edit db: State,
  edit tx: Tx,
  id: Text,
  departs: DepartureTime,
  seen: Seen<Text>,
) {
  spec was_cancelled = today.is_cancelled(old db, id, departs, old tx.now)
  spec is_current = if was_cancelled {
    old db.cancellations.row((id, departs))?.revision == seen.value
  }

  claim succeeds == (is_to_come(old db, id, departs, old tx.now) and is_current)
  claim if succeeds {
    not today.is_cancelled(db, id, departs, old tx.now) and changes_only(db, old db, id, departs)
  }

  claim if succeeds and was_cancelled { is_logged(db, old db, old tx, id) }

  bus = find_to_come(db, id, departs, tx.now)
  cancellation = db.cancellations.get((id, departs)) else return
  if cancellation.day != today.at_resort(tx.now).date { return }
  seen.check_unchanged(
    cancellation.revision,
    message: "That departure has been cancelled again since you looked. Check why before you restore it.",
  )
  db.cancellations.remove((id, departs))
  log.record(edit db.log, edit tx, bus.name, "Departure at {clock.text(departs)} restored")
}

// Returns the bus, or fails with the reason why that departure can't be cancelled or restored.
pub fn find_to_come(db: State, id: Str, departs: DepartureTime, now: Moment) -> Bus {
  claim succeeds == is_to_come(db, id, departs, now)
  claim if succeeds { db.buses.row(id) == result }

  bus = buses.find(db, id)
  if not bus.departures.has(departs) {
    fail calls.invalid("{bus.name} has no departure at {clock.text(departs)}.")
  }

  if departs < clock.minute_of(today.at_resort(now).time) {
    fail calls.invalid("{clock.text(departs)} has already passed.")
  }

  bus
}

// ## What the claims mean

// It's in the timetable, and its minute hasn't passed.
pub spec fn is_to_come(db: State, id: Str, departs: DepartureTime, now: Moment) -> Bool {
  time = today.at_resort(now).time
  db.buses.row(id) is some(bus)
    and bus.departures.has(departs)
    and time.hour * 60 + time.minute <= departs
}

// Nothing has changed but that departure's cancellation, and the log.
spec fn changes_only(db: State, before: State, id: Str, departs: Int) -> Bool {
  (every other: (Text, Int) {
    (other.0 == id and other.1 == departs)
      or db.cancellations.row(other) == before.cancellations.row(other)
  }) and identical(db, State { ..before, cancellations: db.cancellations, log: db.log })
}

spec fn is_logged(db: State, before: State, tx: Tx, id: Str) -> Bool {
  before.buses.row(id) is some(bus) and log.has_new_line_about(db, before, tx, bus.name)
}
