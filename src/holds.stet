// Holding a lift open for stragglers.
import calls { Seen }
import time { Date }
import server/backend { Now, Tx, User }
import ../share/clock
import ../share/holding
import ../share/status { HeldTime, LinkStatus }
import ./access
import ./gates
import ./last_riders { Arrival }
import ./log
import ./roles { Role }
import ./state { EarlyClose, Hold, Order, Report, State }
import ./today

// What holding it until then would leave for its last riders.
export query if_held(user: User, db: State, now: Now, id: Text, until: HeldTime) -> List<Arrival> {
  claim succeeds
    == (db.links.row(id)?.kind.difficulty == 0
      and (user.role >= Role.controller.rank()
        or (user.role >= Role.attendant.rank() and db.postings.row((id, user.id)) is not none)))
  claim if succeeds {
    db.links.row(id) is some(lift) and last_riders.are_arrivals(result, db, now, lift, until)
  }

  last_riders.arrivals(db, now, access.own_lift(db, user.id, user.role, id), until)
}

// `seen` is the closing time that the card showed, so two presses at once only move it once.
// `seen_order` is the ordered closing that it showed. A page that sends none hasn't seen one.
export mutation hold(
  edit db: State,
  edit tx: Tx,
  id: Text,
  seen: Seen<Int>,
  seen_order: Int? = none,
) {
  spec before = shown(old db, id, old tx.now)
  claim succeeds
    == (gates.is_at_gate(old db, old tx, id)
      and before is some(was)
      and may_hold(was, seen.value, seen_order, old tx))
  claim if succeeds {
    before is some(was) and shown(db, id, old tx.now) is some(held) and is_held(held, was)
  }

  claim if succeeds { changes_only_closing_times(db, old db, id) }
  claim if succeeds { log.has_new_line(db, old db, old tx, id) }

  // No attendant keeps a lift open past the controller's order.
  claim if succeeds and old tx.role < Role.controller.rank() {
    identical(db.orders, old db.orders)
      and if before?.ordered_close is some(ordered) { seen.value + 10 <= ordered }
  }

  // No hold ends or moves an order that its sender hadn't seen.
  claim if succeeds and before?.ordered_close != seen_order { identical(db.orders, old db.orders) }

  // Nothing that it saves counts on another day.
  claim if succeeds {
    every day: Date {
      day == today.at_resort(old tx.now).date or adds_nothing_on(day, db, old db, id)
    }
  }

  link = access.lift_to_report(db, tx, id)
  now = today.at_resort(tx.now)
  lift = today.status_of(db, id, link, now.date)
  seen.check_unchanged(
    lift.closes(),
    message: "{link.name}'s closing time has changed to {clock.text(lift.closes())}. Check it, and try again.",
  )

  gives_orders = access.gives_orders(tx)
  if gives_orders and lift.ordered_close != seen_order {
    change = match lift.ordered_close {
      some(ordered) => "ordered {link.name} closed by {clock.text(ordered)}"
      none => "cancelled the order to close {link.name}"
    }

    fail calls.invalid("A controller has just {change}. Check it, and try again.")
  }

  minute = holding.next_close(lift, clock.minute_of(now.time), gives_orders)

  // No earlier time is left to count. Only a controller gets this far with an earlier order.
  if lift.reported_close is some(reported) and reported < minute {
    db.reports.put(id, Report { ..db.report(id), early_close: none })
  }

  if lift.ordered_close is some(ordered) and ordered < minute {
    db.orders.put(id, Order { ..db.order(id), early_close: none })
  }

  if minute > lift.latest_close() {
    db.holds.put(id, Hold { minute, day: now.date })
  } else if minute < lift.latest_close() {
    // It's still closing early, and a controller's early closing is always an order.
    early_close = EarlyClose { minute, day: now.date }
    if gives_orders {
      db.orders.put(id, Order { ..db.order(id), early_close })
    } else {
      db.reports.put(id, Report { ..db.report(id), early_close })
    }
  }

  log.record(edit db.log, edit tx, link.name, "Held until {clock.text(minute)}")
}

// ## What the claims mean

// This is what the card, the routes, the board and the warnings all go by.
spec fn shown(db: State, id: Text, now: Moment) -> LinkStatus? {
  today.status_of(db, id, try db.links.row(id), today.at_resort(now).date)
}

spec fn may_hold(lift: LinkStatus, seen: Int, seen_order: Int?, tx: Tx) -> Bool {
  time = today.at_resort(tx.now).time
  seen == lift.closes()
    and lift.stop is none
    and lift.closure is none
    and time.hour * 60 + time.minute < seen
    and seen + 10 <= lift.link.closes.hour * 60 + lift.link.closes.minute + 30
    and seen + 10 <= 23 * 60 + 59
    and if tx.role >= Role.controller.rank() {
      seen_order == lift.ordered_close
    } else {
      seen + 10 <= (lift.ordered_close else (seen + 10))
    }
}

// It closes 10 minutes later. Cancelling an early closing then goes back to where it would have
// before, unless the hold has passed that.
spec fn is_held(lift: LinkStatus, was: LinkStatus) -> Bool {
  lift.closes() == was.closes() + 10
    and lift.latest_close() == max(was.latest_close(), was.closes() + 10)
}

// Nothing has changed but that lift's closing times, and the log.
spec fn changes_only_closing_times(db: State, before: State, id: Str) -> Bool {
  (report, order) = (db.report(id), db.order(id))
  report == Report { ..before.report(id), early_close: report.early_close }
    and order == Order { ..before.order(id), early_close: order.early_close }
    and (every other: Text {
      other == id
        or (db.reports.row(other) == before.reports.row(other)
          and db.orders.row(other) == before.orders.row(other)
          and db.holds.row(other) == before.holds.row(other))
    })
    and identical(db, State {
      ..before,
      reports: db.reports,
      orders: db.orders,
      holds: db.holds,
      log: db.log,
    })
}

spec fn adds_nothing_on(day: Date, db: State, before: State, id: Str) -> Bool {
  (reported, ordered) = (db.report(id).early_close, db.order(id).early_close)
  (db.holds.row(id)?.day != day or db.holds.row(id) == before.holds.row(id))
    and (reported?.day != day or reported == before.report(id).early_close)
    and (ordered?.day != day or ordered == before.order(id).early_close)
}
