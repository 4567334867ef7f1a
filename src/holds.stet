// Holding a lift open for stragglers.
import calls { Seen }
import server/backend { Tx }
import ../share/clock
import ../share/holding
import ./access
import ./log
import ./state { EarlyClose, Hold, Order, Report, State }
import ./today

// `seen` is the closing time that the card showed, so two presses at once only move it once.
export mutation hold(edit db: State, edit tx: Tx, id: Text, seen: Seen<Int>) {
  link = access.lift_to_report(db, tx, id)
  now = today.at_resort(tx.now)
  lift = today.status_of(db, id, link, now.date)
  seen.check_unchanged(
    lift.closes(),
    message: "{link.name}'s closing time has changed to {clock.text(lift.closes())}. Check it, and try again.",
  )

  gives_orders = access.gives_orders(tx)
  minute = holding.next_close(lift, clock.minute_of(now.time), gives_orders)

  // No earlier time is left to count. Only a controller gets this far with an earlier order.
  if lift.reported_close is some(reported) and reported < minute {
    db.reports.put(id, Report { ..db.report(id), early_close: none })
  }

  if lift.ordered_close is some(ordered) and ordered < minute {
    db.orders.put(id, Order { ..db.order(id), early_close: none })
  }

  if minute > lift.latest_close() {
    db.holds.put(id, Hold { minute, day: now.date })
  } else if minute < lift.latest_close() {
    // It's still closing early, and a controller's early closing is always an order.
    early_close = EarlyClose { minute, day: now.date }
    if gives_orders {
      db.orders.put(id, Order { ..db.order(id), early_close })
    } else {
      db.reports.put(id, Report { ..db.report(id), early_close })
    }
  }

  log.record(edit db.log, edit tx, link.name, "Held until {clock.text(minute)}")
}
