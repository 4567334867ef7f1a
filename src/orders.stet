// A controller's orders to close a lift or a run. They're saved apart from attendants' reports,
// which therefore can't undo them.
import calls { Seen }
import time { TimeOfDay }
import server/backend { Staff, Tx }
import ../share/status { Halt, Reason }
import ./early_closing
import ./links
import ./log
import ./state { Order, State }
import ./today

export mutation close(_: Staff, edit db: State, edit tx: Tx, id: Text, reason: Reason) {
  claim succeeds == (old db.links.row(id) is not none)
  claim if succeeds {
    db.order(id).closure?.reason == reason
      and only_sets(db, old db, id, Order { ..old db.order(id), closure: db.order(id).closure })
  }

  claim if succeeds { log.has_new_line(db, old db, old tx, id) }

  link = links.find(db, id)
  order = db.order(id)
  closure = Halt { reason, since: order.closure?.since else tx.now, revision: tx.new_id() }
  db.orders.put(id, Order { ..order, closure })
  log.record(edit db.log, edit tx, link.name, reason.added_to("Closed"))
}

// `seen` is the closure's revision. A lift that's also stopped stays stopped.
export mutation reopen(_: Staff, edit db: State, edit tx: Tx, id: Text, seen: Seen<Text>) {
  spec is_current = if old db.order(id).closure is some(halt) { halt.revision == seen.value }
  claim succeeds == (old db.links.row(id) is not none and is_current)
  claim if succeeds {
    only_sets(db, old db, id, Order { ..old db.order(id), closure: none })
  }

  claim if succeeds and old db.order(id).closure is not none {
    log.has_new_line(db, old db, old tx, id)
  }

  link = links.find(db, id)
  order = db.order(id)
  closure = order.closure else return
  seen.check_unchanged(
    closure.revision,
    message: "{link.name} has been closed again since you looked. Check why before you reopen it.",
  )
  db.orders.put(id, Order { ..order, closure: none })
  log.record(edit db.log, edit tx, link.name, "Reopened")
}

// With no time, this withdraws the order.
export mutation close_early(
  _: Staff,
  edit db: State,
  edit tx: Tx,
  id: Text,
  seen: Seen<Int?>,
  closes: TimeOfDay?,
) {
  spec asked = early_closing.asked_for(closes, old tx.now)
  claim succeeds
    == (old db.links.row(id) is some(saved)
      and early_closing.may_replace(
        old db.order(id).early_close,
        seen.value,
        closes,
        saved,
        today.held_on(today.at_resort(old tx.now).date, old db, id),
        old tx.now,
      ))
  claim if succeeds {
    only_sets(db, old db, id, Order { ..old db.order(id), early_close: asked })
  }

  claim if succeeds { log.has_new_line(db, old db, old tx, id) }

  (link, order) = (links.find(db, id), db.order(id))
  held = today.held_until(db, id, today.at_resort(tx.now).date)
  early_close = early_closing.replace(order.early_close, seen, closes, link, held, tx.now)
  db.orders.put(id, Order { ..order, early_close })
  log.record(
    edit db.log,
    edit tx,
    link.name,
    early_closing.describe(early_close, "Ordered to close"),
  )
}

// ## What the claims mean

// The lift or run has this order now, and nothing else has changed but the log.
spec fn only_sets(db: State, before: State, id: Str, order: Order) -> Bool {
  db.order(id) == order
    and (every other: Text {
      other == id or db.orders.row(other) == before.orders.row(other)
    })
    and identical(db, State { ..before, orders: db.orders, log: db.log })
}
