// What attendants report from their gates. Each mutation changes just one part of a lift's report,
// so entering a wait can't restart a lift that a colleague has stopped.
import calls { Seen }
import time { TimeOfDay }
import server/backend { Now, Tx, User }
import ../share/clock
import ../share/status { Halt, LinkStatus, Reason, WaitMinutes }
import ./access
import ./early_closing
import ./log
import ./roles { Role }
import ./state { EarlyClose, Report, State, Wait }
import ./today { ResortTime }

pub data Overview { as_of: ResortTime, lifts: List<LinkStatus> }

export query overview(user: User, db: State, now: Now) -> Overview {
  Overview { as_of: today.as_of(now), lifts: mine(user, db, now) }
}

// No screen calls this now, since `overview` has the same list. It's still exported because a tab
// that has stayed open since an earlier release calls it, and would be refused as out of date.
export query mine(user: User, db: State, now: Now) -> List<LinkStatus> {
  today.all_statuses(db, now)
    .filter(it => it.link.kind.is_lift() and access.may_report(db, user.id, user.role, it.id))
    .sorted_by(it => it.link.name[..])
}

// This takes no `Seen`, since it's safe to believe a stop however old the screen is.
export mutation report_stopped(edit db: State, edit tx: Tx, id: Text, reason: Reason) {
  claim succeeds == is_at_gate(old db, old tx, id)
  claim if succeeds {
    db.report(id).stop?.reason == reason
      and only_sets(db, old db, id, Report { ..old db.report(id), stop: db.report(id).stop })
  }

  claim if succeeds { log.has_new_line(db, old db, old tx, id) }

  lift = access.lift_to_report(db, tx, id)
  report = db.report(id)
  stop = Halt { reason, since: report.stop?.since else tx.now, revision: tx.new_id() }
  db.reports.put(id, Report { ..report, stop })
  log.record(edit db.log, edit tx, lift.name, reason.added_to("Stopped"))
}

// `seen` is the revision of the stop that has ended, so this can't clear a newer one.
export mutation report_running(edit db: State, edit tx: Tx, id: Text, seen: Seen<Text>) {
  spec is_current = if old db.report(id).stop is some(halt) { halt.revision == seen.value }
  claim succeeds
    == (is_at_gate(old db, old tx, id) and old db.order(id).closure is none and is_current)
  claim if succeeds {
    only_sets(db, old db, id, Report { ..old db.report(id), stop: none })
  }

  claim if succeeds and old db.report(id).stop is not none {
    log.has_new_line(db, old db, old tx, id)
  }

  lift = access.lift_to_report(db, tx, id)
  if db.order(id).closure is not none {
    fail calls.forbidden("The controller has closed {lift.name}, and has to reopen it first.")
  }

  report = db.report(id)
  stop = report.stop else return
  seen.check_unchanged(
    stop.revision,
    message: "{lift.name} has been reported stopped again. Check that it's running, and press again.",
  )
  db.reports.put(id, Report { ..report, stop: none })
  log.record(edit db.log, edit tx, lift.name, "Running")
}

export mutation report_wait(edit db: State, edit tx: Tx, id: Text, minutes: WaitMinutes) {
  spec queue = Wait { minutes, day: today.at_resort(old tx.now).date, reported: old tx.now }
  claim succeeds == is_at_gate(old db, old tx, id)
  claim if succeeds {
    only_sets(db, old db, id, Report { ..old db.report(id), wait: queue })
  }

  claim if succeeds { log.has_new_line(db, old db, old tx, id) }

  lift = access.lift_to_report(db, tx, id)
  wait = Wait { minutes, day: today.at_resort(tx.now).date, reported: tx.now }
  db.reports.put(id, Report { ..db.report(id), wait })
  log.record(edit db.log, edit tx, lift.name, "Wait of {minutes} min")
}

// With no time, the lift goes back to its usual or held time, which is all that a controller can
// do here.
export mutation report_early_close(
  edit db: State,
  edit tx: Tx,
  id: Text,
  seen: Seen<Int?>,
  closes: TimeOfDay?,
) {
  spec asked = early_closing.asked_for(closes, old tx.now)
  claim succeeds
    == (is_at_gate(old db, old tx, id)
      and (closes is none or old tx.role < Role.controller.rank())
      and old db.links.row(id) is some(link)
      and early_closing.may_replace(
        old db.report(id).early_close,
        seen.value,
        closes,
        link,
        today.held_on(today.at_resort(old tx.now).date, old db, id),
        old tx.now,
      )
      and not puts_off(asked, old db.order(id).early_close))
  claim if succeeds {
    only_sets(db, old db, id, Report { ..old db.report(id), early_close: asked })
  }

  claim if succeeds { log.has_new_line(db, old db, old tx, id) }

  lift = access.lift_to_report(db, tx, id)
  if closes is not none { access.check_may_report_closing(tx) }
  report = db.report(id)
  held = today.held_until(db, id, today.at_resort(tx.now).date)
  early_close = early_closing.replace(report.early_close, seen, closes, lift, held, tx.now)
  if early_close is some(wanted)
      and early_closing.minute_on(db.order(id).early_close, wanted.day) is some(ordered)
      and wanted.minute > ordered {
    reason = "The controller is closing it at {clock.text(ordered)}, so choose an earlier time."
    fail calls.invalid(reason, field: "closes")
  }

  db.reports.put(id, Report { ..report, early_close })
  log.record(edit db.log, edit tx, lift.name, early_closing.describe(early_close, "Closing early"))
}

// ## What the claims mean

// It's a lift, and the report comes from one of its attendants or from a controller.
pub spec fn is_at_gate(db: State, tx: Tx, id: Str) -> Bool {
  db.links.row(id)?.kind.difficulty == 0
    and (tx.role >= Role.controller.rank()
      or (tx.role >= Role.attendant.rank() and db.postings.row((id, tx.user_id)) is not none))
}

// The lift has this report now, and nothing else has changed but the log.
spec fn only_sets(db: State, before: State, id: Str, report: Report) -> Bool {
  db.report(id) == report
    and (every other: Text {
      other == id or db.reports.row(other) == before.reports.row(other)
    })
    and identical(db, State { ..before, reports: db.reports, log: db.log })
}

spec fn puts_off(asked: EarlyClose?, order: EarlyClose?) -> Bool {
  asked is some(later)
    and order is some(ordered)
    and later.day == ordered.day
    and later.minute > ordered.minute
}
