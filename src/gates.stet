// What attendants report from their gates. Each mutation changes just one part of a lift's report,
// so entering a wait can't restart a lift that a colleague has stopped.
import calls { Seen }
import time { TimeOfDay }
import server/backend { Now, Tx, User }
import ../share/clock
import ../share/status { Halt, LinkStatus, Reason, WaitMinutes }
import ./access
import ./early_closing
import ./log
import ./state { Report, State, Wait }
import ./today

export query mine(user: User, db: State, now: Now) -> List<LinkStatus> {
  today.all_statuses(db, now)
    .filter(it => it.link.kind.is_lift() and access.may_report(db, user.id, user.role, it.id))
    .sorted_by(it => it.link.name[..])
}

// This takes no `Seen`, since it's safe to believe a stop however old the screen is.
export mutation report_stopped(edit db: State, edit tx: Tx, id: Text, reason: Reason) {
  lift = access.lift_to_report(db, tx, id)
  report = db.report(id)
  stop = Halt { reason, since: report.stop?.since else tx.now, revision: tx.new_id() }
  db.reports.put(id, Report { ..report, stop })
  log.record(edit db, edit tx, lift, reason.added_to("Stopped"))
}

// `seen` is the revision of the stop that has ended, so this can't clear a newer one.
export mutation report_running(edit db: State, edit tx: Tx, id: Text, seen: Seen<Text>) {
  lift = access.lift_to_report(db, tx, id)
  if db.order(id).closure is not none {
    fail calls.forbidden("The controller has closed {lift.name}, and has to reopen it first.")
  }

  report = db.report(id)
  stop = report.stop else return
  seen.check_unchanged(
    stop.revision,
    message: "{lift.name} has been reported stopped again. Check that it's running, and press again.",
  )
  db.reports.put(id, Report { ..report, stop: none })
  log.record(edit db, edit tx, lift, "Running")
}

export mutation report_wait(edit db: State, edit tx: Tx, id: Text, minutes: WaitMinutes) {
  lift = access.lift_to_report(db, tx, id)
  wait = Wait { minutes, day: today.at_resort(tx.now).date, reported: tx.now }
  db.reports.put(id, Report { ..db.report(id), wait })
  log.record(edit db, edit tx, lift, "Wait of {minutes} min")
}

// With no time, the lift goes back to its usual hours.
export mutation report_early_close(
  edit db: State,
  edit tx: Tx,
  id: Text,
  seen: Seen<Int?>,
  closes: TimeOfDay?,
) {
  lift = access.lift_to_report(db, tx, id)
  report = db.report(id)
  early_close = early_closing.replace(report.early_close, seen, closes, lift, tx.now)
  if early_close is some(wanted)
      and early_closing.minute_on(db.order(id).early_close, wanted.day) is some(ordered)
      and wanted.minute > ordered {
    reason = "The controller is closing it at {clock.text(ordered)}, so choose an earlier time."
    fail calls.invalid(reason, field: "closes")
  }

  db.reports.put(id, Report { ..report, early_close })
  log.record(edit db, edit tx, lift, early_closing.describe(early_close, "Closing early"))
}
