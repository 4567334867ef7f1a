// Who reported or ordered what, for the controller to read.
import server/backend { Staff, Tx }
import server/store
import ../share/clock
import ../share/resort { Name }
import ./account
import ./state { LogEntry, State, log_keeps }
import ./today

// Adds a line in the name of whoever is making this change, and drops those that are too old.
pub fn record(edit lines: store.Table<Text, LogEntry>, edit tx: Tx, name: Name, what: Str) {
  spec line = LogEntry { at: old tx.now, user_id: old tx.user_id, link_name: name, what }
  claim any id: Text { (old lines).row(id) is none and lines.row(id) == line }

  line_id = tx.new_id()
  lines.insert(line_id, LogEntry { at: tx.now, user_id: tx.user_id, link_name: name, what })

  for id in lines.all().limit(dropped_at_once).keys() {
    invariant lines.row(line_id) == line

    if lines.get(id) is some(entry) and entry.at + log_keeps <= tx.now { lines.remove(id) }
  }

  prove lines.row(line_id) is not none and (old lines).row(line_id) is none
}

// The log has a new line about this lift or run, in the name of whoever sent the change.
pub spec fn has_new_line(db: State, before: State, tx: Tx, link_id: Str) -> Bool {
  before.links.row(link_id) is some(link) and has_new_line_about(db, before, tx, link.name)
}

pub spec fn has_new_line_about(db: State, before: State, tx: Tx, name: Str) -> Bool {
  any id: Text {
    before.log.row(id) is none
      and db.log.row(id) is some(line)
      and line.link_name == name
      and line.user_id == tx.user_id
  }
}

// Any number over one catches up in time, and a small one keeps each report quick.
const dropped_at_once = 20

// `when` is a date and a time in Switzerland.
pub data Line { key id: Text, when: Text, link_name: Text, what: Text, who: Text }

const lines_shown = 200

export query latest(_: Staff, db: State) -> List<Line> {
  db.log.all().reversed().limit(lines_shown).map(row => {
    entry = row.value()
    local = today.at_resort(entry.at)
    Line {
      id: row.key(),
      when: "{local.date} {clock.text(clock.minute_of(local.time))}",
      link_name: entry.link_name,
      what: entry.what,
      who: account.name_of(db, entry.user_id),
    }
  })
}
