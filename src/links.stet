// The lifts and runs, which a controller lists.
import calls { Edit, Seen }
import unicode
import server/backend { Staff, Tx }
import ../share/resort { Link }
import ./areas
import ./postings
import ./state { State }

pub data SavedLink { key id: Text, link: Link }
pub data ListedLink { saved: SavedLink, from: Text, to: Text }

pub fn find(db: State, id: Str) -> Link {
  db.links.get(id) else fail calls.not_found("That lift or run has been removed.")
}

export query list(_: Staff, db: State) -> List<ListedLink> {
  db.links.all().map(row => {
    link = row.value()
    (from, to) = (areas.name_of(db, link.from_id), areas.name_of(db, link.to_id))
    ListedLink { saved: SavedLink { id: row.key(), link }, from, to }
  })
}

// allow(mass-assignment): a controller sets all of a link.
export mutation add(_: Staff, edit db: State, edit tx: Tx, link: Link) -> Text {
  id = tx.new_id()
  _ = save(edit db, id, link)
  id
}

// allow(mass-assignment): a controller sets all of a link.
export mutation update(_: Staff, edit db: State, id: Text, change: Edit<Link>) -> Link {
  // Its hold ends if its usual time is edited, and otherwise stays.
  claim if succeeds {
    db.holds.row(id)
      == if result.closes == old db.links.row(id)?.closes { old db.holds.row(id) } else { none }
  }

  saved = find(db, id)
  link = change.over(saved)

  // Otherwise a stopped lift could come back as a run, with its stop forgotten.
  if link.kind.is_lift() != saved.kind.is_lift() {
    fail calls.invalid("A lift can't become a run, or a run a lift.", field: "kind")
  }

  save(edit db, id, link)
}

// allow(mass-assignment): what was seen is only compared.
export mutation remove(_: Staff, edit db: State, seen: Seen<SavedLink>) {
  id = seen.value.id
  link = db.links.get(id) else return
  seen.check_unchanged(SavedLink { id, link })
  db.links.remove(id)
  db.reports.remove(id)
  db.orders.remove(id)
  db.holds.remove(id)
  postings.remove_all_at(edit db.postings, id)
}

pub fn save(edit db: State, id: Str, link: Link) -> Link {
  from = db.areas.get(link.from_id) else fail calls.invalid("Choose an area.", field: "from_id")
  to = db.areas.get(link.to_id) else fail calls.invalid("Choose an area.", field: "to_id")
  if db.goes_uphill(link) {
    fail calls.invalid("A run can't go uphill, and {to.name} is above {from.name}.", field: "to_id")
  }

  check_name_is_free(db, id, link.name)

  // A hold was measured from the usual time, so it ends with that.
  if db.links.get(id)?.closes != link.closes { db.holds.remove(id) }
  db.links.put(id, link)
  link
}

// Lifts, runs and buses are all named in a timetable and in the log.
pub fn check_name_is_free(db: State, id: Str, name: Str) {
  name_key = unicode.name_key(name)
  for row in db.links.all() {
    other = row.value()
    if row.key() != id and unicode.name_key(other.name) == name_key {
      fail calls.invalid("There's already a lift or run called {other.name}.", field: "name")
    }
  }

  for row in db.buses.all() {
    other = row.value()
    if row.key() != id and unicode.name_key(other.name) == name_key {
      fail calls.invalid("There's already a bus called {other.name}.", field: "name")
    }
  }
}
