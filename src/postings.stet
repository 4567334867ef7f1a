// Who attends which lift. A lift can have several attendants, and an attendant several lifts.
import calls
import server/backend { Staff, Tx }
import server/store
import ./links
import ./roles
import ./state { State }

pub data StaffedLift { key id: Text, name: Text, attendant_ids: List<Text> }

export query list(_: Staff, db: State) -> List<StaffedLift> {
  var lifts = List<StaffedLift>()
  for row in db.links.all() {
    (id, link) = (row.key(), row.value())
    if not link.kind.is_lift() { continue }
    attendant_ids = db.postings.all().under(id).keys().map(posting => copy posting.1)
    lifts.push(StaffedLift { id, name: link.name, attendant_ids })
  }

  lifts.sorted_by(lift => lift.name[..])
}

export mutation add(_: Staff, edit db: State, edit tx: Tx, lift_id: Text, user_id: Text) {
  if not links.find(db, lift_id).kind.is_lift() {
    fail calls.invalid("Only lifts have attendants.")
  }

  member = tx.members.get(user_id) else fail calls.not_found("That person has been removed.")
  if roles.with_rank(member.role) is not :attendant {
    fail calls.invalid("Only an attendant can be given a lift.")
  }

  db.postings.put((lift_id, user_id), true)
}

export mutation remove(_: Staff, edit db: State, lift_id: Text, user_id: Text) {
  db.postings.remove((lift_id, user_id))
}

pub fn remove_all_at(edit postings: store.Table<(Text, Text), Bool>, lift_id: Str) {
  for posting in postings.all().under(lift_id).keys() { postings.remove(posting) }
}

pub fn remove_all_of(edit db: State, user_id: Str) {
  for posting in db.postings.all().keys() {
    if posting.1 == user_id { db.postings.remove(posting) }
  }
}
