// Who may do what. Exports that take `Staff` are for controllers, and those that say `by anyone`
// are public. The rest ask here, and don't test the user themselves.
import calls
import server/backend { Tx, User }
import server/private_rows
import ../share/resort { Link }
import ./links
import ./roles
import ./state { State, Stay }

pub fn may_report(db: State, user_id: Str, rank: Int, lift_id: Str) -> Bool {
  match roles.with_rank(rank) {
    :controller => true
    :attendant => db.postings.has((lift_id, user_id))
    :visitor => false
  }
}

// Returns the lift, if whoever is making this change may report for it.
pub fn lift_to_report(db: State, tx: Tx, id: Str) -> Link { own_lift(db, tx.user_id, tx.role, id) }

pub fn own_lift(db: State, user_id: Str, rank: Int, id: Str) -> Link {
  lift = links.find(db, id)
  if not may_report(db, user_id, rank, id) {
    fail calls.forbidden("That isn't one of your lifts. The controller can give it to you.")
  }

  if not lift.kind.is_lift() { fail calls.invalid("{lift.name} is a run, and has no gate.") }
  lift
}

// An attendant can cancel a reported closing, so a controller has to order theirs.
pub fn gives_orders(tx: Tx) -> Bool { roles.with_rank(tx.role) is :controller }

pub fn check_may_report_closing(tx: Tx) {
  if gives_orders(tx) {
    fail calls.invalid("A controller's early closing has to be an order. Close it under Lifts.")
  }
}

pub fn own_stay(db: State, user: User) -> Stay? {
  claim if result is not none { db.stays.row(user.id)?.owner == user.id }

  stored = try db.stays.get(user.id)
  copy (try stored.read(private_rows.read_as(user.id)))
}
