// Where a visitor is staying, which their account remembers for them alone.
import calls
import server/backend { Tx, User }
import server/private_rows { Private }
import ../share/journey { Ability }
import ./access
import ./state { State }

pub data Stay { village_id: Text, ability: Ability, uses_buses: Bool }

// A stay is none if its village has since been removed.
export query mine(user: User?, db: State) -> Stay? by anyone {
  saved = try access.own_stay(db, try user)
  if not db.is_village(saved.village_id) { return none }
  Stay { village_id: saved.village_id, ability: saved.ability, uses_buses: saved.uses_buses }
}

export mutation remember(
  edit db: State,
  edit tx: Tx,
  village_id: Text,
  ability: Ability,
  uses_buses: Bool = false,
) {
  if not db.is_village(village_id) {
    fail calls.invalid("That isn't one of the resort's villages.")
  }

  db.stays.put(tx.user_id, Private(tx.user_id, state.Stay { village_id, ability, uses_buses }))
}

export mutation forget(edit db: State, edit tx: Tx) { db.stays.remove(tx.user_id) }
