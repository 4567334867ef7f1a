// Proves that no reply depends on where someone else is staying, or on whether they've said.
// `Private` alone wouldn't do, since any code can count such rows, or compare one with a guess.
//
// Nothing calls this code, so add to it for each new export. Those for accounts and people, and
// loading the sample, are left to the tests in access.tests.
import calls { Edit, Seen }
import time { TimeOfDay }
import server/backend { Now, Staff, Tx, User }
import server/private_rows { Private }
import ../share/journey { Ability }
import ../share/resort { Area, DepartureTime, Link }
import ../share/status { HeldTime, Reason, WaitMinutes }
import ./account
import ./areas { ListedArea }
import ./buses { BusForm, SavedBus }
import ./cancellations
import ./cut_offs
import ./gates
import ./holds
import ./links { SavedLink }
import ./log
import ./opening
import ./orders
import ./postings
import ./state { State, Stay }
import ./stays
import ./today
import ./trips

// Any saved rows, and what one person's stay might have been instead.
pub data Worlds { db: State, owner_id: Text, other_stay: Private<Stay>? }

// Whether the secret was kept.
pub type Kept = ProofOnly<Bool>

// ## Queries

pub type Query =
  | profile
  | profile_if_any
  | own_stay
  | overview
  | statuses
  | buses_today
  | plan(from_id: Text, home_id: Text, ability: Ability, uses_buses: Bool)
  | gates_overview
  | gates
  | opening
  | areas
  | links
  | buses
  | postings
  | log
  | board(ability: Ability, uses_buses: Bool)
  | if_closed(Text)
  | if_closed_early(id: Text, closes: TimeOfDay)
  | if_cancelled(id: Text, departs: DepartureTime)
  | if_held(id: Text, until: HeldTime)

pub fn asking(worlds: Worlds, user: User?, staff: Staff, now: Now, query: Query) -> Kept
    fails nothing {
  claim result

  if user?.id == worlds.owner_id { return proof_only(true) }
  match query {
    :profile => worlds.read_alike(it => account.profile(user else never, it))
    :profile_if_any => worlds.read_alike(it => account.profile_if_any(user, it))
    :own_stay => worlds.read_alike(it => stays.mine(user, it))
    :overview => worlds.read_alike(it => today.overview(it, now))
    :statuses => worlds.read_alike(it => today.statuses(it, now))
    :buses_today => worlds.read_alike(it => today.buses(it, now))
    :plan(from_id, home_id, ability, uses_buses) =>
      worlds.read_alike(it => trips.plan(it, now, from_id, home_id, ability, uses_buses))
    :gates_overview => worlds.read_alike(it => gates.overview(user else never, it, now))
    :gates => worlds.read_alike(it => gates.mine(user else never, it, now))
    :opening => worlds.read_alike(it => opening.get(staff, it))
    :areas => worlds.read_alike(it => areas.list(staff, it))
    :links => worlds.read_alike(it => links.list(staff, it))
    :buses => worlds.read_alike(it => buses.list(staff, it))
    :postings => worlds.read_alike(it => postings.list(staff, it))
    :log => worlds.read_alike(it => log.latest(staff, it))
    :board(ability, uses_buses) =>
      worlds.read_alike(it => cut_offs.board(staff, it, now, ability, uses_buses))
    :if_closed(id) => worlds.read_alike(it => cut_offs.if_closed(staff, it, now, id))
    :if_closed_early(id, closes) =>
      worlds.read_alike(it => cut_offs.if_closed_early(staff, it, now, id, closes))
    :if_cancelled(id, departs) =>
      worlds.read_alike(it => cut_offs.if_cancelled(staff, it, now, id, departs))
    :if_held(id, until) =>
      worlds.read_alike(it => holds.if_held(user else never, it, now, id, until))
  }
}

// ## Mutations
// One proof for all of these takes too long, so each has its own.

pub fn setting_opening(worlds: Worlds, sent: Tx, staff: Staff, change: Edit<TimeOfDay>) -> Kept
    fails nothing {
  claim result

  worlds.write_alike(sent, (db, _) => opening.set(staff, edit db, change))
}

pub fn adding_area(worlds: Worlds, sent: Tx, staff: Staff, area: Area) -> Kept fails nothing {
  claim result

  worlds.write_alike(sent, (db, tx) => areas.add(staff, edit db, edit tx, area))
}

pub fn editing_area(worlds: Worlds, sent: Tx, staff: Staff, id: Text, change: Edit<Area>) -> Kept
    fails nothing {
  claim result

  worlds.write_alike(sent, (db, _) => areas.update(staff, edit db, id, change))
}

pub fn removing_area(worlds: Worlds, sent: Tx, staff: Staff, seen: Seen<ListedArea>) -> Kept
    fails nothing {
  claim result

  worlds.write_alike(sent, (db, _) => areas.remove(staff, edit db, seen))
}

pub fn adding_link(worlds: Worlds, sent: Tx, staff: Staff, link: Link) -> Kept fails nothing {
  claim result

  worlds.write_alike(sent, (db, tx) => links.add(staff, edit db, edit tx, link))
}

pub fn editing_link(worlds: Worlds, sent: Tx, staff: Staff, id: Text, change: Edit<Link>) -> Kept
    fails nothing {
  claim result

  worlds.write_alike(sent, (db, _) => links.update(staff, edit db, id, change))
}

pub fn removing_link(worlds: Worlds, sent: Tx, staff: Staff, seen: Seen<SavedLink>) -> Kept
    fails nothing {
  claim result

  worlds.write_alike(sent, (db, _) => links.remove(staff, edit db, seen))
}

pub fn adding_bus(worlds: Worlds, sent: Tx, staff: Staff, bus: BusForm) -> Kept fails nothing {
  claim result

  worlds.write_alike(sent, (db, tx) => buses.add(staff, edit db, edit tx, bus))
}

pub fn editing_bus(worlds: Worlds, sent: Tx, staff: Staff, id: Text, change: Edit<BusForm>) -> Kept
    fails nothing {
  claim result

  worlds.write_alike(sent, (db, _) => buses.update(staff, edit db, id, change))
}

pub fn removing_bus(worlds: Worlds, sent: Tx, staff: Staff, seen: Seen<SavedBus>) -> Kept
    fails nothing {
  claim result

  worlds.write_alike(sent, (db, _) => buses.remove(staff, edit db, seen))
}

pub fn posting(worlds: Worlds, sent: Tx, staff: Staff, id: Text, who: Text) -> Kept fails nothing {
  claim result

  worlds.write_alike(sent, (db, tx) => postings.add(staff, edit db, edit tx, id, who))
}

pub fn ending_posting(worlds: Worlds, sent: Tx, staff: Staff, id: Text, who: Text) -> Kept
    fails nothing {
  claim result

  worlds.write_alike(sent, (db, _) => postings.remove(staff, edit db, id, who))
}

pub fn stopping(worlds: Worlds, sent: Tx, id: Text, reason: Reason) -> Kept fails nothing {
  claim result

  worlds.write_alike(sent, (db, tx) => gates.report_stopped(edit db, edit tx, id, reason))
}

pub fn restarting(worlds: Worlds, sent: Tx, id: Text, seen: Seen<Text>) -> Kept fails nothing {
  claim result

  worlds.write_alike(sent, (db, tx) => gates.report_running(edit db, edit tx, id, seen))
}

pub fn entering_wait(worlds: Worlds, sent: Tx, id: Text, minutes: WaitMinutes) -> Kept
    fails nothing {
  claim result

  worlds.write_alike(sent, (db, tx) => gates.report_wait(edit db, edit tx, id, minutes))
}

pub fn reporting_early_close(
  worlds: Worlds,
  sent: Tx,
  id: Text,
  seen: Seen<Int?>,
  at: TimeOfDay?,
) -> Kept fails nothing {
  claim result

  worlds.write_alike(sent, (db, tx) => gates.report_early_close(edit db, edit tx, id, seen, at))
}

pub fn holding(worlds: Worlds, sent: Tx, id: Text, seen: Seen<Int>, seen_order: Int?) -> Kept
    fails nothing {
  claim result

  worlds.write_alike(sent, (db, tx) => holds.hold(edit db, edit tx, id, seen, seen_order))
}

pub fn closing(worlds: Worlds, sent: Tx, staff: Staff, id: Text, reason: Reason) -> Kept
    fails nothing {
  claim result

  worlds.write_alike(sent, (db, tx) => orders.close(staff, edit db, edit tx, id, reason))
}

pub fn reopening(worlds: Worlds, sent: Tx, staff: Staff, id: Text, seen: Seen<Text>) -> Kept
    fails nothing {
  claim result

  worlds.write_alike(sent, (db, tx) => orders.reopen(staff, edit db, edit tx, id, seen))
}

pub fn ordering_early_close(
  worlds: Worlds,
  sent: Tx,
  staff: Staff,
  id: Text,
  seen: Seen<Int?>,
  at: TimeOfDay?,
) -> Kept fails nothing {
  claim result

  worlds.write_alike(sent, (db, tx) => orders.close_early(staff, edit db, edit tx, id, seen, at))
}

pub fn cancelling(worlds: Worlds, sent: Tx, staff: Staff, id: Text, at: DepartureTime) -> Kept
    fails nothing {
  claim result

  worlds.write_alike(sent, (db, tx) => cancellations.cancel(staff, edit db, edit tx, id, at))
}

pub fn restoring(
  worlds: Worlds,
  sent: Tx,
  staff: Staff,
  id: Text,
  at: DepartureTime,
  seen: Seen<Text>,
) -> Kept fails nothing {
  claim result

  worlds.write_alike(sent, (db, tx) => cancellations.restore(staff, edit db, edit tx, id, at, seen))
}

pub fn remembering(worlds: Worlds, sent: Tx, id: Text, ability: Ability, uses_buses: Bool) -> Kept
    fails nothing {
  claim result

  worlds.write_alike(sent, (db, tx) => stays.remember(edit db, edit tx, id, ability, uses_buses))
}

pub fn forgetting(worlds: Worlds, sent: Tx) -> Kept fails nothing {
  claim result

  worlds.write_alike(sent, (db, tx) => stays.forget(edit db, edit tx))
}

// ## What the claims mean

fn Worlds.read_alike<T, E>(self, ask: fn(State) -> T fails E) -> Kept {
  other_db = @other_db()
  (first, second) = (outcome(() => ask(@db)), outcome(() => ask(other_db)))
  proof_only(identical(first, second))
}

// What's saved has to be the same too, apart from that one stay, or a later query could tell.
fn Worlds.write_alike<T, E>(self, sent: Tx, change: fn(edit State, edit Tx) -> T fails E) -> Kept {
  if sent.user_id == @owner_id { return proof_only(true) }
  var first_db = copy @db, first_tx = copy sent
  var second_db = @other_db(), second_tx = copy sent

  // allow(lost-edit): this is a dry run, which is only compared.
  first = outcome(() => change(edit first_db, edit first_tx))

  // allow(lost-edit): and so is this.
  second = outcome(() => change(edit second_db, edit second_tx))
  proof_only(
    identical(first, second)
      and identical(first_tx, second_tx)
      and identical(State { ..first_db, stays: second_db.stays }, second_db)
      and every id: Text {
        id == @owner_id or identical(first_db.stays.row(id), second_db.stays.row(id))
      }
  )
}

fn Worlds.other_db(self) -> State {
  var other = copy @db
  match @other_stay {
    some(stay) => other.stays.put(@owner_id, stay)
    none => other.stays.remove(@owner_id)
  }

  other
}

// A refusal can give a secret away too.
type Outcome<T, E> = replied(T) | refused(E)

fn outcome<T, E>(call: fn() -> T fails E) -> Outcome<T, E> {
  :replied(call() catch failure { return :refused(failure) })
}
