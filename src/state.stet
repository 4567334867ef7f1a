// What the server saves, and the rules that every change has to follow.
import time { Date, TimeOfDay }
import server/members
import server/private_rows { Private }
import server/saved_state { Tx }
import server/store
import ../share/clock
import ../share/holding
import ../share/journey { Ability }
import ../share/resort { Area, Bus, Link }
import ../share/status { Halt, HeldTime, WaitMinutes }
import ./roles { Role }

pub type UserName = Text
  where not it.is_blank() and it.char_count() <= 100, "Enter a name of up to 100 characters."

pub data LinkIndexes { area: store.Index<Text> }

pub LinkIndexes is store.Indexes<Text, Link> {
  fn add_keys(edit self, _id: Text, link: Link) {
    @area.add(link.from_id)
    @area.add(link.to_id)
  }
}

pub data BusIndexes { village: store.Index<Text> }

pub BusIndexes is store.Indexes<Text, Bus> {
  fn add_keys(edit self, _id: Text, bus: Bus) {
    @village.add(bus.from_id)
    @village.add(bus.to_id)
  }
}

// These three count only on their day, which is the date in Switzerland.
pub data Wait { minutes: WaitMinutes, day: Date, reported: Moment }
pub data EarlyClose { minute: Int, day: Date }
pub data Hold { minute: HeldTime, day: Date }  // past the usual closing time

// What a lift's attendants have said of it.
pub data Report { stop: Halt? = none, wait: Wait? = none, early_close: EarlyClose? = none }

// What a controller has ordered for a lift or a run.
pub data Order { closure: Halt? = none, early_close: EarlyClose? = none }

// It counts only on its day. Each new cancellation of a departure has a new `revision`.
pub data Cancellation { day: Date, revision: Text }

pub data Stay { village_id: Text, ability: Ability, uses_buses: Bool = false }

pub data LogEntry { at: Moment, user_id: Text, link_name: Text, what: Text }

pub const log_keeps = 7 * 24h

const default_opening: TimeOfDay = TimeOfDay.of(8, 30, 0) else panic("that's a time")

pub type State {
  pub opening: TimeOfDay = default_opening,  // of every lift and run, every day

  pub names: store.Table<Text, UserName> = store.Table(),                           // by user id
  pub areas: store.Table<Text, Area> = store.Table(),                               // by id
  pub links: store.Table<Text, Link, store.InMemory, LinkIndexes> = store.Table(),  // by id
  pub buses: store.Table<Text, Bus, store.InMemory, BusIndexes> = store.Table(),    // by id

  // Who attends which lift, by the lift's id and theirs. Only the key matters.
  pub postings: store.Table<(Text, Text), Bool> = store.Table(),
  pub reports: store.Table<Text, Report> = store.Table(),       // by the lift's id
  pub orders: store.Table<Text, Order> = store.Table(),         // by the lift's or the run's id
  pub holds: store.Table<Text, Hold> = store.Table(),           // by the lift's id
  pub stays: store.Table<Text, Private<Stay>> = store.Table(),  // by user id
  pub log: store.Table<Text, LogEntry> = store.Table(),         // by id, so the oldest is first

  // By the bus's id and the departure's time.
  pub cancellations: store.Table<(Text, Int), Cancellation> = store.Table(),
}

pub State is store.Tables

// The first minute at which anyone can set off.
pub fn State.opens(self) -> Size { clock.minute_of(@opening) }

pub fn State.is_village(self, id: Str) -> Bool { @areas.get(id)?.is_village == true }

pub fn State.report(self, lift_id: Str) -> Report { @reports.get(lift_id) else Report {} }
pub fn State.order(self, link_id: Str) -> Order { @orders.get(link_id) else Order {} }

// It has no hold, or one that's past its usual time by no more than the limit.
fn State.hold_fits(self, lift_id: Str) -> Bool {
  hold = @holds.get(lift_id) else return true
  lift = @links.get(lift_id) else return false
  0 < hold.minute - clock.minute_of(lift.closes) <= holding.most_minutes_late
}

// A run that does would send people home by a way that isn't there. A lift may go either way.
pub fn State.goes_uphill(self, link: Link) -> Bool {
  from = @areas.get(link.from_id) else return false
  to = @areas.get(link.to_id) else return false
  not link.kind.is_lift() and to.altitude > from.altitude
}

// The first run that starts or ends at this area, and goes uphill.
pub fn State.uphill_run_at(self, area_id: Str) -> Link? {
  claim (result is none) == every id: Text {
    if @links.row(id) is some(link) and (link.from_id == area_id or link.to_id == area_id) {
      not @goes_uphill(link)
    }
  }

  for link in @links.all().values() {
    if (link.from_id == area_id or link.to_id == area_id) and @goes_uphill(link) { return link }
  }

  none
}

spec fn State.has_no_uphill_run(self) -> Bool {
  every id: Text {
    if @links.row(id) is some(link)
        and not link.kind.is_lift()
        and @areas.row(link.from_id) is some(from)
        and @areas.row(link.to_id) is some(to) {
      to.altitude <= from.altitude
    }
  }
}

pub proof fn new_resort_has_no_uphill_run() { claim State {}.has_no_uphill_run() }

pub spec fn State.has_no_long_hold(self) -> Bool {
  every id: Text {
    if @holds.row(id) is some(hold) {
      @links.row(id) is some(lift)
        and 0 < hold.minute - (lift.closes.hour * 60 + lift.closes.minute) <= 30
    }
  }
}

pub proof fn new_resort_has_no_long_hold() { claim State {}.has_no_long_hold() }

pub const database = saved_state.Database<State>.new()

// Users sign in with an email address that they've shown is theirs. Their session is in a cookie.
pub const store_options: saved_state.Options = saved_state.Options {
  members: members.Options {
    token_transport: :cookie,
    names: :confirmed_emails,
    top_role: Role.controller.rank(),  // so that a controller who leaves can be removed by another
  },
}

pub State is saved_state.Stored {
  keeps_members = true
  keeps_jobs = true
  staff_role = Role.controller.rank()

  // This runs after every change, and nothing is saved if a rule is broken. Each `proved require`
  // has `stet prove` show that no mutation can break its rule, which only works in this function.
  fn rules(before: State, after: State, edit tx: Tx) {
    is_controller = tx.role >= Role.controller.rank()

    only_own_name = sets_only_own_name(before, after, tx)
    tx.guard_rule("only a controller can set someone else's name", only_own_name or is_controller)

    same_resort = has_same_resort(before, after)
    kept_resort =
      tx.keeps_rule("only a controller can change the resort", same_resort or is_controller)
    proved require kept_resort

    kept_downhill =
      tx.keeps_rule("no change leaves a run going uphill", adds_no_uphill_run(before, after))
    proved require kept_downhill

    // The changes in state.tests skip the proofs, since they break the rules on purpose.
    // `keeps_rule` allows for that by itself. No mutation skips them, so these cover every one.
    if not tx.skips_proof {
      proved require if before.has_no_uphill_run() { after.has_no_uphill_run() }

      // So no mutation runs into the guard on holds that's in `invariants`.
      proved require if before.has_no_long_hold() { after.has_no_long_hold() }
    }

    same_postings = after.postings.all_changes(before.postings, (_, _, _) => false)
    kept_postings =
      tx.keeps_rule("only a controller says who attends a lift", same_postings or is_controller)
    proved require kept_postings

    only_own_lifts = updates_only_own_lifts(before, after, tx)
    kept_own_lifts =
      tx.keeps_rule("attendants update only their own lifts", only_own_lifts or is_controller)
    proved require kept_own_lifts

    same_orders = after.orders.all_changes(before.orders, (_, _, _) => false)
    kept_orders =
      tx.keeps_rule("only a controller can close or reopen anything", same_orders or is_controller)
    proved require kept_orders

    kept_cancellations = tx.keeps_rule(
      "only a controller can cancel or restore a departure",
      after.cancellations.all_changes(before.cancellations, (_, _, _) => false) or is_controller,
    )
    proved require kept_cancellations

    kept_closings = tx.keeps_rule(
      "a controller's early closing isn't saved where an attendant could undo it",
      reports_no_closing(before, after) or not is_controller,
    )
    proved require kept_closings

    only_own_stay = sets_only_own_stay(before, after, tx)
    kept_stays = tx.keeps_rule("only a visitor can change where they're staying", only_own_stay)
    proved require kept_stays

    is_honest = keeps_log_honest(before, after, tx)
    kept_log =
      tx.keeps_rule("the log says who did each thing, and keeps it unedited for a week", is_honest)
    proved require kept_log

    guard_logging(before, after, edit tx)
  }

  // This also runs after every change, and a release tests it on the rows that it starts with.
  fn invariants(before: State, after: State, edit checks: saved_state.Checks) {
    State { areas, links, buses, holds, .. } = after

    ends_exist = links.all_new_values(before.links, link => link.from_id, id => areas.has(id))
      and links.all_new_values(before.links, link => link.to_id, id => areas.has(id))
      and areas.all_changes(before.areas, (id, _, _) => {
        areas.has(id) or links.count_by(it => it.area, id) == 0
      })

    kept_ends = checks.keeps_rule("every lift and run joins areas that exist", ends_exist)
    proved require kept_ends

    ends_are_villages = buses.all_new_values(
      before.buses,
      bus => bus.from_id,
      id => after.is_village(id),
    )
      and buses.all_new_values(before.buses, bus => bus.to_id, id => after.is_village(id))
      and areas.all_changes(before.areas, (id, _, _) => {
        after.is_village(id) or buses.count_by(it => it.village, id) == 0
      })

    kept_villages = checks.keeps_rule("every bus joins two villages", ends_are_villages)
    proved require kept_villages

    holds_fit = holds.all_changes(before.holds, (id, _, _) => after.hold_fits(id))
      and links.all_changes(before.links, (id, old_link, new_link) => {
        old_link?.closes == new_link?.closes or after.hold_fits(id)
      })

    checks.guard_rule("a hold is at most 30 minutes past the usual time", holds_fit)
    proved require if before.has_no_long_hold() and checks.have_passed() {
      after.has_no_long_hold()
    }
  }
}

// ## What the rules test

fn sets_only_own_name(before: State, after: State, tx: Tx) -> Bool {
  after.names.all_changes(before.names, (user_id, _, _) => user_id == tx.user_id)
}

fn has_same_resort(before: State, after: State) -> Bool {
  // A new table won't compile until it's listed here. If it isn't part of the resort, it needs a
  // rule of its own.
  State {
    opening,
    areas,
    links,
    buses,
    names: _,
    postings: _,
    reports: _,
    orders: _,
    holds: _,
    stays: _,
    log: _,
    cancellations: _,
  } = after

  opening == before.opening
    and areas.all_changes(before.areas, (_, _, _) => false)
    and links.all_changes(before.links, (_, _, _) => false)
    and buses.all_changes(before.buses, (_, _, _) => false)
}

// This isn't an invariant, since an earlier release could save such a run. The server still has to
// start then, so that a controller can mend it.
fn adds_no_uphill_run(before: State, after: State) -> Bool {
  after.links.all_new_values(before.links, link => copy link, link => not after.goes_uphill(link))
    and after.areas.all_changes(before.areas, (id, old_area, new_area) => {
      old_area?.altitude == new_area?.altitude or after.uphill_run_at(id) is none
    })
}

fn updates_only_own_lifts(before: State, after: State, tx: Tx) -> Bool {
  after.reports.all_changes(before.reports, (lift_id, _, _) => attends(before, tx, lift_id))
    and after.holds.all_changes(before.holds, (lift_id, _, _) => attends(before, tx, lift_id))
}

// This is the check on `access.may_report`, so it doesn't call that.
fn attends(db: State, tx: Tx, lift_id: Str) -> Bool {
  tx.role >= Role.attendant.rank() and db.postings.has((lift_id, tx.user_id))
}

// An attendant can cancel a closing that's in a report, whoever put it there.
fn reports_no_closing(before: State, after: State) -> Bool {
  after.reports.all_new_values(before.reports, report => report.early_close, early => early is none)
}

fn sets_only_own_stay(before: State, after: State, tx: Tx) -> Bool {
  after.stays.all_changes(before.stays, (user_id, _, _) => user_id == tx.user_id)
    and after.stays.all_new_values(before.stays, stay => stay.owner, owner => owner == tx.user_id)
}

fn keeps_log_honest(before: State, after: State, tx: Tx) -> Bool {
  after.log.all_changes(before.log, (_, old_entry, new_entry) => match (old_entry, new_entry) {
    (none, some(added)) => added.user_id == tx.user_id and added.at == tx.now
    (some(dropped), none) => dropped.at + log_keeps <= tx.now
    else => false
  })
}

// These are only guarded. Each mutation's own claims prove that it adds its line.
fn guard_logging(before: State, after: State, edit tx: Tx) {
  State { links, buses, reports, orders, holds, log, cancellations, .. } = after

  // Reports and orders also go when their lift or run is removed, which isn't logged.
  needs_no_line = reports.all_changes(before.reports, (id, _, _) => not links.has(id))
    and orders.all_changes(before.orders, (id, _, _) => not links.has(id))
  has_new_line = not log.all_changes(before.log, (_, old_entry, _) => old_entry is not none)
  tx.guard_rule("every report and order is logged", needs_no_line or has_new_line)

  // A hold is only removed when its lift is, or that lift's usual time is edited.
  only_ended = holds.all_changes(before.holds, (_, _, new_hold) => new_hold is none)
  tx.guard_rule("every hold is logged", only_ended or has_new_line)

  // A cancellation also goes when its departure is taken out of the timetable.
  only_dropped = cancellations.all_changes(before.cancellations, ((id, departs), _, _) => {
    not (buses.get(id) is some(bus) and bus.departures.any(it => it == departs))
  })

  tx.guard_rule("every cancellation and restoring is logged", only_dropped or has_new_line)
}
