// These tests break each rule on purpose. The mutations never do, so nothing else would notice if
// one were weakened.
import ../share/clock { at }

fn area_called(name: Str) -> Area { Area { name, altitude: 2_000, is_village: false } }

fn lift_between(from_id: Str, to_id: Str) -> Link {
  Link { name: "Chair", kind: :chairlift, from_id, to_id, minutes: 5, closes: at("16:00") }
}

fn run_between(from_id: Str, to_id: Str) -> Link {
  Link { ..lift_between(from_id, to_id), name: "Piste", kind: :red_run }
}

fn village_called(name: Str) -> Area { Area { ..area_called(name), is_village: true } }

fn bus_between(from_id: Str, to_id: Str) -> Bus {
  Bus { name: "Postauto", from_id, to_id, minutes: 10, departures: [600, 900] }
}

const halt = Halt { reason: :wind, since: Moment.epoch(), revision: "1" }

const cancellation = Cancellation { day: time.date(Moment.epoch()), revision: "1" }

fn hold_until(written: Str) -> Hold {
  Hold { minute: clock.minute_of(at(written)), day: time.date(Moment.epoch()) }
}

fn entry_by(user_id: Str) -> LogEntry {
  LogEntry { at: Moment.epoch(), user_id, link_name: "Chair", what: "Running" }
}

// Ann attends the chair, which is stopped and closed.
fn sample_state() -> State {
  var sample = State {}
  for id in ["top", "foot", "unused"] { sample.areas.insert(id, area_called(id)) }
  sample.links.insert("chair", lift_between("foot", "top"))
  sample.links.insert("piste", run_between("top", "foot"))
  for id in ["dorf", "bad"] { sample.areas.insert(id, village_called(id)) }
  sample.buses.insert("post", bus_between("dorf", "bad"))
  sample.cancellations.insert(("post", 900), cancellation)
  sample.postings.insert(("chair", "ann"), true)
  sample.reports.insert("chair", Report { stop: halt })
  sample.orders.insert("chair", Order { closure: halt })
  sample.log.insert("1", entry_by("ann"))
  sample
}

// Returns whether the rules let someone make this edit, if they log it.
fn is_allowed(user_id: Str, role: Role, make_edit: fn(edit State)) -> Bool {
  passes_rules(sample_state(), saved_state.fake_tx(user_id, Moment.epoch(), role.rank()), db => {
    make_edit(edit db)
    db.log.insert("last", entry_by(user_id))
  })
}

// The same for a controller who logs nothing, starting from these rows.
fn is_allowed_from(before: State, make_edit: fn(edit State), now: Moment = Moment.epoch()) -> Bool {
  passes_rules(before, saved_state.fake_tx("bo", now, Role.controller.rank()), make_edit)
}

fn passes_rules(before: State, take tx: saved_state.Tx, make_edit: fn(edit State)) -> Bool {
  var after = copy before
  make_edit(edit after)
  saved_state.run_rules(before, after, edit tx)
  tx.broken_rule is none
}

// Returns whether a controller may make this edit, while Ann may not in any other role.
fn needs_controller(make_edit: fn(edit State)) -> Bool {
  Role.all.all(role => is_allowed("ann", role, make_edit) == (role is :controller))
}

test "only a controller can set someone else's name" {
  expect is_allowed("ann", :visitor, db => db.names.put("ann", "Ann"))
  expect needs_controller(db => db.names.put("bo", "Bo"))
}

test "only a controller can change the resort" {
  expect needs_controller(db => db.areas.put(each("top", "new"), area_called("Peak")))
  expect needs_controller(db => db.areas.remove("unused"))
  expect needs_controller(db => db.links.put(each("chair", "new"), lift_between("top", "foot")))
  expect needs_controller(db => db.links.remove("chair"))
  expect needs_controller(db => db.buses.put(each("post", "new"), bus_between("bad", "dorf")))
  expect needs_controller(db => db.buses.remove("post"))
  expect needs_controller(db => { db.opening = at("09:00") })
}

test "every lift and run joins areas that exist" {
  expect not is_allowed("ann", :controller, db => db.areas.remove(each("top", "foot")))
  expect not is_allowed("ann", :controller, db => db.links.put("new", lift_between("top", "moon")))
  expect not is_allowed("ann", :controller, db => db.links.put("new", lift_between("moon", "top")))
}

test "every bus joins two villages" {
  (village, other) = each(("dorf", "top"), ("bad", "moon"))
  expect is_allowed("ann", :controller, db => db.areas.put(village, village_called("Kurort")))
  expect not is_allowed("ann", :controller, db => db.areas.put(village, area_called("Weiler")))
  expect not is_allowed("ann", :controller, db => db.areas.remove(village))
  expect not is_allowed("ann", :controller, db => db.buses.put("new", bus_between(village, other)))
  expect not is_allowed("ann", :controller, db => db.buses.put("post", bus_between(other, village)))
}

fn set_altitude(edit db: State, id: Str, altitude: resort.Altitude) {
  db.areas.put(id, Area { ..area_called(id), altitude })
}

test "no change leaves a run going uphill" {
  expect is_allowed("ann", :controller, db => set_altitude(edit db, "top", 2_001))
  expect not is_allowed("ann", :controller, db => set_altitude(edit db, "top", 1_999))
  expect not is_allowed("ann", :controller, db => set_altitude(edit db, "foot", 2_001))

  // Here it's the run that changes, and not an altitude.
  var before = sample_state()
  set_altitude(edit before, "unused", 2_001)
  expect is_allowed_from(before, db => db.links.put("new", lift_between("top", "unused")))
  expect not is_allowed_from(
    before,
    db => db.links.put(each("new", "piste"), run_between("top", "unused")),
  )
}

test "an uphill run that an earlier release saved can be mended, and holds nothing else up" {
  var before = sample_state()
  set_altitude(edit before, "foot", 4_000)
  expect is_allowed_from(before, db => set_altitude(edit db, "foot", 1_000))
  expect is_allowed_from(before, db => db.links.remove("piste"))
  expect is_allowed_from(before, db => db.areas.put("top", area_called("Peak")))
  expect is_allowed_from(before, db => {
    db.orders.put("piste", Order { closure: halt })
    db.log.put("2", entry_by("bo"))
  })
}

test "only a controller says who attends a lift" {
  expect needs_controller(db => db.postings.put(("other", "ann"), true))
  expect needs_controller(db => db.postings.remove(("chair", "ann")))
}

test "attendants update only their own lifts" {
  expect is_allowed("ann", :attendant, db => db.reports.remove("chair"))
  expect is_allowed("bo", :controller, db => db.reports.remove("chair"))
  expect not is_allowed("ann", :visitor, db => db.reports.remove("chair"))
  expect not is_allowed("bo", :attendant, db => db.reports.put("chair", Report {}))
  expect not is_allowed("ann", :attendant, db => db.reports.put("other", Report {}))

  hold = hold_until("16:10")
  expect is_allowed("ann", :attendant, db => db.holds.put("chair", hold))
  expect is_allowed("bo", :controller, db => db.holds.put("chair", hold))
  expect not is_allowed("ann", :visitor, db => db.holds.put("chair", hold))
  expect not is_allowed("bo", :attendant, db => db.holds.put("chair", hold))
}

test "a hold is at most 30 minutes past the usual time" {
  for (written, fits) in [("16:00", false), ("16:01", true), ("16:30", true), ("16:31", false)] {
    expect is_allowed("bo", :controller, db => db.holds.put("chair", hold_until(written))) == fits
  }

  // Here it's the lift that changes, and not its hold.
  var before = sample_state()
  before.holds.put("chair", hold_until("16:30"))
  lift = lift_between("foot", "top")
  expect is_allowed_from(before, db => db.links.put("chair", Link { ..lift, minutes: 9 }))
  expect not is_allowed_from(before, db => db.links.put("chair", Link {
    ..lift,
    closes: at("15:59"),
  }))

  expect not is_allowed_from(before, db => db.links.remove("chair"))
}

test "only a controller can close or reopen anything" {
  expect needs_controller(db => db.orders.remove("chair"))
  expect needs_controller(db => db.orders.put("chair", Order {}))
  expect needs_controller(db => db.orders.put("other", Order { closure: halt }))
}

test "only a controller can cancel or restore a departure" {
  expect needs_controller(db => db.cancellations.put(("post", 600), cancellation))
  expect needs_controller(db => db.cancellations.remove(("post", 900)))
}

test "a controller's early closing isn't saved where an attendant could undo it" {
  early_close = EarlyClose { minute: 900, day: time.date(Moment.epoch()) }
  expect is_allowed("ann", :attendant, db => db.reports.put("chair", Report { early_close }))
  expect not is_allowed("bo", :controller, db => db.reports.put("chair", Report { early_close }))

  // A controller can still cancel an attendant's, or report something else beside it.
  var before = sample_state()
  before.reports.put("chair", Report { early_close })
  expect is_allowed_from(before, db => {
    db.reports.put("chair", each(Report {}, Report { early_close, stop: halt }))
    db.log.put("2", entry_by("bo"))
  })
}

test "only a visitor can change where they're staying" {
  stay = Stay { village_id: "foot", ability: :blue }
  expect is_allowed("ann", :visitor, db => db.stays.put("ann", Private("ann", stay)))
  expect not is_allowed("ann", :visitor, db => db.stays.put("ann", Private("bo", stay)))

  var before = sample_state()
  before.stays.put("ann", Private("ann", stay))
  expect not is_allowed_from(before, db => db.stays.remove("ann"))
  expect not is_allowed(
    "bo",
    :controller,
    db => db.stays.put("ann", Private(each("ann", "bo"), stay)),
  )
}

test "the log says who did each thing, and keeps it unedited for a week" {
  expect is_allowed("bo", :controller, db => db.log.put("2", entry_by("bo")))
  expect not is_allowed("bo", :controller, db => db.log.put("2", entry_by("ann")))
  expect not is_allowed("bo", :controller, db => db.log.put("1", entry_by("bo")))
  expect not is_allowed("bo", :controller, db => db.log.remove("1"))

  (before, week_later) = (sample_state(), Moment.epoch() + 168h)
  expect not is_allowed_from(before, db => db.log.remove("1"), now: week_later - 1ms)
  expect is_allowed_from(before, db => db.log.remove("1"), now: week_later)
  expect not is_allowed_from(before, db => db.log.put("2", entry_by("bo")), now: week_later)
}

test "every report and order is logged" {
  before = sample_state()
  expect not is_allowed_from(before, db => db.reports.put("chair", Report {}))
  expect not is_allowed_from(before, db => db.orders.remove("chair"))
  expect is_allowed_from(before, db => {
    db.links.remove("chair")
    db.reports.remove("chair")
    db.orders.remove("chair")
  })
}

test "every hold is logged" {
  var before = sample_state()
  expect not is_allowed_from(before, db => db.holds.put("chair", hold_until("16:10")))
  before.holds.put("chair", hold_until("16:10"))
  expect not is_allowed_from(before, db => db.holds.put("chair", hold_until("16:20")))
  expect is_allowed_from(before, db => db.holds.remove("chair"))
}

test "every cancellation and restoring is logged" {
  before = sample_state()
  expect not is_allowed_from(before, db => db.cancellations.put(("post", 600), cancellation))
  expect not is_allowed_from(before, db => db.cancellations.remove(("post", 900)))
  expect is_allowed_from(before, db => {
    db.buses.put("post", Bus { ..bus_between("dorf", "bad"), departures: [600] })
    db.cancellations.remove(("post", 900))
  })
}
