// The resort as it is today, which anyone may see.
import time { Date, TimeOfDay }
import tzdata
import zone { LocalTime, Zone }
import server/backend { Now }
import ../share/resort { Bus, DepartureTime, Link }
import ../share/status { BusStatus, Cancelled, HeldTime, LinkStatus }
import ./areas
import ./early_closing
import ./state { EarlyClose, State, Wait }

const swiss_time: Zone = tzdata.load("Europe/Zurich") else panic("the zone is built in")

pub fn at_resort(now: Moment) -> LocalTime { swiss_time.to_local(now) }

// `at` lets a page tell which of two is the later, even across midnight.
pub data ResortTime { at: Moment, of_day: TimeOfDay }

// Pages count on from this, and don't trust the device's clock. One that has a signal is sent it
// every two seconds.
export query resort_time(now: Now) -> ResortTime by anyone {
  ResortTime { at: now, of_day: at_resort(now).time }
}

// Each screen's answer has this, since on a weak signal the time may get through when that doesn't.
// It's the start of the minute, so that the answer doesn't have to be sent every two seconds too.
pub fn as_of(now: Moment) -> ResortTime {
  resort_time(now - Duration.from_ms(now.ms().floor_mod(1m.ms())))
}

pub data Overview { as_of: ResortTime, statuses: List<LinkStatus>, buses: List<BusStatus> }

export query overview(db: State, now: Now) -> Overview by anyone {
  claim succeeds and is_resort_at(result.statuses, db, now) and are_buses_at(result.buses, db, now)

  Overview { as_of: as_of(now), statuses: statuses(db, now), buses: buses(db, now) }
}

export query statuses(db: State, now: Now) -> List<LinkStatus> by anyone {
  claim succeeds and is_resort_at(result, db, now)

  // Nothing is open more than 30 minutes late, or into another day. `State.invariants` proves that
  // the saved data never has a long hold.
  claim succeeds
    and if db.has_no_long_hold() {
      every status in result {
        status.closes() <= status.link.closes.hour * 60 + status.link.closes.minute + 30
          and status.closes() <= 23 * 60 + 59
      }
    }

  all_statuses(db, now)
}

pub fn all_statuses(db: State, now: Moment) -> List<LinkStatus> {
  claim is_resort_at(result, db, now)

  // So nothing that's saved is missing from it.
  claim every id: Text {
    db.links.row(id) is none or any status in result { status.id == id }
  }

  day = at_resort(now).date
  db.links.all().to_list().map(((id, link)) => status_of(db, id, link, day))
}

pub fn status_of(db: State, id: Text, link: Link, day: Date) -> LinkStatus {
  claim is_status_of(result, db, id, link, day)

  (report, order) = (db.report(id), db.order(id))
  wait = if report.wait?.day == day { report.wait } else { none }
  LinkStatus {
    id,
    link,
    from: areas.name_of(db, link.from_id),
    to: areas.name_of(db, link.to_id),
    opens: db.opens(),
    closure: order.closure,
    stop: report.stop,
    wait: wait?.minutes else 0,
    wait_reported: wait?.reported,
    reported_close: early_closing.minute_on(report.early_close, day),
    ordered_close: early_closing.minute_on(order.early_close, day),
    held_close: held_until(db, id, day),
  }
}

// A hold counts only on its day.
pub fn held_until(db: State, id: Str, day: Date) -> HeldTime? {
  hold = try db.holds.get(id)
  if hold.day == day { hold.minute } else { none }
}

// No screen calls this now, since `overview` has the same list. It's still exported because a tab
// that has stayed open since an earlier release calls it, and would be refused as out of date.
export query buses(db: State, now: Now) -> List<BusStatus> by anyone {
  claim succeeds and are_buses_at(result, db, now)

  all_buses(db, now)
}

pub fn all_buses(db: State, now: Moment) -> List<BusStatus> {
  claim are_buses_at(result, db, now)

  db.buses.all().to_list().map(((id, bus)) => bus_status_of(db, id, bus, now))
}

fn bus_status_of(db: State, id: Text, bus: Bus, now: Moment) -> BusStatus {
  claim is_bus_status_of(result, db, id, bus, now)

  day = at_resort(now).date
  cancelled = bus.departures.filter_map(departs => {
    saved = try db.cancellations.get((id, departs))
    if saved.day == day { Cancelled { departs, revision: saved.revision } } else { none }
  })

  BusStatus {
    id,
    bus,
    from: areas.name_of(db, bus.from_id),
    to: areas.name_of(db, bus.to_id),
    cancelled,
  }
}

// ## What the claims mean

// There's one status for each lift and run, and no others.
pub spec fn is_resort_at(statuses: [LinkStatus], db: State, now: Moment) -> Bool {
  saved = db.links.entries()
  statuses.size == saved.size and every i in 0..saved.size {
    is_status_of(statuses[i], db, saved[i].0, saved[i].1, at_resort(now).date)
  }
}

// It says all that's saved, and nothing that isn't. A stop or a closure counts whichever day it
// began on, but a wait, an early closing or a hold only counts on its own day.
spec fn is_status_of(status: LinkStatus, db: State, id: Str, link: Link, day: Date) -> Bool {
  (report, order) = (db.reports.row(id), db.orders.row(id))
  status.id == id
    and status.link == link
    and status.from == db.areas.row(link.from_id)?.name
    and status.to == db.areas.row(link.to_id)?.name
    and status.opens == db.opening.hour * 60 + db.opening.minute
    and status.stop == report?.stop
    and status.closure == order?.closure
    and is_wait_on(day, report?.wait, status)
    and is_closing_on(day, report?.early_close, status.reported_close)
    and is_closing_on(day, order?.early_close, status.ordered_close)
    and status.held_close == held_on(day, db, id)
}

spec fn is_wait_on(day: Date, saved: Wait?, status: LinkStatus) -> Bool {
  if saved is some(queue) and queue.day == day {
    status.wait == queue.minutes and status.wait_reported == queue.reported
  } else {
    status.wait == 0 and status.wait_reported is none
  }
}

spec fn is_closing_on(day: Date, saved: EarlyClose?, shown: Int?) -> Bool {
  if saved is some(early) and early.day == day { shown == early.minute } else { shown is none }
}

pub spec fn held_on(day: Date, db: State, id: Str) -> HeldTime? {
  if db.holds.row(id) is some(hold) and hold.day == day { hold.minute } else { none }
}

// There's one status for each bus, and no others.
pub spec fn are_buses_at(statuses: [BusStatus], db: State, now: Moment) -> Bool {
  saved = db.buses.entries()
  statuses.size == saved.size and every i in 0..saved.size {
    is_bus_status_of(statuses[i], db, saved[i].0, saved[i].1, now)
  }
}

// It has the saved timetable, and just today's cancellations.
spec fn is_bus_status_of(status: BusStatus, db: State, id: Str, bus: Bus, now: Moment) -> Bool {
  status.id == id
    and identical(status.bus, bus)
    and status.from == db.areas.row(bus.from_id)?.name
    and status.to == db.areas.row(bus.to_id)?.name
    and every departs in bus.departures {
      (any it in status.cancelled { it.departs == departs }) == is_cancelled(db, id, departs, now)
    }
}

pub spec fn is_cancelled(db: State, id: Str, departs: DepartureTime, now: Moment) -> Bool {
  db.cancellations.row((id, departs))?.day == at_resort(now).date
}
