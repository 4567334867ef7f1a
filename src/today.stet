// The resort as it is today, which anyone may see.
import time { Date, TimeOfDay }
import tzdata
import zone { LocalTime, Zone }
import server/backend { Now }
import ../share/resort { Link }
import ../share/status { LinkStatus }
import ./areas
import ./early_closing
import ./state { State }

const swiss_time: Zone = tzdata.load("Europe/Zurich") else panic("the zone is built in")

pub fn at_resort(now: Moment) -> LocalTime { swiss_time.to_local(now) }

// Pages count on from this, and don't trust the device's clock. It takes `_db` so that a page
// asks again after a save, and not every two seconds.
export query time_of_day(_db: State, now: Now) -> TimeOfDay by anyone { at_resort(now).time }

export query statuses(db: State, now: Now) -> List<LinkStatus> by anyone { all_statuses(db, now) }

pub fn all_statuses(db: State, now: Moment) -> List<LinkStatus> {
  day = at_resort(now).date
  db.links.all().map(row => status_of(db, row.key(), row.value(), day))
}

fn status_of(db: State, id: Text, link: Link, day: Date) -> LinkStatus {
  // Nothing that's saved is left out. A stop or a closure counts whichever day it began on.
  claim result.link == link
  claim if db.reports.row(id) is some(saved) {
    result.stop == saved.stop
      and (if saved.wait is some(queue) and queue.day == day { result.wait == queue.minutes })
      and (if saved.early_close?.day == day { result.reported_close == saved.early_close?.minute })
  }

  claim if db.orders.row(id) is some(saved) {
    result.closure == saved.closure
      and (if saved.early_close?.day == day { result.ordered_close == saved.early_close?.minute })
  }

  (report, order) = (db.report(id), db.order(id))
  wait = if report.wait?.day == day { report.wait } else { none }
  LinkStatus {
    id,
    link,
    from: areas.name_of(db, link.from_id),
    to: areas.name_of(db, link.to_id),
    closure: order.closure,
    stop: report.stop,
    wait: wait?.minutes else 0,
    wait_reported: wait?.reported,
    reported_close: early_closing.minute_on(report.early_close, day),
    ordered_close: early_closing.minute_on(order.early_close, day),
  }
}
