// The resort as it is today, which anyone may see.
import time { TimeOfDay }
import tzdata
import zone { LocalTime, Zone }
import server/backend { Now }
import ../share/resort { Link }
import ../share/status { LinkStatus }
import ./areas
import ./state { State }

const swiss_time: Zone = tzdata.load("Europe/Zurich") else panic("the zone is built in")

pub fn at_resort(now: Moment) -> LocalTime { swiss_time.to_local(now) }

// Pages count on from this, and don't trust the device's clock. It takes `_db` so that a page
// asks again after a save, and not every two seconds.
export query time_of_day(_db: State, now: Now) -> TimeOfDay by anyone { at_resort(now).time }

export query statuses(db: State) -> List<LinkStatus> by anyone {
  db.links.all().map(row => status_of(db, row.key(), row.value()))
}

fn status_of(db: State, id: Text, link: Link) -> LinkStatus {
  LinkStatus { id, link, from: areas.name_of(db, link.from_id), to: areas.name_of(db, link.to_id) }
}
