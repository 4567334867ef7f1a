// When the resort opens, which is the same for every lift and run, every day.
import calls { Edit }
import time { TimeOfDay }
import server/backend { Staff }
import ./state { State }

export query get(_: Staff, db: State) -> TimeOfDay { db.opening }

export mutation set(_: Staff, edit db: State, change: Edit<TimeOfDay>) -> TimeOfDay {
  claim if succeeds { identical(db, State { ..old db, opening: result }) }

  db.opening = change.over(db.opening)
  db.opening
}
