// What becomes of those who board a lift in the last minute of a hold. Buses make no difference,
// since they only leave from villages.
import ../share/journey { Ability }
import ../share/resort { Link }
import ../share/status { HeldTime }
import ./areas
import ./journeys
import ./state { State }
import ./today
import ./way_home { can_get_home }

// Whether they can get to any village. Those who get off in one are already there.
pub type WayDown = without_black | only_black | no_way

pub data Arrival { area: Text, minute: Int, way_down: WayDown }

// There's one for each end that the lift carries people to, unless it closes by the opening. It has
// closed when they get off, so the hold itself changes none of their routes.
pub fn arrivals(db: State, now: Moment, lift: Link, until: HeldTime) -> List<Arrival> {
  claim are_arrivals(result, db, now, lift, until)

  if until <= db.opens() { return [] }
  minute = until - 1 + lift.minutes
  ahead = arrival_at(db, now, lift.to_id, minute)
  if lift.is_two_way { [ahead, arrival_at(db, now, lift.from_id, minute)] } else { [ahead] }
}

fn arrival_at(db: State, now: Moment, area_id: Str, minute: Size) -> Arrival {
  proved require db.opens() <= minute
  claim is_arrival(result, db, now, area_id, minute)

  way_down: WayDown = if reaches_village(db, now, :red, area_id, minute) {
    :without_black
  } else if reaches_village(db, now, :black, area_id, minute) {
    :only_black
  } else {
    :no_way
  }

  Arrival { area: areas.name_of(db, area_id), minute, way_down }
}

fn reaches_village(db: State, now: Moment, ability: Ability, from_id: Str, leaves: Size) -> Bool {
  proved require db.opens() <= leaves
  claim result == can_reach_village(db, now, ability, from_id, leaves)

  if db.is_village(from_id) { return true }
  statuses = today.all_statuses(db, now)
  areas.from_the_top(db).any(it => {
    it.area.is_village
      and journeys.last_departures(statuses, [], db.opens(), ability, it.id).get(from_id)
        is some(found)
      and leaves <= found.leave_by
  })
}

// ## What the claims mean

// Nobody is carried anywhere without its being said what's left for them there.
pub spec fn are_arrivals(found: [Arrival], db: State, now: Moment, lift: Link, until: Int) -> Bool {
  boards = until - 1
  if boards < db.opening.hour * 60 + db.opening.minute { return found.is_empty() }
  found.size == (if lift.is_two_way { 2 } else { 1 })
    and is_arrival(found[0], db, now, lift.to_id, boards + lift.minutes)
    and if lift.is_two_way {
      is_arrival(found[1], db, now, lift.from_id, boards + lift.minutes)
    }
}

spec fn is_arrival(found: Arrival, db: State, now: Moment, area_id: Str, minute: Int) -> Bool {
  by_red = can_reach_village(db, now, :red, area_id, minute)
  by_black = can_reach_village(db, now, :black, area_id, minute)
  found.area == db.areas.row(area_id)?.name and found.minute == minute and match found.way_down {
    :without_black => by_red
    :only_black => by_black and not by_red
    :no_way => not by_black and not by_red
  }
}

spec fn can_reach_village(
  db: State,
  now: Moment,
  ability: Ability,
  from_id: Str,
  leaves: Int,
) -> Bool {
  (statuses, opens) = (today.all_statuses(db, now), db.opening.hour * 60 + db.opening.minute)
  db.areas.row(from_id)?.is_village == true or any id: Text {
    db.areas.row(id)?.is_village == true
      and can_get_home(statuses, [], opens, ability, from_id, leaves, id)
  }
}
