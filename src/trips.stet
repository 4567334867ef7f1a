// A visitor's way home, which anyone may ask for.
import server/backend { Now }
import ../share/clock
import ../share/journey { Ability, Journey }
import ../share/status { LinkStatus }
import ./areas { ListedArea }
import ./journeys
import ./search
import ./state { State }
import ./today

// The resort comes with the routes, so that a page never has one without the other.
pub data Plan {
  all_areas: List<ListedArea>,
  statuses: List<LinkStatus>,
  ability: Ability,
  from: ListedArea?,
  home: ListedArea?,
  leave_by: Map<Text, Int> = Map(),  // by area, for each that has had a way home today
  last: Journey? = none,
  from_now: Journey? = none,
  fallbacks: List<Fallback> = [],  // only for someone who can't get home
}

// Something that's still possible: harder runs, or another village.
pub data Fallback { village: ListedArea, ability: Ability, leave_by: Int }

// An id that isn't an area's, as from an old bookmark, counts as no choice.
export query plan(
  db: State,
  now: Now,
  from_id: Text,
  home_id: Text,
  ability: Ability,
) -> Plan by anyone {
  all_areas = areas.from_the_top(db)
  var made = Plan {
    from: all_areas.first_where(it => it.id == from_id).map(it => copy it),
    home: all_areas.first_where(it => it.id == home_id and it.area.is_village).map(it => copy it),
    all_areas,
    statuses: today.all_statuses(db, now),
    ability,
  }

  made.find_ways(clock.minute_of(today.at_resort(now).time))
  made
}

fn Plan.find_ways(edit self, minute: Size) {
  home_id = copy (@home else return).id
  @leave_by = last_departures(@statuses, @ability, home_id)

  from_id = copy (@from else return).id
  leave_by = @leave_by.get(from_id)
  if leave_by is some(last) {
    @last = journeys.quickest(@statuses, @ability, from_id, last, home_id)
    @from_now = journeys.quickest(@statuses, @ability, from_id, minute, home_id)
  }

  if from_id != home_id and @from_now is none { @fallbacks = @find_fallbacks(from_id, minute) }
}

// For each village, the easiest runs that still lead there.
fn Plan.find_fallbacks(self, from_id: Str, minute: Int) -> List<Fallback> {
  var fallbacks = List<Fallback>()
  for village in @all_areas {
    if not village.area.is_village or village.id == from_id { continue }
    for ability in Ability.all {
      if ability.hardest < @ability.hardest { continue }
      leave_by = last_departures(@statuses, ability, village.id).get(from_id) else continue
      if leave_by < minute { continue }
      fallbacks.push(Fallback { village, ability, leave_by })
      break
    }
  }

  fallbacks.sorted_by(it => (it.village.id != @home?.id, -it.leave_by))
}

// By area, leaving out the village itself.
pub fn last_departures(
  statuses: [LinkStatus],
  ability: Ability,
  village_id: Str,
) -> Map<Text, Int> {
  var times = Map<Text, Int>()
  for area_id, found in search.last_departures(journeys.open_hops(statuses, ability), village_id) {
    if area_id != village_id { times[area_id] = found.leave_by }
  }

  times
}
