// A visitor's way home, which anyone may ask for.
import server/backend { Now }
import ../share/clock
import ../share/journey { Ability, Journey }
import ../share/resort { Area }
import ../share/status { BusStatus, LinkStatus }
import ./areas { ListedArea }
import ./journeys
import ./state { State }
import ./today { ResortTime }
import ./way_home { can_get_home, is_best_way, is_last_departure }

// The resort comes with the routes, so that a page never has one without the other.
pub data Plan {
  as_of: ResortTime,
  all_areas: List<ListedArea>,
  statuses: List<LinkStatus>,
  buses: List<BusStatus>,
  opens: Size,
  ability: Ability,
  uses_buses: Bool,
  from: ListedArea?,
  home: ListedArea?,
  leave_by: Map<Text, Int> = Map(),  // by area, for each that has a way home today
  last: Journey? = none,
  from_now: Journey? = none,       // none before the opening
  fallbacks: List<Fallback> = [],  // only for someone who can't get home

  // The last departure on the same runs, with buses off if they're on, and on if they're off.
  leave_by_if_switched: Int? = none,
}

// Something that's still possible: harder runs, or another village.
pub data Fallback { village: ListedArea, ability: Ability, leave_by: Int }

// An id that isn't an area's, as from an old bookmark, counts as no choice.
export query plan(
  db: State,
  now: Now,
  from_id: Text,
  home_id: Text,
  ability: Ability,
  uses_buses: Bool = false,
) -> Plan by anyone {
  // It's about the resort as it is now, and the choices that were sent.
  claim succeeds
    and today.is_resort_at(result.statuses, db, now)
    and today.are_buses_at(result.buses, db, now)
    and areas.lists_every_area(result.all_areas, db)
    and result.opens == db.opening.hour * 60 + db.opening.minute
    and result.ability == ability
    and result.uses_buses == uses_buses
  claim succeeds and is_choice(result.from, from_id, db.areas.row(from_id))
  claim succeeds
    and if db.areas.row(home_id)?.is_village == true {
      is_choice(result.home, home_id, db.areas.row(home_id))
    } else {
      result.home is none
    }

  // Nobody is sent to a lift before the resort has opened.
  claim succeeds and result.starts_nothing_before(db.opening.hour * 60 + db.opening.minute)

  // Nobody is sent to a bus unless they asked for buses.
  claim succeeds and (uses_buses or (takes_no_bus(result.last) and takes_no_bus(result.from_now)))

  claim succeeds and result.has_right_times()
  claim succeeds and result.has_right_time_if_switched()
  claim succeeds and result.has_right_journeys(clock.minute_of(today.at_resort(now).time))
  claim succeeds and result.has_right_fallbacks(clock.minute_of(today.at_resort(now).time))

  all_areas = areas.from_the_top(db)
  var made = Plan {
    as_of: today.as_of(now),
    from: all_areas.first_where(it => it.id == from_id).map(it => copy it),
    home: all_areas.first_where(it => it.id == home_id and it.area.is_village).map(it => copy it),
    all_areas,
    statuses: today.all_statuses(db, now),
    buses: today.all_buses(db, now),
    opens: db.opens(),
    ability,
    uses_buses,
  }

  made.find_ways(clock.minute_of(today.at_resort(now).time))
  made
}

fn Plan.usable_buses(self) -> [BusStatus] { journeys.buses_if(@uses_buses, @buses) }

fn Plan.find_ways(edit self, minute: Size) {
  home_id = copy (@home else return).id
  @leave_by = journeys.leave_by_times(@statuses, @usable_buses(), @opens, @ability, home_id)

  from_id = copy (@from else return).id
  leave_by = @leave_by.get(from_id)
  if leave_by is some(last) {
    @last = journeys.quickest(@statuses, @usable_buses(), @opens, @ability, from_id, last, home_id)
    @from_now =
      journeys.quickest(@statuses, @usable_buses(), @opens, @ability, from_id, minute, home_id)
  }

  switched = journeys.buses_if(not @uses_buses, @buses)
  @leave_by_if_switched =
    journeys.leave_by_times(@statuses, switched, @opens, @ability, home_id).get(from_id)

  earliest = max(minute, @opens)
  is_stranded = from_id != home_id and not (leave_by is some(last) and earliest <= last)
  if is_stranded { @fallbacks = @find_fallbacks(from_id, earliest) }
}

fn Plan.find_fallbacks(self, from_id: Str, minute: Size) -> List<Fallback> {
  proved require @opens <= minute
  claim @are_fallbacks(result, from_id, minute)

  var fallbacks = List<Fallback>()
  for done, village in @all_areas {
    invariant every i in 0..done {
      @is_offered_if_in_reach(@all_areas[i], fallbacks, from_id, minute)
    }

    if not village.area.is_village or village.id == from_id { continue }
    if @easiest_way_to(village, from_id, minute) is some(offer) { fallbacks.push(offer) }
  }

  fallbacks.sorted_by(it => (it.village.id != @home?.id, -it.leave_by))
}

// The easiest runs that still lead there, from those that were asked for upward.
fn Plan.easiest_way_to(self, village: ListedArea, from_id: Str, minute: Size) -> Fallback? {
  proved require village.id != from_id and @opens <= minute
  claim if result is some(offer) {
    offer.village == village and @is_easiest_way(offer, from_id, minute)
  } else {
    every ability: Ability { not @can_reach(village.id, ability, from_id, minute) }
  }

  for ability in Ability.all {
    if ability.hardest < @ability.hardest { continue }
    times = journeys.leave_by_times(@statuses, @usable_buses(), @opens, ability, village.id)
    leave_by = times.get(from_id) else continue
    if leave_by >= minute { return Fallback { village, ability, leave_by } }
  }

  none
}

// ## What the claims mean

spec fn is_choice(chosen: ListedArea?, id: Str, saved: Area?) -> Bool {
  chosen?.area == saved and (if chosen is some(listed) { listed.id == id })
}

spec fn takes_no_bus(found: Journey?) -> Bool {
  if found is some(way) {
    every leg in way.legs { not leg.is_bus }
  }
}

spec fn Plan.starts_nothing_before(self, minute: Int) -> Bool {
  (if @last is some(way) { minute <= way.leaves })
    and (if @from_now is some(way) { minute <= way.leaves })
    and (every _, leave_by in @leave_by { minute <= leave_by })
    and every offer in @fallbacks { minute <= offer.leave_by }
}

// The time for each other area, in the list and on the map, is the last one that works from there.
spec fn Plan.has_right_times(self) -> Bool {
  home = @home else return @leave_by.is_empty()
  every from: Text {
    from == home.id
      or is_last_departure(
        @leave_by.get(from),
        @statuses,
        @usable_buses(),
        @opens,
        @ability,
        from,
        home.id,
      )
  }
}

spec fn Plan.has_right_time_if_switched(self) -> Bool {
  if @from is some(from) and @home is some(home) and from.id != home.id {
    buses = journeys.buses_if(not @uses_buses, @buses)
    is_last_departure(@leave_by_if_switched, @statuses, buses, @opens, @ability, from.id, home.id)
  } else {
    @leave_by_if_switched is none
  }
}

// `last` leaves at the last minute that works, and `from_now` at this one. Each is none only if
// there's no such way, or if there's no trip to make.
spec fn Plan.has_right_journeys(self, minute: Int) -> Bool {
  if @from is some(from) and @home is some(home) and from.id != home.id {
    is_last_departure(@last?.leaves, @statuses, @usable_buses(), @opens, @ability, from.id, home.id)
      and (if @last is some(last) {
        is_best_way(
          last,
          @statuses,
          @usable_buses(),
          @opens,
          @ability,
          from.id,
          last.leaves,
          home.id,
        )
      })
      and is_best_way(
        @from_now,
        @statuses,
        @usable_buses(),
        @opens,
        @ability,
        from.id,
        minute,
        home.id,
      )
  } else {
    @last is none and @from_now is none
  }
}

// Only someone who is stranded is offered anything else. Before the opening, that's judged as if
// they left at the opening.
spec fn Plan.has_right_fallbacks(self, minute: Int) -> Bool {
  leave = max(minute, @opens)
  if @from is some(from)
      and @home is some(home)
      and from.id != home.id
      and not can_get_home(@statuses, @usable_buses(), @opens, @ability, from.id, leave, home.id) {
    @are_fallbacks(@fallbacks, from.id, leave)
  } else {
    @fallbacks.is_empty()
  }
}

// Each offer works, and every other village that can still be reached has one.
spec fn Plan.are_fallbacks(self, offers: [Fallback], from_id: Str, minute: Int) -> Bool {
  (every offer in offers { @is_fallback(offer, from_id, minute) })
    and every village in @all_areas { @is_offered_if_in_reach(village, offers, from_id, minute) }
}

spec fn Plan.is_fallback(self, offer: Fallback, from_id: Str, minute: Int) -> Bool {
  @all_areas.has(offer.village)
    and offer.village.area.is_village
    and @is_easiest_way(offer, from_id, minute)
}

spec fn Plan.is_easiest_way(self, offer: Fallback, from_id: Str, minute: Int) -> Bool {
  is_last_departure(
    offer.leave_by,
    @statuses,
    @usable_buses(),
    @opens,
    offer.ability,
    from_id,
    offer.village.id,
  )
    and @can_reach(offer.village.id, offer.ability, from_id, minute)
    and every easier: Ability {
      if easier.hardest < offer.ability.hardest {
        not @can_reach(offer.village.id, easier, from_id, minute)
      }
    }
}

spec fn Plan.is_offered_if_in_reach(
  self,
  village: ListedArea,
  offers: [Fallback],
  from_id: Str,
  minute: Int,
) -> Bool {
  every ability: Ability {
    if village.area.is_village
        and village.id != from_id
        and @can_reach(village.id, ability, from_id, minute) {
      any offer in offers { offer.village.id == village.id }
    }
  }
}

// That's by the runs that were asked for, or by harder ones.
spec fn Plan.can_reach(self, village_id: Str, ability: Ability, from_id: Str, minute: Int) -> Bool {
  ability.hardest >= @ability.hardest
    and can_get_home(@statuses, @usable_buses(), @opens, ability, from_id, minute, village_id)
}
