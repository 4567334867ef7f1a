// Turns today's statuses into hops for the search, and its routes into timetables.
import ../share/journey { Ability, Journey, Leg }
import ../share/status { BusStatus, LinkStatus }
import ./search { Departure, Hop, arrival }
import ./way_home {
  can_board, can_get_home, end_place, end_time, is_best_way, is_hop_of, is_last_departure, is_open,
  is_safe, is_unbroken, leads_home,
}

// The buses that a route may use.
pub fn buses_if(uses_buses: Bool, buses: [BusStatus]) -> [BusStatus] {
  claim if uses_buses { identical(result, buses) } else { result.is_empty() }

  if uses_buses { buses } else { [] }
}

fn open_hops(statuses: [LinkStatus], buses: [BusStatus], ability: Ability) -> List<Hop> {
  claim are_open_hops(result, statuses, buses, ability)

  var hops = link_hops(statuses, ability)
  hops.append(buses.map(bus_hop))
  hops
}

fn bus_hop(status: BusStatus) -> Hop {
  Hop {
    link_id: status.id,
    from: status.bus.from_id,
    to: status.bus.to_id,
    minutes: status.bus.minutes,
    boarding: :timetable(status.running()),
  }
}

// Every way of using a lift or a run that's open, and not too hard.
fn link_hops(statuses: [LinkStatus], ability: Ability) -> List<Hop> {
  claim every hop in result {
    any status in statuses { is_hop_of(status, ability, hop) }
  }

  claim every status in statuses {
    every hop: Hop {
      if is_hop_of(status, ability, hop) { result.has(hop) }
    }
  }

  var hops = List<Hop>()
  for status in statuses {
    link = status.link
    if status.closure is not none or status.stop is not none { continue }
    if link.kind.difficulty > ability.hardest { continue }
    hop = Hop {
      link_id: status.id,
      from: link.from_id,
      to: link.to_id,
      minutes: link.minutes,
      boarding: :queue(status.wait, status.closes()),
    }

    if link.is_two_way { hops.push(Hop { ..hop, from: link.to_id, to: link.from_id }) }
    hops.push(hop)
  }

  hops
}

// Each area's last departure today, with its route. One that has no way home, from the opening on,
// is left out.
pub fn last_departures(
  statuses: [LinkStatus],
  buses: [BusStatus],
  opens: Size,
  ability: Ability,
  home: Str,
) -> Map<Text, Departure> {
  claim every from: Text {
    from == home
      or is_last_departure(result.get(from)?.leave_by, statuses, buses, opens, ability, from, home)
  }

  hops = open_hops(statuses, buses, ability)
  var departures = search.latest_routes(hops, home)
  departures.retain((_, found) => found.leave_by >= opens)
  prove every from: Text {
    if from != home {
      is_last_departure(departures.get(from)?.leave_by, statuses, buses, opens, ability, from, home)
    }
  } by {
    // Nobody who leaves later gets home, since the search would have found their route.
    prove every leave: Size {
      if can_get_home(statuses, buses, opens, ability, from, leave, home) {
        departures.get(from) is some(found) and leave <= found.leave_by
      }
    } by {
      searches_every_way(hops, statuses, buses, ability, from, leave, home)
    }

    // Anyone who leaves by then can take the route that it found.
    if departures.get(from) is some(found) {
      prove every leave: Size {
        if leave <= found.leave_by {
          leads_home(statuses, buses, ability, found.route, from, leave, home, search.any_time)
        }
      } by {
        search.earlier_works(
          hops, found.route, from, found.leave_by, leave, home, search.any_time, search.any_time,
        )
        same_routes(hops, statuses, buses, ability, found.route, from, leave, home, search.any_time)
      }
    }
  }

  departures
}

// Just the times of those departures, leaving out the village itself.
pub fn leave_by_times(
  statuses: [LinkStatus],
  buses: [BusStatus],
  opens: Size,
  ability: Ability,
  village_id: Str,
) -> Map<Text, Int> {
  claim not result.has(village_id)
  claim every from: Text {
    from == village_id
      or is_last_departure(result.get(from), statuses, buses, opens, ability, from, village_id)
  }

  var times = Map<Text, Int>()
  for area_id, found in last_departures(statuses, buses, opens, ability, village_id) {
    if area_id != village_id { times[area_id] = found.leave_by }
  }

  times
}

// The quickest way home for someone who sets off at `leaves`, if there is one.
pub fn quickest(
  statuses: [LinkStatus],
  buses: [BusStatus],
  opens: Size,
  ability: Ability,
  from: Str,
  leaves: Size,
  home: Str,
) -> Journey? {
  // Nobody who follows it finds a lift shut or a run too hard, or misses a bus.
  claim if result is some(found) {
    every leg in found.legs { is_safe(leg, statuses, buses, ability) }
  }

  // It takes them from where they are to their village, with no gap in place or in time.
  claim if result is some(found) { found.leaves == leaves and is_unbroken(found, from, home) }

  // No route is home sooner, and they're only told that there's no way if there's none.
  claim if from != home or leaves <= search.any_time {
    is_best_way(result, statuses, buses, opens, ability, from, leaves, home)
  }

  if leaves < opens { return none }
  hops = open_hops(statuses, buses, ability)

  proof searches_every_way(hops, statuses, buses, ability, from, leaves, home)
  route = try search.quickest_route(hops, from, leaves, home)
  proof same_routes(hops, statuses, buses, ability, route, from, leaves, home, search.any_time)

  // The search has ruled out being home a minute sooner.
  prove every other: List<Hop> {
    not leads_home(statuses, buses, ability, other, from, leaves, home, arrival(route, leaves) - 1)
  } by {
    same_routes(
      hops,
      statuses,
      buses,
      ability,
      other,
      from,
      leaves,
      home,
      arrival(route, leaves) - 1,
    )
  }

  var legs = List<Leg>(), minute: Int = leaves
  for done, hop in route {
    invariant legs.size == done and end_time(legs, leaves) == minute
    invariant arrival(route[done..], minute) == arrival(route, leaves)
    invariant search.works(
      hops,
      route[done..],
      end_place(legs, from),
      minute,
      home,
      search.any_time,
    )

    boards = hop.boards(minute) else panic("the route works")
    arrives = boards + hop.minutes
    legs.push(Leg {
      link_id: hop.link_id,
      is_bus: hop.boarding is :timetable(_),
      from_id: hop.from,
      to_id: hop.to,
      reaches: minute,
      boards,
      arrives,
    })

    minute = arrives
  }

  Journey { leaves, arrives: minute, legs }
}

// ## The proofs

// The search's rule and the visitor's agree, since nothing is gained by letting a bus go.
proof fn same_routes(
  hops: [Hop],
  statuses: [LinkStatus],
  buses: [BusStatus],
  ability: Ability,
  route: [Hop],
  from: Str,
  leave: Int,
  home: Str,
  home_by: Int,
) {
  require are_open_hops(hops, statuses, buses, ability) and leave >= 0
  claim search.works(hops, route, from, leave, home, home_by)
    == leads_home(statuses, buses, ability, route, from, leave, home, home_by)

  hop = route.first() else return
  first = search.soonest(hop, leave) else return
  (rest, soonest) = (route[1..], first + hop.minutes)
  same_routes(hops, statuses, buses, ability, rest, hop.to, soonest, home, home_by)
  prove every boards: Int {
    if can_board(hop, leave, boards)
        and leads_home(
          statuses,
          buses,
          ability,
          rest,
          hop.to,
          boards + hop.minutes,
          home,
          home_by,
        ) {
      search.works(hops, rest, hop.to, soonest, home, home_by)
    }
  } by {
    same_routes(hops, statuses, buses, ability, rest, hop.to, boards + hop.minutes, home, home_by)
    search.earlier_works(hops, rest, hop.to, boards + hop.minutes, soonest, home, home_by, home_by)
  }
}

// The search considers every route that leads home, since they're all over before `any_time`.
proof fn searches_every_way(
  hops: [Hop],
  statuses: [LinkStatus],
  buses: [BusStatus],
  ability: Ability,
  from: Str,
  leave: Int,
  home: Str,
) {
  require are_open_hops(hops, statuses, buses, ability) and leave >= 0
  claim every route: List<Hop> {
    every home_by: Int {
      if leads_home(statuses, buses, ability, route, from, leave, home, home_by)
          and (from != home or leave <= search.any_time) {
        search.works(hops, route, from, leave, home, search.any_time)
          and (from == home or leave < 24 * 60)
      }
    }
  }

  prove every route: List<Hop> {
    every home_by: Int {
      if leads_home(statuses, buses, ability, route, from, leave, home, home_by)
          and (from != home or leave <= search.any_time) {
        search.works(hops, route, from, leave, home, search.any_time)
          and (from == home or leave < 24 * 60)
      }
    }
  } by {
    same_routes(hops, statuses, buses, ability, route, from, leave, home, home_by)
    is_over_in_time(hops, statuses, buses, ability, route, from, leave, home, home_by)
  }
}

proof fn is_over_in_time(
  hops: [Hop],
  statuses: [LinkStatus],
  buses: [BusStatus],
  ability: Ability,
  route: [Hop],
  from: Str,
  leave: Int,
  home: Str,
  home_by: Int,
) {
  require are_open_hops(hops, statuses, buses, ability)
  require search.works(hops, route, from, leave, home, home_by)
  claim route.is_empty() or leave < 24 * 60
  claim if not route.is_empty() or leave <= search.any_time {
    search.works(hops, route, from, leave, home, search.any_time)
  }

  if route.first() is some(hop) and search.soonest(hop, leave) is some(boards) {
    is_over_in_time(
      hops,
      statuses,
      buses,
      ability,
      route[1..],
      hop.to,
      boards + hop.minutes,
      home,
      home_by,
    )
  }
}

spec fn are_open_hops(
  hops: [Hop],
  statuses: [LinkStatus],
  buses: [BusStatus],
  ability: Ability,
) -> Bool {
  every hop: Hop { hops.has(hop) == is_open(statuses, buses, ability, hop) }
}
