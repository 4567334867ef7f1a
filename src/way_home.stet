// What the claims about routes mean, in terms of the statuses of the lifts, and of the buses
// that may be used. None of this is ever run, and none of it depends on how the search works.
import ../share/journey { Ability, Journey, Leg }
import ../share/resort { Kind }
import ../share/status { BusStatus, LinkStatus }
import ./search { Boarding, Hop }

// Someone who reaches a lift or a run has to get through its queue before it closes. They may wait
// for any bus that leaves in 3 minutes or more.
pub spec fn can_board(hop: Hop, reaches: Int, boards: Int) -> Bool {
  match hop.boarding {
    :queue(wait, closes) => boards == reaches + wait and boards < closes
    :timetable(departures) => reaches + 3 <= boards
      and any departs in departures { departs == boards }
  }
}

// Follows a skier who sets off at `leave`, and has to be home by `home_by`. Each hop has to be open
// and easy enough.
pub spec fn leads_home(
  statuses: [LinkStatus],
  buses: [BusStatus],
  ability: Ability,
  route: [Hop],
  from: Str,
  leave: Int,
  home: Str,
  home_by: Int,
) -> Bool {
  hop = route.first() else return from == home and leave <= home_by
  is_open(statuses, buses, ability, hop) and hop.from == from and any boards: Int {
    can_board(hop, leave, boards)
      and leads_home(
        statuses,
        buses,
        ability,
        route[1..],
        hop.to,
        boards + hop.minutes,
        home,
        home_by,
      )
  }
}

// Nobody can set off before the resort opens, but the opening minute itself is in time.
pub spec fn can_get_home(
  statuses: [LinkStatus],
  buses: [BusStatus],
  opens: Int,
  ability: Ability,
  from: Str,
  leave: Int,
  home: Str,
) -> Bool {
  opens <= leave and any route: List<Hop> {
    any home_by: Int {
      leads_home(statuses, buses, ability, route, from, leave, home, home_by)
    }
  }
}

// Whoever leaves from the opening until then can get home, and nobody else can. With none, nobody
// can.
pub spec fn is_last_departure(
  leave_by: Int?,
  statuses: [LinkStatus],
  buses: [BusStatus],
  opens: Int,
  ability: Ability,
  from: Str,
  home: Str,
) -> Bool {
  (if leave_by is some(last) { opens <= last < 24 * 60 }) and every leave: Size {
    can_get_home(statuses, buses, opens, ability, from, leave, home)
      == (leave_by is some(last) and opens <= leave <= last)
  }
}

// It's a timetable that works for someone who sets off at `leaves`, and no route is home sooner.
// With none, they can't get home.
pub spec fn is_best_way(
  found: Journey?,
  statuses: [LinkStatus],
  buses: [BusStatus],
  opens: Int,
  ability: Ability,
  from: Str,
  leaves: Int,
  home: Str,
) -> Bool {
  way = found else return not can_get_home(statuses, buses, opens, ability, from, leaves, home)
  way.leaves == leaves
    and can_get_home(statuses, buses, opens, ability, from, leaves, home)
    and is_unbroken(way, from, home)
    and (every leg in way.legs { is_safe(leg, statuses, buses, ability) })
    and every route: List<Hop> {
      not leads_home(statuses, buses, ability, route, from, leaves, home, way.arrives - 1)
    }
}

// The code and the claims both compare these two numbers, so this says in words what comes of that.
pub proof fn abilities_allow_their_colors(ability: Ability, kind: Kind) {
  claim (kind.difficulty <= ability.hardest) == match kind {
    :chairlift | :drag_lift | :gondola | :cable_car | :funicular => true
    :blue_run => ability is not :lifts_only
    :red_run => ability is :red | :black
    :black_run => ability is :black
  }
}

pub spec fn is_open(
  statuses: [LinkStatus],
  buses: [BusStatus],
  ability: Ability,
  hop: Hop,
) -> Bool {
  (any status in statuses { is_hop_of(status, ability, hop) })
    or any status in buses { is_bus_hop_of(status, hop) }
}

pub spec fn is_bus_hop_of(status: BusStatus, hop: Hop) -> Bool {
  hop.link_id == status.id
    and hop.from == status.bus.from_id
    and hop.to == status.bus.to_id
    and hop.minutes == status.bus.minutes
    and hop.boarding == Boarding.timetable(status.running())
}

pub spec fn is_hop_of(status: LinkStatus, ability: Ability, hop: Hop) -> Bool {
  is_usable(status, ability, hop.from, hop.to)
    and hop.link_id == status.id
    and hop.minutes == status.link.minutes
    and hop.boarding == Boarding.queue(status.wait, status.closes())
}

spec fn is_usable(status: LinkStatus, ability: Ability, from: Str, to: Str) -> Bool {
  link = status.link
  status.stop is none
    and status.closure is none
    and link.kind.difficulty <= ability.hardest
    and ((from == link.from_id and to == link.to_id)
      or (link.is_two_way and from == link.to_id and to == link.from_id))
}

pub spec fn is_safe(
  leg: Leg,
  statuses: [LinkStatus],
  buses: [BusStatus],
  ability: Ability,
) -> Bool {
  if leg.is_bus {
    any status in buses { catches_bus(leg, status) }
  } else {
    any status in statuses { catches_link(leg, status, ability) }
  }
}

// It's in the timetable and isn't cancelled, and they're in its village 3 minutes before it leaves.
spec fn catches_bus(leg: Leg, status: BusStatus) -> Bool {
  leg.link_id == status.id
    and leg.from_id == status.bus.from_id
    and leg.to_id == status.bus.to_id
    and (any departs in status.bus.departures { departs == leg.boards })
    and (every it in status.cancelled { it.departs != leg.boards })
    and leg.boards - leg.reaches >= 3
    and leg.arrives == leg.boards + status.bus.minutes
}

spec fn catches_link(leg: Leg, status: LinkStatus, ability: Ability) -> Bool {
  leg.link_id == status.id
    and is_usable(status, ability, leg.from_id, leg.to_id)
    and leg.boards == leg.reaches + status.wait
    and leg.arrives == leg.boards + status.link.minutes
    and leg.boards
      < (status.held_close else (status.link.closes.hour * 60 + status.link.closes.minute))
    and (status.reported_close is none
      or (status.reported_close is some(reported) and leg.boards < reported))
    and (status.ordered_close is none
      or (status.ordered_close is some(ordered) and leg.boards < ordered))
}

pub spec fn is_unbroken(found: Journey, from: Str, home: Str) -> Bool {
  legs = found.legs
  end_place(legs, from) == home
    and end_time(legs, found.leaves) == found.arrives
    and every i in 0..legs.size {
      legs[i].from_id == end_place(legs[..i], from)
        and legs[i].reaches == end_time(legs[..i], found.leaves)
    }
}

pub spec fn end_place(legs: [Leg], start: Str) -> Str {
  if legs.is_empty() { start } else { legs[legs.size - 1].to_id }
}

pub spec fn end_time(legs: [Leg], start: Int) -> Int { legs.last()?.arrives else start }
