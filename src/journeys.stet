// Turns today's statuses into hops for the search, and its routes into timetables.
import ../share/journey { Ability, Journey, Leg }
import ../share/status { LinkStatus }
import ./search { Hop }

// Every way of using a lift or a run that's open, and not too hard.
pub fn open_hops(statuses: [LinkStatus], ability: Ability) -> List<Hop> {
  claim every hop in result {
    any status in statuses { is_hop_of(status, ability, hop) }
  }

  claim every status in statuses {
    every hop: Hop {
      if is_hop_of(status, ability, hop) { result.has(hop) }
    }
  }

  var hops = List<Hop>()
  for status in statuses {
    link = status.link
    if status.closure is not none or status.stop is not none { continue }
    if link.kind.difficulty > ability.hardest { continue }
    hop = Hop {
      link_id: status.id,
      from: link.from_id,
      to: link.to_id,
      wait: status.wait,
      minutes: link.minutes,
      closes: status.closes(),
    }

    if link.is_two_way { hops.push(Hop { ..hop, from: link.to_id, to: link.from_id }) }
    hops.push(hop)
  }

  hops
}

// The quickest way home for someone who sets off at `leaves`, if there is one.
pub fn quickest(
  statuses: [LinkStatus],
  ability: Ability,
  from: Str,
  leaves: Size,
  home: Str,
) -> Journey? {
  // Nobody who follows it finds a lift shut, or a run that's too hard for them.
  claim if result is some(found) {
    every leg in found.legs {
      any status in statuses { is_safe(leg, status, ability) }
    }
  }

  // It takes them from where they are to their village, with no gap in place or in time.
  claim if result is some(found) { found.leaves == leaves and is_unbroken(found, from, home) }

  // They're only told that there's no way if there's none.
  claim if result is none {
    every route: List<Hop> {
      not search.works(open_hops(statuses, ability), route, from, leaves, home, search.any_time)
    }
  }

  hops = open_hops(statuses, ability)
  route = try search.quickest_route(hops, from, leaves, home)
  var legs = List<Leg>(), minute: Int = leaves
  for done, hop in route {
    invariant legs.size == done and end_time(legs, leaves) == minute
    invariant search.works(
      hops,
      route[done..],
      end_place(legs, from),
      minute,
      home,
      search.any_time,
    )

    boards = minute + hop.wait
    arrives = boards + hop.minutes
    legs.push(Leg {
      link_id: hop.link_id,
      from_id: hop.from,
      to_id: hop.to,
      reaches: minute,
      boards,
      arrives,
    })

    minute = arrives
  }

  Journey { leaves, arrives: minute, legs }
}

// ## What the claims mean

spec fn is_hop_of(status: LinkStatus, ability: Ability, hop: Hop) -> Bool {
  is_usable(status, ability, hop.from, hop.to)
    and hop.link_id == status.id
    and hop.wait == status.wait
    and hop.minutes == status.link.minutes
    and hop.closes == status.closes()
}

spec fn is_usable(status: LinkStatus, ability: Ability, from: Str, to: Str) -> Bool {
  link = status.link
  status.stop is none
    and status.closure is none
    and link.kind.difficulty <= ability.hardest
    and ((from == link.from_id and to == link.to_id)
      or (link.is_two_way and from == link.to_id and to == link.from_id))
}

spec fn is_safe(leg: Leg, status: LinkStatus, ability: Ability) -> Bool {
  leg.link_id == status.id
    and is_usable(status, ability, leg.from_id, leg.to_id)
    and leg.boards == leg.reaches + status.wait
    and leg.arrives == leg.boards + status.link.minutes
    and leg.boards < status.link.closes.hour * 60 + status.link.closes.minute
    and (status.reported_close is none
      or (status.reported_close is some(reported) and leg.boards < reported))
    and (status.ordered_close is none
      or (status.ordered_close is some(ordered) and leg.boards < ordered))
}

spec fn is_unbroken(found: Journey, from: Str, home: Str) -> Bool {
  legs = found.legs
  end_place(legs, from) == home
    and end_time(legs, found.leaves) == found.arrives
    and every i in 0..legs.size {
      legs[i].from_id == end_place(legs[..i], from)
        and legs[i].reaches == end_time(legs[..i], found.leaves)
    }
}

spec fn end_place(legs: [Leg], start: Str) -> Str {
  if legs.is_empty() { start } else { legs[legs.size - 1].to_id }
}

spec fn end_time(legs: [Leg], start: Int) -> Int { legs.last()?.arrives else start }
