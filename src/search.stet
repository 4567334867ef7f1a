// Finds the last departure from each area, and the quickest route. Times are in minutes since
// midnight, and areas are known by their ids.
import ../share/journey { minutes_before_bus }
import ../share/resort { DepartureTime, TravelMinutes }
import ../share/status { WaitMinutes }
import ./way_home { can_board }

// A lift or a run is boarded after its queue, and a bus at one of its departures.
pub type Boarding = queue(wait: WaitMinutes, closes: Int) | timetable(List<DepartureTime>)

// One way of using a lift or a run that's open, or a bus. For a bus, which is boarded by a
// timetable, `link_id` is the bus's id.
pub data Hop { link_id: Text, from: Text, to: Text, minutes: TravelMinutes, boarding: Boarding }

// The soonest that someone who reaches it then can get on.
pub fn Hop.boards(self, reaches: Int) -> Int? {
  claim result == soonest(self, reaches)

  match @boarding {
    :queue(wait, closes) => if reaches + wait < closes { reaches + wait } else { none }
    :timetable(departures) => departures.filter(it => reaches <= it - minutes_before_bus).min()
  }
}

// The last minute at which someone can reach it, and still get off by `off_by`.
fn Hop.last_start(self, off_by: Int) -> Int? {
  claim every reaches: Int {
    (soonest(self, reaches) is some(first) and first + @minutes <= off_by)
      == (result is some(last) and reaches <= last)
  }

  match @boarding {
    :queue(wait, closes) => min(closes - 1, off_by - @minutes) - wait
    :timetable(departures) =>
      (try departures.filter(it => it + @minutes <= off_by).max()) - minutes_before_bus
  }
}

pub data Departure { leave_by: Int, route: List<Hop> }

// Every ride that begins today is over long before this.
pub const any_time = 48 * 60

pub spec fn soonest(hop: Hop, reaches: Int) -> Int? {
  claim if result is some(first) { can_board(hop, reaches, first) }
  claim every other: Int {
    if can_board(hop, reaches, other) { result is some(first) and first <= other }
  }

  match hop.boarding {
    :queue(wait, closes) => if reaches + wait < closes { reaches + wait } else { none }
    :timetable(departures) => departures.filter(it => reaches + 3 <= it).min()
  }
}

// Follows a skier who sets off at `leave`, and gets on each hop as soon as they can. They have to
// be home by `home_by`.
pub spec fn works(
  hops: [Hop],
  route: [Hop],
  from: Str,
  leave: Int,
  home: Str,
  home_by: Int,
) -> Bool {
  hop = route.first() else return from == home and leave <= home_by
  boards = soonest(hop, leave) else return false
  hops.has(hop)
    and hop.from == from
    and works(hops, route[1..], hop.to, boards + hop.minutes, home, home_by)
}

// When that skier gets to the end of a route that works.
pub spec fn arrival(route: [Hop], leave: Int) -> Int {
  hop = route.first() else return leave
  arrival(route[1..], (soonest(hop, leave) else leave) + hop.minutes)
}

// By area, the route over these hops that leaves last, even if that's before the resort opens. An
// area that has no way home is left out. This works back from home, and goes round again until no
// departure can be made any later.
pub fn latest_routes(hops: [Hop], home: Str, home_by: Int = any_time) -> Map<Text, Departure> {
  // Each departure works, and no route of any length leaves later.
  claim all_work(hops, result, home, home_by)
  claim every area, found in result { area == home or found.leave_by >= 0 }
  claim every route: List<Hop> {
    every area: Text {
      every leave: Size {
        is_not_later(hops, result, route, area, leave, home, home_by)
      }
    }
  }

  var best = Map<Text, Departure>()
  best[home] = Departure { leave_by: home_by, route: [] }
  loop {
    var has_changed = false
    for done, hop in hops {
      invariant all_work(hops, best, home, home_by) and allows(best, home, home_by)

      // A round that changes nothing has found every hop settled.
      invariant has_changed or every i in 0..done { is_settled(best, hops[i]) }

      onward = best.get(hop.to) else continue
      leave_by = hop.last_start(onward.leave_by) else continue
      if leave_by < 0 or (best.get(hop.from) is some(known) and known.leave_by >= leave_by) {
        continue
      }

      proof earlier_works(
        hops,
        onward.route,
        hop.to,
        onward.leave_by,
        (soonest(hop, leave_by) else never) + hop.minutes,
        home,
        home_by,
        home_by,
      )
      route = [hop] + onward.route
      best[hop.from] = Departure { leave_by, route }
      has_changed = true
    }

    if not has_changed { break }
  }

  prove every route: List<Hop> {
    every area: Text {
      every leave: Size { is_not_later(hops, best, route, area, leave, home, home_by) }
    }
  } by {
    settled_is_last(hops, best, route, area, leave, home, home_by)
  }

  best
}

// A last departure's own route may be a detour for someone who leaves earlier. So this keeps asking
// for one that's home a minute sooner, until there's none.
pub fn quickest_route(hops: [Hop], from: Str, leave: Size, home: Str) -> List<Hop>? {
  claim if result is some(route) {
    works(hops, route, from, leave, home, any_time)
  } else {
    every route: List<Hop> { not works(hops, route, from, leave, home, any_time) }
  }

  // No route is home even a minute sooner.
  claim if result is some(route) {
    every other: List<Hop> {
      not works(hops, other, from, leave, home, arrival(route, leave) - 1)
    }
  }

  var quickest: List<Hop>? = none, home_by = any_time
  loop {
    invariant if quickest is some(route) {
      works(hops, route, from, leave, home, any_time)
        and home_by == arrival(route, leave) - 1
        and home_by <= any_time
    } else {
      home_by == any_time
    }

    departures = latest_routes(hops, home, home_by)
    found = departures.get(from) else return quickest
    if found.leave_by < leave { return quickest }
    proof earlier_works(hops, found.route, from, found.leave_by, leave, home, home_by, any_time)
    proof earlier_works(hops, found.route, from, found.leave_by, leave, home, home_by, home_by)
    proof is_home_in_time(hops, found.route, from, leave, home, home_by)
    quickest = found.route
    home_by = follow(found.route, leave) - 1
  }
}

fn follow(route: [Hop], leave: Int) -> Int {
  claim result == arrival(route, leave)

  var minute = leave
  for done, hop in route {
    invariant arrival(route[done..], minute) == arrival(route, leave)

    minute = (hop.boards(minute) else panic("the route works")) + hop.minutes
  }

  minute
}

// ## The proofs

spec fn all_work(hops: [Hop], best: Map<Text, Departure>, home: Str, home_by: Int) -> Bool {
  every area, found in best {
    works(hops, found.route, area, found.leave_by, home, home_by)
  }
}

// Whether `best` says that it's still in time to leave the area then.
spec fn allows(best: Map<Text, Departure>, area: Str, leave: Int) -> Bool {
  best.get(area) is some(found) and leave <= found.leave_by
}

spec fn is_not_later(
  hops: [Hop],
  best: Map<Text, Departure>,
  route: [Hop],
  area: Str,
  leave: Int,
  home: Str,
  home_by: Int,
) -> Bool {
  if works(hops, route, area, leave, home, home_by) { allows(best, area, leave) } else { true }
}

// Nothing is gained by trying this hop again.
spec fn is_settled(best: Map<Text, Departure>, hop: Hop) -> Bool {
  onward = best.get(hop.to) else return true
  every leave: Int {
    if leave >= 0
        and soonest(hop, leave) is some(boards)
        and boards + hop.minutes <= onward.leave_by {
      allows(best, hop.from, leave)
    }
  }
}

// A route still works for someone who leaves earlier, or who may be home later.
pub proof fn earlier_works(
  hops: [Hop],
  route: [Hop],
  from: Str,
  leave: Int,
  earlier: Int,
  home: Str,
  home_by: Int,
  later: Int,
) {
  require works(hops, route, from, leave, home, home_by) and earlier <= leave and home_by <= later
  claim works(hops, route, from, earlier, home, later)

  if route.first() is some(hop)
      and soonest(hop, leave) is some(boards)
      and soonest(hop, earlier) is some(sooner) {
    earlier_works(
      hops,
      route[1..],
      hop.to,
      boards + hop.minutes,
      sooner + hop.minutes,
      home,
      home_by,
      later,
    )
  }
}

proof fn is_home_in_time(
  hops: [Hop],
  route: [Hop],
  from: Str,
  leave: Int,
  home: Str,
  home_by: Int,
) {
  require works(hops, route, from, leave, home, home_by)
  claim arrival(route, leave) <= home_by

  if route.first() is some(hop) and soonest(hop, leave) is some(boards) {
    is_home_in_time(hops, route[1..], hop.to, boards + hop.minutes, home, home_by)
  }
}

// Once every hop is settled, no route beats `best`. That follows hop by hop, from home backward.
proof fn settled_is_last(
  hops: [Hop],
  best: Map<Text, Departure>,
  route: [Hop],
  area: Str,
  leave: Int,
  home: Str,
  home_by: Int,
) {
  require leave >= 0 and allows(best, home, home_by) and every hop in hops { is_settled(best, hop) }
  claim is_not_later(hops, best, route, area, leave, home, home_by)

  if route.first() is some(hop) and soonest(hop, leave) is some(boards) {
    settled_is_last(hops, best, route[1..], hop.to, boards + hop.minutes, home, home_by)
  }
}
