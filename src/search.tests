// With so few areas and times, generated resorts are full of loops, ties and near misses.
type Place = home | alp | grat | horn | see
type Small = Int where 1 <= it <= 6
type Closing = Int where 0 <= it <= 30

// One that has departures is a bus, and then its wait and its closing time mean nothing.
data Way {
  from: Place,
  to: Place,
  wait: Small?,
  minutes: Small,
  closes: Closing,
  departures: List<Closing>? = none,
}

fn hop_for(way: Way) -> Hop {
  Hop {
    link_id: "",
    from: way.from.name,
    to: way.to.name,
    minutes: way.minutes,
    boarding: match way.departures {
      some(times) => :timetable(times.map(it => DepartureTime(it)))
      none => :queue(way.wait else 0, way.closes)
    },
  }
}

// The plain model goes forward, a minute at a time, and notes where a skier could be standing.
fn first_arrival(ways: [Way], from: Place, leave: Int) -> Int? {
  var standing = Set.of([(from, leave)])
  for minute in leave..50 {
    if standing.has((:home, minute)) { return minute }
    for way in ways {
      if not standing.has((way.from, minute)) { continue }
      if way.departures is some(times) {
        for departs in times {
          if departs - minute >= 3 { standing.add((way.to, departs + way.minutes)) }
        }
      } else {
        boards = minute + (way.wait else 0)
        if boards < way.closes { standing.add((way.to, boards + way.minutes)) }
      }
    }
  }

  none
}

test "the last departure is the last minute at which a skier gets home" (ways: List<Way>) {
  departures = latest_routes(ways.map(hop_for), "home")
  for from in Place.all.filter(it => it is not :home) {
    var last: Int? = none
    for leave in 0..=30 {
      if first_arrival(ways, from, leave) is not none { last = leave }
    }

    expect departures.get(from.name)?.leave_by == last
  }
}

test "no skier is home before the quickest route" (ways: List<Way>, from: Place, leave: Small) {
  route = quickest_route(ways.map(hop_for), from.name, leave, "home")
  expect route.map(it => follow(it, leave)) == first_arrival(ways, from, leave)
}

test "a lift has to be boarded before the minute at which it closes, after its queue" {
  lift = hop_for(Way { from: :alp, to: :home, wait: 5, minutes: 3, closes: 20 })
  expect latest_routes([lift], "home").get("alp")?.leave_by == 14
  expect quickest_route([lift], "alp", 14, "home") is not none
  expect quickest_route([lift], "alp", 15, "home") is none
}

test "a bus has to be reached 3 minutes before it leaves, and the first that can be is taken" {
  bus = hop_for(Way {
    from: :alp,
    to: :home,
    wait: none,
    minutes: 2,
    closes: 0,
    departures: [20, 10],
  })

  expect latest_routes([bus], "home").get("alp")?.leave_by == 17
  expect [0, 7, 8, 17, 18].map(reaches => bus.boards(reaches)) == [10, 10, 20, 20, none]
}

test "someone who is early isn't sent the long way that stays open later" {
  hops = [
    Way { from: :horn, to: :alp, wait: none, minutes: 1, closes: 5 },
    Way { from: :alp, to: :grat, wait: none, minutes: 6, closes: 30 },
    Way { from: :grat, to: :home, wait: none, minutes: 6, closes: 30 },
    Way { from: :alp, to: :home, wait: none, minutes: 2, closes: 10 },
  ].map(hop_for)
  expect quickest_route(hops, "horn", 4, "home")?.map(hop => copy hop.to) == ["alp", "home"]
  expect quickest_route(hops, "alp", 10, "home")?.map(hop => copy hop.to) == ["grat", "home"]
}
