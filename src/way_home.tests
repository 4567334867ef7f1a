// Compares plans for generated resorts with a plain model that reads the rules afresh. It shares
// nothing with the claims, so it would notice if they and the code had the same mistake.
import time { Date, TimeOfDay }
import ../share/resort { Area, Bus, DepartureTime, Link }
import ../share/status { Halt }
import ./last_riders { WayDown }
import ./state { Cancellation, EarlyClose, Hold, Order, Report, State, Wait }
import ./trips

// With so few areas and times, these resorts are full of loops, ties and near misses.
pub type Place = dorf | bad | alp | grat
type Small = Int where 1 <= it <= 5
pub type Past = Int where 0 <= it <= 20     // minutes past 15:00
pub type Opens = Int where -35 <= it <= 20  // the same, for the opening
type Day = yesterday | today | tomorrow
type Trouble = stopped | closed | queue(Small, Day) | reported(Past, Day) | ordered(Past, Day)
type Means = chairlift | gondola | blue_run | red_run | black_run

pub data Way {
  from: Place,
  to: Place,
  means: Means,
  minutes: Small,
  closes: Past,
  trouble: Trouble?,
  held: (Small, Day)?,  // for that many minutes past `closes`, if it's a lift
} where from != to

type Village = Place where it is not :grat

// A bus. Each of its departures may have been cancelled, for one day.
pub data Line { from: Village, to: Village, minutes: Small, departures: Map<Past, Day?> }
  where from != to and not departures.is_empty()

const villages: List<Place> = [:dorf, :bad, :alp]
const three_pm = 15 * 60

// That's on 10 February 2027, when Switzerland is an hour ahead of UTC.
pub fn moment_at(past: Int) -> Moment {
  (time.parse("2027-02-10T14:00:59Z") else never) + 1m * past
}

fn Day.date(self) -> Date {
  Date.parse("2027-02-{(9 + Int(self)).zero_pad(2)}") else never
}

pub fn resort_of(ways: [Way], lines: [Line], opens: Opens) -> State {
  var db = State { opening: TimeOfDay.of(15, 0, 0)?.plus(1m * opens) else never }
  for place in Place.all {
    db.areas.put(place.name, Area {
      name: place.name,
      altitude: 0,
      is_village: villages.has(place),
    })
  }

  halt = Halt { reason: :wind, since: Moment.epoch(), revision: "" }
  for i, way in ways {
    id = "{i}"
    db.links.put(id, Link {
      name: id,
      kind: Kind.from_name(way.means.name) else never,
      from_id: way.from.name,
      to_id: way.to.name,
      minutes: way.minutes,
      closes: TimeOfDay.of(15, way.closes, 0) else never,
      is_two_way: way.means is :gondola,
    })

    if way.held is some((minutes, day)) and way.means is :chairlift | :gondola {
      db.holds.put(id, Hold { minute: three_pm + way.closes + minutes, day: day.date() })
    }

    match way.trouble else continue {
      :stopped => db.reports.put(id, Report { stop: halt })
      :closed => db.orders.put(id, Order { closure: halt })
      :queue(minutes, day) => db.reports.put(id, Report {
        wait: Wait { minutes, day: day.date(), reported: Moment.epoch() },
      })
      :reported(past, day) => db.reports.put(id, Report {
        early_close: EarlyClose { minute: three_pm + past, day: day.date() },
      })
      :ordered(past, day) => db.orders.put(id, Order {
        early_close: EarlyClose { minute: three_pm + past, day: day.date() },
      })
    }
  }

  for i, line in lines {
    id = "bus {i}"
    departures = line.departures.keys().map(past => DepartureTime(three_pm + past)).sorted()
    db.buses.put(id, Bus {
      name: id,
      from_id: line.from.name,
      to_id: line.to.name,
      minutes: line.minutes,
      departures,
    })

    for past, cancelled in line.departures {
      day = cancelled else continue
      db.cancellations.put((id, three_pm + past), Cancellation { day: day.date(), revision: "" })
    }
  }

  db
}

// When someone who reaches it then gets off, unless they can't get on.
fn Way.ride(self, reaches: Int, ability: Ability) -> Int? {
  is_too_hard = match @means {
    :chairlift | :gondola => false
    :blue_run => ability is :lifts_only
    :red_run => ability is :lifts_only | :blue
    :black_run => ability is not :black
  }

  var boards = reaches, closes: Int = @closes
  if @held is some((minutes, :today)) and @means is :chairlift | :gondola { closes += minutes }
  match @trouble {
    some(:stopped | :closed) => return none
    some(:queue(minutes, :today)) => boards += minutes
    some(:reported(early, :today) | :ordered(early, :today)) => closes = min(closes, early)
    else => {}
  }

  if is_too_hard or boards >= closes { none } else { boards + @minutes }
}

// Goes forward a minute at a time, and notes where a skier could be standing.
fn first_arrival(
  ways: [Way],
  lines: [Line],
  ability: Ability,
  from: Place,
  leave: Int,
  home: Place,
) -> Int? {
  var standing = Set.of([(from, leave)])
  for minute in leave..=30 {
    if standing.has((home, minute)) { return minute }
    for way in ways {
      arrives = way.ride(minute, ability) else continue
      if standing.has((way.from, minute)) { standing.add((way.to, arrives)) }
      if way.means is :gondola and standing.has((way.to, minute)) {
        standing.add((way.from, arrives))
      }
    }

    for line in lines {
      if not standing.has((line.from, minute)) { continue }
      for departs, cancelled in line.departures {
        if departs - minute >= 3 and cancelled is not some(:today) {
          standing.add((line.to, departs + line.minutes))
        }
      }
    }
  }

  none
}

fn last_departure(
  ways: [Way],
  lines: [Line],
  opens: Opens,
  ability: Ability,
  from: Place,
  home: Place,
) -> Int? {
  for leave in reverse opens..25 {
    if first_arrival(ways, lines, ability, from, leave, home) is not none {
      return three_pm + leave
    }
  }

  none
}

// The ways once one of them is ordered to close. With no time, that's now.
pub fn after_closing(ways: [Way], closed: Int, closes: Past?) -> List<Way> {
  var after = ways.map(it => copy it)
  if closes is some(early) {
    if after[closed].trouble is some(:ordered(_, _)) { after[closed].trouble = none }

    // The order cuts a hold short, or leaves nothing of it.
    usual = ways[closed].closes
    after[closed].closes = min(usual, early)
    if ways[closed].held is some((minutes, day)) {
      after[closed].held = Small.of(min(minutes, early - usual)).map(left => (left, day))
    }
  } else {
    after[closed].trouble = :closed
  }

  after
}

pub fn after_cancelling(lines: [Line], cancelled: Int, departs: Past) -> List<Line> {
  var after = lines.map(it => copy it), departures = copy lines[cancelled].departures
  departures[departs] = :today
  after[cancelled] = Line { ..lines[cancelled], departures }
  after
}

// Each village, area and choice that has a way before a change, and none after it.
pub fn cut_off_by(
  ways: [Way],
  lines: [Line],
  ways_after: [Way],
  lines_after: [Line],
  leave: Int,
) -> List<(Text, Text, Ability)> {
  var lost = List<(Text, Text, Ability)>()
  for village in villages {
    for from in Place.all.filter(it => it != village) {
      for ability in Ability.all {
        if first_arrival(ways, lines, ability, from, leave, village) is not none
            and first_arrival(ways_after, lines_after, ability, from, leave, village) is none {
          lost.push((village.name, from.name, ability))
        }
      }
    }
  }

  lost
}

test "a plan has the model's last departure, its arrival and its other villages" (
  ways: List<Way>,
  all_lines: List<Line>,
  opens: Opens,
  ability: Ability,
  uses_buses: Bool,
  past: Past,
) {
  db = resort_of(ways, all_lines, opens)
  lines: [Line] = if uses_buses { all_lines } else { [] }
  for from in [Place.bad, :alp, :grat] {
    plan = trips.plan(db, moment_at(past), from.name, "dorf", ability, uses_buses)
    last = last_departure(ways, lines, opens, ability, from, :dorf)
    expect plan.last?.leaves == last and plan.leave_by.get(from.name) == last

    switched: [Line] = if uses_buses { [] } else { all_lines }
    expect plan.leave_by_if_switched == last_departure(ways, switched, opens, ability, from, :dorf)

    // Nobody can leave before the opening, but they're offered what they could reach from then.
    leave = max(past, opens)
    arrival = first_arrival(ways, lines, ability, from, leave, :dorf)
    expect plan.from_now?.arrives
      == if past < opens { none } else { arrival.map(it => three_pm + it) }

    in_reach = villages.filter(village => {
      arrival is none
        and village != from
        and first_arrival(ways, lines, :black, from, leave, village) is not none
    })

    offered = plan.fallbacks.map(it => copy it.village.id)
    expect offered.sorted() == in_reach.map(it => Text(it.name)).sorted()
    expect (offered.first() == "dorf") == in_reach.has(:dorf)
  }
}

test "with buses off, every time and route is that of a resort with none" (
  ways: List<Way>,
  lines: List<Line>,
  opens: Opens,
  ability: Ability,
  from: Place,
  past: Past,
) {
  with_some = trips.plan(resort_of(ways, lines, opens), moment_at(past), from.name, "dorf", ability)
  with_none = trips.plan(resort_of(ways, [], opens), moment_at(past), from.name, "dorf", ability)
  expect with_some.last == with_none.last and with_some.from_now == with_none.from_now
  expect with_some.leave_by == with_none.leave_by and with_some.fallbacks == with_none.fallbacks
}

test "a hold's last riders have a way down just when the model gets them to a village" (
  ways: List<Way>,
  opens: Opens,
  past: Past,
  extra: Small,
  has_second_village: Bool,
) {
  // With fewer villages, it takes longer routes to reach one.
  homes: List<Place> = if has_second_village { [:dorf, :bad] } else { [:dorf] }
  var db = resort_of(ways, [], opens)
  for place in Place.all {
    db.areas.put(place.name, Area { name: place.name, altitude: 0, is_village: homes.has(place) })
  }

  for i, lift in ways {
    if lift.means is not :chairlift | :gondola { continue }
    if lift.held is some((earlier, :today)) and earlier >= extra { continue }

    // The model's resort has the hold, which the question comes before.
    var after = copy ways
    after[i].held = (extra, :today)
    until = lift.closes + extra
    arrives = until - 1 + lift.minutes
    ends: List<Place> = if lift.means is :gondola { [lift.to, lift.from] } else { [lift.to] }
    expected = ends.filter(_ => opens < until).map(end => {
      easiest = [Ability.red, :black].first_where(ability => {
        homes.any(home => first_arrival(after, [], ability, end, arrives, home) is not none)
      })

      way_down: WayDown = match easiest {
        some(:red) => :without_black
        some(_) => :only_black
        none => :no_way
      }

      last_riders.Arrival { area: end.name, minute: three_pm + arrives, way_down }
    })

    link = db.links.get("{i}") else never
    expect last_riders.arrivals(db, moment_at(past), link, three_pm + until) == expected
  }
}
