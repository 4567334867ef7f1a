// What a controller watches: when each area will be cut off from each village, and which areas a
// closing or a cancellation would cut off.
import time { TimeOfDay }
import server/backend { Now, Staff }
import ../share/clock
import ../share/journey { Ability, minutes_before_bus }
import ../share/resort { DepartureTime }
import ../share/status { BusStatus, Cancelled, LinkStatus }
import ../share/urgency
import ./areas { ListedArea }
import ./cancellations
import ./early_closing
import ./journeys
import ./links
import ./search { Departure }
import ./state { State }
import ./today { ResortTime }
import ./trips
import ./way_home { can_get_home, is_last_departure }

// What decides a last departure: a lift or a run that closes at `time`, or a bus that leaves then.
pub data Bottleneck { name: Text, time: Int, is_bus: Bool }

// Both optionals are none if the area has no way to the village today.
pub data CutOff { key area_id: Text, name: Text, leave_by: Int?, bottleneck: Bottleneck? }

// The earliest come first.
pub data VillageCutOffs { key id: Text, name: Text, cut_offs: List<CutOff> }

pub data Board {
  as_of: ResortTime,
  ability: Ability,
  uses_buses: Bool,
  villages: List<VillageCutOffs>,
}

export query board(
  _: Staff,
  db: State,
  now: Now,
  ability: Ability,
  uses_buses: Bool = false,
) -> Board {
  claim succeeds and result.ability == ability and result.uses_buses == uses_buses
  claim succeeds and lists_every_village(result, db)
  claim succeeds and every village in result.villages {
    lists_every_other_area(village, db)
      and has_right_times(
        village,
        today.all_statuses(db, now),
        journeys.buses_if(uses_buses, today.all_buses(db, now)),
        db.opens(),
        ability,
      )
  }

  (all_areas, statuses) = (areas.from_the_top(db), today.all_statuses(db, now))
  all_buses = today.all_buses(db, now)
  buses = journeys.buses_if(uses_buses, all_buses)
  listed = villages(all_areas)
    .map(village => cut_offs_from(village, all_areas, statuses, buses, db.opens(), ability))
  Board { as_of: today.as_of(now), ability, uses_buses, villages: listed }
}

fn cut_offs_from(
  village: ListedArea,
  all_areas: [ListedArea],
  statuses: [LinkStatus],
  buses: [BusStatus],
  opens: Size,
  ability: Ability,
) -> VillageCutOffs {
  claim result.id == village.id and result.name == village.area.name
  claim has_right_times(result, statuses, buses, opens, ability)
  claim every row in result.cut_offs {
    row.area_id != village.id
      and any listed in all_areas { listed.id == row.area_id and listed.area.name == row.name }
  }

  claim every listed in all_areas {
    listed.id == village.id or any row in result.cut_offs { row.area_id == listed.id }
  }

  departures = journeys.last_departures(statuses, buses, opens, ability, village.id)
  cut_offs = all_areas
    .filter(it => it.id != village.id)
    .map(it => cut_off_for(it, departures, statuses, buses))
    .sorted_by(it => it.leave_by else -1)
  VillageCutOffs { id: village.id, name: village.area.name, cut_offs }
}

fn villages(all_areas: [ListedArea]) -> List<ListedArea> {
  all_areas.filter(it => it.area.is_village).sorted_by(it => it.area.name[..])
}

fn cut_off_for(
  listed: ListedArea,
  departures: Map<Text, Departure>,
  statuses: [LinkStatus],
  buses: [BusStatus],
) -> CutOff {
  var cut_off = CutOff {
    area_id: listed.id,
    name: listed.area.name,
    leave_by: none,
    bottleneck: none,
  }

  if departures.get(listed.id) is some(found) {
    cut_off.leave_by = found.leave_by
    cut_off.bottleneck = find_bottleneck(found, statuses, buses)
  }

  cut_off
}

// That's the first one on the route that's reached with no minute to spare.
fn find_bottleneck(
  departure: Departure,
  statuses: [LinkStatus],
  buses: [BusStatus],
) -> Bottleneck? {
  var minute = departure.leave_by
  for hop in departure.route {
    boards = hop.boards(minute) else panic("the route works")
    match hop.boarding {
      :queue(_, closes) if boards == closes - 1 => {
        status = try statuses.first_where(it => it.id == hop.link_id)
        return Bottleneck { name: status.link.name, time: closes, is_bus: false }
      }
      :timetable(_) if boards == minute + minutes_before_bus => {
        status = try buses.first_where(it => it.id == hop.link_id)
        return Bottleneck { name: status.bus.name, time: boards, is_bus: true }
      }
      else => {}
    }

    minute = boards + hop.minutes
  }

  none
}

// Areas, by name, that would be cut off for the same choices of runs.
pub data LostAreas { abilities: List<Ability>, area_names: List<Text> }

// What a closing would cut off from one village. Those that lose the most choices come first.
pub data Loss { key village: Text, groups: List<LostAreas> }

// The second list is none if the resort has no buses.
pub data Warning { without_buses: List<Loss>, with_buses: List<Loss>? }

// What a route may use.
data Ways { statuses: List<LinkStatus>, buses: List<BusStatus> }

// Those before and after a closing or a cancellation, for someone who sets off at `leaves`.
data Closing { before: Ways, after: Ways, opens: Size, leaves: Size } where opens <= leaves

// What closing a lift or a run now would do.
export query if_closed(_: Staff, db: State, now: Now, id: Text) -> Warning {
  claim succeeds
    and is_warning(result, db, now, today.all_statuses(db, now).filter(it => it.id != id))

  warning_if(db, now, today.all_statuses(db, now).filter(it => it.id != id))
}

// What ordering it to close at this time would do. It refuses a time that the order would.
export query if_closed_early(
  _: Staff,
  db: State,
  now: Now,
  id: Text,
  closes: TimeOfDay,
) -> Warning {
  spec saved_hold = today.held_on(today.at_resort(now).date, db, id)
  claim succeeds
    == (db.links.row(id) is some(link)
      and early_closing.may_replace(none, none, closes, link, saved_hold, now))
  claim if succeeds {
    is_warning(
      result,
      db,
      now,
      with_order(today.all_statuses(db, now), id, clock.minute_of(closes)),
    )
  }

  held = today.held_until(db, id, today.at_resort(now).date)
  minute = early_closing.checked_minute(closes, links.find(db, id), held, now)
  warning_if(db, now, with_order(today.all_statuses(db, now), id, minute))
}

// A new order takes the place of the last, even if that was for an earlier time.
fn with_order(statuses: [LinkStatus], id: Str, minute: Int) -> List<LinkStatus> {
  statuses.map(it => if it.id == id { LinkStatus { ..it, ordered_close: minute } } else { copy it })
}

// What cancelling one of today's departures would do. It refuses one that can't be cancelled.
export query if_cancelled(
  _: Staff,
  db: State,
  now: Now,
  id: Text,
  departs: DepartureTime,
) -> List<Loss> {
  claim succeeds == cancellations.is_to_come(db, id, departs, now)
  claim if succeeds {
    are_losses(
      result,
      db,
      now,
      Ways { statuses: today.all_statuses(db, now), buses: today.all_buses(db, now) },
      Ways {
        statuses: today.all_statuses(db, now),
        buses: with_cancellation(today.all_buses(db, now), id, departs),
      },
    )
  }

  _ = cancellations.find_to_come(db, id, departs, now)
  (statuses, buses) = (today.all_statuses(db, now), today.all_buses(db, now))
  after = Ways { statuses, buses: with_cancellation(buses, id, departs) }
  losses_if(db, now, Ways { statuses, buses }, after)
}

fn with_cancellation(buses: [BusStatus], id: Str, departs: DepartureTime) -> List<BusStatus> {
  // Just that departure of that bus stops running.
  claim result.size == buses.size and every i, was in buses {
    identical(result[i], BusStatus { ..was, cancelled: result[i].cancelled })
      and every time: DepartureTime {
        (any it in result[i].cancelled { it.departs == time })
          == ((was.id == id and time == departs) or any it in was.cancelled { it.departs == time })
      }
  }

  added = [Cancelled { departs, revision: "" }]
  buses.map(it => if it.id == id {
    BusStatus { ..it, cancelled: it.cancelled + added }
  } else {
    copy it
  })
}

// `after` is today's statuses as the closing would leave them.
fn warning_if(db: State, now: Moment, after: List<LinkStatus>) -> Warning {
  claim is_warning(result, db, now, after)

  (before, buses) = (today.all_statuses(db, now), today.all_buses(db, now))
  without_buses =
    losses_if(db, now, Ways { statuses: before, buses: [] }, Ways { statuses: after, buses: [] })
  if buses.is_empty() { return Warning { without_buses, with_buses: none } }
  with_buses = losses_if(db, now, Ways { statuses: before, buses }, Ways { statuses: after, buses })
  Warning { without_buses, with_buses }
}

fn losses_if(db: State, now: Moment, take before: Ways, take after: Ways) -> List<Loss> {
  claim are_losses(result, db, now, before, after)

  leaves = max(clock.minute_of(today.at_resort(now).time), db.opens())
  closing = Closing { before, after, opens: db.opens(), leaves }
  all_areas = areas.from_the_top(db)
  all_villages = villages(all_areas)
  losses = all_villages.map(village => loss_for(village, all_areas, closing))

  // These steps lead from the list of areas back to their saved rows.
  prove every i, village in all_villages {
    is_loss_for(losses[i], village.id, db, closing) and none_is_empty(losses[i].groups)
  }

  shown = losses.filter(loss => not loss.groups.is_empty())

  // A village that loses an area isn't filtered out.
  prove every i, village in all_villages {
    every listed in all_areas {
      every ability: Ability {
        if closing.cuts_off(listed.id, village.id, ability) {
          names(losses[i].groups, listed.area.name, ability) and shown.has(losses[i])
        }
      }
    }
  }

  prove every village_id: Text {
    if is_village(db, village_id) {
      any village in all_villages { village.id == village_id }
    }
  }

  prove every village in all_villages {
    every area_id: Text {
      every ability: Ability {
        if db.areas.row(area_id) is not none and closing.cuts_off(area_id, village.id, ability) {
          any loss in shown { is_loss_for(loss, village.id, db, closing) }
        }
      }
    }
  }

  shown
}

fn loss_for(village: ListedArea, all_areas: [ListedArea], closing: Closing) -> Loss {
  claim result.village == village.area.name and none_is_empty(result.groups)
  claim every name: Text {
    every ability: Ability {
      names(result.groups, name, ability) == any listed in all_areas {
        listed.area.name == name and closing.cuts_off(listed.id, village.id, ability)
      }
    }
  }

  var lost = List<(Text, Ability)>()
  for ability in Ability.all {
    lost.append(
      closing.areas_cut_off(all_areas, village.id, ability).map(it => (Text(it.area.name), ability))
    )
  }

  Loss { village: village.area.name, groups: grouped(lost) }
}

fn Closing.areas_cut_off(
  self,
  all_areas: [ListedArea],
  village_id: Str,
  ability: Ability,
) -> List<ListedArea> {
  claim every listed: ListedArea {
    result.has(listed) == (all_areas.has(listed) and @cuts_off(listed.id, village_id, ability))
  }

  before = journeys.leave_by_times(@before.statuses, @before.buses, @opens, ability, village_id)
  after = journeys.leave_by_times(@after.statuses, @after.buses, @opens, ability, village_id)
  all_areas.filter(it => {
    urgency.of(before.get(it.id), @leaves) is not :cut_off
      and urgency.of(after.get(it.id), @leaves) is :cut_off
  })
}

// Takes an area's name for each choice that it loses.
fn grouped(lost: [(Text, Ability)]) -> List<LostAreas> {
  claim none_is_empty(result)
  claim every name: Text {
    every ability: Ability { names(result, name, ability) == lost.has((name, ability)) }
  }

  var groups = List<LostAreas>()
  area_names = Set.of(lost.map(it => copy it.0).sorted())
  for name in area_names {
    invariant none_is_empty(groups) and every other: Text {
      every ability: Ability {
        names(groups, other, ability) == (lost.has((other, ability)) and not _rest.has(other))
      }
    }

    abilities = Ability.all.filter(ability => lost.has((name, ability)))
    match groups.find_where(it => it.abilities == abilities) {
      some(i) => groups[i].area_names.push(name)
      none => groups.push(LostAreas { abilities, area_names: [name] })
    }
  }

  groups.sorted_by(it => -it.abilities.size)
}

// ## What the claims mean

spec fn is_village(db: State, id: Str) -> Bool { db.areas.row(id)?.is_village == true }

spec fn lists_every_village(shown: Board, db: State) -> Bool {
  (every village in shown.villages {
    is_village(db, village.id) and db.areas.row(village.id)?.name == village.name
  })
    and every id: Text {
      if is_village(db, id) {
        any village in shown.villages { village.id == id }
      }
    }
}

spec fn lists_every_other_area(village: VillageCutOffs, db: State) -> Bool {
  (every row in village.cut_offs {
    row.area_id != village.id and db.areas.row(row.area_id)?.name == row.name
  })
    and every id: Text {
      if db.areas.row(id) is not none and id != village.id {
        any row in village.cut_offs { row.area_id == id }
      }
    }
}

spec fn has_right_times(
  village: VillageCutOffs,
  statuses: [LinkStatus],
  buses: [BusStatus],
  opens: Int,
  ability: Ability,
) -> Bool {
  every row in village.cut_offs {
    is_last_departure(row.leave_by, statuses, buses, opens, ability, row.area_id, village.id)
  }
}

// The first list has buses off, and the second has them on, both before and after the closing.
spec fn is_warning(warning: Warning, db: State, now: Moment, after: List<LinkStatus>) -> Bool {
  (before, buses) = (today.all_statuses(db, now), today.all_buses(db, now))
  are_losses(
    warning.without_buses,
    db,
    now,
    Ways { statuses: before, buses: [] },
    Ways { statuses: after, buses: [] },
  )
    and (warning.with_buses is none) == db.buses.entries().is_empty()
    and if warning.with_buses is some(losses) {
      are_losses(losses, db, now, Ways { statuses: before, buses }, Ways { statuses: after, buses })
    }
}

// Each loss is right, and every village that would lose an area has one. Before the opening, that's
// for someone who leaves at the opening.
spec fn are_losses(losses: [Loss], db: State, now: Moment, before: Ways, after: Ways) -> Bool {
  opens = db.opening.hour * 60 + db.opening.minute
  leaves = max(clock.minute_of(today.at_resort(now).time), opens)
  closing = Closing { before, after, opens, leaves }
  (every loss in losses {
    names_something(loss) and any village_id: Text { is_loss_for(loss, village_id, db, closing) }
  })
    and every village_id: Text {
      every area_id: Text {
        every ability: Ability {
          if is_village(db, village_id)
              and db.areas.row(area_id) is not none
              and closing.cuts_off(area_id, village_id, ability) {
            any loss in losses { is_loss_for(loss, village_id, db, closing) }
          }
        }
      }
    }
}

// It names just the areas that would be cut off from that village, each for just those choices.
spec fn is_loss_for(loss: Loss, village_id: Str, db: State, closing: Closing) -> Bool {
  opaque

  is_village(db, village_id)
    and db.areas.row(village_id)?.name == loss.village
    and every name: Text {
      every ability: Ability {
        names(loss.groups, name, ability) == any area_id: Text {
          db.areas.row(area_id)?.name == name and closing.cuts_off(area_id, village_id, ability)
        }
      }
    }
}

spec fn names_something(loss: Loss) -> Bool {
  not loss.groups.is_empty() and none_is_empty(loss.groups)
}

spec fn none_is_empty(groups: [LostAreas]) -> Bool {
  every group in groups {
    not group.area_names.is_empty() and not group.abilities.is_empty()
  }
}

spec fn names(groups: [LostAreas], name: Str, ability: Ability) -> Bool {
  any group in groups { group.area_names.has(name) and group.abilities.has(ability) }
}

// Someone who leaves then, with that choice of runs, can get home, but not after the closing.
spec fn Closing.cuts_off(self, from: Str, home: Str, ability: Ability) -> Bool {
  from != home
    and can_get_home(@before.statuses, @before.buses, @opens, ability, from, @leaves, home)
    and not can_get_home(@after.statuses, @after.buses, @opens, ability, from, @leaves, home)
}
