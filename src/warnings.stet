// Which areas a closing or a cancellation would cut off.
import ../share/clock
import ../share/journey { Ability }
import ../share/resort { DepartureTime }
import ../share/status { BusStatus, Cancelled, LinkStatus }
import ../share/urgency
import ./areas { ListedArea, is_village }
import ./journeys
import ./state { State }
import ./today
import ./way_home { can_get_home }

// Areas, by name, that would be cut off for the same choices of runs.
pub data LostAreas { abilities: List<Ability>, area_names: List<Text> }

// What a closing would cut off from one village. Those that lose the most choices come first.
pub data Loss { key village: Text, groups: List<LostAreas> }

// The second list is none if the resort has no buses.
pub data Warning { without_buses: List<Loss>, with_buses: List<Loss>? }

// What a route may use.
pub data Ways { statuses: List<LinkStatus>, buses: List<BusStatus> }

// The ways before and after a closing or a cancellation, for someone who sets off at `leaves`.
data WhatIf { before: Ways, after: Ways, opens: Size, leaves: Size } where opens <= leaves

// A new order takes the place of the last, even if that was for an earlier time.
pub fn with_order(statuses: [LinkStatus], id: Str, minute: Int) -> List<LinkStatus> {
  statuses.map(it => if it.id == id { LinkStatus { ..it, ordered_close: minute } } else { copy it })
}

pub fn with_cancellation(buses: [BusStatus], id: Str, departs: DepartureTime) -> List<BusStatus> {
  // Just that departure of that bus stops running.
  claim result.size == buses.size and every i, was in buses {
    identical(result[i], BusStatus { ..was, cancelled: result[i].cancelled })
      and every time: DepartureTime {
        (any it in result[i].cancelled { it.departs == time })
          == ((was.id == id and time == departs) or any it in was.cancelled { it.departs == time })
      }
  }

  added = [Cancelled { departs, revision: "" }]
  buses.map(it => if it.id == id {
    BusStatus { ..it, cancelled: it.cancelled + added }
  } else {
    copy it
  })
}

// `after` is today's statuses as the closing would leave them.
pub fn warning_if(db: State, now: Moment, after: List<LinkStatus>) -> Warning {
  claim is_warning(result, db, now, after)

  (before, buses) = (today.all_statuses(db, now), today.all_buses(db, now))
  without_buses =
    losses_if(db, now, Ways { statuses: before, buses: [] }, Ways { statuses: after, buses: [] })
  if buses.is_empty() { return Warning { without_buses, with_buses: none } }
  with_buses = losses_if(db, now, Ways { statuses: before, buses }, Ways { statuses: after, buses })
  Warning { without_buses, with_buses }
}

pub fn losses_if(db: State, now: Moment, take before: Ways, take after: Ways) -> List<Loss> {
  claim are_losses(result, db, now, before, after)

  leaves = max(clock.minute_of(today.at_resort(now).time), db.opens())
  what_if = WhatIf { before, after, opens: db.opens(), leaves }
  all_areas = areas.from_the_top(db)
  all_villages = areas.villages(all_areas)
  losses = all_villages.map(village => loss_for(village, all_areas, what_if))

  // These steps lead from the list of areas back to their saved rows.
  prove every i, village in all_villages {
    is_loss_for(losses[i], village.id, db, what_if) and none_is_empty(losses[i].groups)
  }

  shown = losses.filter(loss => not loss.groups.is_empty())

  // A village that loses an area isn't filtered out.
  prove every i, village in all_villages {
    every listed in all_areas {
      every ability: Ability {
        if what_if.cuts_off(listed.id, village.id, ability) {
          names(losses[i].groups, listed.area.name, ability) and shown.has(losses[i])
        }
      }
    }
  }

  prove every village_id: Text {
    if is_village(db, village_id) {
      any village in all_villages { village.id == village_id }
    }
  }

  prove every village in all_villages {
    every area_id: Text {
      every ability: Ability {
        if db.areas.row(area_id) is not none and what_if.cuts_off(area_id, village.id, ability) {
          any loss in shown { is_loss_for(loss, village.id, db, what_if) }
        }
      }
    }
  }

  shown
}

fn loss_for(village: ListedArea, all_areas: [ListedArea], what_if: WhatIf) -> Loss {
  claim result.village == village.area.name and none_is_empty(result.groups)
  claim every name: Text {
    every ability: Ability {
      names(result.groups, name, ability) == any listed in all_areas {
        listed.area.name == name and what_if.cuts_off(listed.id, village.id, ability)
      }
    }
  }

  var lost = List<(Text, Ability)>()
  for ability in Ability.all {
    lost.append(
      what_if.areas_cut_off(all_areas, village.id, ability).map(it => (Text(it.area.name), ability))
    )
  }

  Loss { village: village.area.name, groups: grouped(lost) }
}

fn WhatIf.areas_cut_off(
  self,
  all_areas: [ListedArea],
  village_id: Str,
  ability: Ability,
) -> List<ListedArea> {
  claim every listed: ListedArea {
    result.has(listed) == (all_areas.has(listed) and @cuts_off(listed.id, village_id, ability))
  }

  before = journeys.leave_by_times(@before.statuses, @before.buses, @opens, ability, village_id)
  after = journeys.leave_by_times(@after.statuses, @after.buses, @opens, ability, village_id)
  all_areas.filter(it => {
    urgency.of(before.get(it.id), @leaves) is not :cut_off
      and urgency.of(after.get(it.id), @leaves) is :cut_off
  })
}

// Takes an area's name for each choice that it loses.
fn grouped(lost: [(Text, Ability)]) -> List<LostAreas> {
  claim none_is_empty(result)
  claim every name: Text {
    every ability: Ability { names(result, name, ability) == lost.has((name, ability)) }
  }

  var groups = List<LostAreas>()
  area_names = Set.of(lost.map(it => copy it.0).sorted())
  for name in area_names {
    invariant none_is_empty(groups) and every other: Text {
      every ability: Ability {
        names(groups, other, ability) == (lost.has((other, ability)) and not _rest.has(other))
      }
    }

    abilities = Ability.all.filter(ability => lost.has((name, ability)))
    match groups.find_where(it => it.abilities == abilities) {
      some(i) => groups[i].area_names.push(name)
      none => groups.push(LostAreas { abilities, area_names: [name] })
    }
  }

  groups.sorted_by(it => -it.abilities.size)
}

// ## What the claims mean

// The first list has buses off, and the second has them on, both before and after the closing.
pub spec fn is_warning(warning: Warning, db: State, now: Moment, after: List<LinkStatus>) -> Bool {
  (before, buses) = (today.all_statuses(db, now), today.all_buses(db, now))
  are_losses(
    warning.without_buses,
    db,
    now,
    Ways { statuses: before, buses: [] },
    Ways { statuses: after, buses: [] },
  )
    and (warning.with_buses is none) == db.buses.entries().is_empty()
    and if warning.with_buses is some(losses) {
      are_losses(losses, db, now, Ways { statuses: before, buses }, Ways { statuses: after, buses })
    }
}

// Each loss is right, and every village that would lose an area has one. Before the opening, that's
// for someone who leaves at the opening.
pub spec fn are_losses(losses: [Loss], db: State, now: Moment, before: Ways, after: Ways) -> Bool {
  opens = db.opening.hour * 60 + db.opening.minute
  leaves = max(clock.minute_of(today.at_resort(now).time), opens)
  what_if = WhatIf { before, after, opens, leaves }
  (every loss in losses {
    names_something(loss) and any village_id: Text { is_loss_for(loss, village_id, db, what_if) }
  })
    and every village_id: Text {
      every area_id: Text {
        every ability: Ability {
          if is_village(db, village_id)
              and db.areas.row(area_id) is not none
              and what_if.cuts_off(area_id, village_id, ability) {
            any loss in losses { is_loss_for(loss, village_id, db, what_if) }
          }
        }
      }
    }
}

// It names just the areas that would be cut off from that village, each for just those choices.
spec fn is_loss_for(loss: Loss, village_id: Str, db: State, what_if: WhatIf) -> Bool {
  opaque

  is_village(db, village_id)
    and db.areas.row(village_id)?.name == loss.village
    and every name: Text {
      every ability: Ability {
        names(loss.groups, name, ability) == any area_id: Text {
          db.areas.row(area_id)?.name == name and what_if.cuts_off(area_id, village_id, ability)
        }
      }
    }
}

spec fn names_something(loss: Loss) -> Bool {
  not loss.groups.is_empty() and none_is_empty(loss.groups)
}

spec fn none_is_empty(groups: [LostAreas]) -> Bool {
  every group in groups {
    not group.area_names.is_empty() and not group.abilities.is_empty()
  }
}

spec fn names(groups: [LostAreas], name: Str, ability: Ability) -> Bool {
  any group in groups { group.area_names.has(name) and group.abilities.has(ability) }
}

// Someone who leaves then, with that choice of runs, can get home, but not afterward.
spec fn WhatIf.cuts_off(self, from: Str, home: Str, ability: Ability) -> Bool {
  from != home
    and can_get_home(@before.statuses, @before.buses, @opens, ability, from, @leaves, home)
    and not can_get_home(@after.statuses, @after.buses, @opens, ability, from, @leaves, home)
}
