// What a controller watches: when each area will be cut off from each village.
import server/backend { Now, Staff }
import ../share/clock
import ../share/journey { Ability }
import ../share/status { LinkStatus }
import ../share/urgency
import ./areas { ListedArea }
import ./journeys
import ./search { Departure }
import ./state { State }
import ./today
import ./trips
import ./way_home { can_get_home, is_last_departure }

// The lift or run whose closing time decides a last departure.
pub data Bottleneck { name: Text, closes: Int }

// Both optionals are none if the area has no way to the village today.
pub data CutOff { key area_id: Text, name: Text, leave_by: Int?, bottleneck: Bottleneck? }

// The earliest come first.
pub data VillageCutOffs { key id: Text, name: Text, cut_offs: List<CutOff> }

pub data Board { ability: Ability, villages: List<VillageCutOffs> }

export query board(_: Staff, db: State, now: Now, ability: Ability) -> Board {
  claim succeeds and result.ability == ability
  claim succeeds and lists_every_village(result, db)
  claim succeeds and every village in result.villages {
    lists_every_other_area(village, db)
      and has_right_times(village, today.all_statuses(db, now), db.opens(), ability)
  }

  (all_areas, statuses) = (areas.from_the_top(db), today.all_statuses(db, now))
  listed = villages(all_areas)
    .map(village => cut_offs_from(village, all_areas, statuses, db.opens(), ability))
  Board { ability, villages: listed }
}

fn cut_offs_from(
  village: ListedArea,
  all_areas: [ListedArea],
  statuses: [LinkStatus],
  opens: Size,
  ability: Ability,
) -> VillageCutOffs {
  claim result.id == village.id and result.name == village.area.name
  claim has_right_times(result, statuses, opens, ability)
  claim every row in result.cut_offs {
    row.area_id != village.id
      and any listed in all_areas { listed.id == row.area_id and listed.area.name == row.name }
  }

  claim every listed in all_areas {
    listed.id == village.id or any row in result.cut_offs { row.area_id == listed.id }
  }

  departures = journeys.last_departures(statuses, opens, ability, village.id)
  cut_offs = all_areas
    .filter(it => it.id != village.id)
    .map(it => cut_off_for(it, departures, statuses))
    .sorted_by(it => it.leave_by else -1)
  VillageCutOffs { id: village.id, name: village.area.name, cut_offs }
}

fn villages(all_areas: [ListedArea]) -> List<ListedArea> {
  all_areas.filter(it => it.area.is_village).sorted_by(it => it.area.name[..])
}

fn cut_off_for(
  listed: ListedArea,
  departures: Map<Text, Departure>,
  statuses: [LinkStatus],
) -> CutOff {
  var cut_off = CutOff {
    area_id: listed.id,
    name: listed.area.name,
    leave_by: none,
    bottleneck: none,
  }

  if departures.get(listed.id) is some(found) {
    cut_off.leave_by = found.leave_by
    cut_off.bottleneck = find_bottleneck(found, statuses)
  }

  cut_off
}

// That's the first one on the route that's boarded in its last minute.
fn find_bottleneck(departure: Departure, statuses: [LinkStatus]) -> Bottleneck? {
  var minute = departure.leave_by
  for hop in departure.route {
    minute += hop.wait
    if minute == hop.closes - 1 {
      status = try statuses.first_where(it => it.id == hop.link_id)
      return Bottleneck { name: status.link.name, closes: hop.closes }
    }

    minute += hop.minutes
  }

  none
}

// The areas, by name, that can still reach a village and no longer would.
pub data Loss { key village: Text, area_names: List<Text> }

// What closing a lift or a run now would do, even to people who can ski anything.
export query if_closed(_: Staff, db: State, now: Now, id: Text) -> List<Loss> {
  spec minute_now = max(clock.minute_of(today.at_resort(now).time), db.opens())
  claim succeeds and are_losses(result, db, today.all_statuses(db, now), id, minute_now)

  (all_areas, statuses) = (areas.from_the_top(db), today.all_statuses(db, now))
  minute = max(clock.minute_of(today.at_resort(now).time), db.opens())
  all_villages = villages(all_areas)
  losses = all_villages.map(village => loss_for(village, all_areas, statuses, id, minute))

  // These steps lead from the list of areas back to their saved rows.
  prove every i, village in all_villages {
    is_loss_for(losses[i], village.id, db, statuses, id, minute)
  }

  shown = losses.filter(loss => not loss.area_names.is_empty())

  // A village that loses an area isn't filtered out.
  prove every i, village in all_villages {
    every listed in all_areas {
      if would_be_cut_off(statuses, id, listed.id, minute, village.id) {
        losses[i].area_names.has(listed.area.name) and shown.has(losses[i])
      }
    }
  }

  prove every village_id: Text {
    if is_village(db, village_id) {
      any village in all_villages { village.id == village_id }
    }
  }

  prove every village in all_villages {
    every area_id: Text {
      if db.areas.row(area_id) is not none
          and would_be_cut_off(statuses, id, area_id, minute, village.id) {
        any loss in shown { is_loss_for(loss, village.id, db, statuses, id, minute) }
      }
    }
  }

  shown
}

fn loss_for(
  village: ListedArea,
  all_areas: [ListedArea],
  statuses: [LinkStatus],
  id: Str,
  minute: Size,
) -> Loss {
  claim result.village == village.area.name
  claim every name: Text {
    result.area_names.has(name) == any listed in all_areas {
      listed.area.name == name and would_be_cut_off(statuses, id, listed.id, minute, village.id)
    }
  }

  with_it = trips.last_departures(statuses, minute, :black, village.id)
  without_it = trips.last_departures(statuses.filter(it => it.id != id), minute, :black, village.id)
  lost = all_areas.filter(it => {
    urgency.of(with_it.get(it.id), minute) is not :cut_off
      and urgency.of(without_it.get(it.id), minute) is :cut_off
  })

  Loss { village: village.area.name, area_names: lost.map(it => copy it.area.name) }
}

// ## What the claims mean

spec fn is_village(db: State, id: Str) -> Bool { db.areas.row(id)?.is_village == true }

spec fn lists_every_village(shown: Board, db: State) -> Bool {
  (every village in shown.villages {
    is_village(db, village.id) and db.areas.row(village.id)?.name == village.name
  })
    and every id: Text {
      if is_village(db, id) {
        any village in shown.villages { village.id == id }
      }
    }
}

spec fn lists_every_other_area(village: VillageCutOffs, db: State) -> Bool {
  (every row in village.cut_offs {
    row.area_id != village.id and db.areas.row(row.area_id)?.name == row.name
  })
    and every id: Text {
      if db.areas.row(id) is not none and id != village.id {
        any row in village.cut_offs { row.area_id == id }
      }
    }
}

spec fn has_right_times(
  village: VillageCutOffs,
  statuses: [LinkStatus],
  opens: Int,
  ability: Ability,
) -> Bool {
  every row in village.cut_offs {
    is_last_departure(row.leave_by, statuses, opens, ability, row.area_id, village.id)
  }
}

// Each loss is right, and every village that would lose an area has one.
spec fn are_losses(
  losses: [Loss],
  db: State,
  statuses: [LinkStatus],
  link_id: Str,
  minute: Int,
) -> Bool {
  (every loss in losses {
    not loss.area_names.is_empty()
      and any village_id: Text { is_loss_for(loss, village_id, db, statuses, link_id, minute) }
  })
    and every village_id: Text {
      every area_id: Text {
        if is_village(db, village_id)
            and db.areas.row(area_id) is not none
            and would_be_cut_off(statuses, link_id, area_id, minute, village_id) {
          any loss in losses { is_loss_for(loss, village_id, db, statuses, link_id, minute) }
        }
      }
    }
}

// It names just the areas that would be cut off from that village.
spec fn is_loss_for(
  loss: Loss,
  village_id: Str,
  db: State,
  statuses: [LinkStatus],
  link_id: Str,
  minute: Int,
) -> Bool {
  opaque

  is_village(db, village_id)
    and db.areas.row(village_id)?.name == loss.village
    and every name: Text {
      loss.area_names.has(name) == any area_id: Text {
        db.areas.row(area_id)?.name == name
          and would_be_cut_off(statuses, link_id, area_id, minute, village_id)
      }
    }
}

// Someone who leaves now, whichever runs they ski, can get home, but not without that lift or run.
spec fn would_be_cut_off(
  statuses: [LinkStatus],
  link_id: Str,
  from: Str,
  minute: Int,
  home: Str,
) -> Bool {
  from != home and any ability: Ability {
    can_get_home(statuses, minute, ability, from, minute, home)
      and not can_get_home(
        statuses.filter(it => it.id != link_id),
        minute,
        ability,
        from,
        minute,
        home,
      )
  }
}
