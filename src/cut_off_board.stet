// The controller's board: when each area will be cut off from each village, and what decides it.
import ../share/journey { Ability, minutes_before_bus }
import ../share/status { BusStatus, LinkStatus }
import ./areas { ListedArea, is_village }
import ./journeys
import ./search { Departure }
import ./state { State }
import ./today { ResortTime }
import ./way_home { is_last_departure }

// What decides a last departure: a lift or a run that closes at `time`, or a bus that leaves then.
pub data Bottleneck { name: Text, time: Int, is_bus: Bool }

// Both optionals are none if the area has no way to the village today.
pub data CutOff { key area_id: Text, name: Text, leave_by: Int?, bottleneck: Bottleneck? }

// The earliest come first.
pub data VillageCutOffs { key id: Text, name: Text, cut_offs: List<CutOff> }

pub data Board {
  as_of: ResortTime,
  ability: Ability,
  uses_buses: Bool,
  villages: List<VillageCutOffs>,
}

pub fn cut_offs_from(
  village: ListedArea,
  all_areas: [ListedArea],
  statuses: [LinkStatus],
  buses: [BusStatus],
  opens: Size,
  ability: Ability,
) -> VillageCutOffs {
  claim result.id == village.id and result.name == village.area.name
  claim has_right_times(result, statuses, buses, opens, ability)
  claim every row in result.cut_offs {
    row.area_id != village.id
      and any listed in all_areas { listed.id == row.area_id and listed.area.name == row.name }
  }

  claim every listed in all_areas {
    listed.id == village.id or any row in result.cut_offs { row.area_id == listed.id }
  }

  departures = journeys.last_departures(statuses, buses, opens, ability, village.id)
  cut_offs = all_areas
    .filter(it => it.id != village.id)
    .map(it => cut_off_for(it, departures, statuses, buses))
    .sorted_by(it => it.leave_by else -1)
  VillageCutOffs { id: village.id, name: village.area.name, cut_offs }
}

fn cut_off_for(
  listed: ListedArea,
  departures: Map<Text, Departure>,
  statuses: [LinkStatus],
  buses: [BusStatus],
) -> CutOff {
  var cut_off = CutOff {
    area_id: listed.id,
    name: listed.area.name,
    leave_by: none,
    bottleneck: none,
  }

  if departures.get(listed.id) is some(found) {
    cut_off.leave_by = found.leave_by
    cut_off.bottleneck = find_bottleneck(found, statuses, buses)
  }

  cut_off
}

// That's the first one on the route that's reached with no minute to spare.
fn find_bottleneck(
  departure: Departure,
  statuses: [LinkStatus],
  buses: [BusStatus],
) -> Bottleneck? {
  var minute = departure.leave_by
  for hop in departure.route {
    boards = hop.boards(minute) else panic("the route works")
    match hop.boarding {
      :queue(_, closes) if boards == closes - 1 => {
        status = try statuses.first_where(it => it.id == hop.link_id)
        return Bottleneck { name: status.link.name, time: closes, is_bus: false }
      }
      :timetable(_) if boards == minute + minutes_before_bus => {
        status = try buses.first_where(it => it.id == hop.link_id)
        return Bottleneck { name: status.bus.name, time: boards, is_bus: true }
      }
      else => {}
    }

    minute = boards + hop.minutes
  }

  none
}

// ## What the claims mean

pub spec fn lists_every_village(shown: Board, db: State) -> Bool {
  (every village in shown.villages {
    is_village(db, village.id) and db.areas.row(village.id)?.name == village.name
  })
    and every id: Text {
      if is_village(db, id) {
        any village in shown.villages { village.id == id }
      }
    }
}

pub spec fn lists_every_other_area(village: VillageCutOffs, db: State) -> Bool {
  (every row in village.cut_offs {
    row.area_id != village.id and db.areas.row(row.area_id)?.name == row.name
  })
    and every id: Text {
      if db.areas.row(id) is not none and id != village.id {
        any row in village.cut_offs { row.area_id == id }
      }
    }
}

pub spec fn has_right_times(
  village: VillageCutOffs,
  statuses: [LinkStatus],
  buses: [BusStatus],
  opens: Int,
  ability: Ability,
) -> Bool {
  every row in village.cut_offs {
    is_last_departure(row.leave_by, statuses, buses, opens, ability, row.area_id, village.id)
  }
}
