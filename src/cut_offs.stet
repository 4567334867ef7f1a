// What a controller watches: when each area will be cut off from each village.
import server/backend { Now, Staff }
import ../share/clock
import ../share/journey { Ability }
import ../share/status { LinkStatus }
import ../share/urgency
import ./areas { ListedArea }
import ./journeys
import ./search { Departure }
import ./state { State }
import ./today
import ./trips

// The lift or run whose closing time decides a last departure.
pub data Bottleneck { name: Text, closes: Int }

// Both optionals are none if the area has had no way to the village today.
pub data CutOff { key area_id: Text, name: Text, leave_by: Int?, bottleneck: Bottleneck? }

// The earliest come first.
pub data VillageCutOffs { key id: Text, name: Text, cut_offs: List<CutOff> }

pub data Board { ability: Ability, villages: List<VillageCutOffs> }

export query board(_: Staff, db: State, now: Now, ability: Ability) -> Board {
  (all_areas, statuses) = (areas.from_the_top(db), today.all_statuses(db, now))
  hops = journeys.open_hops(statuses, ability)
  listed = villages(all_areas).map(village => {
    departures = search.last_departures(hops, village.id)
    cut_offs = all_areas
      .filter(it => it.id != village.id)
      .map(it => cut_off_for(it, departures, statuses))
      .sorted_by(it => it.leave_by else -1)
    VillageCutOffs { id: village.id, name: village.area.name, cut_offs }
  })

  Board { ability, villages: listed }
}

fn villages(all_areas: [ListedArea]) -> List<ListedArea> {
  all_areas.filter(it => it.area.is_village).sorted_by(it => it.area.name[..])
}

fn cut_off_for(
  listed: ListedArea,
  departures: Map<Text, Departure>,
  statuses: [LinkStatus],
) -> CutOff {
  var cut_off = CutOff {
    area_id: listed.id,
    name: listed.area.name,
    leave_by: none,
    bottleneck: none,
  }

  if departures.get(listed.id) is some(found) {
    cut_off.leave_by = found.leave_by
    cut_off.bottleneck = find_bottleneck(found, statuses)
  }

  cut_off
}

// That's the first one on the route that's boarded in its last minute.
fn find_bottleneck(departure: Departure, statuses: [LinkStatus]) -> Bottleneck? {
  var minute = departure.leave_by
  for hop in departure.route {
    minute += hop.wait
    if minute == hop.closes - 1 {
      status = try statuses.first_where(it => it.id == hop.link_id)
      return Bottleneck { name: status.link.name, closes: hop.closes }
    }

    minute += hop.minutes
  }

  none
}

// The areas, by name, that can still reach a village and no longer would.
pub data Loss { key village: Text, area_names: List<Text> }

// What closing a lift or a run now would do, even to people who can ski anything.
export query if_closed(_: Staff, db: State, now: Now, id: Text) -> List<Loss> {
  (all_areas, statuses) = (areas.from_the_top(db), today.all_statuses(db, now))
  (others, minute) =
    (statuses.filter(it => it.id != id), clock.minute_of(today.at_resort(now).time))

  var losses = List<Loss>()
  for village in villages(all_areas) {
    with_it = trips.last_departures(statuses, :black, village.id)
    without_it = trips.last_departures(others, :black, village.id)
    lost = all_areas.filter(it => {
      urgency.of(with_it.get(it.id), minute) is not :cut_off
        and urgency.of(without_it.get(it.id), minute) is :cut_off
    })

    if not lost.is_empty() {
      losses.push(Loss {
        village: village.area.name,
        area_names: lost.map(it => copy it.area.name),
      })
    }
  }

  losses
}
