// The calls that tell a controller about cut-offs. cut_off_board.stet works out the board, and
// warnings.stet the warnings. The calls are together here since this file's name is in their paths.
import time { TimeOfDay }
import server/backend { Now, Staff }
import ../share/clock
import ../share/journey { Ability }
import ../share/resort { DepartureTime }
import ./areas
import ./cancellations
import ./cut_off_board {
  Board, cut_offs_from, has_right_times, lists_every_other_area, lists_every_village,
}
import ./early_closing
import ./journeys
import ./links
import ./state { State }
import ./today
import ./warnings {
  Loss, Warning, Ways, are_losses, is_warning, losses_if, warning_if, with_cancellation, with_order,
}

export query board(
  _: Staff,
  db: State,
  now: Now,
  ability: Ability,
  uses_buses: Bool = false,
) -> Board {
  claim succeeds and result.ability == ability and result.uses_buses == uses_buses
  claim succeeds and lists_every_village(result, db)
  claim succeeds and every village in result.villages {
    lists_every_other_area(village, db)
      and has_right_times(
        village,
        today.all_statuses(db, now),
        journeys.buses_if(uses_buses, today.all_buses(db, now)),
        db.opens(),
        ability,
      )
  }

  (all_areas, statuses) = (areas.from_the_top(db), today.all_statuses(db, now))
  all_buses = today.all_buses(db, now)
  buses = journeys.buses_if(uses_buses, all_buses)
  listed = areas.villages(all_areas)
    .map(village => cut_offs_from(village, all_areas, statuses, buses, db.opens(), ability))
  Board { as_of: today.as_of(now), ability, uses_buses, villages: listed }
}

// What closing a lift or a run now would do.
export query if_closed(_: Staff, db: State, now: Now, id: Text) -> Warning {
  claim succeeds
    and is_warning(result, db, now, today.all_statuses(db, now).filter(it => it.id != id))

  warning_if(db, now, today.all_statuses(db, now).filter(it => it.id != id))
}

// What ordering it to close at this time would do. It refuses a time that the order would.
export query if_closed_early(
  _: Staff,
  db: State,
  now: Now,
  id: Text,
  closes: TimeOfDay,
) -> Warning {
  spec saved_hold = today.held_on(today.at_resort(now).date, db, id)
  claim succeeds
    == (db.links.row(id) is some(link)
      and early_closing.may_replace(none, none, closes, link, saved_hold, now))
  claim if succeeds {
    is_warning(
      result,
      db,
      now,
      with_order(today.all_statuses(db, now), id, clock.minute_of(closes)),
    )
  }

  held = today.held_until(db, id, today.at_resort(now).date)
  minute = early_closing.checked_minute(closes, links.find(db, id), held, now)
  warning_if(db, now, with_order(today.all_statuses(db, now), id, minute))
}

// What cancelling one of today's departures would do. It refuses one that can't be cancelled.
export query if_cancelled(
  _: Staff,
  db: State,
  now: Now,
  id: Text,
  departs: DepartureTime,
) -> List<Loss> {
  claim succeeds == cancellations.is_to_come(db, id, departs, now)
  claim if succeeds {
    are_losses(
      result,
      db,
      now,
      Ways { statuses: today.all_statuses(db, now), buses: today.all_buses(db, now) },
      Ways {
        statuses: today.all_statuses(db, now),
        buses: with_cancellation(today.all_buses(db, now), id, departs),
      },
    )
  }

  _ = cancellations.find_to_come(db, id, departs, now)
  (statuses, buses) = (today.all_statuses(db, now), today.all_buses(db, now))
  after = Ways { statuses, buses: with_cancellation(buses, id, departs) }
  losses_if(db, now, Ways { statuses, buses }, after)
}
