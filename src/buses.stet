// The valley buses, which a controller lists.
import calls { Edit, Seen }
import time { TimeOfDay }
import server/backend { Staff, Tx }
import server/store
import ../share/clock
import ../share/resort { Bus, DepartureTime, Name, TravelMinutes, most_departures }
import ./areas
import ./links
import ./state { Cancellation, State }

// A bus as a controller types it, with all its departures in one field.
pub data BusForm {
  name: Name,
  from_id: Text,
  to_id: Text,
  minutes: TravelMinutes,
  departures: Text,
} where from_id != to_id, "Choose two different villages."

pub data SavedBus { key id: Text, bus: BusForm }
pub data ListedBus { saved: SavedBus, from: Text, to: Text }

pub fn find(db: State, id: Str) -> Bus {
  db.buses.get(id) else fail calls.not_found("That bus has been removed.")
}

export query list(_: Staff, db: State) -> List<ListedBus> {
  db.buses.all().map(row => {
    bus = row.value()
    (from, to) = (areas.name_of(db, bus.from_id), areas.name_of(db, bus.to_id))
    ListedBus { saved: SavedBus { id: row.key(), bus: form_of(bus) }, from, to }
  })
}

export mutation add(_: Staff, edit db: State, edit tx: Tx, bus: BusForm) -> Text {
  id = tx.new_id()
  _ = save(edit db, id, bus)
  id
}

export mutation update(_: Staff, edit db: State, id: Text, change: Edit<BusForm>) -> BusForm {
  // A cancellation survives an edit that keeps its departure's time.
  claim if succeeds and db.buses.row(id) is some(edited) {
    every departs in edited.departures {
      db.cancellations.row((id, departs)) == old db.cancellations.row((id, departs))
    }
  }

  saved = find(db, id)
  bus = save(edit db, id, change.over(form_of(saved)))
  drop_cancellations(edit db.cancellations, id, saved.departures, kept: bus.departures)
  form_of(bus)
}

export mutation remove(_: Staff, edit db: State, seen: Seen<SavedBus>) {
  id = seen.value.id
  bus = db.buses.get(id) else return
  seen.check_unchanged(SavedBus { id, bus: form_of(bus) })
  db.buses.remove(id)
  drop_cancellations(edit db.cancellations, id, bus.departures, kept: [])
}

// Otherwise a time that was put back in the timetable would still be cancelled.
fn drop_cancellations(
  edit cancellations: store.Table<(Text, Int), Cancellation>,
  id: Str,
  departures: [DepartureTime],
  kept: [DepartureTime],
) {
  for departs in departures {
    if not kept.has(departs) { cancellations.remove((id, departs)) }
  }
}

pub fn save(edit db: State, id: Str, typed: BusForm) -> Bus {
  BusForm { name, from_id, to_id, minutes, departures } = typed
  if not db.is_village(from_id) { fail calls.invalid("Choose a village.", field: "from_id") }
  if not db.is_village(to_id) { fail calls.invalid("Choose a village.", field: "to_id") }
  links.check_name_is_free(db, id, name)

  // allow(slow-guard): it goes through at most 60 departures, once, as a controller saves a bus.
  bus = Bus { name, from_id, to_id, minutes, departures: read_departures(departures, minutes) }
  db.buses.put(id, bus)
  bus
}

fn form_of(bus: Bus) -> BusForm {
  Bus { name, from_id, to_id, minutes, departures } = bus
  BusForm {
    name,
    from_id,
    to_id,
    minutes,
    departures: departures.map(it => clock.text(it)).join(", "),
  }
}

// Returns them in order, or fails with the reason why they won't do for a ride of this length.
fn read_departures(typed: Str, minutes: TravelMinutes) -> List<DepartureTime> {
  claim if succeeds {
    1 <= result.size <= 60
      and result.all_distinct(it => it)
      and every departs in result { departs + minutes <= 23 * 60 + 59 }
  }

  var times = List<DepartureTime>()
  for word in typed.replace(",", " ").words() {
    departs = read_time(word)
      else fail refusal("Enter times such as 8:05 or 16:30, with commas between them.")
    if times.has(departs) { fail refusal("{clock.text(departs)} is there twice.") }
    if departs + minutes >= 24 * 60 {
      fail refusal("A bus has to arrive by 23:59, and the one at {clock.text(departs)} wouldn't.")
    }

    times.push(departs)
  }

  if not 1 <= times.size <= most_departures {
    fail refusal("Enter from 1 to {most_departures} departure times.")
  }

  times.sorted()
}

fn read_time(word: Str) -> DepartureTime? {
  (hour, some(minute)) = word.cut(':') else return none
  if hour.size > 2 or minute.size != 2 { return none }
  clock.minute_of(try TimeOfDay.of(try hour.parse_digits(10), try minute.parse_digits(10), 0))
}

fn refusal(reason: Str) -> calls.CallError { calls.invalid(reason, field: "departures") }
