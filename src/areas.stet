// The resort's areas, which a controller lists.
import calls { Edit, Seen }
import unicode
import server/backend { Staff, Tx }
import ../share/resort { Area }
import ./state { State }

pub data ListedArea { key id: Text, area: Area }

// The highest come first, as they do on a map.
pub fn from_the_top(db: State) -> List<ListedArea> {
  claim lists_every_area(result, db)

  db.areas.all()
    .to_list()
    .map(((id, area)) => ListedArea { id, area })
    .sorted_by(it => (-it.area.altitude, it.area.name[..]))
}

pub spec fn lists_every_area(all_areas: [ListedArea], db: State) -> Bool {
  (every listed in all_areas { db.areas.row(listed.id) == listed.area }) and every id: Text {
    db.areas.row(id) is none or any listed in all_areas { listed.id == id }
  }
}

// By name.
pub fn villages(all_areas: [ListedArea]) -> List<ListedArea> {
  all_areas.filter(it => it.area.is_village).sorted_by(it => it.area.name[..])
}

pub spec fn is_village(db: State, id: Str) -> Bool { db.areas.row(id)?.is_village == true }

pub fn name_of(db: State, id: Str) -> Text {
  db.areas.get(id)?.name else panic("every lift, run and bus joins areas that exist")
}

export query list(_: Staff, db: State) -> List<ListedArea> { from_the_top(db) }

// allow(mass-assignment): a controller sets all of an area.
export mutation add(_: Staff, edit db: State, edit tx: Tx, area: Area) -> Text {
  id = tx.new_id()
  _ = save(edit db, id, area)
  id
}

// allow(mass-assignment): a controller sets all of an area.
export mutation update(_: Staff, edit db: State, id: Text, change: Edit<Area>) -> Area {
  saved = db.areas.get(id) else fail calls.not_found("That area has been removed.")
  save(edit db, id, change.over(saved))
}

// allow(mass-assignment): what was seen is only compared.
export mutation remove(_: Staff, edit db: State, seen: Seen<ListedArea>) {
  id = seen.value.id
  area = db.areas.get(id) else return
  seen.check_unchanged(ListedArea { id, area })
  uses = db.links.count_by(it => it.area, id)
  if uses > 0 {
    users = uses.with_noun("lift or run", "lifts or runs")
    fail calls.invalid("{area.name} still has {users}. Move or remove those first.")
  }

  check_has_no_bus(db, id, area.name)
  db.areas.remove(id)
}

pub fn save(edit db: State, id: Str, area: Area) -> Area {
  check_name_is_free(db, id, area.name)
  if not area.is_village { check_has_no_bus(db, id, area.name) }
  has_moved = db.areas.get(id)?.altitude != area.altitude
  db.areas.put(id, area)
  if has_moved and db.uphill_run_at(id) is some(run) {
    reason = "A run can't go uphill, and {run.name} would. Change or remove it first."
    fail calls.invalid(reason, field: "altitude")
  }

  area
}

fn check_has_no_bus(db: State, id: Str, name: Str) {
  uses = db.buses.count_by(it => it.village, id)
  if uses > 0 {
    users = uses.with_noun("bus", "buses")
    fail calls.invalid(
      "{name} has to stay a village while it has {users}. Move or remove those first."
    )
  }
}

// Visitors choose an area by its name, so no two may have names that look the same.
fn check_name_is_free(db: State, id: Str, name: Str) {
  name_key = unicode.name_key(name)
  for row in db.areas.all() {
    other = row.value()
    if row.key() != id and unicode.name_key(other.name) == name_key {
      fail calls.invalid("There's already an area called {other.name}.", field: "name")
    }
  }
}
