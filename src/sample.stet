// A made-up resort of three villages, for a controller to try the app on.
import calls
import time { TimeOfDay }
import server/backend { Staff }
import ../share/resort { Altitude, Area, Kind, Link, MapPosition, TravelMinutes }
import ./areas
import ./buses { BusForm }
import ./links
import ./state { State }

table Place    | title: Str     | altitude: Altitude | position: MapPosition | is_village: Bool {
  arvenried    | "Arvenried"    | 1_240              | 4                     | true
  sankt_luzi   | "Sankt Luzi"   | 1_320              | 50                    | true
  tschuggen    | "Tschuggen"    | 1_150              | 97                    | true
  arvenalp     | "Arvenalp"     | 1_980              | 9                     | false
  gamshorn     | "Gamshorn"     | 2_760              | 20                    | false
  seeboden     | "Seeboden"     | 1_940              | 32                    | false
  mittelgrat   | "Mittelgrat"   | 2_480              | 48                    | false
  firnspitz    | "Firnspitz"    | 3_120              | 61                    | false
  gletschersee | "Gletschersee" | 2_560              | 75                    | false
  murmelegg    | "Murmelegg"    | 1_820              | 69                    | false
  sunnegg      | "Sunnegg"      | 2_260              | 91                    | false
}

table Way | title: Str | kind: Kind | from: Place | to: Place | minutes: TravelMinutes
    | closes: Str {
  arvenbahn     | "Arvenbahn"     | :gondola   | :arvenried    | :arvenalp     | 9  | "16:45"
  gamslift      | "Gamslift"      | :chairlift | :arvenalp     | :gamshorn     | 8  | "16:00"
  seelift       | "Seelift"       | :chairlift | :seeboden     | :gamshorn     | 7  | "15:45"
  gratlift      | "Gratlift"      | :drag_lift | :seeboden     | :mittelgrat   | 6  | "16:10"
  luzibahn      | "Luzibahn"      | :funicular | :sankt_luzi   | :mittelgrat   | 8  | "16:50"
  firnbahn      | "Firnbahn"      | :cable_car | :mittelgrat   | :firnspitz    | 7  | "15:30"
  eislift       | "Eislift"       | :drag_lift | :gletschersee | :firnspitz    | 10 | "15:15"
  murmellift    | "Murmellift"    | :chairlift | :murmelegg    | :mittelgrat   | 9  | "16:00"
  sunnelift     | "Sunnelift"     | :chairlift | :murmelegg    | :sunnegg      | 6  | "16:15"
  tschuggenbahn | "Tschuggenbahn" | :gondola   | :tschuggen    | :sunnegg      | 14 | "16:30"
  arvenpiste    | "Arvenpiste"    | :red_run   | :arvenalp     | :arvenried    | 12 | "17:00"
  panorama      | "Panorama"      | :blue_run  | :gamshorn     | :arvenalp     | 11 | "16:30"
  gamsweg       | "Gamsweg"       | :red_run   | :gamshorn     | :seeboden     | 8  | "16:30"
  seeweg        | "Seeweg"        | :blue_run  | :mittelgrat   | :seeboden     | 7  | "16:30"
  waldweg       | "Waldweg"       | :blue_run  | :seeboden     | :sankt_luzi   | 15 | "16:45"
  firnpiste     | "Firnpiste"     | :red_run   | :firnspitz    | :gletschersee | 9  | "15:50"
  moraine       | "Moräne"        | :black_run | :gletschersee | :murmelegg    | 10 | "16:00"
  murmelweg     | "Murmelweg"     | :blue_run  | :mittelgrat   | :murmelegg    | 8  | "16:30"
  luzipiste     | "Luzipiste"     | :red_run   | :murmelegg    | :sankt_luzi   | 9  | "16:45"
  sonnenhang    | "Sonnenhang"    | :blue_run  | :sunnegg      | :murmelegg    | 6  | "16:30"
  kanonenrohr   | "Kanonenrohr"   | :black_run | :sunnegg      | :tschuggen    | 13 | "16:45"
}

table Line | title: Str | from: Place | to: Place   | minutes: TravelMinutes | departures: Str {
  bus_1    | "Bus 1"    | :arvenried  | :sankt_luzi | 18                     | "12:00, 16:00, 17:15"
  bus_2    | "Bus 2"    | :sankt_luzi | :arvenried  | 18                     | "12:30, 16:25, 17:00, 17:45"
  bus_3    | "Bus 3"    | :sankt_luzi | :tschuggen  | 12                     | "12:25, 16:25, 17:36"
  bus_4    | "Bus 4"    | :tschuggen  | :sankt_luzi | 12                     | "12:10, 16:05, 17:30"
}

// Each row's id is its name in the tables above.
export mutation load(_: Staff, edit db: State) {
  if db.areas.size() > 0 {
    fail calls.invalid("The sample can only be loaded while the resort has no areas.")
  }

  for place in Place.all { _ = areas.save(edit db, place.name, place.area()) }
  for way in Way.all { _ = links.save(edit db, way.name, way.link()) }
  for line in Line.all { _ = buses.save(edit db, line.name, line.bus()) }
}

fn Place.area(self) -> Area {
  Area { name: @title, altitude: @altitude, position: @position, is_village: @is_village }
}

fn Way.link(self) -> Link {
  Link {
    name: @title,
    kind: @kind,
    from_id: @from.name,
    to_id: @to.name,
    minutes: @minutes,
    closes: TimeOfDay.parse(@closes) else panic("the table's times are valid"),
    is_two_way: @kind.can_be_two_way,
  }
}

fn Line.bus(self) -> BusForm {
  BusForm {
    name: @title,
    from_id: @from.name,
    to_id: @to.name,
    minutes: @minutes,
    departures: @departures,
  }
}
