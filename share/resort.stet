// What a resort is made of. A form shows the message that follows each `where`.
import json { Json }
import time { TimeOfDay }

pub type Name = Text
  where not it.is_blank() and it.char_count() <= 40, "Enter a name of up to 40 characters."

// Nothing in Switzerland is higher than the Dufourspitze.
pub type Altitude = Int where 0 <= it <= 4_634, "Enter an altitude from 0 to 4,634 metres."

// How far across the map something is drawn, from its left edge to its right.
pub type MapPosition = Int where 0 <= it <= 100, "Choose a position from 0 to 100."

// A place where lifts and runs meet. A village is one that people stay in.
pub data Area { name: Name, altitude: Altitude, position: MapPosition = 50, is_village: Bool }

// All of an area is public, and a controller sets all of it.
pub Area is Json

// `difficulty` is 0 for a lift.
pub table Kind | title: Str  | difficulty: Int | can_be_two_way: Bool {
  chairlift    | "Chairlift" | 0               | false
  drag_lift    | "Drag lift" | 0               | false
  gondola      | "Gondola"   | 0               | true
  cable_car    | "Cable car" | 0               | true
  funicular    | "Funicular" | 0               | true
  blue_run     | "Blue run"  | 1               | false
  red_run      | "Red run"   | 2               | false
  black_run    | "Black run" | 3               | false
}

pub fn Kind.is_lift(self) -> Bool { @difficulty == 0 }

pub type TravelMinutes = Int where 1 <= it <= 240, "Enter from 1 to 240 minutes."

// Midnight would be read as the start of the day, and so as always closed.
pub type ClosingTime = TimeOfDay
  where it.hour > 0 or it.minute > 0, "Enter a time from 00:01 to 23:59."

// A lift or a run, from one area to another. Nobody can get on at `closes` or after it.
pub data Link {
  name: Name,
  kind: Kind,
  from_id: Text,
  to_id: Text,
  minutes: TravelMinutes,
  closes: ClosingTime,
  is_two_way: Bool = false,
}
  where from_id != to_id, "Choose two different areas.",
    not is_two_way or kind.can_be_two_way,
    "Only a gondola, a cable car or a funicular goes both ways."

// The same goes for a link as for an area.
pub Link is Json

pub const most_departures = 60

// In minutes since midnight.
pub type DepartureTime = Int where 0 <= it < 24 * 60

// It goes one way between two villages, at the same times every day. The earliest is first.
pub data Bus {
  name: Name,
  from_id: Text,
  to_id: Text,
  minutes: TravelMinutes,
  departures: List<DepartureTime>,
}
  where from_id != to_id
    and 1 <= departures.size <= most_departures
    and departures.all(time => time + minutes < 24 * 60)

// All of a bus is public.
pub Bus is Json
