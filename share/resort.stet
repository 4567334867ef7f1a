// What a resort is made of. A form shows the message that follows each `where`.
import json { Json }

pub type Name = Text
  where not it.is_blank() and it.char_count() <= 40, "Enter a name of up to 40 characters."

// Nothing in Switzerland is higher than the Dufourspitze.
pub type Altitude = Int where 0 <= it <= 4_634, "Enter an altitude from 0 to 4,634 metres."

// How far across the map something is drawn, from its left edge to its right.
pub type MapPosition = Int where 0 <= it <= 100, "Choose a position from 0 to 100."

// A place where lifts and runs meet. A village is one that people stay in.
pub data Area { name: Name, altitude: Altitude, position: MapPosition = 50, is_village: Bool }

// All of an area is public, and a controller sets all of it.
pub Area is Json
