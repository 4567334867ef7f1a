// Where things go on the map, which is a view of the mountain from across the valley.
import ../../share/resort { Area, Bus }
import ../../share/status { LinkStatus }
import ../../src/areas { ListedArea }

pub const full_width = 800.0
pub const height = 520.0

// On a small screen the areas move closer together, so that their names needn't shrink. The signs
// of a resort such as the sample would overlap in less than the narrowest.
pub fn width_for(pixels: F64) -> F64 { (pixels / 0.9).clamp(396.0, full_width) }

// These leave room for the labels at the edges, and for a peak above the highest.
const side_margin = 66.0  // at the full width
const top_margin = 84.0
const bottom_margin = 44.0

pub data Point { x: F64, y: F64 }

// By id. The lowest area is at the foot of the map, and the highest at its top.
pub fn place_areas(all_areas: [ListedArea], width: F64 = full_width) -> Map<Text, Point> {
  altitudes = all_areas.map(it => it.area.altitude)
  (lowest, highest) = (altitudes.min() else 0, altitudes.max() else 0)
  Map.of(all_areas, it => (copy it.id, place(it.area, lowest, highest, width)))
}

fn place(area: Area, lowest: Int, highest: Int, width: F64) -> Point {
  rise = F64(area.altitude - lowest) / F64(max(1, highest - lowest))
  Point {
    x: (side_margin + F64(area.position) / 100.0 * (full_width - 2.0 * side_margin))
      * (width / full_width),
    y: height - bottom_margin - rise * (height - top_margin - bottom_margin),
  }
}

// About how wide a name is on its sign.
pub fn name_width(name: Str) -> F64 {
  var total = 0.0
  for letter in name.chars {
    total += match letter {
      'f' | 'i' | 'j' | 'l' | 'r' | 't' | 'I' | ' ' | '.' | '-' => 4.5
      'm' | 'w' | 'M' | 'W' => 12.0
      'A'..='Z' => 9.5
      else => 8.0
    }
  }

  total
}

// A curve that's pulled toward `pull`. Its mark is at `mark`, where it's heading at `degrees`.
pub data Track { from: Point, pull: Point, to: Point, mark: Point, degrees: F64 }

// Lifts are straight, and runs are curved. Each further link between the same two areas bends
// more, so that none hides another.
pub fn track(status: LinkStatus, statuses: [LinkStatus], points: Map<Text, Point>) -> Track? {
  link = status.link
  (from, to) = (try points.get(link.from_id), try points.get(link.to_id))
  earlier = statuses.count(it => it.id < status.id and is_alongside(it, status))
  bend = if link.kind.is_lift() { -44.0 * F64(earlier) } else { 44.0 * F64(earlier + 1) }
  side = if link.from_id < link.to_id { 1.0 } else { -1.0 }

  // On a narrow map, the marks of two runs that start side by side would hide each other.
  curve(from, to, side * bend, if link.kind is :red_run { 0.36 } else { 0.5 })
}

// A bus's road bends down into the valley, further than a run between its villages would.
pub fn road(bus: Bus, points: Map<Text, Point>) -> Track? {
  (from, to) = (try points.get(bus.from_id), try points.get(bus.to_id))
  curve(from, to, if from.x < to.x { 64.0 } else { -64.0 }, 0.5)
}

// Its mark is this `part` of the way along.
fn curve(from: Point, to: Point, bend: F64, part: F64) -> Track {
  (across, down) = (to.x - from.x, to.y - from.y)
  scale = bend / max(1.0, (across * across + down * down).sqrt())
  center = between(from, to, 0.5)
  pull = Point { x: center.x - down * scale, y: center.y + across * scale }
  (behind, ahead) = (between(from, pull, part), between(pull, to, part))
  degrees = (ahead.y - behind.y).atan2(ahead.x - behind.x).to_degrees()
  Track { from, pull, to, mark: between(behind, ahead, part), degrees }
}

fn is_alongside(a: LinkStatus, b: LinkStatus) -> Bool {
  ends = [a.link.from_id, a.link.to_id]
  a.link.kind.is_lift() == b.link.kind.is_lift()
    and ends.has(b.link.from_id)
    and ends.has(b.link.to_id)
}

fn between(a: Point, b: Point, part: F64) -> Point {
  Point { x: a.x + (b.x - a.x) * part, y: a.y + (b.y - a.y) * part }
}
