// Where things go on the map, which is a view of the mountain from across the valley.
import ../../share/resort { Area }
import ../../share/status { LinkStatus }
import ../../src/areas { ListedArea }

pub const width = 800.0
pub const height = 520.0

// These leave room for the labels at the edges, and for a peak above the highest.
const side_margin = 66.0
const top_margin = 84.0
const bottom_margin = 44.0

pub data Point { x: F64, y: F64 }

// By id. The lowest area is at the foot of the map, and the highest at its top.
pub fn place_areas(all_areas: [ListedArea]) -> Map<Text, Point> {
  altitudes = all_areas.map(it => it.area.altitude)
  (lowest, highest) = (altitudes.min() else 0, altitudes.max() else 0)
  Map.of(all_areas, it => (copy it.id, place(it.area, lowest, highest)))
}

fn place(area: Area, lowest: Int, highest: Int) -> Point {
  rise = F64(area.altitude - lowest) / F64(max(1, highest - lowest))
  Point {
    x: side_margin + F64(area.position) / 100.0 * (width - 2.0 * side_margin),
    y: height - bottom_margin - rise * (height - top_margin - bottom_margin),
  }
}

// A curve that's pulled toward `pull`. At `middle` it's heading at `degrees`.
pub data Track { from: Point, pull: Point, to: Point, middle: Point, degrees: F64 }

// Lifts are straight, and runs are curved. Each further link between the same two areas bends
// more, so that none hides another.
pub fn track(status: LinkStatus, statuses: [LinkStatus], points: Map<Text, Point>) -> Track? {
  link = status.link
  (from, to) = (try points.get(link.from_id), try points.get(link.to_id))
  earlier = statuses.count(it => it.id < status.id and is_alongside(it, status))
  bend = if link.kind.is_lift() { -44.0 * F64(earlier) } else { 44.0 * F64(earlier + 1) }
  side = if link.from_id < link.to_id { 1.0 } else { -1.0 }

  (across, down) = (to.x - from.x, to.y - from.y)
  scale = side * bend / max(1.0, (across * across + down * down).sqrt())
  center = halfway(from, to)
  pull = Point { x: center.x - down * scale, y: center.y + across * scale }
  Track { from, pull, to, middle: halfway(center, pull), degrees: down.atan2(across).to_degrees() }
}

fn is_alongside(a: LinkStatus, b: LinkStatus) -> Bool {
  ends = [a.link.from_id, a.link.to_id]
  a.link.kind.is_lift() == b.link.kind.is_lift()
    and ends.has(b.link.from_id)
    and ends.has(b.link.to_id)
}

fn halfway(a: Point, b: Point) -> Point { Point { x: (a.x + b.x) / 2.0, y: (a.y + b.y) / 2.0 } }
