// The piste map, with each area's last departure and the route that's chosen.
import browser
import extra/zoomable { Zoomable }
import ../../share/clock
import ../../share/resort { Area }
import ../../share/status { BusStatus, LinkStatus }
import ../../share/urgency { Urgency }
import ../../src/areas { ListedArea }
import ./map_layout { Point, Track, height }

// `leave_by` is for the village `home_id`, and `route_ids` are the links to pick out. The only
// buses that are drawn are the route's.
pub view ResortMap(
  all_areas: List<ListedArea>,
  statuses: List<LinkStatus>,
  minute: Int,
  from_id: Text? = none,
  home_id: Text? = none,
  leave_by: Map<Text, Int> = Map(),
  route_ids: List<Text> = [],
  route_buses: List<BusStatus> = [],
  on.pick: Text,
) {
  var width = map_layout.full_width
  live points = map_layout.place_areas(all_areas, @width)

  fn fit_to(frame: HTMLElement) {
    ResizeObserver(_ => @width = map_layout.width_for(F64(frame.client_width))).observe(frame)
  }

  <Zoomable label="Piste map" most={4.0} class="map-frame" on.mount={fit_to(element)}>
    <svg
      class="map"
      class.has-route={not route_ids.is_empty()}
      viewBox="0 0 {@width} {height}"
      role="group"
      aria-label="The resort's areas, lifts and runs"
    >
      for listed in all_areas if not listed.area.is_village {
        at = @points.get(listed.id) else continue
        <Mountain at={at}/>
      }
      <path
        class="valley"
        d="M0 {height - 78.0} Q{@width / 4.0} {height - 40.0} {@width / 2.0} {height - 92.0} T{@width} {height - 70.0} V{height} H0Z"
      />
      for status in statuses {
        track = map_layout.track(status, statuses, @points) else continue
        <LinkLine
          status={status}
          track={track}
          minute={minute}
          is_on_route={route_ids.has(status.id)}
        />
      }
      for status in route_buses {
        road = map_layout.road(status.bus, @points) else continue
        <BusLine status={status} road={road}/>
      }
      for listed in all_areas {
        at = @points.get(listed.id) else continue
        time = leave_by.get(listed.id)
        tone = if home_id is none or home_id == listed.id {
          none
        } else {
          some(urgency.of(time, minute))
        }
        <AreaSign
          name={listed.area.name}
          detail={if home_id == listed.id { "Home" } else { detail_for(listed.area, time, tone) }}
          tone={tone}
          is_here={from_id == listed.id}
          is_home={home_id == listed.id}
          at={at}
          map_width={@width}
          on.pick={on.pick(listed.id)}
        />
      }
    </svg>
  </Zoomable>
}

fn detail_for(area: Area, leave_by: Int?, tone: Urgency?) -> Text {
  if tone is none { return "{area.altitude.with_commas()} m" }
  if leave_by is some(last) and tone != Urgency.cut_off { clock.text(last) } else { "Cut off" }
}

// Its peak is a little above the area, and its right-hand face is in shadow.
view Mountain(at: Point) {
  (x, y) = (at.x, at.y - 62.0)
  spread = (height - y) * 0.95

  <polygon class="sunny" points="{x},{y} {x + spread},{height} {x - spread},{height}"/>
  <polygon
    class="shady"
    points="{x},{y} {x + spread},{height} {x + spread * 0.3},{height} {x - 8.0},{y + 110.0} {x + 12.0},{y + 50.0}"
  />
}

view LinkLine(status: LinkStatus, track: Track, minute: Int, is_on_route: Bool) {
  condition = status.condition(minute)
  is_shut = not condition.is_open and condition is not :not_open_yet
  Track { from, pull, to, mark, degrees } = track

  <g class="link kind-{status.link.kind.name}" class.shut={is_shut} class.on-route={is_on_route}>
    <title>"{status.link.name}: {status.condition_text(minute)}"</title>
    if is_on_route {
      <path class="glow" d="M{from.x} {from.y} Q{pull.x} {pull.y} {to.x} {to.y}"/>
    }
    <path class="line" d="M{from.x} {from.y} Q{pull.x} {pull.y} {to.x} {to.y}"/>
    <g transform="translate({mark.x} {mark.y}) rotate({if is_shut { 0.0 } else { degrees }})">
      if status.link.kind.is_lift() {
        <rect x="-10" y="-8" width="20" height="16" rx="3"/>
      } else {
        <circle r="9"/>
      }
      if is_shut {
        <path class="sign" d="M-3.5 -3.5 L3.5 3.5 M-3.5 3.5 L3.5 -3.5"/>
      } else if status.link.is_two_way {
        <path class="sign" d="M2.5 -3.5 L6 0 L2.5 3.5 M-2.5 -3.5 L-6 0 L-2.5 3.5"/>
      } else {
        <path class="sign" d="M-2 -4 L2.5 0 L-2 4"/>
      }
    </g>
  </g>
}

view BusLine(status: BusStatus, road: Track) {
  Track { from, pull, to, mark, .. } = road

  <g class="link kind-bus on-route">
    <title>"{status.bus.name}: {status.way()}"</title>
    <path class="glow" d="M{from.x} {from.y} Q{pull.x} {pull.y} {to.x} {to.y}"/>
    <path class="line" d="M{from.x} {from.y} Q{pull.x} {pull.y} {to.x} {to.y}"/>
    <g transform="translate({mark.x} {mark.y})">
      <rect x="-13" y="-10" width="26" height="20" rx="5"/>
      <path class="sign" d="M-8 -5 H8 V4 H-8 Z M-8 -1 H8 M-4.5 4 V6 M4.5 4 V6"/>
    </g>
  </g>
}

view AreaSign(
  name: Str,
  detail: Str,
  tone: Urgency?,
  is_here: Bool,
  is_home: Bool,
  at: Point,
  map_width: F64,
  on.pick,
) {
  // A long name's sign is moved in, so that it stays on the map.
  half_width = max(34.0, map_layout.name_width(name) / 2.0 + map_width / 64.0)
  x = at.x.clamp(half_width + 4.0, map_width - half_width - 4.0)

  <g
    class="area is-{tone?.name else "plain"}"
    class.here={is_here}
    class.home={is_home}
    transform="translate({x} {at.y})"
    role="button"
    tabindex="0"
    aria-label="{name} on the map, {detail}"
    on.click={on.pick()}
    on.keydown={
      if event.key is "Enter" | " " {
        event.prevent_default()
        on.pick()
      }
    }
  >
    <rect x={-half_width} y="-21" width={2.0 * half_width} height="42" rx="8"/>
    <text y="-4">"{name} "</text>
    <text y="13" class="detail">{detail}</text>
  </g>
}
