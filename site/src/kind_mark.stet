// The sign for a lift, a run or a bus, which is the same on every screen.
import icons { Icon }
import ../../share/resort { Kind }

pub view KindMark(kind: Kind) {
  <span
    class="kind-mark kind-{kind.name}"
    class.run={not kind.is_lift()}
    role="img"
    aria-label={kind.title}
  >
    <Icon
      name={match kind {
        :chairlift => icons.armchair
        :drag_lift => icons.anchor
        :gondola | :cable_car => icons.cable_car
        :funicular => icons.tram_front
        :blue_run | :red_run | :black_run => icons.arrow_down_right
      }}
    />
  </span>
}

pub view LinkName(kind: Kind, name: Str) {
  <span class="named"><KindMark kind={kind}/>{name}</span>
}

pub view BusMark() {
  <span class="kind-mark kind-bus" role="img" aria-label="Bus"><Icon name={icons.bus}/></span>
}

pub view BusName(name: Str) {
  <span class="named"><BusMark/>{name}</span>
}
