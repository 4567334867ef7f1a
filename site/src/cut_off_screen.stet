// The controller's view of which areas are about to be cut off from each village.
import icons { Icon }
import ../../share/clock
import ../../share/journey { Ability }
import ../../share/urgency
import ../../src/cut_off_board { CutOff, VillageCutOffs }
import ../../src/cut_offs
import ../../src/log
import ../../src/today
import ./ability_picker { AbilityPicker }
import ./bus_switch { BusSwitch, Switch, switch_for }
import ./layout { Wide }
import ./log_table { LogTable }
import ./resort_clock { ClockFace, NotUpdated, resort_clock }
import ./trip_address { trip_address }

view CutOffScreen(edit runs: Ability = :black, edit buses: Switch = :off) at "/cut-offs" in Wide {
  live sent_time = await Server.today.resort_time()
  live board = await Server.cut_offs.board(@runs, @buses is :on)
  live lines = await Server.log.latest()
  live now = resort_clock(@sent_time)

  <title>"Cut-offs"</title>
  <header>
    <hgroup><h1>"Cut-offs"</h1><p>"The last departure from each area to each village"</p></hgroup>
    <ClockFace minute={@now.minute}/>
  </header>
  <NotUpdated as_of={@board.as_of} now={@now}/>
  if @board.villages.is_empty() {
    <p class="empty">
      <span>"There are no villages yet. " <a href="/resort">"Describe the resort"</a></span>
    </p>
  } else {
    <div class="picker stack">
      <AbilityPicker ability={@board.ability} on.pick={@runs = value}/>
      <BusSwitch is_on={@board.uses_buses} on.pick={@buses = value}/>
    </div>
  }
  <div class="villages">
    for village in @board.villages {
      <Village
        village={village}
        ability={@board.ability}
        buses={switch_for(@board.uses_buses)}
        minute={@now.minute}
      />
    }
  </div>
  <LogTable lines={@lines}/>
}

view Village(village: VillageCutOffs, ability: Ability, buses: Switch, minute: Int) {
  live ending = village.cut_offs.filter(it => urgency.of(it.leave_by, minute).is_about_to_end)
  live ended = village.cut_offs.filter(it => urgency.of(it.leave_by, minute) is :cut_off)
  live later = village.cut_offs.filter(it => urgency.of(it.leave_by, minute) is :fine)

  <article class="card village" aria-label={village.name}>
    <h2><Icon name={icons.house}/>"To {village.name}"</h2>
    if not @ended.is_empty() {
      <h3 class="danger">"Cut off"</h3>
      <ul class="ended">
        for cut_off in @ended {
          <li class="badge danger">
            {cut_off.name}
            if cut_off.leave_by is some(leave_by) { " after {clock.text(leave_by)}" }
          </li>
        }
      </ul>
    }
    <h3>"Within the hour"</h3>
    if @ending.is_empty() { <p class="muted">"Nothing is about to be cut off."</p> }
    <ul class="ending">
      for cut_off in @ending {
        <CutOffRow
          cut_off={cut_off}
          village_id={village.id}
          ability={ability}
          buses={buses}
          minute={minute}
        />
      }
    </ul>
    if not @later.is_empty() { <h3>"Later"</h3> }
    <ul class="later">
      for cut_off in @later {
        <CutOffRow
          cut_off={cut_off}
          village_id={village.id}
          ability={ability}
          buses={buses}
          minute={minute}
        />
      }
    </ul>
  </article>
}

view CutOffRow(cut_off: CutOff, village_id: Str, ability: Ability, buses: Switch, minute: Int) {
  leave_by = cut_off.leave_by else return
  nearness = urgency.of(leave_by, minute)

  <li>
    <a
      class="cut-off is-{nearness.name}"
      href={trip_address(cut_off.area_id, village_id, ability, buses)}
    >
      <time>"{clock.text(leave_by)} "</time>
      <div>
        <strong>"{cut_off.name} "</strong>
        if cut_off.bottleneck is some(bottleneck) {
          word = if bottleneck.is_bus { "at" } else { "closes" }
          <small>"{bottleneck.name} {word} {clock.text(bottleneck.time)} "</small>
        }
      </div>
      if nearness.is_about_to_end {
        <span class="left">{urgency.time_left(leave_by, minute)}</span>
      }
    </a>
  </li>
}
