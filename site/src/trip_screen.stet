// The first screen, where a visitor finds their last way home.
import ../../share/clock
import ../../share/journey { Ability }
import ../../share/urgency
import ../../src/account
import ../../src/areas { ListedArea }
import ../../src/stays { Stay }
import ../../src/today
import ../../src/trips { Plan }
import ./ability_picker { AbilityPicker }
import ./answer { Answer, FindingOut, OpeningNotice }
import ./bus_switch { BusSwitch, Switch, switch_for }
import ./layout { Wide }
import ./resort_clock { ClockFace, NotUpdated, resort_clock }
import ./resort_map { ResortMap }
import ./route
import ./trip_address { trip_address }
import ./trip_choices { Given, trip_choices }

// The link back to this screen keeps the choices that were last made on it.
pub var last_address: Href = "/"

view TripScreen(
  edit from: Text = "",
  edit home: Text = "",
  edit runs: Ability? = none,
  edit buses: Switch? = none,
) at "/" in Wide {
  live sent_time = await Server.today.resort_time()
  live plan = await Server.trips.plan(@from, @home, @runs else :black, @buses == Switch.on)
  live profile = await Server.account.profile_if_any()
  live saved = await Server.stays.mine()
  live now = resort_clock(@sent_time)
  live villages = @plan.all_areas.filter(it => it.area.is_village)
  live choices = trip_choices(
    Given { village_id: @home, ability: @runs, buses: @buses },
    @saved,
    @plan,
    on.fill: fill_address(value),
  )

  fn fill_address(stay: Stay) {
    @home = stay.village_id
    @runs = stay.ability
    @buses = switch_for(stay.uses_buses)
  }

  task keep_address {
    restart on @from, @home, @runs, @buses

    @last_address = trip_address(@from, @home, @runs, @buses)
  }

  <header><h1>"Your last way home"</h1><ClockFace minute={@now.minute}/></header>
  <NotUpdated as_of={@plan.as_of} now={@now}/>
  if clock.is_before_opening(@now.minute, @plan.opens) { <OpeningNotice opens={@plan.opens}/> }
  if @villages.is_empty() {
    <p class="empty">"The resort's controller hasn't listed its villages yet."</p>
  } else {
    <div class="trip">
      <div class="stack">
        <div class="pair">
          <PlaceSelect label="I'm at" chosen={edit @from} places={@plan.all_areas}/>
          <PlaceSelect label="I'm staying in" chosen={edit @home} places={@villages}/>
        </div>
        <AbilityPicker ability={@choices.shown.ability} on.pick={@runs = value}/>
        <BusSwitch is_on={@choices.shown.uses_buses} on.pick={@buses = value}/>
        if @choices.has_answer {
          <Answer plan={@plan} minute={@now.minute} on.use_buses={@buses = :on}/>
          if @plan.home is not none {
            <RememberStay
              chosen={@choices.shown}
              saved={@saved}
              is_signed_in={@profile is not none}
            />
          }
        } else {
          <FindingOut/>
        }
      </div>
      if @choices.has_answer {
        <div class="stack">
          <RouteMap plan={@plan} minute={@now.minute} on.pick={@from = value}/>
          <Departures plan={@plan} minute={@now.minute} on.pick={@from = value}/>
        </div>
      }
    </div>
  }
}

view PlaceSelect(label: Str, edit chosen: Text, places: List<ListedArea>) {
  <label>
    {label}
    <select value={edit @chosen}>
      <option value="">"Choose…"</option>
      for listed in places.sorted_by(it => it.area.name[..]) {
        <option value={listed.id}>{listed.area.name}</option>
      }
    </select>
  </label>
}

view RememberStay(chosen: Stay, saved: Stay?, is_signed_in: Bool) {
  <p class="muted">
    if not is_signed_in {
      <a href="/sign-in">"Sign in"</a> " to have your village and runs remembered."
    } else if saved == chosen {
      "Your village and runs are remembered. "
      <button class="link" on.click={await Server.stays.forget()}>"Forget them"</button>
    } else {
      <button
        on.click={await Server.stays.remember(chosen.village_id, chosen.ability, chosen.uses_buses)}
      >
        "Remember my village and runs"
      </button>
    }
  </p>
}

view RouteMap(plan: Plan, minute: Int, on.pick: Text) {
  live route_ids: List<Text> =
    route.shown_journey(plan, minute)?.legs.map(leg => copy leg.link_id) else []

  <ResortMap
    all_areas={plan.all_areas}
    statuses={plan.statuses}
    minute={minute}
    from_id={plan.from?.id}
    home_id={plan.home?.id}
    leave_by={plan.leave_by}
    route_ids={@route_ids}
    route_buses={plan.buses.filter(it => @route_ids.has(it.id))}
    on.pick={on.pick(value)}
  />
}

// The earliest come first.
view Departures(plan: Plan, minute: Int, on.pick: Text) {
  home = plan.home else return
  others = plan.all_areas.filter(it => it.id != home.id)

  <h2>"Last departures for {home.area.name}"</h2>
  <ul class="departures">
    for listed in others.sorted_by(it => plan.leave_by.get(it.id) else -1) {
      leave_by = plan.leave_by.get(listed.id)
      <li>
        <button
          class="plain is-{urgency.of(leave_by, minute).name}"
          aria-pressed={plan.from?.id == listed.id}
          on.click={on.pick(listed.id)}
        >
          <span>"{listed.area.name} "</span>
          <strong>"{leave_by.map(clock.text) else "–"} "</strong>
          if leave_by is none or minute >= plan.opens {
            <small>{urgency.time_left(leave_by, minute)}</small>
          }
        </button>
      </li>
    }
  </ul>
}
