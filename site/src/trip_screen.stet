// The first screen, where a visitor finds their last way home. Their choices are in the address,
// so a sign at a lift can link to it, and a visitor can send it to a friend.
import ../../share/clock
import ../../share/journey { Ability }
import ../../share/urgency
import ../../src/account
import ../../src/areas { ListedArea }
import ../../src/stays { Stay }
import ../../src/today
import ../../src/trips { Plan }
import ./ability_picker { AbilityPicker }
import ./answer { Answer, FindingOut, OpeningNotice }
import ./bus_switch { BusSwitch, Switch, switch_for }
import ./layout { Wide }
import ./resort_clock { ClockFace, NotUpdated, resort_clock }
import ./resort_map { ResortMap }
import ./route

// The link back to this screen keeps the choices that were last made on it.
pub var last_address: Href = "/"

view TripScreen(
  edit from: Text = "",
  edit home: Text = "",
  edit runs: Ability? = none,
  edit buses: Switch? = none,
) at "/" in Wide {
  live sent_time = await Server.today.resort_time()
  live plan = await Server.trips.plan(@from, @home, @runs else :black, @buses == Switch.on)
  live profile = await Server.account.profile_if_any()
  live saved = await Server.stays.mine()
  live now = resort_clock(@sent_time)
  live villages = @plan.all_areas.filter(it => it.area.is_village)
  live route_ids: List<Text> =
    route.shown_journey(@plan, @now.minute)?.legs.map(leg => copy leg.link_id) else []

  // The remembered stay fills in only what the address leaves out.
  live needs_stay = (@home.is_empty() or @runs is none or @buses is none) and @saved is not none
  live village_id: Text = if @home.is_empty() { @saved?.village_id else "" } else { @home }
  live ability = @runs else @saved?.ability else :black
  live uses_buses = @buses.map(it => it is :on) else @saved?.uses_buses else false

  // The first plan is asked for by the address alone, so it's only shown if it fits those choices.
  // Once one has, a later choice leaves the old answer up until the new one comes.
  var has_fitted = false
  live fits = @plan.ability == @ability
    and @plan.uses_buses == @uses_buses
    and @plan.home?.id == @villages.first_where(it => it.id == @village_id)?.id
  live has_answer = @fits or (@has_fitted and not @needs_stay)

  task start_from_saved_stay {
    run while @needs_stay

    @has_fitted = false
    @home = @village_id
    @runs = @ability
    @buses = switch_for(@uses_buses)
  }

  task note_fit {
    run while @fits and not @has_fitted

    @has_fitted = true
  }

  task keep_address {
    restart on @from, @home, @runs, @buses

    @last_address = match (@runs, @buses) {
      (some(ability), some(switch)) =>
        "/?from={@from}&home={@home}&runs={ability.name}&buses={switch.name}"
      (some(ability), none) => "/?from={@from}&home={@home}&runs={ability.name}"
      (none, some(switch)) => "/?from={@from}&home={@home}&buses={switch.name}"
      (none, none) => "/?from={@from}&home={@home}"
    }
  }

  <header><h1>"Your last way home"</h1><ClockFace minute={@now.minute}/></header>
  <NotUpdated as_of={@plan.as_of} now={@now}/>
  if clock.is_before_opening(@now.minute, @plan.opens) { <OpeningNotice opens={@plan.opens}/> }
  if @villages.is_empty() {
    <p class="empty">"The resort's controller hasn't listed its villages yet."</p>
  } else {
    <div class="trip">
      <div class="stack">
        <div class="pair">
          <PlaceSelect label="I'm at" chosen={edit @from} places={@plan.all_areas}/>
          <PlaceSelect label="I'm staying in" chosen={edit @home} places={@villages}/>
        </div>
        <AbilityPicker
          ability={if @has_answer { @plan.ability } else { @ability }}
          on.pick={@runs = value}
        />
        <BusSwitch
          is_on={if @has_answer { @plan.uses_buses } else { @uses_buses }}
          on.pick={@buses = value}
        />
        if @has_answer {
          <Answer plan={@plan} minute={@now.minute} on.use_buses={@buses = :on}/>
          if @plan.home is some(village) {
            <RememberStay
              chosen={Stay {
                village_id: village.id,
                ability: @plan.ability,
                uses_buses: @plan.uses_buses,
              }}
              saved={@saved}
              is_signed_in={@profile is not none}
            />
          }
        } else {
          <FindingOut/>
        }
      </div>
      if @has_answer {
        <div class="stack">
          <ResortMap
            all_areas={@plan.all_areas}
            statuses={@plan.statuses}
            minute={@now.minute}
            from_id={@plan.from?.id}
            home_id={@plan.home?.id}
            leave_by={@plan.leave_by}
            route_ids={@route_ids}
            route_buses={@plan.buses.filter(it => @route_ids.has(it.id))}
            on.pick={@from = value}
          />
          <Departures plan={@plan} minute={@now.minute} on.pick={@from = value}/>
        </div>
      }
    </div>
  }
}

view PlaceSelect(label: Str, edit chosen: Text, places: List<ListedArea>) {
  <label>
    {label}
    <select value={edit @chosen}>
      <option value="">"Choose…"</option>
      for listed in places.sorted_by(it => it.area.name[..]) {
        <option value={listed.id}>{listed.area.name}</option>
      }
    </select>
  </label>
}

view RememberStay(chosen: Stay, saved: Stay?, is_signed_in: Bool) {
  <p class="muted">
    if not is_signed_in {
      <a href="/sign-in">"Sign in"</a> " to have your village and runs remembered."
    } else if saved == chosen {
      "Your village and runs are remembered. "
      <button class="link" on.click={await Server.stays.forget()}>"Forget them"</button>
    } else {
      <button
        on.click={await Server.stays.remember(chosen.village_id, chosen.ability, chosen.uses_buses)}
      >
        "Remember my village and runs"
      </button>
    }
  </p>
}

// The earliest come first.
view Departures(plan: Plan, minute: Int, on.pick: Text) {
  home = plan.home else return
  others = plan.all_areas.filter(it => it.id != home.id)

  <h2>"Last departures for {home.area.name}"</h2>
  <ul class="departures">
    for listed in others.sorted_by(it => plan.leave_by.get(it.id) else -1) {
      leave_by = plan.leave_by.get(listed.id)
      <li>
        <button
          class="plain is-{urgency.of(leave_by, minute).name}"
          aria-pressed={plan.from?.id == listed.id}
          on.click={on.pick(listed.id)}
        >
          <span>"{listed.area.name} "</span>
          <strong>"{leave_by.map(clock.text) else "–"} "</strong>
          if leave_by is none or minute >= plan.opens {
            <small>{urgency.time_left(leave_by, minute)}</small>
          }
        </button>
      </li>
    }
  </ul>
}
