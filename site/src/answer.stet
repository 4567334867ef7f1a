// What a visitor came for: when to leave, or what to do if it's too late.
import icons { Icon }
import ../../share/clock
import ../../share/journey { Ability }
import ../../share/urgency
import ../../src/areas { ListedArea }
import ../../src/trips { Plan }
import ./bus_switch { switch_for }
import ./route { Routes }
import ./trip_address { trip_address }

pub view Answer(plan: Plan, minute: Int, on.use_buses) {
  if plan.from is some(from) and plan.home is some(home) {
    if from.id == home.id {
      <div class="answer quiet">
        <Icon name={icons.house}/><p>"You're already in {home.area.name}."</p>
      </div>
    } else if plan.last is some(last) and minute <= last.leaves {
      <div class="answer is-{urgency.of(last.leaves, minute).name}">
        <p>"Leave {from.area.name} by "</p>
        <p class="figure" aria-live="polite">"{clock.text(last.leaves)} "</p>
        if minute >= plan.opens {
          <p class="left">"{urgency.time_left(last.leaves, minute)} "</p>
        }
        <p>
          "In {home.area.name} at {clock.text(last.arrives)}, "
          if last.takes_bus() { "with a bus." } else { "with no time to spare on the way." }
        </p>
      </div>
      if later_by_bus(plan, minute) is some(leave_by) {
        <p class="alert other-way">
          <span>"With a bus, you can leave by " <strong>{clock.text(leave_by)}</strong> ". "</span>
          <button on.click={on.use_buses()}><Icon name={icons.bus}/>"Take a bus"</button>
        </p>
      } else if last.takes_bus()
          and plan.leave_by_if_switched is some(leave_by)
          and minute <= leave_by {
        <p class="alert other-way">
          <span>"Without a bus, leave by " <strong>{clock.text(leave_by)}</strong> "."</span>
        </p>
      }
      <Routes plan={plan} minute={minute}/>
    } else {
      <Stranded plan={plan} from={from} home={home} minute={minute}/>
    }
  } else {
    <div class="answer quiet">
      <Icon name={icons.signpost}/>
      <p>"Choose where you are and where you're staying, to see how long you can keep skiing."</p>
    </div>
  }
}

pub view FindingOut() {
  <div class="answer quiet" role="status">
    <Icon name={icons.hourglass}/><p>"Finding out your last way home…"</p>
  </div>
}

// With buses off, the last departure that they would give, if that's later and hasn't gone.
fn later_by_bus(plan: Plan, minute: Int) -> Int? {
  leave_by = try plan.leave_by_if_switched
  if plan.uses_buses or leave_by < minute { return none }
  if plan.last is some(last) and leave_by <= last.leaves { none } else { leave_by }
}

// Harder runs may still lead home, so a sentence about there being no way has to say what it means.
table by_means(ability: Ability) -> Str {
  :lifts_only => " by lifts only"
  :blue       => " by lifts and blue runs"
  :red        => " by lifts and blue or red runs"
  :black      => ""
}

view Stranded(plan: Plan, from: ListedArea, home: ListedArea, minute: Int) {
  live fallbacks = plan.fallbacks.filter(it => minute <= it.leave_by)
  live by_bus = later_by_bus(plan, minute)
  live without_bus = if @by_bus is none { "" } else { " without a bus" }
  live counting_buses = if plan.uses_buses { " (counting buses)" } else { "" }
  live means = "{by_means(plan.ability)}{@without_bus}{@counting_buses}"

  <div class="answer stranded" role="alert">
    <p class="verdict">"No way to {home.area.name}{@without_bus} "</p>
    <p>
      if plan.last is some(last) {
        "The last departure from {from.area.name}{@means} was at {clock.text(last.leaves)}."
      } else {
        "Nothing that's open leads there from {from.area.name}{@means}."
      }
    </p>
  </div>
  if @by_bus is not none or not @fallbacks.is_empty() {
    <h2>"You can still reach"</h2>
    <ul class="list fallbacks">
      if @by_bus is some(leave_by) {
        <li>
          <a href={trip_address(from.id, home.id, plan.ability, :on)}>{home.area.name}</a>
          <span class="badge primary">" with a bus"</span>
          <span class="end">" Leave by {clock.text(leave_by)}"</span>
        </li>
      }
      for fallback in @fallbacks key fallback.village.id {
        buses = switch_for(plan.uses_buses)
        <li>
          <a href={trip_address(from.id, fallback.village.id, fallback.ability, buses)}>
            {fallback.village.area.name}
          </a>
          if fallback.ability != plan.ability {
            <span class="badge warning">" by a {fallback.ability.name} run"</span>
          }
          <span class="end">" Leave by {clock.text(fallback.leave_by)}"</span>
        </li>
      }
    </ul>
  }
  if not clock.is_before_opening(minute, plan.opens) {
    <p class="muted">
      "Don't take a closed run. Ask at the nearest lift station, and if " <CallForHelp/>
    </p>
  }
}

pub view OpeningNotice(opens: Int) {
  <div class="alert warning opening-notice" role="status">
    <strong>"The resort opens at {clock.text(opens)}. "</strong>
    "Until then, every lift and run is shut. If " <CallForHelp/>
  </div>
}

view CallForHelp() {
  "you're stuck on the mountain, call " <a href="tel:112">"112"</a> "."
}
