// What a visitor came for: when to leave, or what to do if it's too late.
import icons { Icon }
import ../../share/clock
import ../../share/journey { Ability }
import ../../share/urgency
import ../../src/areas { ListedArea }
import ../../src/trips { Plan }
import ./bus_switch { switch_for }
import ./route { Routes }

pub view Answer(plan: Plan, minute: Int) {
  if plan.from is some(from) and plan.home is some(home) {
    if from.id == home.id {
      <div class="answer quiet">
        <Icon name={icons.house}/><p>"You're already in {home.area.name}."</p>
      </div>
    } else if plan.last is some(last) and minute <= last.leaves {
      <div class="answer is-{urgency.of(last.leaves, minute).name}">
        <p>"Leave {from.area.name} by "</p>
        <p class="figure" aria-live="polite">"{clock.text(last.leaves)} "</p>
        if minute >= plan.opens {
          <p class="left">"{urgency.time_left(last.leaves, minute)} "</p>
        }
        <p>
          "In {home.area.name} at {clock.text(last.arrives)}, "
          if last.takes_bus() { "with a bus." } else { "with no time to spare on the way." }
        </p>
      </div>
      <Routes plan={plan} minute={minute}/>
    } else {
      <Stranded plan={plan} from={from} home={home} minute={minute}/>
    }
  } else {
    <div class="answer quiet">
      <Icon name={icons.signpost}/>
      <p>"Choose where you are and where you're staying, to see how long you can keep skiing."</p>
    </div>
  }
}

// Harder runs may still lead home, so a sentence about there being no way has to say what it means.
table by_means(ability: Ability) -> Str {
  :lifts_only => " by lifts only"
  :blue       => " by lifts and blue runs"
  :red        => " by lifts and blue or red runs"
  :black      => ""
}

view Stranded(plan: Plan, from: ListedArea, home: ListedArea, minute: Int) {
  live fallbacks = plan.fallbacks.filter(it => minute <= it.leave_by)

  <div class="answer stranded" role="alert">
    <p class="verdict">"No way to {home.area.name} "</p>
    <p>
      if plan.last is some(last) {
        "The last departure from {from.area.name}{by_means(plan.ability)} was at {clock.text(last.leaves)}."
      } else {
        "Nothing that's open leads there from {from.area.name}{by_means(plan.ability)}."
      }
    </p>
  </div>
  if not @fallbacks.is_empty() {
    <h2>"You can still reach"</h2>
    <ul class="list fallbacks">
      for fallback in @fallbacks key fallback.village.id {
        <li>
          <a href="/?from={from.id}&home={fallback.village.id}&runs={fallback.ability.name}&buses={switch_for(plan.uses_buses).name}">
            {fallback.village.area.name}
          </a>
          if fallback.ability != plan.ability {
            <span class="badge warning">" by a {fallback.ability.name} run"</span>
          }
          <span class="end">" Leave by {clock.text(fallback.leave_by)}"</span>
        </li>
      }
    </ul>
  }
  if not clock.is_before_opening(minute, plan.opens) {
    <p class="muted">
      "Don't take a closed run. Ask at the nearest lift station, and if " <CallForHelp/>
    </p>
  }
}

pub view OpeningNotice(opens: Int) {
  <div class="alert warning opening-notice" role="status">
    <strong>"The resort opens at {clock.text(opens)}. "</strong>
    "Until then, every lift and run is shut. If " <CallForHelp/>
  </div>
}

view CallForHelp() {
  "you're stuck on the mountain, call " <a href="tel:112">"112"</a> "."
}
