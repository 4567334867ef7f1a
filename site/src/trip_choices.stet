// Which village, runs and buses Way home is showing, and whether it has the answer for them yet.
//
// The screen's query can only go by the address. So if that leaves out a choice which the visitor
// has had remembered, the first plan may be for Black when they ski Blue, and mustn't be shown.
import ../../share/journey { Ability }
import ../../src/stays { Stay }
import ../../src/trips { Plan }
import ./bus_switch { Switch }

// What the address says. A village that it leaves out is "".
pub data Given { village_id: Text, ability: Ability?, buses: Switch? }

fn Given.is_whole(self) -> Bool {
  not @village_id.is_empty() and @ability is not none and @buses is not none
}

// The remembered stay fills in only what the address leaves out.
fn Given.filled_from(self, remembered: Stay?) -> Stay {
  Stay {
    village_id: if @village_id.is_empty() { remembered?.village_id else "" } else { @village_id },
    ability: @ability else remembered?.ability else :black,
    uses_buses: @buses.map(it => it is :on) else remembered?.uses_buses else false,
  }
}

fn choices_of(plan: Plan) -> Stay {
  Stay { village_id: plan.home?.id else "", ability: plan.ability, uses_buses: plan.uses_buses }
}

// To the server, an id that isn't a village's is no choice.
fn is_for(plan: Plan, wanted: Stay) -> Bool {
  is_village = plan.all_areas.any(it => it.id == wanted.village_id and it.area.is_village)
  choices_of(plan) == Stay { ..wanted, village_id: if is_village { wanted.village_id } else { "" } }
}

// `on.fill` has to put those choices in the address, which asks for their plan.
pub helper trip_choices(given: Given, remembered: Stay?, plan: Plan, on.fill: Stay) {
  live wanted = given.filled_from(remembered)
  live needs_filling = remembered is not none and not given.is_whole()
  live plan_fits = is_for(plan, @wanted)

  // Whether a plan has fitted since the address last needed filling.
  var has_fitted = false

  // The first answer has to fit. After that, a new choice leaves the old one up until its own
  // comes.
  pub live has_answer = @plan_fits or (@has_fitted and not @needs_filling)

  // An answer is always marked with its own choices, whatever has been picked since.
  pub live shown = if @has_answer { choices_of(plan) } else { @wanted }

  task fill_and_wait_for_fit {
    restart on @needs_filling, @plan_fits

    if @needs_filling {
      @has_fitted = false
      on.fill(@wanted)
    } else if @plan_fits {
      @has_fitted = true
    }
  }
}
