// The choice of the hardest run that a route may use.
import ../../share/journey { Ability }

// Pass the ability that the answer on the screen is for. With no signal, the one that was last
// picked may be an easier one, and would make a black run's times look safe for a beginner.
pub view AbilityPicker(ability: Ability, on.pick: Ability) {
  <div class="ability" role="group" aria-label="Hardest run">
    <span aria-hidden="true">"Hardest run"</span>
    <div class="segmented">
      for choice in Ability.all key choice {
        <button aria-pressed={choice == ability} on.click={on.pick(choice)}>
          if choice is not :lifts_only { <span class="dot kind-{choice.name}_run"></span> }
          {choice.title}
        </button>
      }
    </div>
  </div>
}
