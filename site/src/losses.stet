// The warning before a closing: which areas it would cut off, from where, and for whom.
import ../../share/journey { Ability }
import ../../src/cut_offs { Loss }

// `when` is "now" or "at 16:16", and `losses` is none until the server has answered.
pub view Losses(losses: List<Loss>?, has_failed: Bool, when: Str) {
  if has_failed {
    <p class="alert warning">"The page couldn't find out whom closing it {when} would cut off."</p>
    return
  }

  found = losses else return

  if found.is_empty() {
    <p class="muted">"Closing it {when} would cut nobody off."</p>
  } else {
    <div class="alert warning losses">
      <strong>"Closing it {when} would cut these areas off"</strong>
      for loss in found {
        <h3>"From {loss.village}"</h3>
        <ul>
          for i, group in loss.groups key i {
            <li><b>"For {titles(group.abilities)}: "</b> {group.area_names.join(", ")}</li>
          }
        </ul>
      }
    </div>
  }
}

fn titles(abilities: [Ability]) -> Text {
  words = abilities.map(it => Text(it.title))
  if words.size < 2 { return words.join("") }
  "{words[..words.size - 1].join(", ")} and {words[words.size - 1]}"
}

expect titles([:red]) == "Red" and titles([:lifts_only, :blue, :red]) == "Lifts only, Blue and Red"
