// The warning before a closing: which areas it would cut off, from where, and for whom.
import ../../share/journey { Ability }
import ../../src/warnings { Loss, Warning }
import ./question { Finding, FindingText }

// `when` is "now" or "at 16:16".
pub view ClosingLosses(finding: Finding<Warning>, when: Str) {
  <FindingText finding={finding} unknown="whom closing it {when} would cut off">
    view found(warning) { <BothLists warning={warning} when={when}/> }
  </FindingText>
}

view BothLists(warning: Warning, when: Str) {
  if cuts_nobody_off(warning) {
    <p class="muted">"Closing it {when} would cut nobody off."</p>
  } else if warning.without_buses.is_empty() {
    <p class="muted">"Closing it {when} would only cut off people who also need a bus."</p>
  } else {
    <div class="alert warning losses">
      <strong>"Closing it {when} would cut these areas off"</strong>
      <LossList losses={warning.without_buses}/>
    </div>
  }
  if warning.with_buses is some(losses) { <EvenWithBuses losses={losses}/> }
}

pub fn cuts_nobody_off(warning: Warning) -> Bool {
  warning.without_buses.is_empty() and warning.with_buses?.is_empty() != false
}

pub view EvenWithBuses(losses: List<Loss>) {
  <div class="alert bus-losses" class.danger={not losses.is_empty()}>
    <strong>"Even with buses"</strong>
    if losses.is_empty() {
      <p>"Nobody who uses buses would be cut off."</p>
    } else {
      <p>"These areas would be cut off."</p>
    }
    <LossList losses={losses}/>
  </div>
}

view LossList(losses: List<Loss>) {
  for loss in losses {
    <h3>"From {loss.village}"</h3>
    <ul>
      for i, group in loss.groups key i {
        <li><b>"For {titles(group.abilities)}: "</b> {group.area_names.join(", ")}</li>
      }
    </ul>
  }
}

fn titles(abilities: [Ability]) -> Text {
  words = abilities.map(it => Text(it.title))
  if words.size < 2 { return words.join("") }
  "{words[..words.size - 1].join(", ")} and {words[words.size - 1]}"
}

expect titles([:red]) == "Red" and titles([:lifts_only, :blue, :red]) == "Lifts only, Blue and Red"
