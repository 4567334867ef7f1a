// The address of Way home. It holds a visitor's choices, so a sign at a lift can link to it, and a
// visitor can send it to a friend.
import ../../share/journey { Ability }
import ./bus_switch { Switch }

// A choice that's none is left out, so that the visitor's remembered one counts.
pub fn trip_address(from_id: Str, home_id: Str, runs: Ability?, buses: Switch?) -> Href {
  var address: Href = "/?from={from_id}&home={home_id}"
  if runs is some(ability) { address = "{address}&runs={ability.name}" }
  if buses is some(switch) { address = "{address}&buses={switch.name}" }
  address
}
