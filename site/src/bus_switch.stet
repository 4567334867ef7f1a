// The choice of whether a route may use buses.

// It's in the address, as in "buses=on".
pub type Switch = off | on

pub fn switch_for(is_on: Bool) -> Switch {
  if is_on { :on } else { :off }
}

// As with the choice of runs, pass the setting that the answer on the screen is for.
pub view BusSwitch(is_on: Bool, on.pick: Switch) {
  <label class="bus-switch">
    <input type="checkbox" role="switch" checked={is_on} on.change={on.pick(switch_for(checked))}/>
    "Use buses"
  </label>
}
