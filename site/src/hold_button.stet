// A gate's button for holding its lift open, and the question that it asks first.
import calls { Seen }
import icons { Icon }
import widgets/dialog
import ../../share/clock
import ../../share/holding
import ../../share/status { HeldTime, LinkStatus }
import ../../src/holds
import ../../src/last_riders { Arrival }

// The card may change while the question is open, so this keeps what it showed at the press.
data Press { shown: LinkStatus, until: HeldTime }

pub view HoldButton(lift: LinkStatus, minute: Int, gives_orders: Bool) {
  var press: Press? = none

  fn ask() {
    if hold.running { return }
    @press = Press { shown: lift, until: holding.next_close(lift, minute, gives_orders) }
  }

  action hold(shown: LinkStatus) {
    skip if running

    @press = none

    // allow(unchecked-edit): a change from before the press shows on the card.
    await Server.holds.hold(shown.id, Seen.of(shown.closes()), shown.ordered_close)
  }

  <button aria-busy={hold.running} on.click={ask()}>
    <Icon name={icons.clock_plus}/>
    "Hold {holding.minutes_per_press} more minutes"
  </button>
  if @press is some(asked) {
    <Asking press={asked} on.agree={hold(asked.shown)} on.close={@press = none}/>
  }
}

// Its warning keeps up with others' reports while it's open.
view Asking(press: Press, on.agree, on.close) {
  live found = Server.holds.if_held(press.shown.id, press.until)
  live title = "Hold {press.shown.link.name} open until {clock.text(press.until)}?"

  <dialog.AlertDialog aria-label={@title} on.close={on.close()}>
    <div class="stack">
      <h2>{@title}</h2>
      if @found is some(arrivals) {
        for arrival in arrivals key arrival.area { <Warning arrival={arrival}/> }
      } else if @found.failure is not none {
        <p class="alert warning">
          "The page couldn't find out whether the last riders can get to a village."
        </p>
      } else {
        <p class="muted">"Finding out whether the last riders can get to a village…"</p>
      }
      <footer class="row">
        <button autofocus on.click={on.close()}>"Cancel"</button>
        <button
          class="primary end"
          disabled={@found is none and @found.failure is none}
          on.click={on.agree()}
        >
          "Hold it"
        </button>
      </footer>
    </div>
  </dialog.AlertDialog>
}

view Warning(arrival: Arrival) {
  riders = "The last riders reach {arrival.area} at {clock.text(arrival.minute)}"

  match arrival.way_down {
    :without_black => {}
    :only_black => <p class="alert warning">
      "{riders}, and can only get to a village by a black run."
    </p>
    :no_way => <p class="alert danger">"{riders}, and can get to no village."</p>
  }
}
