// A gate's button for holding its lift open, and the question that it asks first.
import calls { Seen }
import icons { Icon }
import ../../share/clock
import ../../share/holding
import ../../share/status { HeldTime, LinkStatus }
import ../../src/holds
import ../../src/last_riders { Arrival }
import ./question { FindingText, Question, finding_of }

// The card may change while the question is open, so this keeps what it showed at the press.
data Press { shown: LinkStatus, until: HeldTime }

pub view HoldButton(lift: LinkStatus, minute: Int, gives_orders: Bool) {
  var press: Press? = none

  fn ask() {
    if hold.running { return }
    @press = Press { shown: lift, until: holding.next_close(lift, minute, gives_orders) }
  }

  action hold(shown: LinkStatus) {
    skip if running

    @press = none

    // allow(unchecked-edit): a change from before the press shows on the card.
    await Server.holds.hold(shown.id, Seen.of(shown.closes()), shown.ordered_close)
  }

  <button aria-busy={hold.running} on.click={ask()}>
    <Icon name={icons.clock_plus}/>
    "Hold {holding.minutes_per_press} more minutes"
  </button>
  if @press is some(asked) {
    <HoldQuestion press={asked} on.accept={hold(asked.shown)} on.decline={@press = none}/>
  }
}

view HoldQuestion(press: Press, on.accept, on.decline) {
  live arrivals = Server.holds.if_held(press.shown.id, press.until)
  live finding = finding_of(@arrivals, @arrivals.failure)
  live title = "Hold {press.shown.link.name} open until {clock.text(press.until)}?"

  <Question
    label={@title}
    accept="Hold it"
    decline="Cancel"
    is_destructive={false}
    is_waiting={@finding is :waiting}
    on.accept={on.accept()}
    on.decline={on.decline()}
  >
    <h2>{@title}</h2>
    <FindingText finding={@finding} waiting={about_riders} unknown={about_riders}>
      view found(ends) {
        for arrival in ends key arrival.area { <LastRiders arrival={arrival}/> }
      }
    </FindingText>
  </Question>
}

const about_riders = "whether the last riders can get to a village"

view LastRiders(arrival: Arrival) {
  riders = "The last riders reach {arrival.area} at {clock.text(arrival.minute)}"

  match arrival.way_down {
    :without_black => {}
    :only_black => <p class="alert warning">
      "{riders}, and can only get to a village by a black run."
    </p>
    :no_way => <p class="alert danger">"{riders}, and can get to no village."</p>
  }
}
