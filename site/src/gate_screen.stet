// An attendant's lifts, with buttons that are big enough for gloves.
import calls
import icons { Icon }
import widgets/relative_time { RelativeTime }
import ../../share/clock
import ../../share/status { Halt, LinkStatus, Reason }
import ../../src/account
import ../../src/gates
import ../../src/today
import ./condition_badge { ConditionBadge }
import ./early_closing_forms { CancelClosingButton, EarlyOrderForm, EarlyReportForm }
import ./hold_button { HoldButton }
import ./kind_mark { KindMark }
import ./layout { Field, Wide }
import ./reopening
import ./resort_clock { ClockFace, NotUpdated, resort_clock }

view GateScreen() at "/gates" in Wide {
  live sent_time = await Server.today.resort_time()
  live overview = await Server.gates.overview()
  live profile = await Server.account.profile()
  live now = resort_clock(@sent_time)

  <title>"Your gates"</title>
  <header><h1>"Your gates"</h1><ClockFace minute={@now.minute}/></header>
  <NotUpdated as_of={@overview.as_of} now={@now}/>
  if @overview.lifts.is_empty() {
    <p class="empty">
      "You have no lifts yet. They'll appear here when the controller gives you some."
    </p>
  }
  <div class="gates">
    for lift in @overview.lifts {
      <Gate lift={lift} minute={@now.minute} gives_orders={@profile.role is :controller}/>
    }
  </div>
}

view Gate(lift: LinkStatus, minute: Int, gives_orders: Bool) {
  <article class="card gate" aria-label={lift.link.name}>
    <header>
      <KindMark kind={lift.link.kind}/>
      <hgroup><h2>{lift.link.name}</h2><p>{lift.way()}</p></hgroup>
      <ConditionBadge status={lift} minute={minute}/>
    </header>
    if lift.closure is some(closure) {
      <p class="alert danger">
        "{closure.reason.added_to("Closed by the controller")}. Only the controller can reopen it."
      </p>
    }
    if lift.stop is some(stop) {
      <Stopped lift={lift} stop={stop}/>
    } else {
      <button class="danger large" on.click={await Server.gates.report_stopped(lift.id, :unstated)}>
        <Icon name={icons.octagon_pause}/>
        "Report stopped"
      </button>
    }
    <WaitReport lift={lift}/>
    <ClosingTimes lift={lift} minute={minute} gives_orders={gives_orders}/>
  </article>
}

view Stopped(lift: LinkStatus, stop: Halt) {
  live decision = calls.deciding_on(stop.revision)

  if lift.closure is none {
    <button
      class="primary large"
      on.click={
        if await reopening.confirm_running(lift) {
          await Server.gates.report_running(lift.id, @decision.seen)
        }
      }
    >
      <Icon name={icons.play}/>
      "Report running"
    </button>
  }
  <div class="gate-part">
    <h3>"Stopped " <RelativeTime at={stop.since} is_past={true}/> ". Why?"</h3>
    <div class="choices">
      for reason in Reason.all.filter(it => it is not :unstated) key reason {
        <button
          aria-pressed={stop.reason == reason}
          on.click={await Server.gates.report_stopped(lift.id, reason)}
        >
          {reason.title}
        </button>
      }
    </div>
  </div>
}

const usual_waits = [0, 2, 5, 10, 15, 20]

view WaitReport(lift: LinkStatus) {
  <div class="gate-part">
    <h3>
      "Wait " <strong>"{lift.wait} min"</strong>
      <small>
        if lift.wait_reported is some(reported) {
          "reported " <RelativeTime at={reported} is_past={true}/>
        } else {
          "not reported today"
        }
      </small>
    </h3>
    <div class="choices waits">
      for minutes in usual_waits {
        <button
          aria-label="Wait of {minutes} min"
          aria-pressed={lift.wait_reported is not none and lift.wait == minutes}
          on.click={await Server.gates.report_wait(lift.id, minutes)}
        >
          "{minutes}"
        </button>
      }
    </div>
    <form
      class="inline-form"
      on.submit={
        await Server.gates.report_wait(lift.id, form)
        form.reset()
      }
    >
      <Field label="Another wait, in minutes" name="minutes" inputmode="numeric" required/>
      <button>"Set wait"</button>
    </form>
  </div>
}

const closing_label = "Closing early today at"

view ClosingTimes(lift: LinkStatus, minute: Int, gives_orders: Bool) {
  live report_decision = calls.deciding_on(lift.reported_close)
  live order_decision = calls.deciding_on(lift.ordered_close)

  <div class="gate-part">
    <h3>
      "Closes " <strong>{clock.text(lift.closes())}</strong>
      if lift.closes() != lift.usual_close() {
        <small>"usually {clock.text(lift.usual_close())}"</small>
      }
    </h3>
    <HoldButton lift={lift} minute={minute} gives_orders={gives_orders}/>
    if lift.held_close is some(held) and lift.closes() < held {
      <p class="muted">"Without an early closing, it's held until {clock.text(held)}."</p>
    }
    if lift.ordered_close is some(ordered) {
      <p class="muted">"The controller has ordered it closed by {clock.text(ordered)}."</p>
    }
    if gives_orders {
      <EarlyOrderForm status={lift} label={closing_label}/>
    } else {
      <EarlyReportForm lift={lift} label={closing_label} decision={@report_decision}/>
    }
    <CancelClosingButton status={lift} closed_by={:report} decision={@report_decision}/>
    if gives_orders {
      <CancelClosingButton
        status={lift}
        closed_by={:order}
        decision={@order_decision}
        label="Cancel the order to close"
      />
    }
  </div>
}
