// Where a controller closes or reopens one lift or run.
import calls
import icons { Icon }
import widgets/dialog
import widgets/relative_time { RelativeTime }
import ../../share/clock
import ../../share/status { Halt, LinkStatus, Reason }
import ../../src/cut_offs
import ../../src/orders
import ./early_closing_forms { CancelClosingButton, EarlyOrderForm }
import ./losses { ClosingLosses }
import ./question { finding_of }
import ./reopening

pub view OrderDialog(status: LinkStatus, on.close) {
  <dialog.Dialog aria-label={status.link.name} on.close={on.close()}>
    <div class="stack">
      <header class="row">
        <hgroup><h2>{status.link.name}</h2><p>{status.way()}</p></hgroup>
        <button class="ghost icon end" aria-label="Done" on.click={on.close()}>
          <Icon name={icons.x}/>
        </button>
      </header>
      if status.closure is some(closure) {
        <Reopen status={status} closure={closure} on.done={on.close()}/>
      } else {
        <IfClosedNow link_id={status.id}/>
        <CloseNow status={status} on.done={on.close()}/>
      }
      <hr/>
      <CloseEarly status={status} on.done={on.close()}/>
    </div>
  </dialog.Dialog>
}

// Unlike a question's warning, this one goes as soon as it can't be kept up to date.
view IfClosedNow(link_id: Text) {
  live warning = Server.cut_offs.if_closed(link_id)
  live finding = if @warning.failure is none { finding_of(@warning, none) } else { :unknown }

  <ClosingLosses finding={@finding} when="now"/>
}

view CloseNow(status: LinkStatus, on.done) {
  <form
    class="inline-form"
    on.submit={
      await Server.orders.close(status.id, form)
      await on.done()
    }
  >
    <div>
      <label>
        "Reason"
        <select name="reason">
          for reason in Reason.all { <option value={reason.name}>{reason.title}</option> }
        </select>
      </label>
    </div>
    <button class="danger">"Close now"</button>
  </form>
}

view Reopen(status: LinkStatus, closure: Halt, on.done) {
  live decision = calls.deciding_on(closure.revision)

  <p>
    "Closed " <RelativeTime at={closure.since} is_past={true}/> ". {closure.reason.title}."
    if status.stop is not none { " It will stay stopped until its gate reports it running." }
  </p>
  <button
    class="primary"
    on.click={
      if await reopening.confirm_reopening(status) {
        await Server.orders.reopen(status.id, @decision.seen)
        await on.done()
      }
    }
  >
    "Reopen"
  </button>
}

view CloseEarly(status: LinkStatus, on.done) {
  live decision = calls.deciding_on(status.ordered_close)

  <EarlyOrderForm status={status} label="Close early today at" on.done={await on.done()}/>
  <p class="muted">
    "It usually closes at {clock.text(status.usual_close())}."
    if status.held_close is some(held) { " Today it's been held until {clock.text(held)}." }
    if status.reported_close is some(reported) {
      " Its gate has reported that it will close at {clock.text(reported)}."
    }
  </p>
  <CancelClosingButton
    status={status}
    closed_by={:order}
    decision={@decision}
    on.done={await on.done()}
  />
}
