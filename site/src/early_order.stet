// The form in which a controller closes a lift or a run early, under Lifts and under Gates.
import calls
import time { TimeOfDay }
import widgets/dialog
import ../../share/clock
import ../../share/status { LinkStatus }
import ../../src/cut_offs { Warning }
import ../../src/orders
import ./layout { Field }
import ./losses { Losses, cuts_nobody_off }

// `warning` is none if the server couldn't say.
data Question { closes: TimeOfDay, warning: Warning? }

pub view EarlyOrderForm(status: LinkStatus, label: Str, on.done) {
  var question: Question? = none
  var is_confirmed = false
  live decision = calls.deciding_on(status.ordered_close)

  // Returns false if they back out.
  fn order(closes: TimeOfDay) -> Bool {
    warning = await warning_at(status.id, closes)
    if warning.map(cuts_nobody_off) != true {
      @is_confirmed = false
      @question = Question { closes, warning }
      await until @question is none
      if not @is_confirmed { return false }
    }

    await Server.orders.close_early(status.id, @decision.seen, closes)
    true
  }

  <form
    class="inline-form"
    on.submit={
      if await order(form) {
        form.reset()
        await on.done()
      }
    }
  >
    <Field label={label} name="closes" type="time" required/>
    <button>"Close early"</button>
  </form>
  if @question is some(asked) {
    <Asking
      status={status}
      question={asked}
      on.answer={
        @is_confirmed = value
        @question = none
      }
    />
  }
}

// A warning that can't be had mustn't forbid the closing, so only a refusal is passed on.
fn warning_at(id: Str, closes: TimeOfDay) -> Warning? {
  await Server.cut_offs.if_closed_early(id, closes) catch e {
    if e.kind is not :failed | :unreachable { fail e }
    return none
  }
}

// It keeps up with the time, and with others' reports, while it's open.
view Asking(status: LinkStatus, question: Question, on.answer: Bool) {
  live latest = Server.cut_offs.if_closed_early(status.id, question.closes)
  live warning = if @latest is some(found) { some(copy found) } else { question.warning }
  live at = clock.text(clock.minute_of(question.closes))

  <dialog.AlertDialog aria-label="Close {status.link.name} early" on.close={on.answer(false)}>
    <div class="stack">
      <h2>"Close {status.link.name} at {@at}?"</h2>
      if @latest.failure is some(refusal) and refusal.kind is :invalid {
        <p class="alert danger">{refusal.message}</p>
      } else {
        <Losses warning={@warning} has_failed={@warning is none} when="at {@at}"/>
      }
      <footer class="row">
        <button autofocus on.click={on.answer(false)}>"Go back"</button>
        <button class="danger end" on.click={on.answer(true)}>"Close it at {@at}"</button>
      </footer>
    </div>
  </dialog.AlertDialog>
}
