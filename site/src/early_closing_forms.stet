// Where an early closing is entered or cancelled. An attendant's is a report, and a controller's is
// an order, so that an attendant can't cancel it.
import calls { deciding_on }
import time { TimeOfDay }
import ../../share/clock
import ../../share/status { LinkStatus }
import ../../src/cut_offs
import ../../src/gates
import ../../src/orders
import ../../src/warnings { Warning }
import ./early_closing_question { Asked }
import ./layout { Field }
import ./losses { cuts_nobody_off }
import ./reopening
import ./unsaved_closing { note_waiting, note_done_waiting, unsaved_closing }

// `decision` is on the lift's reported closing.
pub view EarlyReportForm(lift: LinkStatus, label: Str, decision: deciding_on<Int?>) {
  live unsaved = unsaved_closing(lift.link.name)

  fn report(closes: TimeOfDay) {
    await Server.gates.report_early_close(lift.id, decision.seen, closes) catch e {
      fail @unsaved.explain(e, closes)
    }
  }

  <form
    class="inline-form"
    on.submit={
      await report(form)
      form.reset()
    }
  >
    <Field label={label} name="closes" type="time" required/>
    <button>"Close early"</button>
  </form>
}

pub view EarlyOrderForm(status: LinkStatus, label: Str, on.done) {
  live decision = calls.deciding_on(status.ordered_close)
  live unsaved = unsaved_closing(status.link.name)

  // Returns false if they back out.
  fn order(closes: TimeOfDay) -> Bool {
    {
      warning = await warning_at(status, closes)
      if warning.map(cuts_nobody_off) != true {
        asked = Asked { id: status.id, name: status.link.name, closes, warning }
        if not await early_closing_question.confirm(asked) {
          // A late question can take a key that was meant for whatever they'd moved on to.
          if @unsaved.is_out_of_sight() { fail calls.invalid("You didn't go ahead with it.") }
          return false
        }
      }

      await Server.orders.close_early(status.id, @decision.seen, closes)
    } catch e {
      fail @unsaved.explain(e, closes)
    }

    true
  }

  <form
    class="inline-form"
    on.submit={
      if await order(form) {
        form.reset()
        on.done()  // This isn't awaited, so that a late save doesn't close another lift's dialog.
      }
    }
  >
    <Field label={label} name="closes" type="time" required/>
    <button>"Close early"</button>
  </form>
}

// A warning that can't be had mustn't forbid the closing, so only a refusal is passed on.
fn warning_at(status: LinkStatus, closes: TimeOfDay) -> Warning? {
  name = status.link.name
  note_waiting(name, closes)
  on_exit(() => note_done_waiting(name, closes))

  await Server.cut_offs.if_closed_early(status.id, closes) catch e {
    if e.kind is not :failed | :unreachable { fail e }
    return none
  }
}

pub type ClosedBy = report | order

// `decision` is on that report or order. It has to be the caller's, to see the change that brings
// this button.
pub view CancelClosingButton(
  status: LinkStatus,
  closed_by: ClosedBy,
  decision: deciding_on<Int?>,
  label: Str = "Cancel the closing",
  on.done,
) {
  closes =
    (if closed_by is :report { status.reported_close } else { status.ordered_close }) else return

  <button
    on.click={
      if await reopening.confirm_staying_open(status, closes) {
        match closed_by {
          :report => await Server.gates.report_early_close(status.id, decision.seen, none)
          :order => await Server.orders.close_early(status.id, decision.seen, none)
        }

        await on.done()
      }
    }
  >
    "{label} at {clock.text(closes)}"
  </button>
}
