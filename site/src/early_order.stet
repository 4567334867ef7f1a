// The form in which a controller closes a lift or a run early, under Lifts and under Gates.
import calls
import time { TimeOfDay }
import widgets/dialog
import ../../share/clock
import ../../share/status { LinkStatus }
import ../../src/cut_offs
import ../../src/orders
import ../../src/warnings { Warning }
import ./layout { Field }
import ./losses { ClosingLosses, cuts_nobody_off }
import ./question { Question, finding_of }
import ./unsaved_closing { closing_text, unsaved_closing }

// `warning` is none if the server couldn't say.
data Asked { id: Text, name: Text, closes: TimeOfDay, warning: Warning? }

// These are the page's and not the form's, which may have gone by the time the warning comes.
var question: Asked? = none
var answer: Bool? = none

// The closings that are waiting for their warnings, as in "Seelift's closing at 15:05".
var unsent: List<Text> = []

pub view EarlyOrderForm(status: LinkStatus, label: Str, on.done) {
  live decision = calls.deciding_on(status.ordered_close)
  live unsaved = unsaved_closing(status.link.name)

  // Returns false if they back out.
  fn order(closes: TimeOfDay) -> Bool {
    {
      warning = await warning_at(status, closes)
      if warning.map(cuts_nobody_off) != true {
        asked = Asked { id: status.id, name: status.link.name, closes, warning }
        if not await confirm(asked) {
          // A late question can take a key that was meant for whatever they'd moved on to.
          if @unsaved.is_out_of_sight() { fail calls.invalid("You didn't go ahead with it.") }
          return false
        }
      }

      await Server.orders.close_early(status.id, @decision.seen, closes)
    } catch e {
      fail @unsaved.explain(e, closes)
    }

    true
  }

  <form
    class="inline-form"
    on.submit={
      if await order(form) {
        form.reset()
        on.done()  // This isn't awaited, so that a late save doesn't close another lift's dialog.
      }
    }
  >
    <Field label={label} name="closes" type="time" required/>
    <button>"Close early"</button>
  </form>
}

// Questions take turns, since several closings may be waiting for their warnings.
fn confirm(asked: Asked) -> Bool {
  while @question is not none { await until @question is none }
  @question = asked
  @answer = none
  await until @answer is not none
  @question = none
  @answer == true
}

// Signing out waits for a save, but would drop a closing that hasn't got that far.
pub fn may_sign_out() -> Bool {
  if @unsent.is_empty() { return true }
  detail = @unsent.map(closing => "{closing} hasn't been saved.").join(" ")
  await dialog.confirm("Sign out anyway?", detail: detail, accept: "Sign out", is_destructive: true)
}

// The layout draws this, so it's there on every screen.
pub view EarlyOrderQuestion() {
  if @question is some(asked) {
    <ClosingQuestion asked={asked} key={(asked.id, asked.closes)} on.answer={@answer = value}/>
  }
}

// A warning that can't be had mustn't forbid the closing, so only a refusal is passed on.
fn warning_at(status: LinkStatus, closes: TimeOfDay) -> Warning? {
  closing = closing_text(status.link.name, closes)
  @unsent.push(closing)
  on_exit(() => {
    _ = @unsent.remove(@unsent.find(closing) else panic("it was just added"))
  })

  await Server.cut_offs.if_closed_early(status.id, closes) catch e {
    if e.kind is not :failed | :unreachable { fail e }
    return none
  }
}

view ClosingQuestion(asked: Asked, on.answer: Bool) {
  live latest = Server.cut_offs.if_closed_early(asked.id, asked.closes)
  live at = clock.text(clock.minute_of(asked.closes))

  // The form has already waited for a warning, so this starts from that and doesn't wait again.
  live finding = match finding_of(@latest else asked.warning, @latest.failure) {
    :waiting => :unknown
    other => other
  }

  <Question
    label="Close {asked.name} early"
    accept="Close it at {@at}"
    on.accept={on.answer(true)}
    on.decline={on.answer(false)}
  >
    <h2>"Close {asked.name} at {@at}?"</h2>
    <ClosingLosses finding={@finding} when="at {@at}"/>
  </Question>
}
