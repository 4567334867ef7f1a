// Keeps an early closing from being lost unnoticed, by a sign-out or by failing out of sight.
import calls { CallError }
import router
import time { TimeOfDay }
import widgets/dialog
import ../../share/clock

fn closing_text(name: Str, closes: TimeOfDay) -> Text {
  "{name}'s closing at {clock.text(clock.minute_of(closes))}"
}

// The closings that are waiting for their warnings, as in "Seelift's closing at 15:05".
var waiting: List<Text> = []

pub fn note_waiting(name: Str, closes: TimeOfDay) { @waiting.push(closing_text(name, closes)) }

pub fn note_done_waiting(name: Str, closes: TimeOfDay) {
  _ = @waiting.remove(@waiting.find(closing_text(name, closes)) else panic("it was noted"))
}

// Signing out waits for a save, but would drop a closing that hasn't got that far.
pub fn may_sign_out() -> Bool {
  if @waiting.is_empty() { return true }
  detail = @waiting.map(closing => "{closing} hasn't been saved.").join(" ")
  await dialog.confirm("Sign out anyway?", detail: detail, accept: "Sign out", is_destructive: true)
}

// Names a closing that fails after its form has gone, since the reason alone wouldn't say what it's
// about. It belongs in the view that has the form.
pub helper unsaved_closing(name: Str) {
  var has_gone = false

  // A link changes the address at once, but the screen only goes once the save has ended.
  var address = router.url

  task watch_form {
    on_exit(() => { @has_gone = true })
    await until false
  }

  pub fn is_out_of_sight() -> Bool { @has_gone or router.url != @address }

  pub fn explain(failure: CallError, closes: TimeOfDay) -> CallError {
    if not is_out_of_sight() { return failure }
    closing = closing_text(name, closes)
    message = if failure.kind is :uncertain {
      "{closing} may not have been saved. Please check."
    } else {
      "{closing} wasn't saved. {failure.message}"
    }

    CallError { kind: failure.kind, message }
  }
}
