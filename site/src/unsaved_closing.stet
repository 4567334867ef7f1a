// What's said when an early closing fails after its form has gone. The reason alone, such as that
// the server can't be reached, wouldn't say what it's about.
import calls { CallError }
import router
import time { TimeOfDay }
import ../../share/clock

pub fn closing_text(name: Str, closes: TimeOfDay) -> Text {
  "{name}'s closing at {clock.text(clock.minute_of(closes))}"
}

// It belongs in the view that has the form.
pub helper unsaved_closing(name: Str) {
  var has_gone = false

  // A link changes the address at once, but the screen only goes once the save has ended.
  var address = router.url

  task watch_form {
    on_exit(() => { @has_gone = true })
    await until false
  }

  pub fn is_out_of_sight() -> Bool { @has_gone or router.url != @address }

  pub fn explain(failure: CallError, closes: TimeOfDay) -> CallError {
    if not is_out_of_sight() { return failure }
    closing = closing_text(name, closes)
    message = if failure.kind is :uncertain {
      "{closing} may not have been saved. Please check."
    } else {
      "{closing} wasn't saved. {failure.message}"
    }

    CallError { kind: failure.kind, message }
  }
}
