// The question before a controller's early closing. It's the page's and not the form's, which may
// have gone by the time that the warning comes.
import time { TimeOfDay }
import ../../share/clock
import ../../src/cut_offs
import ../../src/warnings { Warning }
import ./losses { ClosingLosses }
import ./question { Question, finding_of }

// `warning` is none if the server couldn't say.
pub data Asked { id: Text, name: Text, closes: TimeOfDay, warning: Warning? }

var showing: Asked? = none
var answer: Bool? = none

// Questions take turns, since several closings may be waiting for their warnings.
pub fn confirm(asked: Asked) -> Bool {
  while @showing is not none { await until @showing is none }
  @showing = asked
  @answer = none
  await until @answer is not none
  @showing = none
  @answer == true
}

// The layout draws this, so it's there on every screen.
pub view EarlyClosingQuestions() {
  if @showing is some(asked) {
    <ClosingQuestion asked={asked} key={(asked.id, asked.closes)} on.answer={@answer = value}/>
  }
}

view ClosingQuestion(asked: Asked, on.answer: Bool) {
  live latest = Server.cut_offs.if_closed_early(asked.id, asked.closes)
  live at = clock.text(clock.minute_of(asked.closes))

  // The form has already waited for a warning, so this starts from that and doesn't wait again.
  live finding = match finding_of(@latest else asked.warning, @latest.failure) {
    :waiting => :unknown
    other => other
  }

  <Question
    label="Close {asked.name} early"
    accept="Close it at {@at}"
    on.accept={on.answer(true)}
    on.decline={on.answer(false)}
  >
    <h2>"Close {asked.name} at {@at}?"</h2>
    <ClosingLosses finding={@finding} when="at {@at}"/>
  </Question>
}
