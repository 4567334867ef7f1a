// Where a controller cancels or restores one of today's departures. Each asks first.
import calls
import ../../share/clock
import ../../share/resort { DepartureTime }
import ../../share/status { BusStatus, Cancelled }
import ../../src/cancellations
import ../../src/cut_offs
import ./losses { EvenWithBuses }
import ./question { FindingText, Question, finding_of }
import ./reopening

pub view CancelQuestion(status: BusStatus, departs: DepartureTime, on.close) {
  live losses = Server.cut_offs.if_cancelled(status.id, departs)
  live finding = finding_of(@losses, @losses.failure)
  live title = "Cancel {status.bus.name} at {clock.text(departs)}"

  <Question
    label={@title}
    accept="Cancel this departure"
    is_waiting={@finding is :waiting}
    on.accept={
      await Server.cancellations.cancel(status.id, departs)
      await on.close()
    }
    on.decline={on.close()}
  >
    <hgroup><h2>"{@title}?"</h2><p>"{status.way()}, today only"</p></hgroup>
    <FindingText
      finding={@finding}
      waiting="whom that would cut off"
      unknown="whom cancelling it would cut off"
    >
      view found(lost) { <EvenWithBuses losses={lost}/> }
    </FindingText>
  </Question>
}

pub view RestoreButton(status: BusStatus, cancelled: Cancelled) {
  live decision = calls.deciding_on(cancelled.revision)

  <button
    class="small"
    aria-label="Restore {status.bus.name} at {clock.text(cancelled.departs)}"
    on.click={
      if await reopening.confirm_restoring(status, cancelled.departs) {
        await Server.cancellations.restore(status.id, cancelled.departs, @decision.seen)
      }
    }
  >
    "Restore"
  </button>
}
