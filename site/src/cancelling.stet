// Where a controller cancels or restores one of today's departures. Each asks first.
import calls
import widgets/dialog
import ../../share/clock
import ../../share/resort { DepartureTime }
import ../../share/status { BusStatus, Cancelled }
import ../../src/cancellations
import ../../src/cut_offs
import ./losses { EvenWithBuses }
import ./reopening

// Its warning keeps up with the time, and with others' reports, while it's open.
pub view CancelDialog(status: BusStatus, departs: DepartureTime, on.close) {
  live found = Server.cut_offs.if_cancelled(status.id, departs)
  live title = "Cancel {status.bus.name} at {clock.text(departs)}"

  <dialog.AlertDialog aria-label={@title} on.close={on.close()}>
    <div class="stack">
      <hgroup><h2>"{@title}?"</h2><p>"{status.way()}, today only"</p></hgroup>
      if @found.failure is some(refusal) and refusal.kind is :invalid {
        <p class="alert danger">{refusal.message}</p>
      } else if @found is some(losses) {
        <EvenWithBuses losses={losses}/>
      } else if @found.failure is not none {
        <p class="alert warning">"The page couldn't find out whom cancelling it would cut off."</p>
      } else {
        <p class="muted">"Finding out whom that would cut off…"</p>
      }
      <footer class="row">
        <button autofocus on.click={on.close()}>"Go back"</button>
        <button
          class="danger end"
          disabled={@found is none and @found.failure is none}
          on.click={
            await Server.cancellations.cancel(status.id, departs)
            await on.close()
          }
        >
          "Cancel this departure"
        </button>
      </footer>
    </div>
  </dialog.AlertDialog>
}

pub view RestoreButton(status: BusStatus, cancelled: Cancelled) {
  live decision = calls.deciding_on(cancelled.revision)

  <button
    class="small"
    aria-label="Restore {status.bus.name} at {clock.text(cancelled.departs)}"
    on.click={
      if await reopening.confirm_restoring(status, cancelled.departs) {
        await Server.cancellations.restore(status.id, cancelled.departs, @decision.seen)
      }
    }
  >
    "Restore"
  </button>
}
