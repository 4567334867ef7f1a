// The questions before anything that sends people to a lift, a run or a bus again. A colleague's
// change can put such a button under a finger that was meant for another, so one tap is never
// enough.
import widgets/dialog
import ../../share/clock
import ../../share/status { BusStatus, LinkStatus }

pub fn confirm_running(lift: LinkStatus) -> Bool {
  await dialog.confirm("Is {lift.link.name} running again?", accept: "It's running")
}

pub fn confirm_reopening(status: LinkStatus) -> Bool {
  await dialog.confirm("Reopen {status.link.name}?", accept: "Reopen it")
}

pub fn confirm_staying_open(status: LinkStatus, closes: Int) -> Bool {
  question = "Keep {status.link.name} open after {clock.text(closes)}?"
  await dialog.confirm(question, accept: "Keep it open")
}

pub fn confirm_restoring(status: BusStatus, departs: Int) -> Bool {
  await dialog.confirm("Restore {status.bus.name} at {clock.text(departs)}?", accept: "Restore it")
}
