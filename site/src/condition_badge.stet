// A lift's or a run's condition, in a word or two.
import ../../share/status { LinkStatus }

pub view ConditionBadge(status: LinkStatus, minute: Int) {
  live condition = status.condition(minute)
  live is_open_run = @condition is :running and not status.link.kind.is_lift()

  <span class="badge {@condition.tone}">
    if @is_open_run { "Open" } else { {status.condition_text(minute)} }
  </span>
  if (status.closure else status.stop) is some(halt) and halt.reason is not :unstated {
    <small class="reason">" {halt.reason.title}"</small>
  }
}
