// A journey's timetable, for the last departure or for leaving now.
import icons { Icon }
import widgets/tabs
import ../../share/clock
import ../../share/journey { Journey, Leg }
import ../../share/status { BusStatus, LinkStatus }
import ../../src/trips { Plan }
import ./kind_mark { BusMark, KindMark }

table Timing | title: Str {
  last       | "Last departure"
  now        | "Leave now"
}

var timing = Timing.last

// The journey that's chosen. One for leaving now goes stale if the server is out of reach.
pub fn shown_journey(plan: Plan, minute: Int) -> Journey? {
  last = try plan.last
  if minute > last.leaves { return none }
  if @timing is :last or minute < plan.opens { return last }
  from_now = try plan.from_now
  if minute <= from_now.leaves + 1 { from_now } else { none }
}

// Nobody can leave now before the opening, so there's then nothing to choose.
pub view Routes(plan: Plan, minute: Int) {
  if minute < plan.opens {
    <Timetable plan={plan} minute={minute}/>
  } else {
    <tabs.Tabs
      id="timing"
      aria-label="When"
      items={Timing.all}
      selected={@timing}
      on.select={@timing = value}
    >
      view label(tab) { {tab.title} }
    </tabs.Tabs>
    <tabs.Panel id="timing"><Timetable plan={plan} minute={minute}/></tabs.Panel>
  }
}

view Timetable(plan: Plan, minute: Int) {
  if shown_journey(plan, minute) is some(shown) {
    <ol class="route">
      for leg in shown.legs key leg.link_id {
        if leg.is_bus {
          status = plan.buses.first_where(it => it.id == leg.link_id) else continue
          <BusStep leg={leg} status={status}/>
        } else {
          status = plan.statuses.first_where(it => it.id == leg.link_id) else continue
          <Step leg={leg} status={status}/>
        }
      }
      <li>
        <time>"{clock.text(shown.arrives)} "</time>
        <span class="kind-mark arrival"><Icon name={icons.house}/></span>
        <div><strong>{plan.home?.area.name else ""}</strong></div>
      </li>
    </ol>
  } else {
    <p class="empty">"This needs a connection. The last departure is still in the other tab."</p>
  }
}

// A step with this few minutes to spare, or fewer, is pointed out.
const tight_minutes = 5

view Step(leg: Leg, status: LinkStatus) {
  live is_tight = status.closes() - leg.boards <= tight_minutes
  live destination = if leg.to_id == status.link.to_id { status.to } else { status.from }

  <li class="kind-{status.link.kind.name}">
    <time>"{clock.text(leg.reaches)} "</time>
    <KindMark kind={status.link.kind}/>
    <div>
      <strong>{status.link.name}</strong>
      " to {@destination} "
      <small>
        "{status.link.kind.title}, "
        if status.wait > 0 { "{status.wait} min wait + " }
        "{status.link.minutes} min"
      </small>
    </div>
    <span class="closes" class.badge={@is_tight} class.warning={@is_tight}>
      " Closes {clock.text(status.closes())}"
    </span>
  </li>
}

view BusStep(leg: Leg, status: BusStatus) {
  live is_tight = leg.boards - leg.reaches <= tight_minutes

  <li class="kind-bus">
    <time>"{clock.text(leg.reaches)} "</time>
    <BusMark/>
    <div>
      <strong>{status.bus.name}</strong>
      " to {status.to} "
      <small>
        "Wait {leg.boards - leg.reaches} min in {status.from}. Arrives {clock.text(leg.arrives)}"
      </small>
    </div>
    <span class="closes badge" class.warning={@is_tight}>" Leaves {clock.text(leg.boards)}"</span>
  </li>
}
