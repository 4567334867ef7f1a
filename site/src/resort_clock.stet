// The time at the resort, which keeps going while the server is out of reach.
import icons { Icon }
import time { TimeOfDay }
import ../../share/clock

// Counts on from the time that the server last sent. It doesn't wrap round at midnight, so that
// yesterday's departures can't look as if they were still to come.
pub helper resort_clock(sent: TimeOfDay) {
  var ms_since_midnight = sent.ms_since_midnight()
  pub live minute = @ms_since_midnight / 60_000

  task tick {
    restart on sent

    received = Clock.now()
    @ms_since_midnight = sent.ms_since_midnight()
    loop {
      await sleep(1s)
      last_minute = @minute
      @ms_since_midnight = sent.ms_since_midnight() + max(0, (Clock.now() - received).ms())

      // What the server says depends on the time too, and not just on what's been saved.
      if @minute != last_minute { Server.refresh() }
    }
  }
}

pub view ClockFace(minute: Int) {
  <p class="clock">
    <Icon name={icons.clock}/>
    <span class="sr-only">"Swiss time "</span>
    <time>{clock.text(minute)}</time>
  </p>
}
