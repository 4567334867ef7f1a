// The time at the resort, which keeps going while the server is out of reach.
import icons { Icon }
import ../../share/clock
import ../../src/today { ResortTime }
import ./server_clock { DeviceTime, ServerClock }

// The screens share this, since Back and Forward bring a screen back with an old time.
var page_clock = ServerClock()

// How far that is ahead of the server's clock, if the server's has been put back.
var lead = 0s

// With a signal, a screen's answer comes at the start of every minute. This leaves time for a slow
// one, and is still under two minutes.
const old_after = 105s

// Counts from the midnight before the time that the server sent. It doesn't wrap round at the next
// one, so that yesterday's departures can't look as if they were still to come.
pub helper resort_clock(sent: ResortTime) {
  var ms_since_midnight = sent.of_day.ms_since_midnight()
  var server_now = sent.at
  var is_first = true
  pub live minute = @ms_since_midnight / 60_000

  pub fn is_old(as_of: ResortTime) -> Bool { @server_now - as_of.at >= old_after }

  fn catch_up(has_just_come: Bool) {
    device = DeviceTime { wall: Clock.now(), monotonic: Clock.monotonic() }
    age = @page_clock.age_of(sent.at, device)
    @ms_since_midnight = sent.of_day.ms_since_midnight() + age.ms()
    if has_just_come { @lead = age }
    @server_now = sent.at + age - @lead
  }

  task tick {
    restart on sent

    // Only a screen's first time can be one that Back has kept.
    catch_up(has_just_come: not @is_first)
    @is_first = false
    loop {
      await sleep(1s)
      last_minute = @minute
      catch_up(has_just_come: false)

      // What the server says depends on the time too, and not just on what's been saved.
      if @minute != last_minute { Server.refresh() }
    }
  }
}

// Pass the time of the answer that the screen shows.
pub view NotUpdated(as_of: ResortTime, now: resort_clock) {
  if now.is_old(as_of) {
    <p class="alert warning not-updated" role="alert">
      <Icon name={icons.wifi_off}/>
      "Not updated since {clock.text(clock.minute_of(as_of.of_day))}"
    </p>
  }
}

pub view ClockFace(minute: Int) {
  <p class="clock">
    <Icon name={icons.clock}/>
    <span class="sr-only">"Swiss time "</span>
    <time>{clock.text(minute)}</time>
  </p>
}
