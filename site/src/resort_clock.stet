// The time at the resort, which keeps going while the server is out of reach.
import icons { Icon }
import ../../share/clock
import ../../src/today { ResortTime }
import ./server_clock { DeviceTime, ServerClock }

// The screens share this, since Back and Forward bring a screen back with an old time.
var page_clock = ServerClock()

// Counts from the midnight before the time that the server sent. It doesn't wrap round at the next
// one, so that yesterday's departures can't look as if they were still to come.
pub helper resort_clock(sent: ResortTime) {
  var ms_since_midnight = sent.of_day.ms_since_midnight()
  pub live minute = @ms_since_midnight / 60_000

  fn catch_up() {
    device = DeviceTime { wall: Clock.now(), monotonic: Clock.monotonic() }
    age = @page_clock.age_of(sent.at, device)
    @ms_since_midnight = sent.of_day.ms_since_midnight() + age.ms()
  }

  task tick {
    restart on sent

    catch_up()
    loop {
      await sleep(1s)
      last_minute = @minute
      catch_up()

      // What the server says depends on the time too, and not just on what's been saved.
      if @minute != last_minute { Server.refresh() }
    }
  }
}

pub view ClockFace(minute: Int) {
  <p class="clock">
    <Icon name={icons.clock}/>
    <span class="sr-only">"Swiss time "</span>
    <time>{clock.text(minute)}</time>
  </p>
}
