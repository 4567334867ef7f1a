type Minutes = Int where 1 <= it <= 600
type Event = runs(Minutes) | sleeps(Minutes) | is_set_back(Minutes) | hears_from_server

test "every time that the server has sent keeps its true age, whatever the device's clocks do" (
  events: List<Event>,
) {
  var now = Clock.now(), clock = ServerClock()
  var device = DeviceTime { wall: now - 5h, monotonic: Clock.monotonic() }
  var sent_times = List<Moment>()
  for event in [Event.hears_from_server] + events {
    match event {
      :runs(minutes) => {
        now += 1m * minutes
        device.wall += 1m * minutes
        device.monotonic += 1m * minutes
      }
      :sleeps(minutes) => {
        now += 1m * minutes
        device.wall += 1m * minutes
      }
      :is_set_back(minutes) => device.wall -= 1m * minutes
      :hears_from_server => sent_times.push(now)
    }

    for sent in sent_times { expect clock.age_of(sent, device) == now - sent }
  }
}
