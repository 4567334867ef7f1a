// Counts on from the latest time that the server has sent.

// Neither of a device's clocks will do alone. The first can be set back, and the second may stop
// while a phone sleeps.
pub data DeviceTime { wall: Moment, monotonic: MonotonicTime }

// `counted` is how long it had been since `sent` came, when the device's clocks said `device`.
data Reading { sent: Moment, counted: Duration, device: DeviceTime }

pub type ServerClock { latest: Reading? = none }

pub fn ServerClock.new() -> ServerClock { ServerClock {} }

// How long ago the server sent this time. One that's later than any before has only just come.
pub fn ServerClock.age_of(edit self, sent: Moment, device: DeviceTime) -> Duration {
  reading = if @latest is some(last) and sent <= last.sent {
    passed = max(device.wall - last.device.wall, device.monotonic - last.device.monotonic)
    Reading { sent: last.sent, counted: last.counted + passed, device }
  } else {
    Reading { sent, counted: 0s, device }
  }

  @latest = reading
  reading.sent - sent + reading.counted
}
