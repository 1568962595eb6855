// What the server knows about one connected device.
import ./clock_sync { DeviceClock, Exchange }
import ./messages { Echo }

// A device that hasn't answered a cue for this long is forgotten.
const max_silence = 30s

pub type Device { pub readonly clock: DeviceClock }

pub fn Device.new(now: Duration) -> Device { Device { clock: DeviceClock(now) } }

pub fn Device.hear_echo(edit self, echo: Echo, now: Duration) {
  _ = @clock.record(Exchange {
    sent: 1us * echo.stamp,
    received: 1us * echo.received,
    replied: 1us * echo.replied,
    returned: now,
  })
}

pub fn Device.is_gone(self, now: Duration) -> Bool { now - @clock.last_heard > max_silence }
