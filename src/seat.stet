// Where in a playback each device comes in.
import ./device { Device }
import ./forecast { has_opening }
import ./passage { Position }
import ./playback { Playback }

pub type Seat = out | seated(playback: Int, enter: Position)

pub fn Seat.entry_in(self, playback: Playback) -> Position? {
  if self is :seated(number, enter) and number == playback.number { enter } else { none }
}

// Returns the seat that a device should have from now on.
pub fn next_seat(device: Device, playback: Playback, now: Duration) -> Seat {
  if device.seat.entry_in(playback) is not none { return device.seat }
  opens = playback.call.opens
  is_in_time = now < playback.time_of(opens) and device.clock.estimate() is not none
  if is_in_time and has_opening(device.holdings, playback.call.passage, opens) {
    :seated(playback.number, opens)
  } else {
    :out
  }
}
