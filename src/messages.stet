// What devices and the server say to each other, in JSON (PROTOCOL.md).
import json { Json }

// A reading of a clock. The limit is the largest integer that every JSON reader keeps exact.
pub type Micros = Int where 0 <= it <= 1 << 53

pub type Request = join | echo(Echo)
pub Request is Json { tag = :member("type") }

// A device's reply to the cue that had this stamp, with two readings of the device's own clock.
pub data Echo { stamp: Micros, received: Micros, replied: Micros }

pub type Notice = cue(Cue)
pub Notice is Json { tag = :member("type") }

// All that a device should be doing. It's sent over and over, so it doesn't matter if one is lost.
pub data Cue { stamp: Int, offset: Int?, track: TrackFormat }

pub data TrackFormat { id: Text, name: Text, rate: Int, channels: Int, frames: Int }
