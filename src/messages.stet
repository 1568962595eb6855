// What devices and the server say to each other, which is all JSON except the music (PROTOCOL.md).
import crc
import json { Json }
import ./audio { Piece }
import ./board
import ./commands { Refusal }
import ./pace { Build }
import ./passage { Position }

// A reading of a clock. The limit is the largest integer that every JSON reader keeps exact.
pub type Micros = Int where 0 <= it <= 1 << 53

pub type Request = join(Join) | echo(Echo) | have(Have) | command(Command)
pub Request is Json { tag = :member("type") }

// A device gives the same instance for as long as it keeps its pieces and its clock. `speeds` is
// true if it can follow a cue's speed and build.
pub data Join { instance: Text? = none, playing: Playing? = none, speeds: Bool? = none }

// The cue that a device has been following without running out, and pieces that it has.
pub data Playing { number: Int, enter: Position, runs: List<Run> }

// A device's reply to the cue that had this stamp, with two readings of the device's own clock.
pub data Echo { stamp: Micros, received: Micros, replied: Micros }

// The pieces from the first up to but not including the second.
pub type Run = (Piece, Piece)

pub data Have { track: Text, runs: List<Run> }

// The action is read later, so that a mistake in it can be answered.
pub data Command { number: Int, action: json.RawJson }

pub type Notice = cue(Cue) | board(board.Page)
pub Notice is Json { tag = :member("type") }

// All that a device should be doing. It's sent over and over, so it doesn't matter if one is lost.
pub data Cue {
  stamp: Int,
  offset: Int?,
  track: TrackFormat,
  play: PlayCue?,
  answer: Answer?,
  replaced: Bool? = none,  // left out unless it's true
}

// Only `enter` differs from one device to the next.
pub data PlayCue {
  number: Int,
  from: Int,
  to: Int,
  loops: Bool,
  speed: Int?,  // the first lap's, unless that's 100
  build: Build?,
  zero: Int,
  enter: Int?,
  stop: Int?,
}

pub data Answer { number: Int, refusal: Refusal? }

pub data TrackFormat { id: Text, name: Text, rate: Int, channels: Int, frames: Int }

// One piece of the track that has this id.
pub data Parcel { track: Text, piece: Piece, samples: List<u8> }

pub spec fn Parcel.is_laid_out_in(self, body: [u8]) -> Bool {
  checksum = crc.crc32(0, @samples)
  body == @track.bytes + big_endian_bytes(@piece, 4) + big_endian_bytes(checksum, 4) + @samples
}

pub fn Parcel.bytes(self) -> List<u8> {
  var bytes = copy @track.bytes
  bytes.put_be32(u32(@piece))
  bytes.put_be32(crc.crc32(0, @samples))
  bytes.extend(@samples)
  bytes
}
