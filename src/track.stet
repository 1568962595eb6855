// A piece of music that can be rehearsed.
import codec
import sha256
import ./audio { Audio, Piece }
import ./holdings { Span }
import ./messages { Parcel, TrackFormat }
import ./roster { Name }
import ./tempo { Grid, TempoMap }

const id_size = 8

// The id comes from the samples, so a device never mistakes an earlier edit's pieces for these.
pub type Track {
  pub readonly name: Name,
  pub readonly id: Text,
  pub readonly audio: Audio,
  pub readonly grid: Grid,
}
  claim @grid.edges.last() == @audio.frames

// Returns none if the recording ends before its first count.
pub fn Track.of(name: Name, take audio: Audio, tempo: TempoMap) -> Track? {
  grid = try Grid.of(tempo, audio.rate, audio.frames)
  var hash = sha256.Sha256.new()
  hash.add("{audio.rate} {audio.channels} ")
  hash.add(audio.samples)
  Track { name, id: codec.hex(hash.digest()[..id_size]), audio, grid }
}

pub fn Track.whole(self) -> Span { Span { from: 0, to: @audio.frames } }

pub fn Track.format(self) -> TrackFormat {
  TrackFormat {
    id: @id,
    name: @name,
    rate: @audio.rate,
    channels: @audio.channels,
    frames: @audio.frames,
  }
}

pub fn Track.parcel(self, piece: Piece) -> Parcel {
  if piece >= @audio.piece_count() { panic("a device can only lack a piece that its track has") }
  Parcel { track: @id, piece, samples: copy @audio.piece(piece) }
}
