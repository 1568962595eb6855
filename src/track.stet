// A piece of music that can be rehearsed.
import codec
import sha256
import ./audio { Audio, Piece }
import ./holdings { Span }
import ./messages { Parcel, TrackFormat }
import ./roster { Name }
import ./tempo { Grid, TempoMap }

const id_size = 8

// The id comes from the samples, so a device never mistakes an earlier edit's pieces for these.
pub type Track {
  pub readonly name: Name,
  pub readonly id: Text,
  pub readonly audio: Audio,
  pub readonly grid: Grid,
}
  claim @grid.edges.last() == @audio.frames

// Returns none if the recording ends before its first count.
pub fn Track.of(name: Name, take audio: Audio, tempo: TempoMap) -> Track? {
  grid = try Grid.of(tempo, audio.rate, audio.frames)
  var hash = sha256.Sha256.new()
  hash.add("{audio.rate} {audio.channels} ")
  hash.add(audio.samples)
  Track { name, id: codec.hex(hash.digest()[..id_size]), audio, grid }
}

pub fn Track.whole(self) -> Span { Span { from: 0, to: @audio.frames } }

pub spec fn Track.is_described_by(self, format: TrackFormat) -> Bool {
  format.id == @id
    and format.name == @name
    and format.rate == @audio.rate
    and format.channels == @audio.channels
    and format.frames == @audio.frames
}

// Piece n has the samples of the 256 frames from 256 * n on, or fewer at the track's end.
pub spec fn Track.is_source_of(self, parcel: Parcel) -> Bool {
  (from, to) = (256 * parcel.piece, min(256 * (parcel.piece + 1), @audio.frames))
  frame_size = 2 * @audio.channels
  parcel.track == @id
    and from < to
    and parcel.samples == @audio.samples[from * frame_size..to * frame_size]
}

pub fn Track.format(self) -> TrackFormat {
  TrackFormat {
    id: @id,
    name: @name,
    rate: @audio.rate,
    channels: @audio.channels,
    frames: @audio.frames,
  }
}

pub fn Track.parcel(self, piece: Piece) -> Parcel {
  claim result.piece == piece and @is_source_of(result)

  if piece >= @audio.piece_count() { panic("a device can only lack a piece that its track has") }
  Parcel { track: @id, piece, samples: copy @audio.piece(piece) }
}
