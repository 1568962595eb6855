// A recording, and the pieces that it's sent in. A frame is one sample from each channel.
import cursor

pub const frames_per_piece = 256
const bytes_per_sample = 2

// A WAV file's sizes have 32 bits, so it can't hold more frames than this.
pub type Frame = Int where 0 <= it <= 1 << 31
pub type Piece = Int where 0 <= it <= 1 << 23
pub type SampleRate = Int where 8000 <= it <= 192_000
pub type Channels = Int where 1 <= it <= 2

pub type Audio {
  pub readonly rate: SampleRate,
  pub readonly channels: Channels,
  pub readonly frames: Frame,
  pub readonly samples: List<u8>,
} where frames > 0, samples.size == frames * channels * bytes_per_sample

pub fn Audio.piece_count(self) -> Piece {
  claim (result - 1) * frames_per_piece < @frames <= result * frames_per_piece

  @frames.ceil_div(frames_per_piece)
}

// Only the last piece can be short.
pub fn Audio.piece(self, piece: Piece) -> [u8] {
  require piece < @piece_count()

  size = frames_per_piece * @channels * bytes_per_sample
  @samples[piece * size..].first_items(size)
}

pub table WavProblem | message: LogLine {
  not_wav            | "it isn't a WAV file"
  cut_short          | "it's cut short"
  unsupported        | "it has to be 16-bit PCM, mono or stereo, at 8 to 192 kHz"
  empty              | "it has no sound"
}

data Format { rate: SampleRate, channels: Channels }

pub fn read_wav(file: [u8]) -> Audio fails WavProblem {
  if not file.starts_with("RIFF") or file.slice(8, 12) != "WAVE".bytes { fail :not_wav }
  var chunks = cursor.new(file[12..]), format: Format? = none
  loop {
    (id, body) = next_chunk(edit chunks) catch _ { fail :cut_short }
    if id == "fmt " { format = read_format(body) else fail :unsupported }
    if id == "data" { return audio_of(format else fail :not_wav, body) }
  }
}

fn next_chunk(edit chunks: cursor.Cursor) -> ([u8], [u8]) {
  if chunks.position() % 2 == 1 { _ = chunks.u8() }  // Each chunk starts at an even position.
  id = chunks.bytes(4)
  size = chunks.le32()
  (id, chunks.bytes(size))
}

const pcm_encoding = 1
const extensible_encoding = 0xfffe  // The real encoding comes later in the chunk.

fn read_format(chunk: [u8]) -> Format? {
  encoding = if chunk.le16(0) == extensible_encoding { chunk.le16(24) } else { chunk.le16(0) }
  if encoding != pcm_encoding or chunk.le16(14) != 8 * bytes_per_sample { return none }
  Format {
    rate: try SampleRate.of(try chunk.le32(4)),
    channels: try Channels.of(try chunk.le16(2)),
  }
}

fn audio_of(format: Format, samples: [u8]) -> Audio fails WavProblem {
  Format { rate, channels } = format
  frames = Frame.of(samples.size / (channels * bytes_per_sample)) else fail :not_wav
  if samples.size != frames * channels * bytes_per_sample { fail :cut_short }
  if frames == 0 { fail :empty }
  Audio { rate, channels, frames, samples: copy samples }
}
