// Recordings for other tests to use.
import ./audio
import ./roster { Name }
import ./tempo { TempoMap }
import ./track { Track }

// At CD quality, the frames in a second, in an eight at 120 counts a minute, and in a tick.
pub const cd_rate = 44_100
pub const cd_eight = 176_400
pub const cd_tick = 441

pub fn chunk(id: Str, body: [u8]) -> List<u8> {
  var bytes = copy id.bytes
  bytes.put_le32(u32(body.size))
  bytes.extend(body)
  if body.size % 2 == 1 { bytes.push(0) }
  bytes
}

pub fn format_fields(rate: u32, channels: u16, bits: u16 = 16, encoding: u16 = 1) -> List<u8> {
  var fields = List<u8>()
  fields.put_le16(encoding)
  fields.put_le16(channels)
  fields.put_le32(rate)
  fields.put_le32(rate * channels * bits / 8)
  fields.put_le16(channels * bits / 8)
  fields.put_le16(bits)
  fields
}

pub fn riff(chunks: [u8]) -> List<u8> { chunk("RIFF", concat(["WAVE", chunks])) }

// No two neighboring pieces of this are alike.
pub fn noise(size: Size) -> List<u8> { List.filled_by(size, i => u8(i % 251)) }

// At 8 kHz, a recording takes 31.25 pieces a second.
pub fn wav(seconds: Size, rate: u32 = 8000, channels: u16 = 1) -> List<u8> {
  size: Int = 2 * seconds * rate * channels
  riff(chunk("fmt ", format_fields(rate, channels)) + chunk("data", noise(size)))
}

// At 120 counts a minute, an eight lasts 4 seconds, or 32,000 frames, or 125 pieces.
pub fn track_of(name: Name, seconds: Size, rate: u32 = 8000, channels: u16 = 2) -> Track {
  tempo = TempoMap { first_count: 0, bpm: 120, changes: Map() }
  var file = wav(seconds, rate, channels)
  file[file.size - 1] = name[0]  // so that tracks of one length have different ids
  recording = audio.read_wav(file) catch _ { panic("the sample is a WAV file") }
  Track.of(name, recording, tempo) else panic("the sample has counts")
}
