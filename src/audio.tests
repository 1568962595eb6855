import ./samples { chunk, format_fields, noise, riff, wav }

fn file_of(fields: [u8], samples: [u8]) -> List<u8> {
  riff(chunk("fmt ", fields) + chunk("data", samples))
}

test "the pieces add up to the recording" {
  channels = each(u16(1), 2)
  frames = each(1, 255, 256, 257, 1000)
  samples = noise(frames * channels * 2)
  audio = read_wav(file_of(format_fields(44_100, channels), samples))
  expect audio.rate == 44_100 and audio.channels == channels and audio.frames == frames

  var joined = List<u8>()
  for piece in 0..audio.piece_count() {
    expect joined.size == piece * 256 * channels * 2 and not audio.piece(piece).is_empty()
    joined.extend(audio.piece(piece))
  }

  expect joined == samples
}

test "other chunks are skipped, with their padding" {
  file = riff(chunk("fmt ", format_fields(8000, 1)) + chunk("LIST", "odd") + chunk("data", "ab"))
  expect read_wav(file).samples == "ab"
}

test "an extensible file is read only if it holds PCM" {
  fields = format_fields(48_000, 2, encoding: 0xfffe) + noise(8)
  expect read_wav(file_of(fields + [1, 0], "abcd")).frames == 1
  expect read_wav(file_of(fields + [3, 0], "abcd")) fails :unsupported
}

test "a file that can't be played is refused" {
  expect read_wav("ID3") fails :not_wav
  expect read_wav(riff(chunk("data", "ab"))) fails :not_wav
  expect read_wav(wav(1)[..100]) fails :cut_short
  expect read_wav(file_of(format_fields(8000, 2), "ab")) fails :cut_short
  expect read_wav(file_of(format_fields(8000, 1), "")) fails :empty
  expect read_wav(file_of(format_fields(8000, 1, bits: 24), "abcdef")) fails :unsupported
  expect read_wav(file_of(format_fields(8000, 3), "abcdef")) fails :unsupported
  expect read_wav(file_of(format_fields(7999, 1), "ab")) fails :unsupported
}
