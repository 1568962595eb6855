import ./pace { Build }
import ./samples { track_of }

// A count is 4,000 frames. This has counts 7 and 8 of the first eight, all of the second, and
// count 1 of the third.
fn pickup(loops: Bool) -> Passage {
  Passage.of([track_of("tango", 10)], 0, 6, 16, loops) else panic("the track has those counts")
}

test "a passage runs from the start of its first count to the end of its last" {
  expect pickup(false).from == 24_000 and pickup(false).to == 68_000
  expect pickup(false).phrases == [0, 8000, 40_000]
}

test "a passage that's backward or past the end is refused" {
  tracks = [track_of("tango", 10)]
  expect Passage.of(tracks, 0, 19, 19, false)?.to == 80_000
  expect Passage.of(tracks, 0, 19, 20, false) is none
  expect Passage.of(tracks, 0, 5, 4, false) is none
}

test "phrases carry on into later laps only in a loop" {
  expect pickup(true).phrase_from(1) == 8000 and pickup(true).phrase_from(8000) == 8000
  expect pickup(true).phrase_from(40_001) == 44_000 and pickup(true).phrase_from(44_001) == 52_000
  expect pickup(false).phrase_from(40_000) == 40_000 and pickup(false).phrase_from(40_001) is none
  expect pickup(true).phrase_around(51_999) == 44_000
    and pickup(true).phrase_around(52_000) == 52_000
}

test "spans have just the frames that play, in order" {
  passage = Passage {
    track: 0,
    rate: 8000,
    from: 10,
    to: 15,
    loops: each(true, false),
    phrases: [0],
  }

  start = each(0..12)
  frames = each(0..12)

  var expected = List<Int>(), next = 10, listed = List<Int>()
  for at in 0..start + frames {
    if at >= start { expected.push_unique(next) }
    next += 1
    if next == 15 {
      if passage.loops { next = 10 } else { break }
    }
  }

  for span in passage.spans(start, frames) {
    for frame in span.from..span.to { listed.push(frame) }
  }

  expect listed == expected
}

// A lap takes 1,000,022.68 microseconds, so adding up rounded laps would be 68 ms out by now.
test "the hundred thousandth lap starts on time" {
  passage = Passage { track: 0, rate: 44_100, from: 7, to: 44_108, loops: true, phrases: [0] }
  expect passage.time_to(100_000 * 44_101) == 100_002_267_573us
  expect passage.frame_at(passage.position_after(100_002_267_574us)) == 7
}

test "four seconds have as many frames as the speed says, however far on they start" {
  passage = Passage { track: 0, rate: 44_100, from: 7, to: 44_108, loops: true, phrases: [0] }
  (speed, frames) = each((50, 88_200), (100, 176_400), (120, 211_680))
  expect passage.at_pace(Pace { speed }).frames_in(each(0, 1, 44_100, 1 << 47), 4s) == frames
}

test "seconds that run into a faster lap have more frames" {
  passage = pickup(true).at_pace(Pace { speed: 50, build: Build { by: 50, to: 120 } })
  expect passage.frames_in(0, 4s) == 16_000
  expect passage.frames_in(40_000, 4s) == 4000 + 3 * 8000
  expect passage.frames_in(84_000, 4s) == 4000 + 33_600
  expect passage.frames_in(1 << 47, 4s) == 38_400
}
