// Whether a device has enough of a passage, and how long it needs to get enough.
import ./audio { Frame, frames_per_piece }
import ./flow { Speed }
import ./holdings { Holdings }
import ./passage { Passage, Position }

const opening = 4s

// A path is counted on for only this much of its measured speed.
const trusted_percent = 80

// Each piece should be confirmed this long before it plays.
const safety_margin = 1s

// Missing pieces are counted in batches, and all of a batch are taken to be due when its first is.
// A batch reaches a sixteenth further into the music, so even an hour's passage has few of them.
const min_batch = 32
const batch_divisor = 16

// The device has confirmed each frame that plays in this stretch.
pub spec fn has_confirmed(holdings: Holdings, passage: Passage, start: Int, frames: Int) -> Bool {
  holdings.track == passage.track and every at: Size {
    if start <= at < start + frames and passage.reaches(at) {
      holdings.has_frame(passage.frame_at(at))
    }
  }
}

// The device has confirmed all that it would play in this much time, from `start` on.
pub spec fn can_play_for(holdings: Holdings, passage: Passage, start: Int, time: Duration) -> Bool {
  holdings.track == passage.track and every at: Size {
    if passage.comes_within(at, start, time) and passage.reaches(at) {
      holdings.has_frame(passage.frame_at(at))
    }
  }
}

pub spec fn has_all_of(holdings: Holdings, passage: Passage) -> Bool {
  holdings.track == passage.track
    and every frame in passage.from..passage.to { holdings.has_frame(frame) }
}

pub fn has_stretch(holdings: Holdings, passage: Passage, start: Position, frames: Frame) -> Bool {
  claim result == has_confirmed(holdings, passage, start, frames)

  [head, tail] = passage.spans(start, frames)

  // The spans ask for nothing extra, since each of their frames plays in the stretch.
  prove every frame: Frame {
    if has_confirmed(holdings, passage, start, frames) and (head.has(frame) or tail.has(frame)) {
      holdings.has_frame(frame)
    }
  } by {
    prove holdings.has_frame(passage.frame_at(passage.next_playing(frame, start)))
  }

  holdings.track == passage.track and holdings.covers(head) and holdings.covers(tail)
}

pub fn has_opening(holdings: Holdings, passage: Passage, start: Position) -> Bool {
  claim result == can_play_for(holdings, passage, start, 4s)

  has_stretch(holdings, passage, start, passage.frames_in(start, opening))
}

// Returns how long from now a device could begin at `start`, with the whole opening in hand, and
// then never run out. Returns none if it lacks something and nothing is getting through.
pub fn head_start(
  holdings: Holdings,
  speed: Speed,
  passage: Passage,
  start: Position,
) -> Duration? {
  claim if has_all_of(holdings, passage) { result == 0s }

  [head, tail] = passage.spans(start, passage.length())
  begins = passage.time_to(start)
  var needed = 0s, fetched = 0s
  for span in [head, tail] {
    before_span = if span == head { 0 } else { head.to - head.from }
    var next: Size = 0
    while holdings.first_missing(span, next) is some(piece) {
      decreases (1 << 24) - next

      if speed == 0 { return none }
      next = piece + max(min_batch, (piece - span.from / frames_per_piece) / batch_divisor)
      missing = holdings.count_missing(span, piece, next)
      fetched += time_to_fetch(missing, speed)
      into_span = max(piece * frames_per_piece - span.from, 0)
      plays = passage.time_to(start + before_span + into_span) - begins
      due = if plays < opening { 0s } else { plays }
      needed = max(needed, fetched + safety_margin - due)
    }
  }

  needed
}

// Returns a head start that's enough from anywhere in the passage, since it fetches all of it.
pub fn longest_head_start(holdings: Holdings, speed: Speed, passage: Passage) -> Duration? {
  if speed == 0 { return none }
  (first, end) = (passage.from / frames_per_piece, passage.to.ceil_div(frames_per_piece))
  time_to_fetch(holdings.count_missing(passage.span(), first, end), speed) + safety_margin
}

fn time_to_fetch(pieces: Int, speed: Speed) -> Duration {
  require speed > 0

  1s * pieces * 100 / trusted_percent / speed
}
