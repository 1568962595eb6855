// A stretch of a track that has been called, and which frame plays at each point of it.
import ./audio { Frame, Piece, SampleRate }
import ./holdings { Span, any_touches }
import ./pace { Distance, Pace, Timing, frames_come_in_order, is_within, positions_play_on_time }
import ./tempo { counts_per_eight }
import ./track { Track }

// A number of frames from the top of a passage, which keeps rising as a loop goes around. The
// limit is over 20 years of music.
pub type Position = Int where 0 <= it <= 1 << 47

pub fn position(frames: Int) -> Position {
  Position.of(frames) else panic("no playback lasts for 20 years")
}

// A phrase starts at the top of the passage, and at each count of one within it. `phrases` has
// their positions in the first lap.
pub type Passage {
  pub readonly track: Size,
  pub readonly rate: SampleRate,
  pub readonly from: Frame,
  pub readonly to: Frame,
  pub readonly loops: Bool,
  pub readonly pace: Pace = Pace {},
  phrases: List<Frame>,
} where from < to
  claim @phrases.first() == 0
  claim every phrase in @phrases { phrase < @to - @from }
  claim every i in 0..@phrases.size {
    every j in 0..i { @phrases[j] < @phrases[i] }
  }

// Returns the passage from the start of one count to the end of another, if the track has them.
pub fn Passage.of(tracks: [Track], track: Size, first: Size, last: Size, loops: Bool) -> Passage? {
  require track < tracks.size
  claim (result is not none) == (first <= last < tracks[track].grid.counts())
  claim if result is some(passage) {
    passage.from == tracks[track].grid.edges[first]
      and passage.to == tracks[track].grid.edges[last + 1]
      and passage.track == track
      and passage.rate == tracks[track].audio.rate
      and passage.loops == loops
  }

  // Its phrases start at its top and at each count of one, and nowhere else.
  claim if result is some(passage) {
    every frame in passage.from..passage.to {
      passage.is_phrase_start(frame - passage.from)
        == (frame == passage.from or tracks[track].grid.starts_an_eight(frame))
    }
  }

  edges = tracks[track].grid.edges
  if not (first <= last < edges.size - 1) { return none }
  from = edges[first]
  to = edges[last + 1]
  var phrases: List<Frame> = [0]
  for count in first + 1..last + 1 {
    if count % counts_per_eight == 0 { phrases.push(edges[count] - from) }
  }

  Passage { track, rate: tracks[track].audio.rate, from, to, loops, phrases }
}

pub fn Passage.at_pace(self, pace: Pace) -> Passage {
  claim result.differs_only_in_pace(self) and result.pace == pace

  Passage { ..self, pace }
}

pub spec fn Passage.differs_only_in_pace(self, other: Passage) -> Bool {
  Passage { ..self, pace: other.pace } == other
}

pub fn Passage.length(self) -> Frame { @to - @from }

pub fn Passage.span(self) -> Span { Span { from: @from, to: @to } }

pub fn Passage.reaches(self, at: Int) -> Bool { @loops or at < @length() }

pub fn Passage.frame_at(self, at: Size) -> Frame {
  claim @from <= result < @to

  @from + at % @length()
}

// Each lap plays the same frames in the same order, from the first to the last.
pub proof fn every_lap_is_the_same(passage: Passage, lap: Size, frame: Frame, at: Size) {
  require passage.from <= frame < passage.to
  require at == lap * (passage.to - passage.from) + (frame - passage.from)

  claim passage.frame_at(at) == frame
}

pub fn Passage.timing(self) -> Timing { Timing { lap: @length(), rate: @rate, pace: @pace } }

// Returns how long the music takes to get to a position.
pub fn Passage.time_to(self, at: Distance) -> Duration {
  // However many laps have gone by, it's right to a tenth of a millisecond, and with no build to a
  // microsecond.
  claim is_within(result.micros(), 100, @timing().exact_time(at, 0))
  claim if @pace.build is none {
    step = @rate * @pace.speed
    result.micros() * step <= at * 100_000_000 < (result.micros() + 1) * step
  }

  claim result.micros() == @timing().micros_to(at) and 0 <= result.micros() <= 250 * at

  @timing().time_to(at)
}

// Returns the frame that's playing once this much time has passed.
pub fn Passage.position_after(self, elapsed: Duration) -> Position {
  claim if elapsed >= 0s { result == @timing().played_at(elapsed.micros()) }
  claim if elapsed >= 0s and @pace.build is none {
    result * 100_000_000 <= elapsed.micros() * (@rate * @pace.speed) < (result + 1) * 100_000_000
  }

  if elapsed < 0s { return 0 }
  position(@timing().distance_after(elapsed))
}

// The music gets to this position less than `time` after `start`, by the clock.
pub spec fn Passage.comes_within(self, at: Int, start: Int, time: Duration) -> Bool {
  start <= at and @timing().micros_to(at) - @timing().micros_to(start) < time.micros()
}

// Returns how many frames begin in this much time, from a position on.
pub fn Passage.frames_in(self, start: Position, time: Duration) -> Frame {
  require 0s < time <= 1h
  claim never panics
  claim terminates
  claim every at: Size {
    @comes_within(at, start, time) == (start <= at < start + result)
  } by {
    frames_come_in_order(@timing(), min(at, start + result), max(at, start + result))
    frames_come_in_order(@timing(), min(at, start + result - 1), max(at, start + result - 1))
  }

  end = @time_to(start) + time
  last = @timing().distance_after(end)
  proof positions_play_on_time(@timing(), end.micros())
  proof frames_come_in_order(@timing(), min(start, last + 1), max(start, last + 1))
  proof frames_come_in_order(@timing(), start, last)
  if @time_to(last) < end { last + 1 - start } else { last - start }
}

pub spec fn Passage.is_phrase_start(self, at: Int) -> Bool { @phrases.has(at % @length()) }

pub fn Passage.starts_phrase(self, at: Position) -> Bool {
  claim result == @is_phrase_start(at)

  @phrases.has(at % @length())
}

// Returns the start of the phrase that a position is in.
pub fn Passage.phrase_around(self, at: Position) -> Position {
  claim result <= at and @is_phrase_start(result)
  claim every later in result + 1..at + 1 { not @is_phrase_start(later) }

  within_lap = at % @length()
  phrase = @phrases.last_where(phrase => phrase <= within_lap) else panic("a phrase starts at 0")
  at - within_lap + phrase
}

// Returns the first phrase that starts at this position or later.
pub fn Passage.phrase_from(self, at: Position) -> Position? {
  claim if result is some(start) { start >= at and @is_phrase_start(start) and @reaches(start) }
  claim every other: Size {
    if other >= at and @is_phrase_start(other) and @reaches(other) {
      result is some(start) and start <= other
    }
  }

  within_lap = at % @length()
  start = at - within_lap + (@phrases.first_where(phrase => phrase >= within_lap) else @length())
  if @reaches(start) { position(start) } else { none }
}

// The first position from `start` on that has this frame.
pub spec fn Passage.next_playing(self, frame: Int, start: Position) -> Int {
  ahead = frame - @frame_at(start)
  start + if ahead < 0 { ahead + @length() } else { ahead }
}

// Returns the frames that play from a position on, in order and with none twice: those up to the
// end of the passage, and then those after a loop has gone back to the top.
pub fn Passage.spans(self, start: Position, frames: Frame) -> [Span; 2] {
  claim every at: Size {
    if start <= at < start + frames and @reaches(at) {
      result[0].has(@frame_at(at)) or result[1].has(@frame_at(at))
    }
  }

  claim every frame: Frame {
    if result[0].has(frame) or result[1].has(frame) {
      at = @next_playing(frame, start)
      start <= at < start + frames and @reaches(at) and @frame_at(at) == frame
    }
  }

  first = @frame_at(start)
  before_end = if @reaches(start) { min(frames, @to - first) } else { 0 }
  after_end = if @loops { min(frames - before_end, first - @from) } else { 0 }
  [Span { from: first, to: first + before_end }, Span { from: @from, to: @from + after_end }]
}

// Some of the piece plays at this position or later.
pub spec fn Passage.will_play(self, piece: Int, start: Position) -> Bool {
  Span { from: if @loops { @from } else { min(@from + start, @to) }, to: @to }.touches(piece)
}

// Returns every frame that's still to play, in order.
pub fn Passage.lap_from(self, start: Position) -> List<Span> {
  claim every piece: Piece { any_touches(result, piece) == @will_play(piece, start) }

  copy @spans(start, @length())[..]
}
