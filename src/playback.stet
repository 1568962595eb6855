// One playing of a passage, pinned to the server's clock.
import ./member { Member }
import ./messages { PlayCue }
import ./pace { Pace, Percent, full_speed }
import ./passage { Passage, Position, position }
import ./readiness { common_start, has_confirmed_opening }

// A passage, and where in it to begin. A hurried call gives nobody a head start.
pub data Call { passage: Passage, opens: Position, is_hurried: Bool = false }
  where opens < passage.length(), passage.starts_phrase(opens)

// It's the same music, except that a speed, if there's one, takes the place of its speed and build.
pub spec fn Call.resumes(self, held: Call, speed: Percent?) -> Bool {
  pace = if speed is some(it) { Pace { speed: it, build: none } } else { held.passage.pace }
  @opens == held.opens and @passage.differs_only_in_pace(held.passage) and @passage.pace == pace
}

pub data Stop { position: Position, time: Duration }

// `zero` is when position 0 plays, or would have played if the call opens later than that.
pub type Playback {
  pub readonly number: Int,
  pub readonly call: Call,
  pub readonly zero: Duration,
  pub readonly stop: Stop?,
}
  // Once it's announced, its frames and their times never move.
  claim every method {
    @number == old @number and @call == old @call and @zero == old @zero
  }

// This is the only way to make a Playback. Returns none if someone required holds it up.
pub fn Playback.announce(number: Int, call: Call, members: [Member], now: Duration) -> Playback? {
  claim (result is none) == (common_start(members, call, now) is none)
  claim if result is some(playback) {
    playback.number == number and playback.call == call and every member in members {
      if member.is_required { has_confirmed_opening(member, call.passage, call.opens) }
    }
  }

  claim if result is some(playback) and common_start(members, call, now) is some(wait) {
    playback.zero == now + wait - call.passage.time_to(call.opens)
  }

  // A loop has no end, and anything else ends with its last frame.
  claim if result is some(playback) {
    match playback.stop {
      some(stop) => not call.passage.loops
        and stop.position == call.passage.to - call.passage.from
        and stop.time == playback.time_of(stop.position)
      none => call.passage.loops
    }
  }

  Call { passage, opens, .. } = call
  zero = now + (try common_start(members, call, now)) - passage.time_to(opens)
  end = Stop { position: passage.length(), time: zero + passage.time_to(passage.length()) }
  Playback { number, call, zero, stop: if passage.loops { none } else { end } }
}

pub fn Playback.time_of(self, at: Position) -> Duration { @zero + @call.passage.time_to(at) }

// During the count-in, this is where it will open.
pub fn Playback.position_at(self, now: Duration) -> Position {
  max(@call.opens, @call.passage.position_after(now - @zero))
}

pub fn Playback.is_over(self, now: Duration) -> Bool { @stop is some(stop) and now >= stop.time }

// It wasn't stopped before its first frame.
pub spec fn Playback.plays_anything(self) -> Bool {
  if @stop is some(stop) { stop.position > @call.opens }
}

// Returns the first phrase that plays at this time or later.
pub fn Playback.next_phrase(self, time: Duration) -> Position? {
  claim if result is some(phrase) { @call.passage.is_phrase_start(phrase) }
  claim if time <= @time_of(@call.opens) and @plays_anything() { result == @call.opens }

  at = @position_at(time)
  phrase = try @call.passage.phrase_from(if @time_of(at) < time { position(at + 1) } else { at })
  if @stop is some(stop) and stop.position <= phrase { none } else { phrase }
}

// Returns the passage's last phrase, if that's still to come and the music will end with it.
pub fn Playback.last_phrase_after(self, now: Duration) -> Position? {
  passage = @call.passage
  last = passage.phrase_around(passage.length() - 1)
  if @stop?.position == passage.length() and @position_at(now) < last { last } else { none }
}

// The call opens at the latest phrase to have started by this time, and at that lap's speed. It
// isn't hurried, even if this playback was.
pub spec fn Playback.is_resumed_by(self, call: Call, time: Duration) -> Bool {
  reached = @position_at(time) % @call.passage.length()
  lap = @position_at(time) / @call.passage.length()
  call.passage.differs_only_in_pace(@call.passage)
    and call.passage.pace.continues(@call.passage.pace, lap)
    and not call.is_hurried
    and call.opens <= reached
    and every at in call.opens..reached + 1 {
      call.passage.is_phrase_start(at) == (at == call.opens)
    }
}

// Returns the call that would pick it up again, from the top of the phrase that plays at this time.
pub fn Playback.resumption(self, time: Duration) -> Call? {
  claim (result is none) == @is_over(time)
  claim if result is some(call) { @is_resumed_by(call, time) }

  if @is_over(time) { return none }
  passage = @call.passage
  reached = @position_at(time)
  Call {
    passage: passage.at_pace(passage.pace.after(reached / passage.length())),
    opens: passage.phrase_around(reached % passage.length()),
  }
}

pub fn Playback.stop_by(edit self, time: Duration) {
  claim @is_over(time)
  claim if old @stop is some(earlier) { @stop is some(stop) and stop.time <= earlier.time }
  claim @stop
    == if (old self).is_over(time) {
      old @stop
    } else {
      Stop { position: @position_at(time), time }
    }

  if not @is_over(time) { @stop = Stop { position: @position_at(time), time } }
}

pub fn Playback.cue(self, enter: Position?) -> PlayCue {
  claim result.from == @call.passage.from
    and result.to == @call.passage.to
    and result.loops == @call.passage.loops
    and result.zero == @zero.micros()
    and result.stop == @stop?.position

  Passage { from, to, loops, pace, .. } = @call.passage
  PlayCue {
    number: @number,
    from,
    to,
    loops,
    speed: if pace.speed == full_speed { none } else { pace.speed },
    build: pace.build,
    zero: @zero.micros(),
    enter,
    stop: @stop?.position,
  }
}
