// How fast a passage is played, lap by lap, and so when each of its positions comes.
part pace_proofs

import ./audio { Frame, SampleRate }

// A speed, as a percentage of the recording's own.
pub type Percent = Int where 50 <= it <= 120
pub const full_speed = 100

pub type Rise = Int where 1 <= it <= 50

// At the top of each new lap, the speed rises by `by` points, but never past `to`.
pub data Build { by: Rise, to: Percent }

// `speed` is the first lap's. There's a build only if later laps are faster.
pub data Pace { speed: Percent = full_speed, build: Build? = none }
  where if build is some(it) { speed < it.to } else { true }

// Laps are counted from 0.
pub spec fn Pace.speed_in(self, lap: Int) -> Int {
  build = @build else return @speed
  min(@speed + max(lap, 0) * build.by, build.to)
}

pub fn Pace.top_speed(self) -> Percent { @build?.to else @speed }

// It starts at the speed that the other has in this lap, and has its build if that isn't over.
pub spec fn Pace.continues(self, other: Pace, lap: Int) -> Bool {
  @speed == other.speed_in(lap)
    and @build == if @speed == other.build?.to { none } else { other.build }
}

// Returns the pace of a call that takes over at the top of a later lap.
pub fn Pace.after(self, laps: Size) -> Pace {
  claim result.continues(self, laps)

  build = @build else return self
  speed = @speed + laps * build.by
  if speed < build.to { Pace { speed, build } } else { Pace { speed: build.to } }
}

// A number of frames from the top of the first lap. This has room to look ahead from any Position.
pub type Distance = Int where 0 <= it <= 1 << 48

// At a speed of one percent, a second of the track would take this many microseconds.
const slowest_second = 100_000_000

pub data Timing { lap: Frame, rate: SampleRate, pace: Pace } where lap > 0

pub spec data Fraction { above: Int, below: Int }

// The microseconds that this many frames take from the top of a lap, with no rounding.
pub spec fn Timing.exact_time(self, frames: Int, lap: Int) -> Fraction {
  claim result.below > 0

  below = @rate * @pace.speed_in(lap)
  is_steady = @pace.speed_in(lap + 1) == @pace.speed_in(lap)
  if is_steady or frames < @lap { return Fraction { above: frames * 1_000_000 * 100, below } }
  rest = @exact_time(frames - @lap, lap + 1)
  Fraction {
    above: @lap * 1_000_000 * 100 * rest.below + rest.above * below,
    below: below * rest.below,
  }
}

// This is no later than the exact time, and is earlier by less than the tolerance.
pub spec fn is_within(micros: Int, tolerance: Int, exact: Fraction) -> Bool {
  micros * exact.below <= exact.above < (micros + tolerance) * exact.below
}

pub spec fn Timing.next_lap(self) -> Timing { Timing { ..self, pace: @pace.after(1) } }

pub spec fn Timing.first_lap_micros(self) -> Int { @lap * 100_000_000 / (@rate * @pace.speed) }

// When a position comes, with PROTOCOL.md's rounding.
pub spec fn Timing.micros_to(self, at: Int) -> Int {
  if @pace.build is none or at < @lap { return at * 100_000_000 / (@rate * @pace.speed) }
  @first_lap_micros() + @next_lap().micros_to(at - @lap)
}

// PROTOCOL.md's formula for the position that a device plays.
pub spec fn Timing.played_at(self, micros: Int) -> Int {
  decreases 120 - @pace.speed

  if @pace.build is none or micros < @first_lap_micros() {
    return micros * (@rate * @pace.speed) / 100_000_000
  }

  @lap + @next_lap().played_at(micros - @first_lap_micros())
}

// Returns how many whole microseconds these frames take at one speed.
fn Timing.micros_for(self, frames: Distance, speed: Percent) -> Int {
  claim 4 * frames <= result <= 250 * frames

  Int(i128(frames) * slowest_second / (@rate * speed))
}

// Returns how long the music takes to get this far. Each lap of a build is rounded down to a
// microsecond, and there are at most 70. The rest is worked out from the top of the first lap at
// the final speed, so it never drifts.
pub fn Timing.time_to(self, at: Distance) -> Duration {
  claim never panics
  claim terminates
  claim result.micros() == @micros_to(at) and 0 <= result.micros() <= 250 * at
  claim is_within(result.micros(), 71, @exact_time(at, 0)) by {
    rounding_adds_up(self, @pace, at, 0)
  }

  var pace = @pace, left = at, micros = 0
  while pace.build is not none and left >= @lap {
    invariant micros + Timing { ..self, pace }.micros_to(left) == @micros_to(at)
    invariant 0 <= micros <= 250 * (at - left)

    micros += @micros_for(@lap, pace.speed)
    left -= @lap
    pace = pace.after(1)
  }

  1us * (micros + @micros_for(left, pace.speed))
}

// Returns how far the music has got once this much time has passed.
pub fn Timing.distance_after(self, elapsed: Duration) -> Int {
  require elapsed >= 0s
  claim never panics
  claim terminates
  claim result == @played_at(elapsed.micros())

  var pace = @pace, left = elapsed.micros(), frames = 0
  while pace.build is not none and left >= @micros_for(@lap, pace.speed) {
    invariant frames + Timing { ..self, pace }.played_at(left) == @played_at(elapsed.micros())
    invariant left >= 0 and 0 <= frames <= elapsed.micros() - left

    frames += @lap
    left -= @micros_for(@lap, pace.speed)
    pace = pace.after(1)
  }

  frames + Int(i128(left) * (@rate * pace.speed) / slowest_second)
}
