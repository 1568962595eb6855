// Facts about a build's timing, each of which follows lap by lap.
part of pace

proof fn errors_add_up(a: Int, first: Fraction, b: Int, tolerance: Int, rest: Fraction) {
  require first.below > 0, rest.below > 0, is_within(a, 1, first), is_within(b, tolerance, rest)

  claim is_within(a + b, tolerance + 1, Fraction {
    above: first.above * rest.below + rest.above * first.below,
    below: first.below * rest.below,
  })
}

// Each rounding loses less than a microsecond, and the speed rises by a point or more between two.
proof fn rounding_adds_up(timing: Timing, pace: Pace, frames: Int, lap: Int) {
  require frames >= 0, lap >= 0, pace.continues(timing.pace, lap)
  decreases frames

  claim is_within(
    Timing { ..timing, pace }.micros_to(frames),
    121 - pace.speed,
    timing.exact_time(frames, lap),
  )

  current = Timing { ..timing, pace }
  if pace.build is not none and frames >= timing.lap {
    rounding_adds_up(timing, pace.after(1), frames - timing.lap, lap + 1)
    errors_add_up(
      current.first_lap_micros(),
      Fraction { above: timing.lap * 100_000_000, below: timing.rate * pace.speed },
      current.next_lap().micros_to(frames - timing.lap),
      120 - pace.speed,
      timing.exact_time(frames - timing.lap, lap + 1),
    )
  }
}

// A frame lasts at least 4 microseconds, even at the end of a lap that has been rounded down.
pub proof fn frames_come_in_order(timing: Timing, earlier: Int, later: Int) {
  require 0 <= earlier <= later
  decreases later

  claim 4 * (later - earlier) <= timing.micros_to(later) - timing.micros_to(earlier)

  if timing.pace.build is not none and later >= timing.lap {
    frames_come_in_order(timing.next_lap(), max(earlier - timing.lap, 0), later - timing.lap)
  }
}

// A device plays each position at the time that the server takes it to.
pub proof fn positions_play_on_time(timing: Timing, micros: Int) {
  require micros >= 0
  decreases 120 - timing.pace.speed

  claim timing.played_at(micros) >= 0
  claim timing.micros_to(timing.played_at(micros))
    <= micros
    <= timing.micros_to(timing.played_at(micros) + 1)

  if timing.pace.build is not none and micros >= timing.first_lap_micros() {
    positions_play_on_time(timing.next_lap(), micros - timing.first_lap_micros())
  }
}
