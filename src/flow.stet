// Paces the pieces that go to one device, and measures how fast they get there.
//
// The window is how many pieces may be on their way at once. It shrinks when a queue builds up,
// since a queue also delays cues, but not for a little loss, which is usual on home wireless.
import bitset { BitSet }
import ./audio { Channels, Piece }
import ./delay { PathDelay }
import ./holdings { Holdings, Span, any_touches }

const min_window = 4
const max_window = 1024
const first_window = 16

// The most pieces that are sent to a device in one tick.
const max_burst = 32

const min_round = 300ms

// A piece is given this long beyond two round trips, for the device's delay in confirming it.
const confirmation_delay = 100ms

// A round that's faster than the speed so far closes one part in this many of the gap. There's one
// more part for each step of wander, since that bunches pieces up.
const rise_parts = 2
const wander_step = 200ms

// A speed has collapsed once it's less than the best divided by this.
const collapse_divisor = 3

type Window = Int where min_window <= it <= max_window

// In pieces a second, of the track that's being sent.
pub type Speed = Size

// What has happened since the window last changed. Only time with pieces to send counts.
type Round {
  busy_time: Duration = 0s,
  delivered: Int = 0,
  lost: Int = 0,
  filled_window: Bool = false,
  quickest_trip: Duration? = none,
  slowest_trip: Duration = 0s,
}

fn Round.is_untried(self) -> Bool { @delivered == 0 and @lost == 0 }

fn Round.is_lossy(self) -> Bool { @lost > @delivered / 4 }

// A delay that falls brings in pieces from beyond the round. This allows for a fall of up to
// `wander`.
fn Round.speed(self, wander: Duration = 0s) -> Speed {
  require @busy_time >= min_round

  pieces = u32.of(@delivered) else panic("a round has only a few windows' worth of pieces")
  fall = max(min(@slowest_trip - (@quickest_trip else 0s), wander), 0s)
  Int(pieces) * 1000 / (@busy_time + fall).ms()
}

// Moves the speed so far toward this round's. Bad news is believed sooner than good.
fn Round.smooth(self, so_far: Speed, wander: Duration) -> Speed {
  require @busy_time >= min_round, wander >= 0s

  measured = @speed()
  if measured < so_far { return (so_far + 3 * measured) / 4 }
  so_far + max(@speed(wander) - so_far, 0).ceil_div(rise_parts + wander / wander_step)
}

pub type Flow {
  in_flight: Map<Piece, Duration> = Map(),  // when each was sent
  ever_sent: BitSet = BitSet(),
  window: Window = first_window,
  round: Round = Round {},
  pub readonly delay: PathDelay = PathDelay(),
  busy_since: Duration? = none,
  pub readonly speed: Speed = 0,
  // The highest speed so far, by which a collapse is noticed. Each probe lowers it, so that a path
  // that has really slowed isn't probed for ever.
  best_speed: Speed = 0,
  // The uplink has had no room for it lately, so its speed says nothing about its path.
  pub readonly is_crowded_out: Bool = false,
}

pub fn Flow.new() -> Flow { Flow {} }

pub fn Flow.note_round_trip(edit self, sent: Duration, trip: Duration, now: Duration) {
  @round.quickest_trip = min(trip, @round.quickest_trip else trip)
  @round.slowest_trip = max(trip, @round.slowest_trip)
  @delay.note_round_trip(sent, trip, now)
}

// Accounts for the pieces that have been confirmed or lost since the last tick.
pub fn Flow.settle(edit self, holdings: Holdings, round_trip: Duration, now: Duration) {
  patience = round_trip * 2 + confirmation_delay + @delay.wander()
  @in_flight.retain((piece, sent) => {
    if not holdings.lacks(piece) {
      @round.delivered += 1
      false
    } else if now - sent > patience {
      @round.lost += 1
      false
    } else {
      true
    }
  })

  if @busy_since.take() is some(since) { @round.busy_time += now - since }
  if @round.busy_time >= max(round_trip, min_round) { @end_round(now) }
  if not @in_flight.is_empty() { @busy_since = now }
}

fn Flow.end_round(edit self, now: Duration) {
  require @round.busy_time >= min_round

  round = replace(edit @round, Round {})
  @is_crowded_out = round.is_untried() and (@is_crowded_out or @in_flight.is_empty())
  @speed = round.smooth(@speed, @delay.wander())
  @best_speed = max(@best_speed, @speed)

  if round.quickest_trip is some(trip) and @delay.shows_queue(trip) {
    if @may_be_wandering() { @start_probe(trip, now) }
    @shrink_window(round)
  } else if round.is_lossy() {
    @shrink_window(round)
  } else if round.filled_window {
    @grow_window(round)
  }
}

// What looks like a queue may be the path's own delay, since a real one keeps the path at its full
// speed. A probe takes time that the forecast doesn't allow for, so a steady path mustn't get one.
fn Flow.may_be_wandering(self) -> Bool {
  @speed < @best_speed / collapse_divisor or @delay.may_wander_more()
}

fn Flow.start_probe(edit self, trip: Duration, now: Duration) {
  @delay.probe(trip, now)
  @best_speed = min(@best_speed, @speed * 2)
}

// The path is being left empty, so that its own delay can be measured.
pub fn Flow.is_probing(self, now: Duration) -> Bool { now < @delay.probe_ends }

fn Flow.shrink_window(edit self, round: Round) {
  // A delay that outlasts the smallest window isn't of our making: the route has changed.
  if @window == min_window { @delay.change_route(round.quickest_trip) }
  @window = max(@window * 3 / 4, min_window)
}

// A full queue drops cues, and its losses show only rounds later. So the window grows only after an
// echo, and only to twice what the measured speed needs.
fn Flow.grow_window(edit self, round: Round) {
  require round.busy_time >= min_round

  trip = round.quickest_trip else return
  wander = @delay.wander()
  ample_trip = ((@delay.least else trip) + confirmation_delay) * 2 + wander
  var ample = ample_trip * round.speed() / 1s

  // Wander can make a round's speed look high, and one trip quick, though there's a queue.
  if wander > 0s and round.slowest_trip > 0s {
    ample = min(ample, ample_trip * @window / round.slowest_trip)
  }

  @window = ample.clamp(@window, min(@window * 3 / 2, max_window))
}

// How many more pieces the path can take in this tick.
pub fn Flow.room(self) -> Int { min(max_burst, @window - @in_flight.size) }

pub spec fn Flow.carries(self, piece: Piece) -> Bool { @in_flight.has(piece) }

// Returns the pieces that could be sent now, in the order that `wanted` needs them.
pub fn Flow.offer(edit self, holdings: Holdings, wanted: [Span], now: Duration) -> List<Piece> {
  claim every piece in result {
    holdings.lacks(piece) and any_touches(wanted, piece) and not @carries(piece)
  }

  claim result.size >= @room() or every piece: Piece {
    if any_touches(wanted, piece) and holdings.lacks(piece) { @carries(piece) or result.has(piece) }
  }

  var pieces = List<Piece>()
  for at, span in wanted {
    var from: Size = 0
    while pieces.size < max_burst and holdings.first_missing(span, from) is some(piece) {
      invariant pieces.size >= max_burst or every other: Piece {
        if (any_touches(wanted[..at], other) or (span.touches(other) and other < from))
            and holdings.lacks(other) {
          @carries(other) or pieces.has(other)
        }
      }

      @busy_since = now
      if @in_flight.size + pieces.size >= @window {
        @round.filled_window = true
        return pieces
      }

      if not @in_flight.has(piece) { pieces.push_unique(piece) }
      from = piece + 1
    }
  }

  pieces
}

pub fn Flow.note_sent(edit self, piece: Piece, now: Duration) {
  @in_flight[piece] = now
  @ever_sent.add(piece)
  @delay.note_piece(now)
}

pub fn Flow.has_sent(self, piece: Int) -> Bool { @ever_sent.has(piece) }

// Forgets the speed, and gives the path no credit for what has been confirmed so far.
pub fn Flow.measure_afresh(edit self, holdings: Holdings) {
  @in_flight.retain((piece, _) => holdings.lacks(piece))
  @round = Round {}
  @speed = 0
  @best_speed = 0
}

// The window keeps its size in bytes. The speed was of other pieces, and of another share of the
// uplink.
pub fn Flow.change_track(edit self, holdings: Holdings, from: Channels, to: Channels) {
  @in_flight.clear()
  @ever_sent.clear()
  @window = (@window * from / to).clamp(min_window, max_window)
  @measure_afresh(holdings)
}
