// Paces the pieces that go to one device, and measures how fast they get there.
//
// The window is how many pieces may be on their way at once. It shrinks when a queue builds up,
// since a queue also delays cues, but not for a little loss, which is usual on home wireless.
import bitset { BitSet }
import ./audio { Channels, Piece }
import ./delay { PathDelay }
import ./holdings { Holdings, Span, any_touches }

const min_window = 4
const max_window = 1024
const first_window = 16

// The most pieces that are sent to a device in one tick.
const max_burst = 32

const min_round = 300ms

// A piece is given this long beyond two round trips, for the device's delay in confirming it.
const confirmation_delay = 100ms

type Window = Int where min_window <= it <= max_window

// In pieces a second, of the track that's being sent.
pub type Speed = Size

// What has happened since the window last changed. Only time with pieces to send counts.
type Round {
  busy_time: Duration = 0s,
  delivered: Int = 0,
  lost: Int = 0,
  filled_window: Bool = false,
  quickest_trip: Duration? = none,
  slowest_trip: Duration = 0s,
}

pub type Flow {
  in_flight: Map<Piece, Duration> = Map(),  // when each was sent
  ever_sent: BitSet = BitSet(),
  window: Window = first_window,
  round: Round = Round {},
  pub readonly delay: PathDelay = PathDelay(),
  busy_since: Duration? = none,
  pub readonly speed: Speed = 0,
  best_speed: Speed = 0,
  // The uplink has had no room for it lately, so its speed says nothing about its path.
  pub readonly is_crowded_out: Bool = false,
}

pub fn Flow.new() -> Flow { Flow {} }

pub fn Flow.note_round_trip(edit self, sent: Duration, trip: Duration, now: Duration) {
  @round.quickest_trip = min(trip, @round.quickest_trip else trip)
  @round.slowest_trip = max(trip, @round.slowest_trip)
  @delay.note_round_trip(sent, trip, now)
}

// Accounts for the pieces that have been confirmed or lost since the last tick.
pub fn Flow.settle(edit self, holdings: Holdings, round_trip: Duration, now: Duration) {
  patience = round_trip * 2 + confirmation_delay + @delay.wander()
  @in_flight.retain((piece, sent) => {
    if not holdings.lacks(piece) {
      @round.delivered += 1
      false
    } else if now - sent > patience {
      @round.lost += 1
      false
    } else {
      true
    }
  })

  if @busy_since.take() is some(since) { @round.busy_time += now - since }
  if @round.busy_time >= max(round_trip, min_round) { @end_round(now) }
  if not @in_flight.is_empty() { @busy_since = now }
}

fn Flow.end_round(edit self, now: Duration) {
  require @round.busy_time >= min_round

  round = replace(edit @round, Round {})
  measured = round.speed()
  wander = @delay.wander()
  is_untried = round.delivered == 0 and round.lost == 0
  @is_crowded_out = is_untried and (@is_crowded_out or @in_flight.is_empty())

  // Bad news is believed sooner than good. That's more so with wander, which bunches pieces up.
  if measured < @speed {
    @speed = (@speed + 3 * measured) / 4
  } else {
    @speed += max(round.speed(wander) - @speed, 0).ceil_div(2 + wander / 200ms)
  }

  @best_speed = max(@best_speed, @speed)
  is_queueing = @watch_queue(round.quickest_trip, now)
  if is_queueing or round.lost > round.delivered / 4 {
    // A delay that outlasts the smallest window isn't of our making: the route has changed.
    if @window == min_window { @delay.change_route(round.quickest_trip) }
    @window = max(@window * 3 / 4, min_window)
  } else if round.filled_window and round.quickest_trip is some(trip) {
    // A full queue drops cues, and its losses show only rounds later. So the window grows only
    // after an echo, and only to twice what the measured speed needs.
    ample_trip = ((@delay.least else trip) + confirmation_delay) * 2 + wander
    var ample = ample_trip * measured / 1s

    // Wander can make a round's speed look high, and one trip quick, though there's a queue.
    if wander > 0s and round.slowest_trip > 0s {
      ample = min(ample, ample_trip * @window / round.slowest_trip)
    }

    @window = ample.clamp(@window, min(@window * 3 / 2, max_window))
  }
}

// Returns whether a round's quickest trip shows a queue. A real one keeps the path at its full
// speed, so if that has collapsed, the delay may be the path's own. A probe takes time that the
// forecast doesn't allow for, so a steady path mustn't get one.
fn Flow.watch_queue(edit self, quickest_trip: Duration?, now: Duration) -> Bool {
  trip = quickest_trip else return false
  if not @delay.shows_queue(trip) { return false }
  if @speed < @best_speed / 3 or @delay.may_wander_more() {
    @delay.probe(trip, now)
    @best_speed = min(@best_speed, @speed * 2)
  }

  true
}

// A delay that falls brings in pieces from beyond the round. This allows for a fall of up to
// `wander`.
fn Round.speed(self, wander: Duration = 0s) -> Speed {
  require @busy_time >= min_round

  pieces = u32.of(@delivered) else panic("a round has only a few windows' worth of pieces")
  fall = max(min(@slowest_trip - (@quickest_trip else 0s), wander), 0s)
  Int(pieces) * 1000 / (@busy_time + fall).ms()
}

// How many more pieces the path can take in this tick.
pub fn Flow.room(self) -> Int { min(max_burst, @window - @in_flight.size) }

pub spec fn Flow.carries(self, piece: Piece) -> Bool { @in_flight.has(piece) }

// Returns the pieces that could be sent now, in the order that `wanted` needs them.
pub fn Flow.offer(edit self, holdings: Holdings, wanted: [Span], now: Duration) -> List<Piece> {
  claim every piece in result {
    holdings.lacks(piece) and any_touches(wanted, piece) and not @carries(piece)
  }

  claim result.size >= @room() or every piece: Piece {
    if any_touches(wanted, piece) and holdings.lacks(piece) { @carries(piece) or result.has(piece) }
  }

  var pieces = List<Piece>()
  for at, span in wanted {
    var from: Size = 0
    while pieces.size < max_burst and holdings.first_missing(span, from) is some(piece) {
      invariant pieces.size >= max_burst or every other: Piece {
        if (any_touches(wanted[..at], other) or (span.touches(other) and other < from))
            and holdings.lacks(other) {
          @carries(other) or pieces.has(other)
        }
      }

      @busy_since = now
      if @in_flight.size + pieces.size >= @window {
        @round.filled_window = true
        return pieces
      }

      if not @in_flight.has(piece) { pieces.push_unique(piece) }
      from = piece + 1
    }
  }

  pieces
}

pub fn Flow.note_sent(edit self, piece: Piece, now: Duration) {
  @in_flight[piece] = now
  @ever_sent.add(piece)
  @delay.note_piece(now)
}

pub fn Flow.has_sent(self, piece: Int) -> Bool { @ever_sent.has(piece) }

// Forgets the speed, and gives the path no credit for what has been confirmed so far.
pub fn Flow.measure_afresh(edit self, holdings: Holdings) {
  @in_flight.retain((piece, _) => holdings.lacks(piece))
  @round = Round {}
  @speed = 0
  @best_speed = 0
}

// The window keeps its size in bytes. The speed was of other pieces, and of another share of the
// uplink.
pub fn Flow.change_track(edit self, holdings: Holdings, from: Channels, to: Channels) {
  @in_flight.clear()
  @ever_sent.clear()
  @window = (@window * from / to).clamp(min_window, max_window)
  @measure_afresh(holdings)
}
