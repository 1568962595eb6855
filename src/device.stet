// What the server knows about one connected device.
import ./audio { Channels, Piece, frames_per_piece }
import ./clock_sync { DeviceClock, Exchange }
import ./flow { Flow }
import ./holdings { Holdings, Span, every_frame }
import ./messages { Answer, Command, Echo, Join, Run }
import ./pace { Pace }
import ./seat { Seat }

// On a path that's always full, every cue waits behind pieces and the estimate of the clock goes
// stale. So this often the path rests: it's left empty for long enough to let a cue through.
const rest_interval = 15s
const max_rest = 2s

// A device that hasn't echoed for this long is forgotten.
const gone_after = 30s

// One that can be recognized is kept this much longer, since it still has to say hello and join
// after its connection is back.
const time_to_rejoin = 5s

pub type Device {
  pub readonly instance: Text?,
  pub readonly last_contact: Duration,  // when it last echoed, or opened a session
  pub readonly clock: DeviceClock,
  pub readonly holdings: Holdings,
  pub readonly flow: Flow = Flow(),
  pub readonly last_served: Int = 0,  // the uplink's count of pieces, when it last sent one here
  pub changes_speed: Bool = false,
  pub seat: Seat = :out,
  pub answer: Answer? = none,  // to its latest command
}

pub fn Device.new(take holdings: Holdings, now: Duration, take instance: Text? = none) -> Device {
  Device { instance, last_contact: now, clock: DeviceClock(now), holdings }
}

// One that comes back may be on another path now, so that's measured afresh.
pub fn Device.open_session(edit self, join: Join, now: Duration) {
  @last_contact = now
  @changes_speed = join.speeds == true
  @flow = Flow()
}

pub fn Device.is_gone(self, now: Duration) -> Bool {
  now - @last_contact > if @instance is none { gone_after } else { gone_after + time_to_rejoin }
}

pub fn Device.can_follow(self, pace: Pace) -> Bool {
  claim result == (@changes_speed or (pace.speed == 100 and pace.build is none))

  @changes_speed or pace == Pace {}
}

pub fn Device.hear_echo(edit self, echo: Echo, now: Duration) {
  exchange = Exchange {
    sent: 1us * echo.stamp,
    received: 1us * echo.received,
    replied: 1us * echo.replied,
    returned: now,
  }

  round_trip = @clock.record(exchange) else return
  @flow.note_round_trip(exchange.sent, round_trip, now)
  @last_contact = now
}

pub fn Device.change_track(edit self, take holdings: Holdings, from: Channels, to: Channels) {
  @holdings = holdings
  @flow.change_track(@holdings, from, to)
}

pub fn Device.confirm(edit self, runs: [Run]) {
  claim @holdings.adds_to(old @holdings, runs)

  // What it had already may include pieces that are still on their way, which would make its path
  // look faster than it is.
  if @add_pieces(runs) is :had_already { @flow.measure_afresh(@holdings) }
}

// A device that lists a piece that it wasn't sent is saying what it had already.
type Origin = all_sent | had_already

// Taking the runs in order means that a datagram costs one pass over the track, however many it
// has.
fn Device.add_pieces(edit self, runs: [Run]) -> Origin {
  claim @holdings.adds_to(old @holdings, runs)

  var done: Piece = 0, origin = Origin.all_sent
  in_order = runs.sorted()
  for at, (from, to) in in_order {
    invariant @holdings.adds_to(old @holdings, in_order[..at])
    invariant every piece in (if at == 0 { 0 } else { in_order[at - 1].0 })..done {
      not @holdings.lacks(piece)
    }

    first = max(from, done)
    if to <= first { continue }
    run = Span { from: first * frames_per_piece, to: to * frames_per_piece }
    if origin is :all_sent and not @may_have(run) { origin = :had_already }
    @holdings.confirm(first, to)
    done = @holdings.first_missing(every_frame, to) else break
  }

  origin
}

// A piece that was sent may have arrived, though its confirmation didn't.
pub spec fn Device.may_have_frame(self, frame: Int) -> Bool {
  @holdings.has_frame(frame) or @flow.has_sent(frame / frames_per_piece)
}

pub fn Device.may_have(self, span: Span) -> Bool {
  claim result == every frame in span.from..span.to { @may_have_frame(frame) }

  var next: Size = 0
  while @holdings.first_missing(span, next) is some(piece) {
    invariant every frame in span.from..min(span.to, next * frames_per_piece) {
      @may_have_frame(frame)
    }

    if not @flow.has_sent(piece) { return false }
    next = piece + 1
  }

  true
}

// A command may arrive twice, or after a later one.
pub fn Device.is_new(self, command: Command) -> Bool {
  last = @answer else return true
  command.number > last.number
}

pub fn Device.settle(edit self, now: Duration) { @flow.settle(@holdings, @clock.round_trip, now) }

pub fn Device.offer(edit self, wanted: [Span], now: Duration) -> List<Piece> {
  if @takes_pieces(now) { @flow.offer(@holdings, wanted, now) } else { [] }
}

// Nothing is offered until the clock is known, so that it's first measured on an empty path.
pub fn Device.takes_pieces(self, now: Duration) -> Bool {
  not @clock.is_silent(now)
    and @clock.estimate() is not none
    and not @is_resting(now)
    and not @flow.is_probing(now)
}

fn Device.is_resting(self, now: Duration) -> Bool {
  now.round_up(rest_interval) - now < min(@clock.round_trip + 150ms, max_rest)
}

pub fn Device.note_sent(edit self, piece: Piece, serial: Int, now: Duration) {
  @flow.note_sent(piece, now)
  @last_served = serial
}
