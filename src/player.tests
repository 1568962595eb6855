// A simulated device, on a connection and a clock of its own. It's written from PROTOCOL.md, and
// shares none of the server's arithmetic.
import ./connection { Connection }
import ./messages { Cue, Echo, Have, Join, Parcel, PlayCue, Playing, Request, Run, TrackFormat }
import ./rehearsal { Payload }

// How far a device has got with opening its latest session.
pub type Handshake = saying_hello | joining(welcome_due: Duration) | done

pub data Player {
  instance: Text?,
  speeds: Bool?,  // Without this, it has never heard of a cue's `speed` or `build`.
  connection: Connection,
  clock_offset: Duration,
  time_to_answer: Duration = 0s,
  unanswered: Deque<(Duration, Int)> = Deque(),  // when each cue came, and its stamp
  confirms_late: Bool = false,                   // only every 50 ms, as the protocol allows
  unconfirmed: List<Have> = [],
  session: Int = 0,
  admitted: Int = 0,  // the session that the server has open
  handshake: Handshake = :done,
  waiting_since: Duration,  // for a cue
  cue: Cue? = none,
  last_sent: Cue? = none,  // whether or not it arrives
  pieces: Set<(Text, Int)> = Set(),
  never_gets: Int? = none,                   // a piece that's lost each time it's sent
  received: List<(Duration, Payload)> = [],  // without the samples, which would fill memory
  // the frame that was playing at each tick, unless it was silent
  heard: List<(Duration, Int)> = [],
  starved: Int = 0,                 // how many times it ran out before it was told to sit out
  lost_entry: (Int, Int?)? = none,  // the `number` and `enter` that it last ran out on
  commands: Int = 0,
}

// Takes what the server sends, which is lost if it's for a session that the device has left.
pub fn Player.post(edit self, take payload: Payload, now: Duration) {
  if payload is :notice(:cue(cue)) { @last_sent = cue }
  if @admitted == @session { @connection.send_to_device(payload, now) }
}

// Deals with all that has reached it by now.
pub fn Player.receive(edit self, now: Duration) {
  while @connection.next_for_device(now) is some((arrived, payload)) { @hear(payload, arrived) }
}

pub fn Player.tick(edit self, now: Duration) {
  @answer_cues(now)
  @send_late_confirmations(now)
  @stay_connected(now)
  @listen(now)
}

fn Player.send(edit self, take request: Request, now: Duration) {
  @connection.send_to_server(@session, request, now)
}

fn Player.start_again(edit self, now: Duration) {
  @session += 1
  @connection.inbound.clear()
  @unanswered.clear()
  @handshake = :saying_hello
  @waiting_since = now
}

// After three seconds without a cue, it starts again with a hello.
fn Player.stay_connected(edit self, now: Duration) {
  if now - @waiting_since >= 3s { @start_again(now) }
  if now.ms() % 250 != 0 { return }
  match @handshake {
    :saying_hello => if not @connection.loses_one() and not @connection.loses_one() {
      @handshake = :joining(now + @connection.link.delay * 2)
      @waiting_since = now
    }
    :joining(welcome_due) => if now >= welcome_due {
      @send(:join(Join { instance: @instance, playing: @playing(), speeds: @speeds }), now)
    }
    :done => {}
  }
}

// The cue takes away its entry, though it has the next four seconds.
fn Player.disputes(self, cue: Cue, now: Duration) -> Bool {
  last = @cue?.play else return false
  if @instance is none or @handshake is not :done { return false }
  if cue.play != PlayCue { ..last, enter: none } or @playing() is none { return false }
  start = @position(now) else return false
  end = @position(now + 4s) else return false
  for at in start..min(end, last.stop else Int.max_value()) {
    if not @has((last.from + at % (last.to - last.from)) / 256) { return false }
  }

  true
}

fn Player.hear(edit self, payload: Payload, now: Duration) {
  if payload is :piece(Parcel { track, piece, .. }) {
    @received.push((now, :piece(Parcel { track, piece, samples: [] })))
  } else {
    @received.push((now, payload))
  }

  match payload {
    :notice(:cue(cue)) => {
      if @disputes(cue, now) { return @start_again(now) }
      must_confirm = @cue?.track != cue.track or @handshake is not :done
      @cue = cue
      @handshake = :done
      @waiting_since = now
      if must_confirm {
        @confirm(Have { track: cue.track.id, runs: @runs(cue.track) }, now)
      }

      @unanswered.push_back((now, cue.stamp))
      @answer_cues(now)
    }
    :notice(:board(_)) => {}
    :piece(parcel) => @keep(parcel, now)
  }
}

fn Player.answer_cues(edit self, now: Duration) {
  while @unanswered.first() is some((came, stamp)) and came + @time_to_answer <= now {
    (received, replied) = ((came + @clock_offset).micros(), (now + @clock_offset).micros())
    @send(:echo(Echo { stamp, received, replied }), now)
    _ = @unanswered.pop_front()
  }
}

// Confirms the piece along with those just before it, which makes up for a lost confirmation.
fn Player.keep(edit self, parcel: Parcel, now: Duration) {
  if parcel.piece == @never_gets { return }
  @pieces.add((parcel.track, parcel.piece))
  var from: Int = parcel.piece
  while from > parcel.piece - 8 and @pieces.has((parcel.track, from - 1)) { from -= 1 }
  @confirm(Have { track: parcel.track, runs: [(from, parcel.piece + 1)] }, now)
}

fn Player.confirm(edit self, take have: Have, now: Duration) {
  if @confirms_late { @unconfirmed.push(have) } else { @send(:have(have), now) }
}

fn Player.send_late_confirmations(edit self, now: Duration) {
  if now.ms() % 50 != 0 { return }
  for have in replace(edit @unconfirmed, []) { @send(:have(have), now) }
}

pub fn Player.has(self, piece: Int) -> Bool {
  @cue is some(cue) and @pieces.has((cue.track.id, piece))
}

fn Player.runs(self, track: TrackFormat) -> List<Run> {
  var runs = List<Run>()
  for piece in 0..track.frames.ceil_div(256) {
    if @has(piece) { runs.push((piece, piece + 1)) }
  }

  runs
}

fn Player.playing(self) -> Playing? {
  cue = try @cue
  play = try cue.play
  if (play.number, play.enter) == @lost_entry { return none }
  Playing { number: play.number, enter: try play.enter, runs: @runs(cue.track) }
}

pub fn Player.position(self, now: Duration) -> Int? {
  cue = try @cue
  var play = try cue.play
  if @speeds != true { play = PlayCue { ..play, speed: none, build: none } }
  var elapsed = (now + @clock_offset).micros() - (try cue.offset) - play.zero
  var speed = play.speed else 100, top = 0
  while play.build is some(build) and speed < build.to {
    lap = (play.to - play.from) * 100_000_000 / (cue.track.rate * speed)
    if elapsed < lap { break }
    elapsed -= lap
    top += play.to - play.from
    speed = min(speed + build.by, build.to)
  }

  top + Int((i128(elapsed) * cue.track.rate * speed).floor_div(100_000_000))
}

fn Player.frame_to_play(self, now: Duration) -> Int? {
  play = try @cue?.play
  position = try @position(now)
  if position < (try play.enter) or (play.stop is some(stop) and position >= stop) { return none }
  play.from + position % (play.to - play.from)
}

fn Player.listen(edit self, now: Duration) {
  frame = @frame_to_play(now) else return
  entry = @cue?.play.map(play => (play.number, play.enter))
  if entry == @lost_entry { return }
  if @has(frame / 256) { return @heard.push((now, frame)) }
  @starved += 1
  @lost_entry = entry
}

// Returns the frame at which each unbroken stretch of a player's music began.
pub fn entrances(player: Player) -> List<Int> {
  var frames = List<Int>()
  for i, (time, frame) in player.heard {
    if i == 0 or time > player.heard[i - 1].0 + 10ms { frames.push(frame) }
  }

  frames
}

// A tick is 80 frames.
pub fn is_top_of_eight(frame: Int) -> Bool { frame % 32_000 <= 80 }

// Whatever the player heard, the other heard at the same tick, to within a millisecond.
pub fn is_in_step(player: Player, other: Player, lap: Int) -> Bool {
  frames = Map.of_pairs(other.heard)
  slack = (player.cue?.track.rate else panic("it has had a cue")) / 1000
  player.heard[1..player.heard.size - 1].all(((time, frame)) => {
    frames.get(time) is some(theirs) and (frame - theirs + slack).floor_mod(lap) <= 2 * slack
  })
}

pub fn Player.pieces_received(self) -> Int {
  @received.count(((_, payload)) => payload is :piece(_))
}
