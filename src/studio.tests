// A rehearsal with simulated devices, each on a path and a clock of its own. The devices are
// written from PROTOCOL.md, and share none of the server's arithmetic.
import json
import random
import ./actions { excuse }
import ./messages { Cue, Echo, Have, Join, Parcel, PlayCue, Playing, Request, Run, TrackFormat }
import ./rehearsal { Outgoing, Payload, Rehearsal, tick_interval }
import ./roster { Name, Person, Role }
import ./samples { cd_rate, track_of }
import ./track { Track }
import ./uplink { Megabits }

// An extra delay on the way to a device, which keeps datagrams in order. One that's rising or
// falling begins again after each period, and a random one is drawn for each datagram.
pub type Wander =
  | steady
  | rising(most: Duration, period: Duration)
  | falling(most: Duration, period: Duration)
  | random(most: Duration)

// A path from the server. Its speed is in stereo pieces, of which the music takes 31.25 a second.
pub data Link {
  delay: Duration = 20ms,
  pieces_per_second: Int = 1000,
  percent_lost: Int = 0,
  queue: Duration = 500ms,
  wander: Wander = :steady,
}

// The bytes that go with a piece's samples, counting those of UDP and IP.
const overhead = 81

// A path with a round trip of 20 ms.
pub fn megabits(speed: Int) -> Link { Link { delay: 10ms, pieces_per_second: 113 * speed } }

pub const dead = Link { percent_lost: 100 }

// How far a device has got with opening its latest session.
pub type Handshake = saying_hello | joining(welcome_due: Duration) | done

pub data Player {
  instance: Text?,
  speeds: Bool?,  // Without this, it has never heard of a cue's `speed` or `build`.
  link: Link,
  clock_offset: Duration,
  luck: random.Rng,
  time_to_answer: Duration = 0s,
  unanswered: Deque<(Duration, Int)> = Deque(),  // when each cue came, and its stamp
  confirms_late: Bool = false,                   // only every 50 ms, as the protocol allows
  unconfirmed: List<Have> = [],
  busy_until: Duration = 0s,
  inbound: Deque<(Duration, Payload)> = Deque(),
  outbound: Deque<(Duration, Int, Request)> = Deque(),  // each with its session
  session: Int = 0,
  admitted: Int = 0,  // the session that the server has open
  handshake: Handshake = :done,
  waiting_since: Duration,  // for a cue
  cue: Cue? = none,
  last_sent: Cue? = none,  // whether or not it arrives
  pieces: Set<(Text, Int)> = Set(),
  never_gets: Int? = none,                   // a piece that's lost each time it's sent
  received: List<(Duration, Payload)> = [],  // without the samples, which would fill memory
  // the frame that was playing at each tick, unless it was silent
  heard: List<(Duration, Int)> = [],
  starved: Int = 0,                 // how many times it ran out before it was told to sit out
  lost_entry: (Int, Int?)? = none,  // the `number` and `enter` that it last ran out on
  commands: Int = 0,
}

fn Player.is_unlucky(edit self) -> Bool { @luck.below(100) < @link.percent_lost }

fn Player.carry(edit self, take payload: Payload, now: Duration) {
  if payload is :notice(:cue(cue)) { @last_sent = cue }
  if @admitted != @session or @is_unlucky() or @busy_until > now + @link.queue { return }
  @busy_until = max(@busy_until, now)
  if payload is :piece(parcel) {
    @busy_until += 1s * (parcel.samples.size + overhead) / (1024 + overhead)
      / @link.pieces_per_second
  }

  due = @busy_until + @link.delay + @extra_delay(now)
  @inbound.push_back((max(due, @inbound.last()?.0 else due), payload))
}

fn Player.extra_delay(edit self, now: Duration) -> Duration {
  match @link.wander {
    :steady => 0s
    :rising(most, period) => most * (now.ms() % period.ms()) / period.ms()
    :falling(most, period) => most - most * (now.ms() % period.ms()) / period.ms()
    :random(most) => 1ms * @luck.below(most.ms() + 1)
  }
}

fn Player.send(edit self, take request: Request, now: Duration) {
  if not @is_unlucky() { @outbound.push_back((now + @link.delay, @session, request)) }
}

fn Player.start_again(edit self, now: Duration) {
  @session += 1
  @inbound.clear()
  @unanswered.clear()
  @handshake = :saying_hello
  @waiting_since = now
}

// After three seconds without a cue, it starts again with a hello.
fn Player.stay_connected(edit self, now: Duration) {
  if now - @waiting_since >= 3s { @start_again(now) }
  if now.ms() % 250 != 0 { return }
  match @handshake {
    :saying_hello => if not @is_unlucky() and not @is_unlucky() {
      @handshake = :joining(now + @link.delay * 2)
      @waiting_since = now
    }
    :joining(welcome_due) => if now >= welcome_due {
      @send(:join(Join { instance: @instance, playing: @playing(), speeds: @speeds }), now)
    }
    :done => {}
  }
}

// The cue takes away its entry, though it has the next four seconds.
fn Player.disputes(self, cue: Cue, now: Duration) -> Bool {
  last = @cue?.play else return false
  if @instance is none or @handshake is not :done { return false }
  if cue.play != PlayCue { ..last, enter: none } or @playing() is none { return false }
  start = @position(now) else return false
  end = @position(now + 4s) else return false
  for at in start..min(end, last.stop else Int.max_value()) {
    if not @has((last.from + at % (last.to - last.from)) / 256) { return false }
  }

  true
}

fn Player.hear(edit self, payload: Payload, now: Duration) {
  if payload is :piece(Parcel { track, piece, .. }) {
    @received.push((now, :piece(Parcel { track, piece, samples: [] })))
  } else {
    @received.push((now, payload))
  }

  match payload {
    :notice(:cue(cue)) => {
      if @disputes(cue, now) { return @start_again(now) }
      must_confirm = @cue?.track != cue.track or @handshake is not :done
      @cue = cue
      @handshake = :done
      @waiting_since = now
      if must_confirm {
        @confirm(Have { track: cue.track.id, runs: @runs(cue.track) }, now)
      }

      @unanswered.push_back((now, cue.stamp))
      @answer_cues(now)
    }
    :notice(:board(_)) => {}
    :piece(parcel) => @keep(parcel, now)
  }
}

fn Player.answer_cues(edit self, now: Duration) {
  while @unanswered.first() is some((came, stamp)) and came + @time_to_answer <= now {
    (received, replied) = ((came + @clock_offset).micros(), (now + @clock_offset).micros())
    @send(:echo(Echo { stamp, received, replied }), now)
    _ = @unanswered.pop_front()
  }
}

// Confirms the piece along with those just before it, which makes up for a lost confirmation.
fn Player.keep(edit self, parcel: Parcel, now: Duration) {
  if parcel.piece == @never_gets { return }
  @pieces.add((parcel.track, parcel.piece))
  var from: Int = parcel.piece
  while from > parcel.piece - 8 and @pieces.has((parcel.track, from - 1)) { from -= 1 }
  @confirm(Have { track: parcel.track, runs: [(from, parcel.piece + 1)] }, now)
}

fn Player.confirm(edit self, take have: Have, now: Duration) {
  if @confirms_late { @unconfirmed.push(have) } else { @send(:have(have), now) }
}

fn Player.send_late_confirmations(edit self, now: Duration) {
  if now.ms() % 50 != 0 { return }
  for have in replace(edit @unconfirmed, []) { @send(:have(have), now) }
}

pub fn Player.has(self, piece: Int) -> Bool {
  @cue is some(cue) and @pieces.has((cue.track.id, piece))
}

fn Player.runs(self, track: TrackFormat) -> List<Run> {
  var runs = List<Run>()
  for piece in 0..track.frames.ceil_div(256) {
    if @has(piece) { runs.push((piece, piece + 1)) }
  }

  runs
}

fn Player.playing(self) -> Playing? {
  cue = try @cue
  play = try cue.play
  if (play.number, play.enter) == @lost_entry { return none }
  Playing { number: play.number, enter: try play.enter, runs: @runs(cue.track) }
}

pub fn Player.position(self, now: Duration) -> Int? {
  cue = try @cue
  var play = try cue.play
  if @speeds != true { play = PlayCue { ..play, speed: none, build: none } }
  var elapsed = (now + @clock_offset).micros() - (try cue.offset) - play.zero
  var speed = play.speed else 100, top = 0
  while play.build is some(build) and speed < build.to {
    lap = (play.to - play.from) * 100_000_000 / (cue.track.rate * speed)
    if elapsed < lap { break }
    elapsed -= lap
    top += play.to - play.from
    speed = min(speed + build.by, build.to)
  }

  top + Int((i128(elapsed) * cue.track.rate * speed).floor_div(100_000_000))
}

fn Player.frame_to_play(self, now: Duration) -> Int? {
  play = try @cue?.play
  position = try @position(now)
  if position < (try play.enter) or (play.stop is some(stop) and position >= stop) { return none }
  play.from + position % (play.to - play.from)
}

fn Player.listen(edit self, now: Duration) {
  frame = @frame_to_play(now) else return
  entry = @cue?.play.map(play => (play.number, play.enter))
  if entry == @lost_entry { return }
  if @has(frame / 256) { return @heard.push((now, frame)) }
  @starved += 1
  @lost_entry = entry
}

pub const cleo = 0
pub const ann = 1
pub const bo = 2
pub const vic = 3
pub const everyone: List<Size> = [cleo, ann, bo, vic]

pub data Studio {
  server: Rehearsal,
  names: List<Name>,  // of those who are invited
  players: Map<Int, Player> = Map(),
  now: Duration = 0s,
  devices_started: Int = 0,
  last_start: Int = 0,         // the number of the latest that was announced
  music_sent: List<Int> = [],  // the bytes of samples in each tick
}

// Invites Cleo the choreographer, the dancers Ann and Bo, Vic the viewer, and then any more
// dancers.
pub fn studio_of(take tracks: List<Track>, capacity: Megabits, dancers: Size = 2) -> Studio {
  var cast: List<(Name, Role)> = [
    ("cleo", :choreographer),
    ("ann", :dancer),
    ("bo", :dancer),
    ("vic", :viewer),
  ]
  for number in 3..=dancers { cast.push(("dancer {number}", :dancer)) }
  studio_for(cast, tracks, capacity)
}

pub fn studio_for(cast: [(Name, Role)], take tracks: List<Track>, capacity: Megabits) -> Studio {
  people = cast.map(((name, role)) => Person { name, role, key: "a key that isn't used" })
  Studio { server: Rehearsal(people, tracks, capacity), names: people.map(person => person.name) }
}

pub fn Studio.new(capacity: Megabits = 50) -> Studio {
  studio_of([track_of("waltz", 64), track_of("tango", 10)], capacity)
}

// Two tracks of 32 seconds at CD quality, which takes 172 pieces a second.
fn cd_studio() -> Studio {
  studio_of([track_of("waltz", 32, cd_rate), track_of("tango", 32, cd_rate)], 50)
}

// How many pieces each of those tracks has.
pub const cd_pieces = 5513

// Cleo and Ann alone, at CD quality.
pub fn duet() -> Studio {
  var studio = cd_studio()
  for member in [cleo, ann] { studio.join(member) }
  studio.command(excuse("bo"))
  studio
}

// Everyone has all of the waltz, at CD quality, and none of the tango. The devices of `older`
// can't change speed.
pub fn stocked(older: [Size] = []) -> Studio {
  var studio = cd_studio()
  for member in everyone {
    studio.join(member, speeds: if older.has(member) { none } else { some(true) })
  }

  studio.run_until(20s, it => everyone.all(member => it.player(member).pieces.size == cd_pieces))
  studio.run(1s)
  studio
}

pub fn studio_with(members: [Size]) -> Studio {
  var studio = Studio()
  for member in members { studio.join(member) }
  studio
}

// Starts a new device for this member.
pub fn Studio.join(
  edit self,
  member: Size,
  link: Link = Link {},
  seed: u64 = 0,
  has_instance: Bool = true,
  speeds: Bool? = true,
) {
  @devices_started += 1
  instance = if has_instance { some("device {@devices_started}") } else { none }
  luck = random.new(seed +% u64(member))
  @players[member] = Player {
    instance,
    speeds,
    link,
    clock_offset: 1h * member + 123ms,
    luck,
    waiting_since: @now,
  }

  @server.connect(member, Join { instance, speeds }, @now)
}

pub fn Studio.player(self, member: Size) -> edit Player {
  @players.get(member) else panic("they haven't joined")
}

pub fn Studio.run(edit self, time: Duration) {
  for _ in 0..time / tick_interval {
    @now += tick_interval
    for member, edit player in @players {
      while player.inbound.first() is some((due, payload)) and due <= @now {
        player.hear(copy payload, due)
        _ = player.inbound.pop_front()
      }

      while player.outbound.first() is some((due, session, request)) and due <= @now {
        if request is :join(join) and replace(edit player.admitted, session) != session {
          @server.connect(member, join, @now)
        }

        @server.receive(member, request, @now)
        _ = player.outbound.pop_front()
      }

      player.answer_cues(@now)
      player.send_late_confirmations(@now)
      player.stay_connected(@now)
      player.listen(@now)
    }

    var bytes = 0
    for outgoing in @server.tick(@now) {
      if outgoing.payload is :piece(parcel) { bytes += parcel.samples.size }
      if outgoing.payload is :notice(:cue(cue)) { @last_start = cue.play?.number else @last_start }
      @player(outgoing.member).carry(outgoing.payload, @now)
    }

    @music_sent.push(bytes)
  }
}

// Nothing passes to or from these members for this long.
pub fn Studio.cut_off(edit self, members: [Size], time: Duration) {
  links = members.map(member => replace(edit @player(member).link, dead))
  @run(time)
  for i, member in members { @player(member).link = links[i] }
}

// Returns the frame at which each unbroken stretch of a player's music began.
pub fn entrances(player: Player) -> List<Int> {
  var frames = List<Int>()
  for i, (time, frame) in player.heard {
    if i == 0 or time > player.heard[i - 1].0 + 10ms { frames.push(frame) }
  }

  frames
}

// A tick is 80 frames.
pub fn is_top_of_eight(frame: Int) -> Bool { frame % 32_000 <= 80 }

// Whatever the player heard, the other heard at the same tick, to within a millisecond.
pub fn is_in_step(player: Player, other: Player, lap: Int) -> Bool {
  frames = Map.of_pairs(other.heard)
  slack = (player.cue?.track.rate else panic("it has had a cue")) / 1000
  player.heard[1..player.heard.size - 1].all(((time, frame)) => {
    frames.get(time) is some(theirs) and (frame - theirs + slack).floor_mod(lap) <= 2 * slack
  })
}

pub fn Player.pieces_received(self) -> Int {
  @received.count(((_, payload)) => payload is :piece(_))
}

// A command arrives at once. Without a number, it gets the next.
pub fn Studio.command(edit self, action: Str, from: Size = cleo, number: Int? = none) {
  @player(from).commands += 1
  text = "\{\"type\": \"command\", \"number\": {number else @player(from).commands}, \"action\": {action}}"
  @server.receive(from, json.decode<Request>(text), @now)
}

pub fn Studio.run_until(edit self, limit: Duration, is_done: fn(Studio) -> Bool) {
  deadline = @now + limit
  while not is_done(self) {
    if @now >= deadline { panic("it didn't happen in time") }
    @run(tick_interval)
  }
}

pub fn told(studio: Studio, member: Size) -> PlayCue {
  studio.player(member).cue?.play else panic("their cue has no `play`")
}

// Ann, Bo and those who are invited after Vic.
pub fn first_dancers(count: Size) -> List<Size> {
  List.filled_by(count, at => if at < 2 { ann + at } else { vic + at - 1 })
}

// Cleo and the dancers have just connected, on 30 megabits each, and have none of this track.
pub fn company_for(take track: Track, dancers: Size, capacity: Megabits = 50) -> Studio {
  var studio = studio_of([track_of("intro", 1), track], capacity, dancers)
  for member in [cleo] + first_dancers(dancers) { studio.join(member, megabits(30)) }
  studio.run(500ms)
  studio
}

// Runs until Cleo hears of the start with this number, and returns what she's told.
pub fn Studio.await_start(edit self, number: Int, limit: Duration = 60s) -> PlayCue {
  @run_until(limit, it => it.player(cleo).cue?.play?.number == number)
  told(self, cleo)
}

// Makes a call, and runs on through its count-in to its first frame. Returns how long that took.
pub fn Studio.start(edit self, call: Str) -> Duration {
  called = @now
  @command(call)
  zero = 1us * @await_start(@last_start + 1, limit: 10m).zero
  for _, edit player in @players { player.heard.clear() }
  @run(zero - @now)
  zero - called
}

pub fn Studio.play_out(edit self) { @run_until(1h, it => it.player(cleo).cue?.play is none) }

// They heard this much of the latest start, from its top and with no gap. Where the delay wanders,
// their clock is set less exactly, and the music lasts that much longer or shorter.
pub fn Studio.heard_all(self, member: Size, length: Duration) -> Bool {
  player = @player(member)
  var number = 0, offsets: List<Int> = [player.clock_offset.micros()]
  for (_, payload) in reverse player.received {
    :notice(:cue(Cue { play: some(play), offset: some(offset), .. })) = payload else continue
    if play.number < number { break }
    if play.enter != 0 or player.lost_entry?.0 == play.number { return false }
    number = play.number
    offsets.push(offset)
  }

  error = 1us * ((offsets.max() else 0) - (offsets.min() else 0))
  (tick_interval * player.heard.size - length).abs() <= tick_interval + error
}

// The most bits of music that were sent in any one second.
pub fn Studio.busiest_second(self) -> Int {
  seconds = List.filled_by(@music_sent.size, at => @music_sent[at..].first_items(100).sum())
  8 * (seconds.max() else 0)
}
