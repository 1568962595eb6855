// A rehearsal in which the server's state is driven by simulated devices, with no sockets.
import json
import random
import ./actions { excuse }
import ./connection { Connection, Link, dead, megabits }
import ./messages { Cue, Join, PlayCue, Request }
import ./player { Player }
import ./rehearsal { Rehearsal, tick_interval }
import ./roster { Name, Person, Role }
import ./samples { cd_rate, track_of }
import ./track { Track }
import ./uplink { Megabits }

pub const cleo = 0
pub const ann = 1
pub const bo = 2
pub const vic = 3
pub const everyone: List<Size> = [cleo, ann, bo, vic]

pub data Studio {
  server: Rehearsal,
  names: List<Name>,  // of those who are invited
  players: Map<Int, Player> = Map(),
  now: Duration = 0s,
  devices_started: Int = 0,
  last_start: Int = 0,         // the number of the latest that was announced
  music_sent: List<Int> = [],  // the bytes of samples in each tick
}

// Invites Cleo the choreographer, the dancers Ann and Bo, Vic the viewer, and then any more
// dancers.
pub fn studio_of(take tracks: List<Track>, capacity: Megabits, dancers: Size = 2) -> Studio {
  var cast: List<(Name, Role)> = [
    ("cleo", :choreographer),
    ("ann", :dancer),
    ("bo", :dancer),
    ("vic", :viewer),
  ]
  for number in 3..=dancers { cast.push(("dancer {number}", :dancer)) }
  studio_for(cast, tracks, capacity)
}

pub fn studio_for(cast: [(Name, Role)], take tracks: List<Track>, capacity: Megabits) -> Studio {
  people = cast.map(((name, role)) => Person { name, role, key: "a key that isn't used" })
  Studio { server: Rehearsal(people, tracks, capacity), names: people.map(person => person.name) }
}

pub fn Studio.new(capacity: Megabits = 50) -> Studio {
  studio_of([track_of("waltz", 64), track_of("tango", 10)], capacity)
}

// Two tracks of 32 seconds at CD quality, which takes 172 pieces a second.
fn cd_studio() -> Studio {
  studio_of([track_of("waltz", 32, cd_rate), track_of("tango", 32, cd_rate)], 50)
}

// How many pieces each of those tracks has.
pub const cd_pieces = 5513

// Cleo and Ann alone, at CD quality.
pub fn duet() -> Studio {
  var studio = cd_studio()
  for member in [cleo, ann] { studio.join(member) }
  studio.command(excuse("bo"))
  studio
}

// Everyone has all of the waltz, at CD quality, and none of the tango. The devices of `older`
// can't change speed.
pub fn stocked(older: [Size] = []) -> Studio {
  var studio = cd_studio()
  for member in everyone {
    studio.join(member, speeds: if older.has(member) { none } else { some(true) })
  }

  studio.run_until(20s, it => everyone.all(member => it.player(member).pieces.size == cd_pieces))
  studio.run(1s)
  studio
}

pub fn studio_with(members: [Size]) -> Studio {
  var studio = Studio()
  for member in members { studio.join(member) }
  studio
}

// Starts a new device for this member.
pub fn Studio.join(
  edit self,
  member: Size,
  link: Link = Link {},
  seed: u64 = 0,
  has_instance: Bool = true,
  speeds: Bool? = true,
) {
  @devices_started += 1
  instance = if has_instance { some("device {@devices_started}") } else { none }
  luck = random.new(seed +% u64(member))
  @players[member] = Player {
    instance,
    speeds,
    connection: Connection { link, luck },
    clock_offset: 1h * member + 123ms,
    waiting_since: @now,
  }

  @server.connect(member, Join { instance, speeds }, @now)
}

pub fn Studio.player(self, member: Size) -> edit Player {
  @players.get(member) else panic("they haven't joined")
}

pub fn Studio.connection(self, member: Size) -> edit Connection { @player(member).connection }

pub fn Studio.run(edit self, time: Duration) {
  for _ in 0..time / tick_interval {
    @now += tick_interval
    for member, edit player in @players {
      player.receive(@now)
      while player.connection.next_for_server(@now) is some((session, request)) {
        if request is :join(join) and replace(edit player.admitted, session) != session {
          @server.connect(member, join, @now)
        }

        @server.receive(member, request, @now)
      }

      player.tick(@now)
    }

    var bytes = 0
    for outgoing in @server.tick(@now) {
      if outgoing.payload is :piece(parcel) { bytes += parcel.samples.size }
      if outgoing.payload is :notice(:cue(cue)) { @last_start = cue.play?.number else @last_start }
      @player(outgoing.member).post(outgoing.payload, @now)
    }

    @music_sent.push(bytes)
  }
}

// Nothing passes to or from these members for this long.
pub fn Studio.cut_off(edit self, members: [Size], time: Duration) {
  links = members.map(member => replace(edit @connection(member).link, dead))
  @run(time)
  for i, member in members { @connection(member).link = links[i] }
}

// A command arrives at once. Without a number, it gets the next.
pub fn Studio.command(edit self, action: Str, from: Size = cleo, number: Int? = none) {
  @player(from).commands += 1
  text = "\{\"type\": \"command\", \"number\": {number else @player(from).commands}, \"action\": {action}}"
  @server.receive(from, json.decode<Request>(text), @now)
}

pub fn Studio.run_until(edit self, limit: Duration, is_done: fn(Studio) -> Bool) {
  deadline = @now + limit
  while not is_done(self) {
    if @now >= deadline { panic("it didn't happen in time") }
    @run(tick_interval)
  }
}

pub fn told(studio: Studio, member: Size) -> PlayCue {
  studio.player(member).cue?.play else panic("their cue has no `play`")
}

// Ann, Bo and those who are invited after Vic.
pub fn first_dancers(count: Size) -> List<Size> {
  List.filled_by(count, at => if at < 2 { ann + at } else { vic + at - 1 })
}

// Cleo and the dancers have just connected, on 30 megabits each, and have none of this track.
pub fn company_for(take track: Track, dancers: Size, capacity: Megabits = 50) -> Studio {
  var studio = studio_of([track_of("intro", 1), track], capacity, dancers)
  for member in [cleo] + first_dancers(dancers) { studio.join(member, megabits(30)) }
  studio.run(500ms)
  studio
}

// Runs until Cleo hears of the start with this number, and returns what she's told.
pub fn Studio.await_start(edit self, number: Int, limit: Duration = 60s) -> PlayCue {
  @run_until(limit, it => it.player(cleo).cue?.play?.number == number)
  told(self, cleo)
}

// Makes a call, and runs on through its count-in to its first frame. Returns how long that took.
pub fn Studio.start(edit self, call: Str) -> Duration {
  called = @now
  @command(call)
  zero = 1us * @await_start(@last_start + 1, limit: 10m).zero
  for _, edit player in @players { player.heard.clear() }
  @run(zero - @now)
  zero - called
}

pub fn Studio.play_out(edit self) { @run_until(1h, it => it.player(cleo).cue?.play is none) }

// They heard this much of the latest start, from its top and with no gap. Where the delay wanders,
// their clock is set less exactly, and the music lasts that much longer or shorter.
pub fn Studio.heard_all(self, member: Size, length: Duration) -> Bool {
  player = @player(member)
  var number = 0, offsets: List<Int> = [player.clock_offset.micros()]
  for (_, payload) in reverse player.received {
    :notice(:cue(Cue { play: some(play), offset: some(offset), .. })) = payload else continue
    if play.number < number { break }
    if play.enter != 0 or player.lost_entry?.0 == play.number { return false }
    number = play.number
    offsets.push(offset)
  }

  error = 1us * ((offsets.max() else 0) - (offsets.min() else 0))
  (tick_interval * player.heard.size - length).abs() <= tick_interval + error
}

// The most bits of music that were sent in any one second.
pub fn Studio.busiest_second(self) -> Int {
  seconds = List.filled_by(@music_sent.size, at => @music_sent[at..].first_items(100).sum())
  8 * (seconds.max() else 0)
}
