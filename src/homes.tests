// Devices that talk to main's own loop over a simulated network. Unlike those in a Studio, they go
// through the door, and a person can have several running.
import json { Json }
import net
import tasks
import ./actions { adding }
import ./board { Row }
import ./envelope { Envelope, Kind }
import ./messages { Cue, Echo, Have, Join, Notice, PlayCue, Playing, Request }
import ./roster { Key, Name }

pub const server_port = 8090

pub fn key_of(name: Name) -> Key { "the secret key of {name}" }

// This is read apart from the rest of a cue, by the name that PROTOCOL.md gives it.
data Verdict { replaced: Bool = false }
Verdict is Json

// An older device has never heard of `replaced`, so it answers such a cue like any other.
pub type Model = newer | older | no_instance

pub data Client {
  name: Name,
  model: Model,
  instance: Text?,
  speeds: Text? = none,  // the JSON that its joins give for that field
  nonce: u64,
  waiting_since: Duration,  // for a cue
  session: u64? = none,
  has_joined: Bool = false,
  is_cut_off: Bool = false,
  outbox: List<List<u8>> = [],
  sent: List<List<u8>> = [],
  received: List<List<u8>> = [],
  cue: Cue? = none,
  rows: List<Row> = [],  // of the board's latest page
  is_replaced: Bool = false,
  plays: List<PlayCue?> = [],  // each different thing that it has been told to play
  given: Given = Given {},
}

// What a device has had from the server. Only sessions that it was let into count.
pub data Given { sessions: Set<u64> = Set(), pieces: Int = 0, boards: Int = 0 }

fn Client.send(edit self, kind: Kind, session: u64, body: [u8]) {
  @outbox.push(Envelope { kind, session, name: @name, body: copy body }.seal(key_of(@name)))
}

fn Client.request(edit self, request: Request) {
  @send(:request, @session else return, json.encode(request))
}

pub fn Client.command(edit self, number: Int, action: Str) {
  @request(json.decode<Request>("\{\"type\":\"command\",\"number\":{number},\"action\":{action}}"))
}

fn Client.playing(self) -> Playing? {
  play = try @cue?.play
  Playing { number: play.number, enter: try play.enter, runs: [] }
}

fn Client.hear(edit self, datagram: [u8], now: Duration) {
  Envelope { kind, session, body, .. } = envelope.open(datagram, key_of) else panic("it's signed")
  if kind is :welcome and session == @nonce and @session is none {
    @session = body.be64(0)
    @waiting_since = now
  } else if kind is :piece and session == @session {
    @given.pieces += 1
    piece = Int(body.be32(16) else panic("a piece has a number"))
    @request(:have(Have { track: body[..16].utf8_lossy(), runs: [(piece, piece + 1)] }))
  } else if kind is :notice and session == @session {
    match json.decode<Notice>(body) {
      :board(page) => {
        @given.boards += 1
        @rows = page.rows
      }
      :cue(cue) => {
        Verdict { replaced } = json.decode<Verdict>(body)
        if not replaced { @given.sessions.add(session) }
        @follow(cue, replaced, now)
      }
    }
  }
}

fn Client.follow(edit self, cue: Cue, is_replaced: Bool, now: Duration) {
  if @has_joined and @cue is some(last) and cue.stamp <= last.stamp { return }
  if cue.play != @cue?.play { @plays.push(cue.play) }
  @cue = cue
  @is_replaced = is_replaced
  @has_joined = true
  @waiting_since = now
  if is_replaced and @model is :newer { return }
  @request(:echo(Echo { stamp: cue.stamp, received: now.micros(), replied: now.micros() }))
}

// After three seconds without a cue, it starts again with a hello.
fn Client.stay_connected(edit self, now: Duration) {
  if now - @waiting_since >= 3s {
    @nonce += 1
    @session = none
    @has_joined = false
    @waiting_since = now
  }

  if now.ms() % 250 != 0 { return }
  if @session is none { @send(:hello, @nonce, [u8(0); 8]) } else if not @has_joined { @join() }
}

fn Client.join(edit self) {
  var join = json.encode(Request.join(Join { instance: @instance, playing: @playing() }))
  if @speeds is some(value) { join = adding("\"speeds\": {value}", join) }
  @send(:request, @session else return, join)
}

fn Client.step(edit self, socket: net.Socket, now: Duration) {
  loop {
    var datagram = List<u8>()
    if Udp.receive_now(socket, edit datagram, 1200) is not :ok(_, _) { break }
    if @is_cut_off { continue }
    @hear(datagram, now)
    @received.push(datagram)
  }

  @stay_connected(now)
  if @is_cut_off { @outbox.clear() }
  for datagram in @outbox { _ = Udp.write(socket, datagram) }
  @sent.append(replace(edit @outbox, []))
}

// Each device has the socket at its own position.
pub data Homes { devices: List<Client> = [], sockets: List<net.Socket> = [], now: Duration = 0s }

// Starts a device at an address of its own, and returns its position.
pub fn Homes.start(edit self, name: Name, model: Model = :newer) -> Size {
  :ok(socket) = Udp.connect("127.0.0.1", server_port) else panic("the network is up")
  @sockets.push(socket)
  at = @devices.size
  @devices.push(@fresh(name, model, at))
  at
}

// Returns the device as it was.
pub fn Homes.restart(edit self, at: Size) -> Client {
  restarted = @fresh(@devices[at].name, @devices[at].model, at)
  replace(edit @devices[at], restarted)
}

fn Homes.fresh(self, name: Name, model: Model, at: Size) -> Client {
  instance = if model is :no_instance { none } else { some("device {at} at {@now}") }
  Client { name, model, instance, nonce: u64(@now.micros()), waiting_since: @now }
}

pub fn Homes.run(edit self, time: Duration) {
  for _ in 0..time / 50ms {
    for at, edit device in @devices { device.step(@sockets[at], @now) }
    _ = tasks.sleep(50ms)
    @now += 50ms
  }
}

// Nothing passes to or from this device for this long.
pub fn Homes.cut_off(edit self, at: Size, time: Duration) {
  @devices[at].is_cut_off = true
  @run(time)
  @devices[at].is_cut_off = false
}

// All that `recorded` sent comes again from this device's address, and all that it got goes there.
// The latest go first, while their tickets are still fresh.
pub fn Homes.replay(edit self, at: Size, recorded: Client) {
  from_the_server = @devices[at].given
  for datagram in recorded.received { @devices[at].hear(datagram, @now) }
  @devices[at].given = from_the_server

  latest_first = recorded.sent.reversed()
  for datagrams in latest_first.chunks(50) {
    for datagram in datagrams { _ = Udp.write(@sockets[at], datagram) }
    @run(50ms)
  }
}
