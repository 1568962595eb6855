// These tests run the real main on a simulated network and clock.
import json
import server/scenarios {
  checkpoint, kill, run_command, send_sigterm, start, udp_connect_to, wait, write_bytes,
}
import ./envelope { Envelope, Kind }
import ./homes { key_of, server_port }
import ./messages { Cue, Echo, Notice, Request, TrackFormat }
import ./roster { Name, Roster }
import ./samples { track_of }

with scenarios

const people = """
  \{"people": [
    \{"name": "cleo", "role": "choreographer", "key": "the secret key of cleo"},
    \{"name": "ann", "role": "dancer", "key": "the secret key of ann"},
    \{"name": "vic", "role": "viewer", "key": "the secret key of vic"}
  ]}
  """

const tracks = """
  \{"tracks": [
    \{"name": "waltz", "file": "waltz.wav", "first_count": 800, "bpm": 120,
     "changes": [\{"eight": 1, "count": 3, "bpm": 187.5}]}
  ]}
  """

const have_it_all = `{"type":"have","track":"10fb737876a4e5fe","runs":[[0,63]]}`

fn with_server(uplink: Str? = none, scenario: fn()) {
  var settings: List<Str> = ["--listen", "127.0.0.1:8090", "--folder", "show"]
  if uplink is some(megabits) { settings += ["--uplink", megabits] }
  scenarios.run(
    main,
    settings: settings,
    files: [
      ("show/people.json", people),
      ("show/tracks.json", tracks),
      ("show/waltz.wav", samples.wav(2)),
    ],
    scenario,
  )
}

// Runs just the loop, for a test that has `with fake_net`. A scene takes 100 ms over each datagram,
// which is too slow for several devices at once.
pub fn while_serving(scenario: fn()) {
  Roster { people: invited } = json.decode<Roster>(people)
  socket = net.listen_udp("127.0.0.1", server_port)
  tasks.cancel_when(
    () => scenario(),
    () => {
      var door = Door(invited, "a secret"), state = Rehearsal(invited, [track_of("waltz", 4)], 50)
      serve(socket, edit door, edit state)
    },
  )
}

// Sends a datagram from the named address, and returns the next one that arrives there soon.
fn send(address: Str, datagram: [u8]) -> List<u8> {
  udp_connect_to(address, scenarios.port)
  write_bytes(address, datagram, 200ms).bytes()
}

fn sealed(name: Name, kind: Kind, session: u64, body: [u8]) -> List<u8> {
  Envelope { kind, session, name, body: copy body }.seal(key_of(name))
}

fn hello(name: Name, nonce: u64 = 77) -> List<u8> { sealed(name, :hello, nonce, [u8(0); 8]) }

fn ticket_for(name: Name, address: Str, nonce: u64 = 77) -> u64 {
  reply = send(address, hello(name, nonce))
  expect reply.size <= hello(name).size
  welcome = envelope.open(reply, key_of) else panic("no welcome came")
  expect welcome.kind == :welcome and welcome.session == nonce and welcome.name == name
  welcome.body.be64(0) else panic("a welcome has a ticket")
}

// One end of a session.
type Caller { name: Name, address: Text, session: u64 }

fn Caller.new(name: Name, address: Str, nonce: u64 = 77) -> Caller {
  Caller { name, address, session: ticket_for(name, address, nonce) }
}

// Sends a request, and returns the next notice, passing over any pieces.
fn Caller.ask(self, request: Str) -> Notice? {
  var datagram = send(@address, sealed(@name, :request, @session, request))
  loop {
    reply = try envelope.open(datagram, key_of)
    expect reply.session == @session and reply.name == @name
    if reply.kind is :notice { return json.decode<Notice>(reply.body) }
    datagram = send(@address, [])
  }
}

fn Caller.join(self) -> Cue? {
  :cue(cue) = try @ask(`{"type":"join"}`) else return none
  cue
}

// Answers a cue, on a clock that's a second ahead of the server's, and returns the next.
fn Caller.echo(self, cue: Cue) -> Cue {
  now = cue.stamp + 1_000_000
  some(:cue(next)) = @ask(json.encode(Request.echo(Echo {
    stamp: cue.stamp,
    received: now,
    replied: now,
  }))) else panic("no cue came")

  next
}

// Sends a datagram, and returns the body of the next one of this kind and session, if it comes
// soon.
fn send_for(address: Str, datagram: [u8], kind: Kind, session: u64) -> List<u8>? {
  var reply = send(address, datagram)
  for _ in 0..400 {
    opened = try envelope.open(reply, key_of)
    if opened.kind == kind and opened.session == session { return opened.body }
    reply = send(address, [])
  }

  none
}

// Sets its clock, and returns the number of the first piece that it's sent.
fn Caller.first_piece(self) -> u32? {
  var datagram = List<u8>()
  for _ in 0..400 {
    reply = try envelope.open(send(@address, replace(edit datagram, [])), key_of)
    if reply.session != @session { continue }
    if reply.kind is :piece { return reply.body.be32(16) }
    :cue(Cue { stamp, .. }) = json.decode<Notice>(reply.body) else continue
    echo = Request.echo(Echo { stamp, received: stamp, replied: stamp })
    datagram = sealed(@name, :request, @session, json.encode(echo))
  }

  none
}

// Reads what has piled up at an address. Returns true if nothing more comes after that.
fn falls_quiet(address: Str) -> Bool {
  for _ in 0..400 {
    if send(address, []).is_empty() { return true }
  }

  false
}

// Starts the server on a folder that it should refuse, and returns what it printed.
fn refusal_of(files: [(Str, [u8])]) -> Text {
  var printed = ""
  scenarios.run(main, autostart: false, files: files, () => {
    result = run_command("--listen 127.0.0.1:8090 --folder show")
    expect result.exit_code == 2
    printed = result.stderr
  })

  printed
}

test "a hello gets a ticket for that person at that address" {
  with_server(() => {
    ticket = ticket_for("ann", "home")
    expect ticket_for("ann", "home") == ticket
    expect ticket_for("ann", "studio") != ticket
    expect ticket_for("vic", "home") != ticket
  })
}

test "a stranger, a wrong key, a short hello and a reflected welcome get no reply" {
  with_server(() => {
    forged = Envelope { kind: :hello, session: 1, name: "cleo", body: List.filled(8, u8(0)) }
    expect send("home", hello("mallory")).is_empty()
    expect send("home", forged.seal(key_of("ann"))).is_empty()
    expect send("home", sealed("ann", :hello, 1, [])).is_empty()
    expect send("home", send("home", hello("ann"))).is_empty()
    expect send("home", [1]).is_empty()
  })
}

test "a dancer can't give a command in the choreographer's session, even from her address" {
  with_server(() => {
    cleo = Caller("cleo", "home")
    expect cleo.join() is not none
    (name, signer) = each(("cleo", "cleo"), ("cleo", "ann"), ("ann", "ann"))
    body = copy `{"type":"command","number":1,"action":{"do":"pause"}}`.bytes
    _ = send(
      "home",
      Envelope { kind: :request, session: cleo.session, name, body }.seal(key_of(signer)),
    )

    var was_answered = false
    for _ in 0..4 {
      if cleo.join()?.answer is not none { was_answered = true }
    }

    expect was_answered == (signer == "cleo")
  })
}

test "nothing but a join opens a session, or uses up a ticket" {
  with_server(() => {
    first = Caller("ann", "home")
    _ = first.ask(`{"type":"join","instance":"hers"}`)
    _ = first.ask(have_it_all)
    second = Caller("ann", "studio")
    request = each(
      `{"type":"echo","stamp":1,"received":0,"replied":0}`,
      `{"type":"command","number":1,"action":{"do":"pause"}}`,
      have_it_all,
    )
    expect second.ask(request) is none
    expect second.join() is not none
    expect second.first_piece() == 0
  })
}

test "a device that echoes its cues is told its clock's offset" {
  with_server(() => {
    ann = Caller("ann", "home")
    var cue = ann.join() else panic("no cue came")
    for _ in 0..3 {
      expect cue.offset is none
      cue = ann.echo(cue)
    }

    // A simulated exchange takes 3 ms. The echoes put it all on the way back, and the server
    // can only split it evenly.
    expect cue.offset == 1_000_000 - 1500
  })
}

test "a ticket is no good at another address, or for another person" {
  with_server(() => {
    ann = Caller("ann", "home")
    expect Caller { ..ann, address: "victim" }.join() is none
    expect Caller { ..ann, name: "cleo" }.join() is none
    expect ann.join() is not none
    expect Caller { ..ann, address: "victim" }.join() is none
  })
}

test "a ticket is still good after nearly five seconds, whenever it was made" {
  with_server(() => {
    wait(1s * each(0..5))
    ann = Caller("ann", "home")
    wait(4.9s)
    expect ann.join() is not none
  })
}

test "a new session ends the old one, which a replay can't bring back" {
  with_server(() => {
    first = Caller("ann", "home")
    expect first.join() is not none
    expect Caller("ann", "studio").join() is not none
    expect falls_quiet("home")
    expect first.join() is none
  })
}

test "a replacement isn't credited with a late confirmation from the old device at its address" {
  with_server(() => {
    replaced = Caller("ann", "home", nonce: 1)
    replacement = Caller("ann", "home", nonce: 2)
    expect replacement.join() is not none
    _ = send("home", sealed("ann", :request, replaced.session, have_it_all))
    expect replacement.first_piece() == 0
  })
}

test "a join that never arrived can't be used later to take over a session" {
  with_server(() => {
    ann = Caller("ann", "home")
    expect ann.join() is not none
    abandoned = Caller("ann", "studio")
    wait(10s)
    expect abandoned.join() is none
  })
}

type Place = home | studio

// Another device of Ann's gets a ticket, before or after the one that she's using has joined.
type Fate = joined_before | lost_before | lost_after
type OtherDevices = List<(Place, Fate)> where it.size <= 4

test "no replay of what her other devices sent disturbs a dancer's session" (others: OtherDevices) {
  with_server(() => {
    var recorded = List<List<u8>>()
    for nonce, (place, fate) in others {
      if fate is :lost_after { continue }
      datagrams = attempt_at(place, u64(nonce))
      if fate is :joined_before { send_each(place, datagrams) }
      recorded.append(datagrams)
    }

    ann = ann_at(:home, 77)
    _ = send("home", sealed("ann", :request, ann.session, `{"type":"join","instance":"hers"}`))
    for nonce, (place, fate) in others {
      if fate is :lost_after { recorded.append(attempt_at(place, u64(nonce))) }
    }

    // Any sooner, and a later device's join would just be one that's slow to arrive.
    if others.any(((_, fate)) => fate is :lost_after) { wait(10s) }
    for place in Place.all { send_each(place, recorded) }
    expect ann.first_piece() == 0
  })
}

// Gets a ticket at an address where an earlier session's datagrams may have piled up.
fn ann_at(place: Place, nonce: u64) -> Caller {
  welcome = send_for(place.name, hello("ann", nonce), :welcome, nonce)
  Caller {
    name: "ann",
    address: place.name,
    session: welcome?.be64(0) else panic("no welcome came"),
  }
}

// Returns all that a device with the whole track sends as it joins. Only its hello has arrived.
fn attempt_at(place: Place, nonce: u64) -> List<List<u8>> {
  session = ann_at(place, nonce).session
  join = "\{\"type\":\"join\",\"instance\":\"other {nonce}\"}"
  [
    hello("ann", nonce),
    sealed("ann", :request, session, join),
    sealed("ann", :request, session, have_it_all),
  ]
}

fn send_each(place: Place, datagrams: [List<u8>]) {
  for datagram in datagrams { _ = send(place.name, datagram) }
}

test "a session doesn't outlive 30 seconds of silence, or a restart" {
  with_server(() => {
    ann = Caller("ann", "home")
    expect ann.join() is not none
    if each(true, false) {
      wait(31s)
    } else {
      kill()
      start(["--listen", "127.0.0.1:8090", "--folder", "show"])
    }

    expect falls_quiet("home")
    expect ann.join() is none
    expect Caller("ann", "home").join() is not none
  })
}

test "a roster with a mistake is refused" {
  (from, to, message) = each(
    (`"ann"`, `"vic"`, "two people have the same name"),
    ("key of ann", "key of vic", "two people have the same key"),
    ("the secret key of ann", "short", "must have at least 16 bytes"),
    ("choreographer", "dancer", "has no choreographer"),
    (
      "]}",
      `, {"name": "x", "role": "viewer", "key": "a secret key of x"}`.repeat(98) + "]}",
      "more than 100 people",
    ),
    (`"ann"`, `""`, "must have 1 to 32 bytes"),
  )
  expect refusal_of([("show/people.json", people.replace(from, to))]).contains(message)
}

test "a cue describes the track" {
  with_server(() => {
    expect Caller("ann", "home").join()?.track == TrackFormat {
      id: "10fb737876a4e5fe",
      name: "waltz",
      rate: 8000,
      channels: 1,
      frames: 16_000,
    }
  })
}

test "a piece has its track's id, its number, its checksum and its samples" {
  with_server(() => {
    ann = Caller("ann", "home")
    var cue = ann.join() else panic("no cue came")
    for _ in 0..2 { cue = ann.echo(cue) }
    echo = Request.echo(Echo { stamp: cue.stamp, received: cue.stamp, replied: cue.stamp })
    reply = send("home", sealed("ann", :request, ann.session, json.encode(echo)))
    piece = envelope.open(reply, key_of) else panic("no piece came")
    expect piece.kind == :piece and piece.body[..16] == cue.track.id
    expect piece.body.be32(16) == 0 and piece.body.be32(20) == 0x7d292220
    expect piece.body[24..] == samples.noise(512)
  })
}

test "a track that can't be loaded is refused" {
  (from, to, message) = each(
    ("waltz.wav", "tango.wav", "no such file"),
    ("waltz.wav", "../waltz.wav", "inside the folder"),
    ("waltz.wav", "people.json", "track waltz: it isn't a WAV file"),
    (tracks, `{"tracks": []}`, "has no tracks"),
    (
      "]}\n]}",
      `]}, {"name": "waltz", "file": "waltz.wav", "bpm": 90}]}`,
      "two tracks have the same name",
    ),
    ("800", "16000", "it ends before its first count"),
    ("120", "0", "bpm"),
    (`"eight": 1`, `"eight": 2`, "a tempo change is past its end"),
    (
      "187.5}",
      `90}, {"eight": 1, "count": 3, "bpm": 80}`,
      "two tempo changes are on the same count",
    ),
  )
  printed = refusal_of([
    ("show/people.json", people),
    ("show/tracks.json", tracks.replace(from, to)),
    ("show/waltz.wav", samples.wav(2)),
  ])
  expect printed.contains(message)
}

test "the server starts with an uplink of 1 to 100,000 megabits" {
  with_server(uplink: each("1", "100000"), () => {
    expect Caller("ann", "home").join() is not none
  })
}

test "any other uplink is refused" {
  with_server(() => {
    uplink = each("0", "100001", "2.5")
    result = run_command("--listen 127.0.0.1:8091 --folder show --uplink {uplink}")
    expect result.exit_code == 2 and result.stderr.contains("--uplink")
  })
}

test "the server stops at once when it's told to" {
  with_server(() => {
    since = checkpoint()
    send_sigterm()
    expect since.exit_codes() == [0] and checkpoint().at - since.at < 1000
  })
}
