// These tests run the real main on a simulated network and clock.
import server/scenarios { checkpoint, run_command, send_sigterm, udp_connect_to, write_bytes }
import ./envelope { Envelope, Kind }
import ./roster { Key, Name }

with scenarios

const people = """
  \{"people": [
    \{"name": "cleo", "role": "choreographer", "key": "the secret key of cleo"},
    \{"name": "ann", "role": "dancer", "key": "the secret key of ann"},
    \{"name": "vic", "role": "viewer", "key": "the secret key of vic"}
  ]}
  """

fn key_of(name: Name) -> Key { "the secret key of {name}" }

fn with_server(scenario: fn()) {
  scenarios.run(
    main,
    settings: ["--listen", "127.0.0.1:8090", "--folder", "show"],
    files: [("show/people.json", people)],
    scenario,
  )
}

// Sends a datagram from the named address, and returns the next one that arrives there soon.
fn send(address: Str, datagram: [u8]) -> List<u8> {
  udp_connect_to(address, scenarios.port)
  write_bytes(address, datagram, 200ms).bytes()
}

fn sealed(name: Name, kind: Kind, session: u64, body: [u8]) -> List<u8> {
  Envelope { kind, session, name, body: copy body }.seal(key_of(name))
}

fn hello(name: Name) -> List<u8> { sealed(name, :hello, 77, [u8(0); 8]) }

fn ticket_for(name: Name, address: Str) -> u64 {
  reply = send(address, hello(name))
  expect reply.size <= hello(name).size
  welcome = envelope.open(reply, key_of) else panic("no welcome came")
  expect welcome.kind == :welcome and welcome.session == 77 and welcome.name == name
  welcome.body.be64(0) else panic("a welcome has a ticket")
}

// Starts the server on a folder that it should refuse, and returns what it printed.
fn refusal_of(files: [(Str, [u8])]) -> Text {
  var printed = ""
  scenarios.run(main, autostart: false, files: files, () => {
    result = run_command("--listen 127.0.0.1:8090 --folder show")
    expect result.exit_code == 2
    printed = result.stderr
  })

  printed
}

test "a hello gets a ticket for that person at that address" {
  with_server(() => {
    ticket = ticket_for("ann", "home")
    expect ticket_for("ann", "home") == ticket
    expect ticket_for("ann", "studio") != ticket
    expect ticket_for("vic", "home") != ticket
  })
}

test "a stranger, a wrong key, a short hello and a reflected welcome get no reply" {
  with_server(() => {
    forged = Envelope { kind: :hello, session: 1, name: "cleo", body: List.filled(8, u8(0)) }
    expect send("home", hello("mallory")).is_empty()
    expect send("home", forged.seal(key_of("ann"))).is_empty()
    expect send("home", sealed("ann", :hello, 1, [])).is_empty()
    expect send("home", send("home", hello("ann"))).is_empty()
    expect send("home", [1]).is_empty()
  })
}

test "a roster with a mistake is refused" {
  (from, to, message) = each(
    (`"ann"`, `"vic"`, "two people have the same name"),
    ("key of ann", "key of vic", "two people have the same key"),
    ("the secret key of ann", "short", "must have at least 16 bytes"),
    (`"ann"`, `""`, "must have 1 to 32 bytes"),
  )
  expect refusal_of([("show/people.json", people.replace(from, to))]).contains(message)
}

test "the server stops at once when it's told to" {
  with_server(() => {
    since = checkpoint()
    send_sigterm()
    expect since.exit_codes() == [0] and checkpoint().at - since.at < 1000
  })
}
