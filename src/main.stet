// in-step --listen HOST:PORT --folder FOLDER [--uplink MEGABITS]
//
// Delivers rehearsal music over UDP, and starts, loops or pauses everyone together.
must only panic explicitly

import cli
import error
import net
import serving
import tasks
import ./door { Datagram, Door }
import ./envelope { max_datagram_size }
import ./messages { Join }
import ./rehearsal { Rehearsal, tick_interval }
import ./setup { Setup }
import ./uplink { Megabits }

data Options is cli.Cli {
  listen: net.Address,    // where devices send their datagrams
  folder: cli.File,       // the folder that has people.json, tracks.json and the music
  uplink: Megabits = 50,  // how many megabits a second of music to send, at most
}

// One task does everything, so the rehearsal's state has one owner. Returns when it's canceled, or
// when the socket fails.
fn serve(socket: net.Socket, edit door: Door, edit state: Rehearsal) {
  // The rehearsal hears only what the door has just let in, as coming from the member it named.
  claim before Rehearsal.receive(_, member, request, _) {
    last Door.admit returned some(:request(sender, admitted))
      and sender == member
      and identical(admitted, request)
  }

  claim before Rehearsal.connect(_, member, join, _) {
    last Door.admit returned some(:joined(sender, admitted))
      and sender == member
      and admitted == join
  }

  claim after Door.admit returned some(:joined(member, _)) {
    Rehearsal.connect(member: member) called
  }

  var next_tick = 0s
  began = Clock.monotonic()
  while not tasks.is_canceled() {
    now = Clock.monotonic() - began
    if now >= next_tick {
      next_tick = now + tick_interval
      send_all(socket, state.tick(now).map(outgoing => door.address(outgoing)))
    }

    var datagram = List<u8>()
    patience = if state.is_empty() { forever } else { next_tick - now }
    match tasks.limit_waits(patience, () => Udp.receive(socket, edit datagram, max_datagram_size)) {
      :ok(_, sender) => {
        arrived = Clock.monotonic() - began
        match door.admit(datagram, sender, state, arrived) else continue {
          :hello(reply) | :kept_out(reply) => send_all(socket, [reply])
          :joined(member, join) => state.connect(member, join, arrived)
          :request(member, request) => state.receive(member, request, arrived)
        }
      }
      :refused | :timed_out | :canceled => {}
      :closed | :malformed => return
    }
  }
}

// A datagram that can't be sent in time counts as lost, which the protocol allows for.
fn send_all(socket: net.Socket, datagrams: [Datagram]) {
  claim before Udp.reply(_, to, bytes) {
    any datagram in datagrams { datagram.to == to and datagram.bytes == bytes }
  }

  tasks.limit_waits(tick_interval, () => {
    for datagram in datagrams { _ = Udp.reply(socket, datagram.to, datagram.bytes) }
  })
}

// The exit code is 2 for a bad option or folder, and 1 for any other failure.
fn main() {
  Options { listen: address, folder, uplink: capacity } = cli.read<Options>("in-step")
  Setup { people, tracks } = setup.load(folder.path())
  var door = Door(people, Random.bytes(32)), state = Rehearsal(people, tracks, capacity)
  _serving = serving.begin()
  socket = net.listen_udp(address.host, address.port)
  port = LocalPort.of_socket(socket) else fail error.other("the socket has no port")
  Console.line("listening on {address.line_with_port(port)}")
  was_told_to_stop = tasks.cancel_when(
    () => {
      serve(socket, edit door, edit state)
      tasks.is_canceled()
    },
    () => { _ = Signal.wait_for_term() },
  )
  if not was_told_to_stop { fail error.other("the socket failed") }
}
