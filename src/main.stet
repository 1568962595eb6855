// in-step --listen HOST:PORT --folder FOLDER
//
// Delivers rehearsal music over UDP, and starts, loops or pauses everyone together.
import cli
import error
import net
import serving
import tasks
import ./door { Door }
import ./envelope { max_datagram_size }
import ./setup

data Options is cli.Cli {
  listen: net.Address,  // where devices send their datagrams
  folder: cli.File,     // the folder that has people.json
}

// Returns when it's canceled, or when the socket fails.
fn serve(socket: net.Socket, door: Door) {
  loop {
    var datagram = List<u8>()
    match Udp.receive(socket, edit datagram, max_datagram_size) {
      :ok(_, sender) => if door.receive(datagram, sender) is some(reply) {
        _ = Udp.reply(socket, sender, reply)
      }
      :refused | :timed_out => {}
      :closed | :canceled | :malformed => return
    }
  }
}

// The exit code is 2 for a bad option or folder, and 1 for any other failure.
fn main() {
  Options { listen: address, folder } = cli.read<Options>("in-step")
  loaded = setup.load(folder.path())
  door = Door(loaded.people, Random.bytes(32))
  _serving = serving.begin()
  socket = net.listen_udp(address.host, address.port)
  port = LocalPort.of_socket(socket) else fail error.other("the socket has no port")
  Console.line("listening on {address.line_with_port(port)}")
  was_told_to_stop = tasks.cancel_when(
    () => {
      serve(socket, door)
      tasks.is_canceled()
    },
    () => { _ = Signal.wait_for_term() },
  )
  if not was_told_to_stop { fail error.other("the socket failed") }
}
