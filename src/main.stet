// finder --listen HOST:PORT --links FILE
//
// A CoAP discovery server. This module has the socket and the file, and the others are pure
// functions.

import cli
import io
import net
import scan
import serving
import settings
import tasks
import ./coap
import ./directory { Directory }
import ./discovery
import ./link_file

// CoAP asks senders to stay within 1,152 bytes, and this is all that one Ethernet frame holds.
const max_datagram_size = 1500

data Options is cli.Cli {
  listen: net.Address,  // the UDP address to serve, such as 127.0.0.1:5683
  links: cli.File,      // the file that describes the devices' resources
}

fn load(file: Path) -> Directory {
  links = link_file.parse(io.read_text(file)) catch scan.ParseError(e) {
    fail settings.invalid("--links", "{file.display()}: {e}")
  }

  Directory(links)
}

data Datagram { sender: net.Peer, bytes: List<u8> }

fn next_datagram(socket: net.Socket) -> tasks.Next<Datagram> {
  var bytes = List<u8>()
  match Udp.receive(socket, edit bytes, max_datagram_size) {
    :ok(_, sender) => :ok(Datagram { sender, bytes })
    :refused | :timed_out => :not_yet
    :closed | :canceled | :malformed => :done
  }
}

fn handle_datagram(socket: net.Socket, directory: Directory, datagram: Datagram) {
  reply = discovery.reply_to(directory, datagram.bytes) else return

  // A reply that can't be sent is like one that the network lost, and the caller asks again.
  _ = Udp.reply(socket, datagram.sender, coap.encode(reply))
}

// Returns true if it was canceled, and false if the socket failed.
fn serve(socket: net.Socket, directory: Directory) -> Bool {
  tasks.workers<Datagram>(
    limits: tasks.request_limits,
    () => next_datagram(socket),
    datagram => handle_datagram(socket, directory, datagram),
  )
  tasks.is_canceled()
}

// The exit code is 2 for a bad option or file, and 1 if the socket can't be opened or fails.
fn main() -> u8 {
  Options { listen, links } = cli.read<Options>("finder") catch e { return cli.report(e) }
  directory = load(links.path()) catch e { return io.report(2, "finder: {e}") }
  _serving = serving.begin()
  socket = net.listen_udp(listen.host, listen.port) catch e { return io.report(1, "finder: {e}") }
  port = LocalPort.of_socket(socket) else return io.report(1, "finder: the socket has no port")
  Console.line("listening on {listen.line_with_port(port)}")

  was_told_to_stop =
    tasks.cancel_when(() => serve(socket, directory), () => { _ = Signal.wait_for_term() })
  if was_told_to_stop { 0 } else { io.report(1, "finder: the socket failed") }
}
