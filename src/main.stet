// finder --listen HOST:PORT --links FILE
//
// A CoAP discovery server. This module has the socket and the file, and the others are pure
// functions.

import cli
import io
import net
import serving
import settings
import tasks
import ./coap
import ./directory { Directory }
import ./discovery
import ./link_file
import ./wire

// CoAP asks senders to stay within 1,152 bytes, and this is all that one Ethernet frame holds.
const max_datagram_size = 1500

// This leaves room for comments and bases beside 4 MiB of links.
const max_file_size = 32 << 20

const reload_interval = 2s

// A request takes the directory once, so a reload can't change it partway through a reply.
shared port Current = Loaded { get, set }

type Loaded { directory: Frozen<Directory> }

fn Loaded.get(self) -> Frozen<Directory> { @directory }

fn Loaded.set(edit self, take directory: Frozen<Directory>) { @directory = directory }

data Options is cli.Cli {
  listen: net.Address,  // the UDP address to serve, such as 127.0.0.1:5683
  links: cli.File,      // the file that describes the devices' resources
}

fn load(file: Path) -> Frozen<Directory> {
  text = io.read_text(file, max_file_size)
  Frozen.of(Directory(link_file.parse(text))) catch e {
    fail settings.invalid("--links", "{file.display()}: {e}")
  }
}

// If the new file is invalid, that's logged, and the last good one stays in use.
fn reload_on_change(file: Path) {
  settings.on_reload([file], reload_interval, _ => load(file), directory => Current.set(directory))
}

data Datagram { sender: net.Peer, bytes: List<u8> }

fn next_datagram(socket: net.Socket) -> tasks.Next<Datagram> {
  var bytes = List<u8>()
  match Udp.receive(socket, edit bytes, max_datagram_size) {
    :ok(_, sender) => :ok(Datagram { sender, bytes })
    :refused | :timed_out => :not_yet
    :closed | :canceled | :malformed => :done
  }
}

// There's no other way for anything to be sent.
claim never uses Udp except [net.listen_udp, Udp.receive, handle_datagram]

fn handle_datagram(socket: net.Socket, datagram: Datagram) {
  // The sender gets the bytes of the reply that its request and the links alone decide.
  claim before Udp.reply(_, receiver, bytes) {
    receiver == datagram.sender
      and last Current.get() returned directory
      and discovery.reply_to(directory.value, datagram.bytes) is some(reply)
      and wire.is_datagram_of(bytes, reply)
  }

  // It's sent once if there is one, and nothing else is.
  claim any Current.get() returned directory {
    Udp.reply.calls.size
      == if discovery.reply_to(directory.value, datagram.bytes) is none { 0 } else { 1 }
  }

  claim never uses Udp except [Udp.reply]

  reply = discovery.reply_to(Current.get().value, datagram.bytes) else return

  // A reply that can't be sent is like one that the network lost, and the caller asks again.
  _ = Udp.reply(socket, datagram.sender, coap.encode(reply))
}

// Returns true if it was canceled, and false if the socket failed.
fn serve(socket: net.Socket) -> Bool {
  tasks.workers<Datagram>(
    limits: tasks.request_limits,
    () => next_datagram(socket),
    datagram => handle_datagram(socket, datagram),
  )
  tasks.is_canceled()
}

// The exit code is 2 for a bad option or file, and 1 if the socket can't be opened or fails.
fn main() -> u8 {
  Options { listen, links } = cli.read<Options>("finder") catch e { return cli.report(e) }
  file = links.path()
  directory = load(file) catch e { return io.report(2, "finder: {e}") }
  _serving = serving.begin()
  socket = net.listen_udp(listen.host, listen.port) catch e { return io.report(1, "finder: {e}") }
  port = LocalPort.of_socket(socket) else return io.report(1, "finder: the socket has no port")
  Console.line("listening on {listen.line_with_port(port)}")

  with Current = Loaded { directory } {
    was_told_to_stop = tasks.cancel_when(
      () => serve(socket),
      () => {
        tasks.cancel_when(() => { _ = Signal.wait_for_term() }, () => reload_on_change(file))
      },
    )
    if was_told_to_stop { 0 } else { io.report(1, "finder: the socket failed") }
  }
}
