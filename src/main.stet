// finder --listen HOST:PORT --links FILE
//
// A CoAP discovery server. This module has the socket and the clock, `reloading` has the file, and
// the others are pure functions.

import addr { Endpoint }
import cli
import io
import net
import serving
import sorted
import tasks
import ./coap { Message }
import ./directory { Directory }
import ./discovery { Outcome }
import ./registering
import ./registry { Registry }
import ./reloading
import ./wire

// CoAP asks senders to stay within 1,152 bytes, and this is all that one Ethernet frame holds.
const max_datagram_size = 1500

// A lookup or a change is one call, so nothing else can happen partway through it.
port Current {
  outcome_of(datagram: [u8], now: MonotonicTime) readonly -> Outcome
    claim if result is :reply(reply) { wire.in_order(0, reply.options) }

  change(request: Message, sender: Endpoint, now: MonotonicTime) -> Message
    claim wire.in_order(0, result.options)

  set_file(take file: Frozen<Directory>)
}

shared type Links { file: Frozen<Directory>, registry: Registry }

Links is Current {
  fn outcome_of(self, datagram: [u8], now: MonotonicTime) -> Outcome {
    // This ties what's sent to discovery's claims.
    claim result == discovery.outcome_of(@file.value, @registry, datagram, now)

    discovery.outcome_of(@file.value, @registry, datagram, now)
  }

  fn change(edit self, request: Message, sender: Endpoint, now: MonotonicTime) -> Message {
    // A panic here would end the server. The exception is for a map's 2^48th entry, and a Registry
    // claims to have at most 10,000.
    claim never panics except [sorted.SortedMap.count_one_more]
    claim registering.reply_to.calls.size == 1
      and last registering.reply_to(_, request, sender, now) returned reply
      and result == reply

    registering.reply_to(edit @registry, request, sender, now)
  }

  fn set_file(edit self, take file: Frozen<Directory>) { @file = file }
}

data Datagram { sender: net.Peer, bytes: List<u8> }

fn next_datagram(socket: net.Socket) -> tasks.Next<Datagram> {
  var bytes = List<u8>()
  match Udp.receive(socket, edit bytes, max_datagram_size) {
    :ok(_, sender) => :ok(Datagram { sender, bytes })
    :refused | :timed_out => :not_yet
    :closed | :canceled | :malformed => :done
  }
}

// There's no other way for anything to be sent.
claim never uses Udp except [net.listen_udp, Udp.receive, handle_datagram]

fn handle_datagram(socket: net.Socket, datagram: Datagram) {
  // The sender gets the bytes of the reply that was worked out for its datagram.
  claim before Current.outcome_of(bytes, now) {
    bytes == datagram.bytes and last Clock.monotonic() returned time and now == time
  }

  claim before Udp.reply(_, receiver, bytes) {
    receiver == datagram.sender
      and last Current.outcome_of(_, _) returned outcome
      and match outcome {
        :silence => false
        :reply(reply) => wire.is_datagram_of(bytes, reply)
        :for_registry(_) =>
          last Current.change(_, _, _) returned reply and wire.is_datagram_of(bytes, reply)
      }
  }

  // Only the datagram's own request is carried out, for its sender and by the monotonic clock.
  claim before Current.change(request, sender, now) {
    last Current.outcome_of(_, time) returned :for_registry(asked)
      and request == asked
      and datagram.sender.endpoint() == sender
      and now == time
  }

  // That's done once, a reply is sent once if there is one, and nothing else is sent.
  claim any Current.outcome_of(_, _) returned outcome {
    Udp.reply.calls.size == (if outcome is :silence { 0 } else { 1 })
      and Current.change.calls.size == (if outcome is :for_registry(_) { 1 } else { 0 })
  }

  claim never uses Udp except [Udp.reply]

  now = Clock.monotonic()
  reply = match Current.outcome_of(datagram.bytes, now) {
    :silence => return
    :reply(message) => message
    :for_registry(request) => {
      sender = datagram.sender.endpoint() else panic("a UDP sender has an address")
      Current.change(request, sender, now)
    }
  }

  // A reply that can't be sent is like one that the network lost, and the caller asks again.
  _ = Udp.reply(socket, datagram.sender, coap.encode(reply))
}

// Returns true if it was canceled, and false if the socket failed.
fn serve(socket: net.Socket) -> Bool {
  tasks.workers<Datagram>(
    limits: tasks.request_limits,
    () => next_datagram(socket),
    datagram => handle_datagram(socket, datagram),
  )
  tasks.is_canceled()
}

data Options is cli.Cli {
  listen: net.Address,  // the UDP address to serve, such as 127.0.0.1:5683
  links: cli.File,      // the file that describes the devices' resources
}

// The exit code is 2 for a bad option or file, and 1 if the socket can't be opened or fails.
pub fn main() -> u8 {
  Options { listen, links } = cli.read<Options>("finder") catch e { return cli.report(e) }
  file = links.path()
  directory = reloading.first_load(file) catch e { return io.report(2, "finder: {e}") }

  _serving = serving.begin()
  socket = net.listen_udp(listen.host, listen.port) catch e { return io.report(1, "finder: {e}") }
  port = LocalPort.of_socket(socket) else return io.report(1, "finder: the socket has no port")
  Console.line("listening on {listen.line_with_port(port)}")

  with Current = Links { file: directory, registry: Registry() } {
    was_told_to_stop = tasks.cancel_when(
      () => serve(socket),
      () => {
        tasks.cancel_when(
          () => { _ = Signal.wait_for_term() },
          () => reloading.watch(file, new => Current.set_file(new)),
        )
      },
    )
    if was_told_to_stop { 0 } else { io.report(1, "finder: the socket failed") }
  }
}
