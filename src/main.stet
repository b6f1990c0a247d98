// finder --listen HOST:PORT --links FILE
//
// A CoAP discovery server. This module has the socket, the file and the clock, and the others are
// pure functions.

import addr { Endpoint }
import cli
import file_details
import io
import net
import serving
import settings
import sorted
import tasks
import xxh
import ./coap { Message }
import ./directory { Directory }
import ./discovery { Outcome }
import ./link_file
import ./registering
import ./registry { Registry }
import ./wire

// CoAP asks senders to stay within 1,152 bytes, and this is all that one Ethernet frame holds.
const max_datagram_size = 1500

// This leaves room for comments and bases beside 4 MiB of links.
const max_file_size = 32 << 20

const reload_interval = 2s

// settings.on_reload needs two checks to load a change, so one that lasts for three was missed.
const checks_until_missed = 3

// A lookup or a change is one call, so nothing else can happen partway through it.
port Current {
  outcome_of(datagram: [u8], now: MonotonicTime) readonly -> Outcome
    claim if result is :reply(reply) { wire.in_order(0, reply.options) }

  change(request: Message, sender: Endpoint, now: MonotonicTime) -> Message
    claim wire.in_order(0, result.options)

  set_file(take file: Frozen<Directory>)
}

shared type Links { file: Frozen<Directory>, registry: Registry }

Links is Current {
  fn outcome_of(self, datagram: [u8], now: MonotonicTime) -> Outcome {
    // This ties what's sent to discovery's claims.
    claim result == discovery.outcome_of(@file.value, @registry, datagram, now)

    discovery.outcome_of(@file.value, @registry, datagram, now)
  }

  fn change(edit self, request: Message, sender: Endpoint, now: MonotonicTime) -> Message {
    // A panic here would end the server. The exception is for a map's 2^48th entry, and a Registry
    // claims to have at most 10,000.
    claim never panics except [sorted.SortedMap.count_one_more]
    claim registering.reply_to.calls.size == 1
      and last registering.reply_to(_, request, sender, now) returned reply
      and result == reply

    registering.reply_to(edit @registry, request, sender, now)
  }

  fn set_file(edit self, take file: Frozen<Directory>) { @file = file }
}

data Options is cli.Cli {
  listen: net.Address,  // the UDP address to serve, such as 127.0.0.1:5683
  links: cli.File,      // the file that describes the devices' resources
}

fn directory_in(file: Path, contents: [u8]) -> Frozen<Directory> {
  text = contents.utf8() else fail io.error(file, :not_utf8)
  Frozen.of(Directory(link_file.parse(text))) catch e {
    fail settings.invalid("--links", "{file.display()}: {e}")
  }
}

// The hash of the contents that a reload last put in use or found invalid.
shared port LastReload = ContentsHash { get, set }

type ContentsHash { hash: u64? = none }

fn ContentsHash.get(self) -> u64? { @hash }
fn ContentsHash.set(edit self, hash: u64) { @hash = hash }

data Reloaded { directory: Frozen<Directory>, hash: u64 }

fn read_again(file: Path) -> Reloaded {
  contents = io.read(file, max_file_size)
  hash = xxh.xxh64(contents)

  // settings.on_reload refuses this too, unless it happened just as that was started afresh.
  if contents.is_empty() and LastReload.get() is some(last) and last != hash {
    fail settings.invalid("--links", "{file.display()} has been emptied")
  }

  directory = directory_in(file, contents) catch e {
    LastReload.set(hash)
    fail e
  }

  Reloaded { directory, hash }
}

fn put_in_use(reloaded: Reloaded) {
  Current.set_file(reloaded.directory)
  LastReload.set(reloaded.hash)
}

// If the new file is invalid, that's logged, and the last good one stays in use.
fn reload_on_change(file: Path) {
  with LastReload = ContentsHash {} {
    loop {
      // settings.on_reload is started afresh after a change that it missed. So it reads the file
      // and logs any fault in it, and no longer retries one that has been replaced.
      missed_hash = tasks.cancel_when(
        () => wait_for_missed_change(file),
        () => settings.on_reload(
          [file],
          reload_interval,
          _ => read_again(file),
          new => put_in_use(new),
        ),
      ) else return
      reloaded = read_again(file) catch _ { continue }

      // If it has changed yet again, it may be half written.
      if reloaded.hash != missed_hash { continue }
      put_in_use(reloaded)
      Log.line("reload: done")
    }
  }
}

// settings.on_reload goes by a file's size, date and inode, and a new file may have all three of
// the old one's. This goes by the contents, and returns their hash, or none if it's canceled.
fn wait_for_missed_change(file: Path) -> u64? {
  var previous: u64? = none, checks = 0
  while tasks.sleep(reload_interval) is :woke {
    // It's left to settings.on_reload to log a file that can't be read.
    hash = hash_of(file) catch _ { none }
    is_new = hash is not none and hash != LastReload.get()
    checks = if not is_new { 0 } else if hash == previous { checks + 1 } else { 1 }
    if checks == checks_until_missed { return hash }
    previous = hash
  }

  none
}

// Returns none for a file that's empty or too large, since no reload would take it.
fn hash_of(file: Path) -> u64? {
  opened = file_details.open_regular_file(file)
  if not (1 <= opened.size() <= max_file_size) { return none }
  var hash = xxh.Xxh64()
  opened.read_with(chunk => hash.add(chunk))
  hash.digest()
}

data Datagram { sender: net.Peer, bytes: List<u8> }

fn next_datagram(socket: net.Socket) -> tasks.Next<Datagram> {
  var bytes = List<u8>()
  match Udp.receive(socket, edit bytes, max_datagram_size) {
    :ok(_, sender) => :ok(Datagram { sender, bytes })
    :refused | :timed_out => :not_yet
    :closed | :canceled | :malformed => :done
  }
}

// There's no other way for anything to be sent.
claim never uses Udp except [net.listen_udp, Udp.receive, handle_datagram]

fn handle_datagram(socket: net.Socket, datagram: Datagram) {
  // The sender gets the bytes of the reply that was worked out for its datagram.
  claim before Current.outcome_of(bytes, now) {
    bytes == datagram.bytes and last Clock.monotonic() returned time and now == time
  }

  claim before Udp.reply(_, receiver, bytes) {
    receiver == datagram.sender
      and last Current.outcome_of(_, _) returned outcome
      and match outcome {
        :silence => false
        :reply(reply) => wire.is_datagram_of(bytes, reply)
        :for_registry(_) =>
          last Current.change(_, _, _) returned reply and wire.is_datagram_of(bytes, reply)
      }
  }

  // Only the datagram's own request is carried out, for its sender and by the monotonic clock.
  claim before Current.change(request, sender, now) {
    last Current.outcome_of(_, time) returned :for_registry(asked)
      and request == asked
      and datagram.sender.endpoint() == sender
      and now == time
  }

  // That's done once, a reply is sent once if there is one, and nothing else is sent.
  claim any Current.outcome_of(_, _) returned outcome {
    Udp.reply.calls.size == (if outcome is :silence { 0 } else { 1 })
      and Current.change.calls.size == (if outcome is :for_registry(_) { 1 } else { 0 })
  }

  claim never uses Udp except [Udp.reply]

  now = Clock.monotonic()
  reply = match Current.outcome_of(datagram.bytes, now) {
    :silence => return
    :reply(message) => message
    :for_registry(request) => {
      sender = datagram.sender.endpoint() else panic("a UDP sender has an address")
      Current.change(request, sender, now)
    }
  }

  // A reply that can't be sent is like one that the network lost, and the caller asks again.
  _ = Udp.reply(socket, datagram.sender, coap.encode(reply))
}

// Returns true if it was canceled, and false if the socket failed.
fn serve(socket: net.Socket) -> Bool {
  tasks.workers<Datagram>(
    limits: tasks.request_limits,
    () => next_datagram(socket),
    datagram => handle_datagram(socket, datagram),
  )
  tasks.is_canceled()
}

// The exit code is 2 for a bad option or file, and 1 if the socket can't be opened or fails.
pub fn main() -> u8 {
  Options { listen, links } = cli.read<Options>("finder") catch e { return cli.report(e) }
  file = links.path()
  directory = directory_in(file, io.read(file, max_file_size)) catch e {
    return io.report(2, "finder: {e}")
  }

  _serving = serving.begin()
  socket = net.listen_udp(listen.host, listen.port) catch e { return io.report(1, "finder: {e}") }
  port = LocalPort.of_socket(socket) else return io.report(1, "finder: the socket has no port")
  Console.line("listening on {listen.line_with_port(port)}")

  with Current = Links { file: directory, registry: Registry() } {
    was_told_to_stop = tasks.cancel_when(
      () => serve(socket),
      () => {
        tasks.cancel_when(() => { _ = Signal.wait_for_term() }, () => reload_on_change(file))
      },
    )
    if was_told_to_stop { 0 } else { io.report(1, "finder: the socket failed") }
  }
}
