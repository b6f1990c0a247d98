// Helpers for the tests that run the real main on a simulated network and clock.
import server/scenarios { run_command, udp_connect_to, write_bytes, write_file }
import ./coap { Message }
import ./helpers
import ./main

pub const lamp_file = "@base <coap://lamp> </on>;rt=light"
pub const lamp_answer = "<coap://lamp/on>;rt=light"

pub fn with_server(links: Str = lamp_file, scenario: fn()) {
  scenarios.run(
    main.main,
    settings: ["--listen", "127.0.0.1:8090", "--links", "home.links"],
    files: [("home.links", links)],
    () => {
      udp_connect_to("phone", scenarios.port)
      scenario()
    },
  )
}

// Returns the reply, which is empty if there was none.
pub fn send(client: Str, datagram: [u8]) -> List<u8> {
  write_bytes(client, datagram, 100ms).bytes()
}

// Sends a request such as "POST /rd?ep=lamp", and returns its reply.
pub fn ask(
  line: Str,
  payload: Str = "",
  client: Str = "phone",
  options: [coap.Option] = [],
) -> Message {
  coap.decode(send(client, coap.encode(helpers.request(line, payload, options))))
}

pub fn code_for(line: Str, payload: Str = "", client: Str = "phone") -> u8 {
  ask(line, payload, client).header.code
}

// Expects the same 2.05 from each path, and returns it.
pub fn look_up_on_both_paths(query: Str) -> Message {
  reply = ask("GET /.well-known/core?{query}")
  expect reply.header.code == 0x45 and ask("GET /rd-lookup/res?{query}") == reply
  reply
}

// The links that both paths give for this query.
pub fn found(query: Str) -> Text { look_up_on_both_paths(query).payload.utf8_lossy() }

pub data Received { tag: List<u8>, payload: List<u8>, has_more: Bool }

pub data PastTheEnd {}

// Fetches one 16-byte block of an answer.
pub fn block_of(query: Str, number: u32, client: Str = "phone") -> Received
    fails PastTheEnd | coap.Malformed {
  options = [coap.number_option(:block2, number * 16)]
  reply = ask("GET /.well-known/core?{query}", client: client, options: options)
  if number > 0 and reply.header.code == 0x80 and reply.payload == "no such block" {
    fail PastTheEnd {}
  }

  expect reply.header.code == 0x45
  [tag] = reply.values(:etag) else panic("a block has one tag")
  block_option = reply.number(:block2) else panic("a block has this option")
  Received { tag, payload: reply.payload, has_more: (block_option & 8) != 0 }
}

// Fetches every block, and starts again whenever the answer changes, as a caller should.
pub fn found_in_blocks(query: Str, client: Str = "phone", may_shrink: Bool = false) -> Text {
  var received = List<Received>()
  while received.last()?.has_more != false {
    block = block_of(query, u32(received.size), client) catch PastTheEnd(_) {
      expect may_shrink
      received.clear()
      continue
    }

    if received.all(earlier => earlier.tag == block.tag) {
      received.push(block)
    } else {
      received.clear()
    }
  }

  concat(received.map(block => block.payload[..])).utf8_lossy()
}

// Returns what the server prints as it refuses to start with these links.
pub fn complaint_about(links: [u8]) -> Text {
  write_file("bad.links", links)
  refused = run_command("--listen 127.0.0.1:8091 --links bad.links")
  expect refused.exit_code == 2
  refused.stderr
}

// How many milliseconds one task waits, so that it acts partway through another's transfer.
pub type Delay = Int where 0 <= it <= 400
