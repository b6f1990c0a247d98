// Decides what to do with a datagram, and answers lookups. Nothing here is told who sent it, or
// keeps anything afterward.
import ./blocks { Position }
import ./coap { Code, Header, Message, Option, OptionName }
import ./directory { Directory }
import ./filter { Filter }
import ./protocol
import ./registry { Registry }
import ./replies { Refusal, Response }
import ./wire

// Each filter may be tried on every link, so this bounds the work that one datagram can ask for.
const max_filters = 32

// `for_registry` holds a request under /rd, which is left to the module `registering`.
pub type Outcome = silence | reply(Message) | for_registry(Message)

pub fn outcome_of(
  file: Directory,
  registry: Registry,
  datagram: [u8],
  now: MonotonicTime,
) -> Outcome {
  claim never panics
  claim terminates

  // ## Which outcome a datagram gets

  // Just the requests under /rd are passed on, so no lookup can change anything.
  claim if result is :for_registry(passed) {
    coap.decode(datagram) returns request
      and passed == request
      and protocol.is_for_registry(request)
  } else {
    not (coap.decode(datagram) returns request and protocol.is_for_registry(request))
  }

  // A valid lookup gets 2.05 if its block exists, and 4.00 if not.
  claim if coap.decode(datagram) returns request and protocol.is_valid_lookup(request) {
    filters_of(request) returns filters
      and result is :reply(reply)
      and reply.header.code
        == if protocol.block_exists(request, registry.answer(file, filters, now)) {
          0x45
        } else {
          0x80
        }
  }

  // A caller that asks for paging is never given an answer to mistake for its page.
  claim if coap.decode(datagram) returns request and protocol.asks_for_paging(request) {
    if request.header.kind is :confirmable | :non_confirmable and protocol.asks_for_links(request) {
      result is :reply(reply) and reply.header.code == 0x80 and reply.payload == "no paging"
    } else {
      not (result is :reply(reply) and reply.header.code == 0x45)
    }
  }

  // ## What a 2.05 holds

  // Only a valid lookup gets one, and its options describe its block and the whole answer.
  claim if result is :reply(reply) and reply.header.code == 0x45 {
    coap.decode(datagram) returns request
      and protocol.is_valid_lookup(request)
      and filters_of(request) returns filters
      and protocol.has_options_for(reply.options, request, registry.answer(file, filters, now))
  }

  // It's a block of the answer to its own request, and says which one.
  claim if result is :reply(reply) and reply.header.code == 0x45 {
    coap.decode(datagram) returns request
      and filters_of(request) returns filters
      and position_of(request) is some(position)
      and blocks.cut(registry.answer(file, filters, now), position) is some(block)
      and reply.payload == block.bytes
      and reply.values(:etag) == [block.tag]
      and (reply.options.has(coap.number_option(:block2, position.to_option(block.has_more)))
        or not (request.has(:block2) or block.has_more))
  }

  // A small device is never sent more of an answer than it made room for.
  claim if result is :reply(reply) and reply.header.code == 0x45 {
    coap.decode(datagram) returns request
      and reply.payload.size <= 16 << ((request.number(:block2) else 6) % 8)
  }

  // ## Any reply

  // A caller can match every reply but a reset to its request.
  claim if result is :reply(reply) and reply.header.kind is not :reset {
    coap.decode(datagram) returns request and protocol.is_reply_to(reply, request)
  }

  claim if result is :reply(reply) { wire.in_order(0, reply.options) }

  header = coap.read_header(datagram) else return :silence
  if not header.is_request() { return reject(header) }
  request = coap.decode(datagram) catch _ { return reject(header) }
  if is_under_rd(request) and refusal_of_options(request) is none { return :for_registry(request) }
  response = respond(file, registry, request, now) catch refusal {
    // A non-confirmable request with a bad option is rejected, and not answered with 4.02.
    if refusal is :bad_option and header.kind is :non_confirmable { return reject(header) }
    refusal.response()
  }

  :reply(response.into_reply(request))
}

fn is_under_rd(request: Message) -> Bool {
  claim result == (wire.values(request, 11) is ["rd", ..])

  request.options.first_where(option => option.number == OptionName.uri_path.number) is some(first)
    and first.value == "rd"
}

// Only a confirmable message is told that it was rejected, which is also how a ping is answered.
// So two servers can't keep replying to each other.
fn reject(header: Header) -> Outcome {
  if header.kind is not :confirmable { return :silence }
  :reply(Message { header: Header { kind: :reset, code: Code.empty.number, id: header.id } })
}

// Answers a lookup. Every refusal that one can get is here, in the order that they apply.
fn respond(file: Directory, registry: Registry, request: Message, now: MonotonicTime) -> Response
    fails Refusal {
  // Only the first option is a tag. Saying so here keeps the proof of outcome_of quick.
  claim if succeeds {
    result.options.size > 0
      and result.options.filter(option => option.number == OptionName.etag.number)
        == [result.options[0]]
  }

  // The refusals before paging are for just the requests that don't ask for the links.
  claim protocol.asks_for_links(request)
    != (fails :bad_option
      or fails :proxy_request
      or fails :wrong_path
      or fails :only_get
      or fails :wrong_accept)

  claim if protocol.asks_for_links(request) and protocol.asks_for_paging(request) { fails :paging }
  claim if protocol.asks_for_links(request)
      and protocol.has_valid_query(request)
      and not protocol.asks_for_paging(request) {
    filters_of(request) returns filters
      and succeeds == protocol.block_exists(request, registry.answer(file, filters, now))
      and (succeeds or fails :bad_block_size or fails :past_the_end)
  }

  claim if succeeds {
    protocol.asks_for_links(request)
      and filters_of(request) returns filters
      and protocol.has_options_for(result.options, request, registry.answer(file, filters, now))
  }

  if refusal_of_options(request) is some(refusal) { fail refusal }
  if not has_lookup_path(request) { fail :wrong_path }
  if request.header.code != Code.get.number { fail :only_get }
  if not accepts_link_format(request) { fail :wrong_accept }
  if wants_paging(request) { fail :paging }
  position = position_of(request) else fail :bad_block_size
  filters = filters_of(request)  // This refuses too many filters, or one with no name.
  answer = registry.answer(file, filters, now)
  block = blocks.cut(answer, position) else fail :past_the_end

  var options: List<Option> = [
    Option { number: OptionName.etag.number, value: block.tag },
    coap.number_option(:content_format, coap.link_format),
  ]

  // A caller that knows nothing of blocks would reject this option, so it's only sent if it was
  // asked for or is needed.
  if request.has(:block2) or block.has_more {
    options.push(coap.number_option(:block2, position.to_option(block.has_more)))
    options.push(coap.number_option(:size2, u32(answer.size)))
  }

  Response { code: :content, options, payload: block.bytes }
}

// These refusals apply to every path.
fn refusal_of_options(request: Message) -> Refusal? {
  claim (result is none) == protocol.has_acceptable_options(request)

  if request.has_bad_option() { return :bad_option }
  if request.has(:proxy_uri) or request.has(:proxy_scheme) { return :proxy_request }
  none
}

fn has_lookup_path(request: Message) -> Bool {
  claim result == protocol.has_lookup_path(request)

  path = request.values(:uri_path)
  path == [".well-known", "core"] or path == ["rd-lookup", "res"]
}

fn accepts_link_format(request: Message) -> Bool {
  claim if protocol.has_supported_options(request) {
    result == ((wire.number_in(request, 17) else 40) == 40)
  }

  (request.number(:accept) else coap.link_format) == coap.link_format
}

// As filters, `page` and `count` would tell an RFC 9176 client that nothing matches.
fn wants_paging(request: Message) -> Bool {
  claim result == protocol.asks_for_paging(request)

  request.values(:uri_path) == ["rd-lookup", "res"]
    and request.queries().any(query => is_for_paging(query))
}

fn is_for_paging(query: [u8]) -> Bool {
  claim result == (protocol.is_named(query, "page") or protocol.is_named(query, "count"))

  (name, _) = query.cut('=')
  name.lower_ascii() is "page" | "count"
}

fn filters_of(request: Message) -> List<Filter> fails Refusal {
  claim succeeds == protocol.has_valid_query(request)
  claim if succeeds { protocol.are_filters_of(result, request) }

  queries = request.queries()
  if queries.size > max_filters { fail :too_many_filters }
  queries.map(query => filter.parse(query) else fail Refusal.nameless_filter)
}

fn position_of(request: Message) -> Position? {
  claim if protocol.has_supported_options(request) {
    asked = protocol.asked_block(request)
    (result is none) == (asked % 8 == 7)
      and if result is some(position) {
        position.number == asked / 16 and Int(position.size) == asked % 8
      } else {
        true
      }
  }

  Position.from_option(request.number(:block2) else return Position {})
}
