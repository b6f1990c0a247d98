// Which requests have to be served and how, for claims to use. The numbers are written out as RFC
// 7252 and RFC 7959 give them, so that a slip in the code's tables can't change these too.
import ./address
import ./coap { Message, Option }
import ./filter { Filter }
import ./label { Label }
import ./link { Attribute }
import ./wire

pub spec fn is_valid_lookup(request: Message) -> Bool {
  request.header.kind is :confirmable | :non_confirmable
    and asks_for_links(request)
    and has_valid_query(request)
    and not asks_for_paging(request)
}

pub spec fn has_lookup_path(request: Message) -> Bool {
  path = wire.values(request, 11)
  path == [".well-known", "core"] or path == ["rd-lookup", "res"]
}

// It's a GET of such a path that accepts link-format, and isn't meant for a proxy.
pub spec fn asks_for_links(request: Message) -> Bool {
  request.header.code == 0x01
    and has_lookup_path(request)
    and (wire.number_in(request, 17) else 40) == 40
    and has_acceptable_options(request)
}

pub spec fn has_acceptable_options(request: Message) -> Bool {
  (every option in request.options { option.number is not 35 | 39 })
    and has_supported_options(request)
}

pub spec fn has_supported_options(request: Message) -> Bool {
  every option in request.options { is_supported(option, request) }
}

spec fn is_supported(option: Option, request: Message) -> Bool {
  size = option.value.size
  is_alone = request.options.count(other => other.number == option.number) == 1
  match option.number {
    3 | 39 => is_alone and 1 <= size <= 255  // Uri-Host and Proxy-Scheme
    7 | 17 => is_alone and size <= 2         // Uri-Port and Accept
    11 | 15 => size <= 255                   // Uri-Path and Uri-Query
    23 => is_alone and size <= 3             // Block2
    35 => is_alone and 1 <= size <= 1034     // Proxy-Uri
    else => option.number % 2 == 0
  }
}

pub spec fn queries(request: Message) -> [List<u8>] {
  wire.values(request, 15).filter(query => not query.is_empty())
}

pub spec fn has_valid_query(request: Message) -> Bool {
  queries(request).size <= 32 and every query in queries(request) { not query.starts_with("=") }
}

// RFC 9176, section 6.2, has these two parameters.
pub spec fn asks_for_paging(request: Message) -> Bool {
  wire.values(request, 11) == ["rd-lookup", "res"]
    and any query in queries(request) { is_named(query, "page") or is_named(query, "count") }
}

pub spec fn is_named(query: [u8], name: [u8]) -> Bool {
  (query.size == name.size or query.get(name.size) == '=')
    and every i in 0..name.size { query[i].lower_ascii() == name[i] }
}

// There's one filter for each part of the query, so none is dropped.
pub spec fn are_filters_of(filters: [Filter], request: Message) -> Bool {
  filters.size == queries(request).size
    and every i in 0..filters.size { filter.spells(queries(request)[i], filters[i]) }
}

// The value of Block2. Leaving it out asks for the first 1,024 bytes.
pub spec fn asked_block(request: Message) -> Int { wire.number_in(request, 23) else 6 }

// Where that block starts in the answer, and the most that it may hold.
spec fn block_size(request: Message) -> Int { 16 << asked_block(request).floor_mod(8) }
spec fn block_start(request: Message) -> Int { asked_block(request) / 16 * block_size(request) }

// A size of 7 is reserved. Even an empty answer has a first block.
pub spec fn block_exists(request: Message, answer: [u8]) -> Bool {
  asked_block(request) % 8 != 7
    and (block_start(request) == 0 or block_start(request) < answer.size)
}

// The options are ETag and Content-Format, and then Block2 and Size2 unless the caller neither
// asked for blocks nor needs them.
pub spec fn has_options_for(options: [Option], request: Message, answer: [u8]) -> Bool {
  asked = asked_block(request)
  has_more = block_start(request) + block_size(request) < answer.size
  is_in_blocks = has_more or wire.number_in(request, 23) is not none
  options.size == (if is_in_blocks { 4 } else { 2 })
    and options[0].number == 4
    and options[0].value.size == 8
    and holds_number(options[1], 12, 40)
    and (not is_in_blocks
      or (holds_number(options[2], 23, asked / 16 * 16 + (if has_more { 8 } else { 0 }) + asked % 8)
        and holds_number(options[3], 28, answer.size)))
}

spec fn holds_number(option: Option, number: Int, value: Int) -> Bool {
  option.number == number and option.value.size <= 4 and big_endian(option.value) == value
}

// A caller knows its reply by the id and the token.
pub spec fn is_reply_to(reply: Message, request: Message) -> Bool {
  reply.header.id == request.header.id
    and reply.token == request.token
    and (request.header.kind, reply.header.kind) is (:confirmable, :acknowledgment)
      | (:non_confirmable, :non_confirmable)
}

// ## Registering

pub spec fn is_for_registry(request: Message) -> Bool {
  request.header.kind is :confirmable | :non_confirmable
    and 0x01 <= request.header.code <= 0x1f
    and wire.values(request, 11) is ["rd", ..]
    and has_acceptable_options(request)
}

pub spec fn asks_to_register(request: Message, name: [u8]) -> Bool {
  request.header.code == 0x02 and wire.values(request, 11) == ["rd"] and gives(request, "ep", name)
}

pub spec fn asks_to_refresh(request: Message, name: [u8]) -> Bool {
  request.header.code == 0x02 and has_path_of(request, name) and request.payload.is_empty()
}

pub spec fn asks_to_leave(request: Message, name: [u8]) -> Bool {
  request.header.code == 0x04 and has_path_of(request, name)
}

spec fn has_path_of(request: Message, name: [u8]) -> Bool {
  wire.values(request, 11) is ["rd", last] and last == name
}

pub spec fn gives(request: Message, key: [u8], value: [u8]) -> Bool {
  any query in queries(request) { query == key + ['='] + value }
}

// ## Labels

pub spec fn is_label(name: [u8], value: [u8]) -> Bool {
  1 <= name.size <= 32
    and 'a' <= name[0] <= 'z'
    and (every byte in name { 'a' <= byte <= 'z' or '0' <= byte <= '9' or byte == '-' })
    and name != "href"
    and name != "ep"
    and value.size >= 1
    and is_utf8(value)
    and (every byte in value { byte > 0x1f and byte != 0x7f })
    and (name != "anchor" or address.resolve(none, value) returns _)
}

// A label's value is sent as it was given, unless it's an address.
pub spec fn is_sent_as(name: [u8], value: [u8], attribute: Attribute) -> Bool {
  attribute.name.bytes == name
    and attribute.value is :quoted(sent)
    and if name == "anchor" {
      address.resolve(none, value) returns anchor and sent == anchor.bytes
    } else {
      sent == value
    }
}

pub spec fn label_queries(request: Message) -> [List<u8>] {
  queries(request).filter(query => query.cut('=').0 is not "ep" | "base" | "lt")
}

// There's one label for each of those parts of the query, in order, and no two have the same name.
pub spec fn are_labels_of(labels: [Label], given: [List<u8>]) -> Bool {
  labels.size == given.size and every i in 0..labels.size {
    (name, rest) = given[i].cut('=')
    rest is some(value)
      and is_label(name, value)
      and is_sent_as(name, value, labels[i].attribute)
      and every j in 0..i { labels[j].attribute.name != labels[i].attribute.name }
  }
}
