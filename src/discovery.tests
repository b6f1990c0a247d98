// Option numbers and codes are written out here, as the RFCs give them.
import ./helpers { at, from_port, option }
import ./link { Link }
import ./link_parser
import ./registering

const no_links = Directory([])

fn reply_to(file: Directory, sent: Message) -> Message? {
  var registry = Registry()
  match outcome_of(file, registry, coap.encode(sent), at(0s)) {
    :silence => none
    :reply(message) => message
    :for_registry(request) => registering.reply_to(edit registry, request, from_port(1), at(0s))
  }
}

const lookup_line = "GET /.well-known/core"

fn reply(directory: Directory, options: [Option]) -> Message {
  reply_to(directory, helpers.request(lookup_line, options: options))
    else panic("a request gets a reply")
}

fn code_for(options: [Option]) -> u8 { reply(no_links, options).header.code }

test "the host, the port and elective options make no difference" {
  expect code_for([option(3, "finder.local"), option(7, [0x16, 0x33])]) == 0x45
  expect code_for([option(6, []), option(2048, "x")]) == 0x45
}

test "a critical option that's unknown, repeated or the wrong size is 4.02" {
  options = each<List<Option>>(
    [option(9, [])],
    [option(17, [40]), option(17, [40])],
    [option(17, [0, 0, 40])],
    [option(3, [])],
  )
  expect code_for(options) == 0x82

  var request = helpers.request(lookup_line, options: options)
  request.header.kind = :non_confirmable
  expect reply_to(no_links, request) is none
}

test "only link-format is acceptable" {
  expect code_for([option(17, [40])]) == 0x45
  expect code_for([option(17, [0, 40])]) == 0x45
  expect code_for([option(17, [])]) == 0x86
  expect code_for([option(17, [1, 40])]) == 0x86
}

test "a request for a proxy is 5.05" {
  expect code_for([option(35, "coap://elsewhere/")]) == 0xa5
  expect code_for([option(39, "http")]) == 0xa5
}

test "a registration in blocks is 4.02, and one for a proxy is 5.05" {
  (extra, code) = each<(Option, u8)>((option(27, []), 0x82), (option(39, "http"), 0xa5))
  request = helpers.request("POST /rd?ep=lamp", "<a>", [extra])
  expect reply_to(no_links, request)?.header.code == code
}

test "no reply draws a reply" (message: Message) {
  if reply_to(no_links, message) is some(reply) { expect reply_to(no_links, reply) is none }
}

// A directory whose whole answer has this many bytes.
fn directory_of_size(size: Int) -> Directory {
  Directory([
    Link { address: "a:{List.filled_by(size, i => "{i}").join("").first_bytes(size - 4)}" },
  ])
}

const home = """
  @base <coap://h>
  </1>;rt=light;if=sensor, </2>;rt=lamp;if=actuator, </3>;rt=temp;if=sensor;title="x,rt=light"
  """

fn found_at_home(queries: [Str]) -> Text {
  found = reply(Directory(link_parser.parse(home)), queries.map(query => option(15, query)))
  expect found.header.code == 0x45
  found.payload.utf8_lossy()
}

test "a link has to meet every filter" {
  light = "<coap://h/1>;rt=light;if=sensor"
  expect found_at_home(["rt=l*"]) == "{light},<coap://h/2>;rt=lamp;if=actuator"
  expect found_at_home(["rt=light"]) == light
  expect found_at_home(["rt=l*", "if=sensor"]) == light
  expect found_at_home(["if=sensor", "", "rt=l*"]) == light
  expect found_at_home(["rt=light", "rt=lamp"]) == ""
  expect found_at_home(["unknown=1"]) == ""
}

test "a filter with no name, or a 33rd filter, is 4.00" {
  expect code_for([option(15, "=light")]) == 0x80
  expect code_for(List.filled(32, option(15, "rt"))) == 0x45
  expect code_for(List.filled(33, option(15, "rt"))) == 0x80
}

test "a caller that doesn't ask for blocks only gets them for over 1,024 bytes" {
  whole = reply(directory_of_size(1024), [])
  expect whole.payload.size == 1024 and whole.options.map(each => each.number) == [4, 12]

  first = reply(directory_of_size(1025), [])
  expect first.payload.size == 1024
  expect first.options[2..] == [option(23, [0x0e]), option(28, [4, 1])]
}

test "the reserved block size and a block past the end are 4.00" {
  expect code_for([option(23, [0x07])]) == 0x80
  expect code_for([option(23, [0x10])]) == 0x80
  expect code_for([option(23, [])]) == 0x45
}

fn reason_for(line: Str, options: [Option]) -> Text {
  refused = reply_to(no_links, helpers.request(line, options: options))
  (refused else panic("a request gets a reply")).payload.utf8_lossy()
}

test "a lookup is refused for the first of its faults" {
  (unknown, proxy, accept) = (option(9, []), option(39, "http"), option(17, []))
  (bad_size, late_block) = (option(23, [0x17]), option(23, [0x10]))
  bad_filters = "=x{"&rt".repeat(32)}"
  query = "{bad_filters}&page"

  // Each request has one fault fewer than the one before.
  expect reason_for("PUT /x?{query}", [unknown, proxy, accept, bad_size]) == "unsupported option"
  expect reason_for("PUT /x?{query}", [proxy, accept, bad_size]) == "not a proxy"
  expect reason_for("PUT /x?{query}", [accept, bad_size]) == "try /.well-known/core"
  expect reason_for("PUT /rd-lookup/res?{query}", [accept, bad_size]) == "only GET"
  expect reason_for("GET /rd-lookup/res?{query}", [accept, bad_size]) == "only link-format"
  expect reason_for("GET /rd-lookup/res?{query}", [bad_size]) == "no paging"
  expect reason_for("GET /rd-lookup/res?{bad_filters}", [bad_size]) == "bad block size"
  expect reason_for("GET /rd-lookup/res?{bad_filters}", [late_block]) == "too many filters"
  expect reason_for("GET /rd-lookup/res?=x", [late_block]) == "filter has no name"
  expect reason_for("GET /rd-lookup/res", [late_block]) == "no such block"
}

type AnswerSize = Int where 4 <= it <= 3000
type Exponent = Int where 0 <= it <= 6

test "blocks join into the answer, even if the caller changes their size" (
  size: AnswerSize,
  exponents: List<Exponent>,
) {
  directory = directory_of_size(size)
  var joined = List<u8>(), tags = Set<List<u8>>(), turn = 0
  loop {
    // A block begins at a multiple of its size.
    var exponent: Int = exponents.get(turn) else 3
    while joined.size % (16 << exponent) != 0 { exponent -= 1 }
    asked = u32(joined.size / (16 << exponent) * 16 + exponent)

    block = reply(directory, [coap.number_option(:block2, asked)])
    expect block.number(:size2) == u32(size)
    tags.extend(block.values(:etag))
    joined.extend(block.payload)
    if block.number(:block2) == asked { break }
    expect block.number(:block2) == asked + 8 and block.payload.size == 16 << exponent
    turn += 1
  }

  expect joined == directory.answer([]) and tags.size == 1
}
