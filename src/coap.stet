// CoAP's messages, and how they're laid out in a datagram (RFC 7252, section 3).
import cursor
import ./protocol
import ./wire

const version = 1
const max_token_size = 8
const payload_marker = 0xff

// An option's delta and its size each take half a byte. These two values say that more bytes
// follow, which hold how far the number is above the base.
const one_more_byte = 13
const two_more_bytes = 14
const one_byte_base = 13
const two_byte_base = 269

// The order is the protocol's.
pub type Kind = confirmable | non_confirmable | acknowledgment | reset

// The codes that this server uses. 0x45 is written 2.05: three bits of class, and five of detail.
pub table Code           | number: u8 {
  empty                  | 0x00
  get                    | 0x01
  post                   | 0x02
  delete                 | 0x04
  created                | 0x41
  deleted                | 0x42
  changed                | 0x44
  content                | 0x45
  bad_request            | 0x80
  bad_option             | 0x82
  not_found              | 0x84
  method_not_allowed     | 0x85
  not_acceptable         | 0x86
  unsupported_format     | 0x8f
  service_unavailable    | 0xa3
  proxying_not_supported | 0xa5
}

// The options that this server knows, and the sizes that their values may have (section 5.10).
pub table OptionName | number: u16 | min_size: Int | max_size: Int | may_repeat: Bool {
  uri_host           | 3           | 1             | 255           | false
  etag               | 4           | 1             | 8             | true
  uri_port           | 7           | 0             | 2             | false
  location_path      | 8           | 0             | 255           | true
  uri_path           | 11          | 0             | 255           | true
  content_format     | 12          | 0             | 2             | false
  uri_query          | 15          | 0             | 255           | true
  accept             | 17          | 0             | 2             | false
  block2             | 23          | 0             | 3             | false
  size2              | 28          | 0             | 4             | false
  proxy_uri          | 35          | 1             | 1034          | false
  proxy_scheme       | 39          | 1             | 255           | false
}

pub const link_format = 40  // the number of application/link-format

pub type Token = List<u8> where it.size <= max_token_size
pub type OptionValue = List<u8> where it.size <= two_byte_base + 0xffff
pub data Option { number: u16, value: OptionValue }

// The first four bytes, which are enough to reject a message whose other parts can't be read.
pub data Header { kind: Kind, code: u8, id: u16 }

pub data Message {
  header: Header,
  token: Token = [],
  options: List<Option> = [],
  payload: List<u8> = [],
}

pub fn Header.is_request(self) -> Bool {
  @kind is :confirmable | :non_confirmable and 0x01 <= @code <= 0x1f
}

// Returns the value of each option that has this name, in order.
pub fn Message.values(self, name: OptionName) -> List<OptionValue> {
  claim result == wire.values(self, name.number)

  @options.filter(option => option.number == name.number).map(option => option.value)
}

// An address that ends in `?` has one empty part, which asks for nothing.
pub fn Message.queries(self) -> List<OptionValue> {
  claim result == protocol.queries(self)

  @values(:uri_query).filter(query => not query.is_empty())
}

pub fn Message.has(self, name: OptionName) -> Bool {
  @options.any(option => option.number == name.number)
}

// Returns none if the option is missing, or is too long to be a number.
pub fn Message.number(self, name: OptionName) -> u32? {
  claim if result is some(number) { wire.number_in(self, name.number) == Int(number) }
  claim if every option in @options { option.number != name.number or option.value.size <= 4 } {
    (result is none) == (wire.number_in(self, name.number) is none)
  }

  option = try @options.first_where(option => option.number == name.number)
  if option.value.size > 4 { return none }
  var number = u32(0)
  for at, byte in option.value {
    invariant number == big_endian(option.value[..at]) and number < 1 << (8 * at)

    number = (number <<% 8) | u32(byte)
  }

  number
}

// An option with an odd number is critical, and a message can't be acted on without understanding
// it. One that has the wrong size, or repeats when it mustn't, isn't understood (section 5.4).
pub fn Message.has_bad_option(self) -> Bool {
  claim result == not protocol.has_supported_options(self)

  @options.any(option => option.number % 2 == 1 and not @understands(option))
}

fn Message.understands(self, option: Option) -> Bool {
  name = OptionName.all.first_where(name => name.number == option.number) else return false
  name.min_size <= option.value.size <= name.max_size
    and (name.may_repeat or @options.count(other => other.number == option.number) == 1)
}

// A number is written in as few bytes as it needs, so 0 takes none.
pub fn number_option(name: OptionName, number: u32) -> Option {
  claim result.number == name.number and big_endian(result.value) == number
  claim result.value.size <= 4 and result.value.first() != 0

  bytes = number.be_bytes()
  first = bytes.find_where(byte => byte != 0) else bytes.size
  Option { number: name.number, value: bytes[first..] }
}

// ## Reading

pub data Malformed {}

// Returns none if the datagram isn't in this version of CoAP at all.
pub fn read_header(datagram: [u8]) -> Header? {
  id = try datagram.be16(2)
  if datagram[0] >> 6 != version { return none }
  Header { kind: Kind.all[(datagram[0] >> 4) & 3], code: datagram[1], id }
}

pub fn decode(datagram: [u8]) -> Message fails Malformed {
  // It accepts the bytes of every message, and nothing else.
  claim if succeeds { wire.is_datagram_of(datagram, result) }
  claim every message: Message {
    if wire.is_datagram_of(datagram, message) { succeeds and result == message }
  }

  header = read_header(datagram) else fail Malformed {}
  token_size = Int(datagram[0] & 0xf)
  if token_size > max_token_size { fail Malformed {} }

  var input = cursor.new(datagram[4..])
  {
    token = copy input.bytes(token_size)
    options = read_options(edit input)

    // A marker has to have a payload after it.
    if input.remaining() == 1 { fail Malformed {} }
    Message {
      header,
      token,
      options,
      payload: if input.is_at_end() { [] } else { input.rest[1..] },
    }
  } catch cursor.Error(_) {
    fail Malformed {}
  }
}

// Stops at the payload's marker, or at the end.
fn read_options(edit input: cursor.Cursor) -> List<Option> {
  claim if succeeds {
    wire.in_order(0, result)
      and old input.rest == wire.options_bytes(0, result) + input.rest
      and (input.rest.is_empty() or input.rest[0] == 0xff)
  }

  claim every message: Message {
    if wire.is_body_of(old input.rest, message) {
      succeeds and result == message.options and input.rest == wire.payload_bytes(message.payload)
    }
  }

  var options = List<Option>(), previous = u16(0)
  while input.rest.first() is some(first) and first != payload_marker {
    invariant previous == wire.last_number(0, options) and wire.in_order(0, options)

    // What has been read is the bytes of the options so far.
    invariant old input.rest == wire.options_bytes(0, options) + input.rest
    invariant every message: Message {
      if wire.is_body_of(old input.rest, message) {
        message.options.starts_with(options)
          and input.rest
            == wire.options_bytes(previous, message.options[options.size..])
              + wire.payload_bytes(message.payload)
      }
    }

    option = read_option(edit input, previous)
    proof wire.one_more_option(0, options, option)
    previous = option.number
    options.push(option)
  }

  options
}

fn read_option(edit input: cursor.Cursor, previous: u16) -> Option {
  claim if succeeds {
    previous <= result.number and old input.rest == wire.option_bytes(previous, result) + input.rest
  }

  claim every option: Option {
    if previous <= option.number
        and (old input.rest).starts_with(wire.option_bytes(previous, option)) {
      succeeds and result == option
    }
  }

  first = input.u8()
  delta = read_extended(edit input, first >> 4)
  size = read_extended(edit input, first & 0xf)
  number = u16.of(Int(previous) + delta) else fail Malformed {}
  Option { number, value: input.bytes(size) }
}

fn read_extended(edit input: cursor.Cursor, nibble: u8) -> Int {
  claim if succeeds {
    0 <= result <= 269 + 0xffff
      and nibble == wire.nibble(result)
      and old input.rest == wire.extension(result) + input.rest
  }

  claim every number in 0..=269 + 0xffff {
    if nibble == wire.nibble(number) and (old input.rest).starts_with(wire.extension(number)) {
      succeeds and result == number
    }
  }

  if nibble < one_more_byte { return Int(nibble) }
  if nibble == one_more_byte { return one_byte_base + Int(input.u8()) }
  if nibble == two_more_bytes { return two_byte_base + Int(input.be16()) }
  fail Malformed {}
}

// ## Writing

// The options may be in any order. Those with the same number keep theirs.
pub fn encode(message: Message) -> List<u8> {
  claim never panics
  claim terminates
  claim if wire.in_order(0, message.options) { wire.is_datagram_of(result, message) }

  Header { kind, code, id } = message.header
  var out: List<u8> = [u8((version << 6) + (Int(kind) << 4) + message.token.size), code]
  out.put_be16(id)
  out.extend(message.token)

  put_options(edit out, message.options.sorted_by(option => option.number))
  if not message.payload.is_empty() {
    out.push(payload_marker)
    out.extend(message.payload)
  }

  out
}

fn put_options(edit out: List<u8>, options: [Option]) {
  proved require wire.in_order(0, options)
  claim out == old out + wire.options_bytes(0, options)

  var previous = u16(0)
  for at, option in options {
    invariant out + wire.options_bytes(previous, options[at..])
      == old out + wire.options_bytes(0, options)

    put_option(edit out, previous, option)
    previous = option.number
  }
}

fn put_option(edit out: List<u8>, previous: u16, option: Option) {
  require previous <= option.number
  claim out == old out + wire.option_bytes(previous, option)

  delta = Int(option.number - previous)
  out.push((nibble_for(delta) << 4) | nibble_for(option.value.size))
  put_extension(edit out, delta)
  put_extension(edit out, option.value.size)
  out.extend(option.value)
}

fn nibble_for(number: Size) -> u8 {
  if number >= two_byte_base { return two_more_bytes }
  if number >= one_byte_base { one_more_byte } else { u8(number) }
}

fn put_extension(edit out: List<u8>, number: Size) {
  if number >= two_byte_base {
    out.put_be16(u16(number - two_byte_base))
  } else if number >= one_byte_base {
    out.push(u8(number - one_byte_base))
  }
}
