// The bytes of a CoAP message, for claims to use. This follows RFC 7252, section 3, and shares no
// constant or helper with the code in coap.stet.
import ./coap { Header, Message, Option }

pub spec fn is_datagram_of(datagram: [u8], message: Message) -> Bool {
  start = header_bytes(message.header, message.token.size) + message.token
  datagram.starts_with(start) and is_body_of(datagram[start.size..], message)
}

// The body is what follows the token. A message only has one if its options are in order.
pub spec fn is_body_of(body: [u8], message: Message) -> Bool {
  in_order(0, message.options)
    and body == options_bytes(0, message.options) + payload_bytes(message.payload)
}

pub spec fn header_bytes(header: Header, token_size: Int) -> [u8] {
  kind = match header.kind {
    :confirmable => 0
    :non_confirmable => 1
    :acknowledgment => 2
    :reset => 3
  }

  [byte(64 + kind * 16 + token_size), header.code, byte(header.id / 256), byte(header.id)]
}

pub spec fn payload_bytes(payload: [u8]) -> [u8] {
  if payload.is_empty() { [] } else { [0xff] + payload }
}

// In these, `previous` is the number of the option before the first.
pub spec fn in_order(previous: Int, options: [Option]) -> Bool {
  every i in 0..options.size {
    options[i].number >= if i == 0 { previous } else { Int(options[i - 1].number) }
  }
}

pub spec fn options_bytes(previous: Int, options: [Option]) -> [u8] {
  first = options.first() else return []
  option_bytes(previous, first) + options_bytes(first.number, options[1..])
}

pub spec fn option_bytes(previous: Int, option: Option) -> [u8] {
  delta = option.number - previous
  [byte(nibble(delta) * 16 + nibble(option.value.size))]
    + extension(delta)
    + extension(option.value.size)
    + option.value
}

pub spec fn nibble(number: Int) -> Int {
  if number < 13 { number } else if number < 269 { 13 } else { 14 }
}

pub spec fn extension(number: Int) -> [u8] {
  if number < 13 { return [] }
  if number < 269 { [byte(number - 13)] } else { [byte((number - 269) / 256), byte(number - 269)] }
}

spec fn byte(number: Int) -> u8 { u8(number.floor_mod(256)) }

// ## What options hold

pub spec fn values(message: Message, number: Int) -> [List<u8>] {
  message.options.filter(option => option.number == number).map(option => option.value)
}

// The number in the first such option, or none if there isn't one (section 3.2).
pub spec fn number_in(message: Message, number: Int) -> Int? {
  big_endian((try message.options.first_where(option => option.number == number)).value)
}

// ## For proofs

pub spec fn last_number(previous: Int, options: [Option]) -> Int {
  if options.last() is some(last) { last.number } else { previous }
}

pub proof fn one_more_option(previous: Int, options: [Option], option: Option) {
  claim options_bytes(previous, options + [option])
    == options_bytes(previous, options) + option_bytes(last_number(previous, options), option)

  if options.first() is some(first) { one_more_option(first.number, options[1..], option) }
}
