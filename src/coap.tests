const get_header = Header { kind: :confirmable, code: 0x01, id: 0x7d35 }

test "the request and the response of RFC 7252, figure 17" {
  request = Message {
    header: get_header,
    token: [0x20],
    options: [Option { number: 11, value: "temperature" }],
  }

  request_bytes = concat([[0x41, 0x01, 0x7d, 0x35, 0x20, 0xbb], "temperature"])
  expect decode(request_bytes) == request
  expect encode(request) == request_bytes

  response = Message {
    header: Header { kind: :acknowledgment, code: 0x45, id: 0x7d35 },
    token: [0x20],
    payload: "22.3 C",
  }

  response_bytes = concat([[0x61, 0x45, 0x7d, 0x35, 0x20, 0xff], "22.3 C"])
  expect decode(response_bytes) == response
  expect encode(response) == response_bytes
}

test "a delta and a size take more bytes from 13 and from 269" {
  (number, head) = each<(u16, List<u8>)>(
    (12, [0xcc]),
    (13, [0xdd, 0, 0]),
    (268, [0xdd, 255, 255]),
    (269, [0xee, 0, 0, 0, 0]),
    (526, [0xee, 1, 1, 1, 1]),
  )
  value = List.filled(Int(number), u8(0xff))
  message = Message { header: get_header, options: [Option { number, value }] }
  bytes = concat([[0x40, 0x01, 0x7d, 0x35], head, value])
  expect encode(message) == bytes
  expect decode(bytes) == message
}

test "a message that breaks the format is refused" {
  datagram = each<List<u8>>(
    [0x40, 1, 0],                                // no whole header
    [0x80, 1, 0, 0],                             // another version
    [0x49, 1, 0, 0, 1, 2, 3, 4, 5, 6, 7, 8, 9],  // a token of nine bytes
    [0x42, 1, 0, 0, 1],                          // half a token
    [0x40, 1, 0, 0, 0xb2, 'a'],                  // half an option
    [0x40, 1, 0, 0, 0xd0],                       // no byte for the delta
    [0x40, 1, 0, 0, 0xf0],                       // a reserved delta
    [0x40, 1, 0, 0, 0x0f],                       // a reserved size
    [0x40, 1, 0, 0, 0xe0, 0xff, 0xff],           // an option above 65,535
    [0x40, 1, 0, 0, 0xff],                       // a marker with no payload
  )
  expect decode(datagram) fails Malformed {}
}

test "a message reads back with its options in order" (message: Message) {
  options = message.options.sorted_by(option => option.number)
  expect decode(encode(message)) == Message { ..message, options }
}

expect number_option(:content_format, 0).value.is_empty()
expect number_option(:content_format, 0x1_0000).value == [1, 0, 0]
