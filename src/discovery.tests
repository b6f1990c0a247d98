// Option numbers and codes are written out here, as the RFCs give them.

const no_links = Directory([])

fn option(number: u16, value: [u8]) -> Option { Option { number, value } }

// A GET of /.well-known/core, with more options.
fn get(options: [Option], kind: coap.Kind = :confirmable) -> List<u8> {
  coap.encode(Message {
    header: Header { kind, code: 0x01, id: 7 },
    options: [option(11, ".well-known"), option(11, "core")] + options,
  })
}

fn code_for(options: [Option]) -> u8? { reply_to(no_links, get(options))?.header.code }

test "the host, the port and elective options make no difference" {
  expect code_for([option(3, "finder.local"), option(7, [0x16, 0x33])]) == 0x45
  expect code_for([option(6, []), option(2048, "x")]) == 0x45
}

test "a critical option that's unknown, repeated or the wrong size is 4.02" {
  options = each<List<Option>>(
    [option(9, [])],
    [option(17, [40]), option(17, [40])],
    [option(17, [0, 0, 40])],
    [option(3, [])],
  )
  expect code_for(options) == 0x82
  expect reply_to(no_links, get(options, :non_confirmable)) is none
}

test "only link-format is acceptable" {
  expect code_for([option(17, [40])]) == 0x45
  expect code_for([option(17, [0, 40])]) == 0x45
  expect code_for([option(17, [])]) == 0x86
  expect code_for([option(17, [1, 40])]) == 0x86
}

test "a request for a proxy is 5.05" {
  expect code_for([option(35, "coap://elsewhere/")]) == 0xa5
  expect code_for([option(39, "http")]) == 0xa5
}

test "no reply draws a reply" (message: Message) {
  if reply_to(no_links, coap.encode(message)) is some(reply) {
    expect reply_to(no_links, coap.encode(reply)) is none
  }
}
