// Works out the reply to a datagram. Nothing here is told who sent it, or keeps anything afterward.
import ./coap { Code, Header, Message, Option }

const link_format = 40  // the number of application/link-format

// The parts of a reply that don't depend on how the request was sent.
data Response { code: Code, options: List<Option> = [], payload: List<u8> = [] }

// Returns none if the datagram gets no reply.
pub fn reply_to(datagram: [u8]) -> Message? {
  header = try coap.read_header(datagram)
  if not header.is_request() { return reject(header) }
  request = coap.decode(datagram) catch _ { return reject(header) }
  Response { code, options, payload } = respond(request)

  // A non-confirmable reply needs an id that this caller hasn't had from us lately. The request's
  // own is one, and takes no memory to choose.
  kind: coap.Kind = if header.kind is :confirmable { :acknowledgment } else { :non_confirmable }
  Message {
    header: Header { kind, code: code.number, id: header.id },
    token: request.token,
    options,
    payload,
  }
}

// Only a confirmable message is told that it was rejected, which is also how a ping is answered.
// So two servers can't keep replying to each other.
fn reject(header: Header) -> Message? {
  if header.kind is not :confirmable { return none }
  Message { header: Header { kind: :reset, code: Code.empty.number, id: header.id } }
}

fn respond(request: Message) -> Response {
  if request.values(:uri_path) != [".well-known", "core"] { return Response { code: :not_found } }
  if request.header.code != Code.get.number { return Response { code: :method_not_allowed } }
  Response { code: :content, options: [coap.number_option(:content_format, link_format)] }
}
