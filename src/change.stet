// Reads a request to register, refresh or leave.
import ./address { Base }
import ./coap { Code, Message, OptionValue }
import ./label { Label }
import ./protocol
import ./registration { Lifetime, Name, Terms }
import ./replies { Refusal }

pub type Action =
  | register(payload: Text, labels: List<Label>, terms: Terms)
  | refresh(terms: Terms)
  | leave

pub data Change { name: Name, action: Action }

pub fn Change.from_request(request: Message) -> Change fails Refusal {
  claim if succeeds {
    match result.action {
      :register(payload, labels, _) => protocol.asks_to_register(request, result.name)
        and payload.bytes == request.payload
        and protocol.are_labels_of(labels, protocol.label_queries(request))
      :refresh(_) => protocol.asks_to_refresh(request, result.name)
      :leave => protocol.asks_to_leave(request, result.name)
    }
  }

  method = request.header.code
  match request.values(:uri_path) {
    ["rd"] if method == Code.post.number => read_registration(request)
    ["rd"] => fail :only_post
    ["rd", name] if method == Code.post.number => read_refresh(request, name)
    ["rd", name] if method == Code.delete.number => read_leaving(request, name)
    ["rd", _] => fail :only_post_or_delete
    else => fail :wrong_path
  }
}

fn read_registration(request: Message) -> Change fails Refusal {
  if request.has(:content_format) and request.number(:content_format) != coap.link_format {
    fail :wrong_content_format
  }

  name = read_name(parameter(request, "ep") else fail :no_name)
  terms = read_terms(request)
  labels = read_labels(request)
  Change { name, action: :register(request.payload.utf8() else fail :bad_links, labels, terms) }
}

fn read_refresh(request: Message, name: [u8]) -> Change fails Refusal {
  allow_parameters(request, ["base", "lt"])
  if not request.payload.is_empty() { fail :refresh_with_payload }
  Change { name: read_name(name), action: :refresh(read_terms(request)) }
}

fn read_leaving(request: Message, name: [u8]) -> Change fails Refusal {
  allow_parameters(request, [])
  Change { name: read_name(name), action: :leave }
}

fn allow_parameters(request: Message, keys: [Str]) fails Refusal {
  if not request.queries().all(query => keys.any(key => query.cut('=').0 == key.bytes)) {
    fail :unknown_parameter
  }
}

// Returns the value of `key=value` in the query, or none if it isn't there.
fn parameter(request: Message, key: [u8]) -> List<u8>? fails Refusal {
  claim if succeeds and result is some(value) { protocol.gives(request, key, value) }

  found = request.queries().filter(query => query.cut('=').0 == key)
  if found.size > 1 { fail :repeated_parameter }
  query = try found.first()
  copy (query.cut('=').1 else fail :no_value)
}

fn read_name(bytes: [u8]) -> Name fails Refusal {
  Name.of(bytes.utf8() else fail :bad_name) else fail :bad_name
}

fn read_terms(request: Message) -> Terms fails Refusal {
  Terms {
    base: parameter(request, "base").map(value => read_base(value)),
    lifetime: parameter(request, "lt").map(value => read_lifetime(value)),
  }
}

fn read_labels(request: Message) -> List<Label> fails Refusal {
  claim if succeeds {
    protocol.are_labels_of(result, protocol.label_queries(request))
  }

  given = label_queries(request)
  var labels = List<Label>()
  for query in given {
    (name, value) = query.cut('=')
    if labels.any(earlier => earlier.attribute.name.bytes == name) { fail :repeated_parameter }
    labels.push(Label(name, value else fail :no_value))
  }

  labels
}

fn label_queries(request: Message) -> List<OptionValue> {
  claim result == protocol.label_queries(request)

  request.queries().filter(query => query.cut('=').0 is not "ep" | "base" | "lt")
}

fn read_base(bytes: [u8]) -> Base fails Refusal {
  text = bytes.utf8() else fail :bad_base
  Base(text) catch _ { fail :bad_base }
}

fn read_lifetime(bytes: [u8]) -> Lifetime fails Refusal {
  Lifetime.of(bytes.parse_digits(10) else fail :bad_lifetime) else fail :bad_lifetime
}
