// Reads a request to register, refresh or leave.
import ./address { Base }
import ./coap { Code, Message }
import ./label { Label }
import ./protocol
import ./registration { Lifetime, Name, Terms }
import ./replies { Refusal }

pub type Action =
  | register(payload: Text, labels: List<Label>, terms: Terms)
  | refresh(terms: Terms)
  | leave

pub data Change { name: Name, action: Action }

pub fn Change.from_request(request: Message) -> Change fails Refusal {
  claim if succeeds {
    match result.action {
      :register(payload, labels, _) => protocol.asks_to_register(request, result.name)
        and payload.bytes == request.payload
        and protocol.are_labels_of(labels, protocol.label_queries(request))
      :refresh(_) => protocol.asks_to_refresh(request, result.name)
      :leave => protocol.asks_to_leave(request, result.name)
    }
  }

  method = request.header.code
  match request.values(:uri_path) {
    ["rd"] if method == Code.post.number => read_registration(request)
    ["rd"] => fail :only_post
    ["rd", name] if method == Code.post.number => read_refresh(request, name)
    ["rd", name] if method == Code.delete.number => read_leaving(request, name)
    ["rd", _] => fail :only_post_or_delete
    else => fail :wrong_path
  }
}

fn read_registration(request: Message) -> Change fails Refusal {
  claim if succeeds {
    protocol.gives(request, "ep", result.name)
      and result.action is :register(payload, labels, _)
      and payload.bytes == request.payload
      and protocol.are_labels_of(labels, protocol.label_queries(request))
  }

  if request.has(:content_format) and request.number(:content_format) != coap.link_format {
    fail :wrong_content_format
  }

  queries = request.queries()
  parameters = queries.map(query => Parameter(query))
  name = read_name(value_for(parameters, :device_name) else fail :no_name)
  terms = read_terms(parameters)
  given = parameters.filter(parameter => parameter.role is :label)
  prove are_parts_of(given, protocol.label_queries(request))
  labels = read_labels(given)
  Change { name, action: :register(request.payload.utf8() else fail :bad_links, labels, terms) }
}

fn read_refresh(request: Message, name: [u8]) -> Change fails Refusal {
  queries = request.queries()
  parameters = queries.map(query => {
    parameter = Parameter(query)
    if parameter.role is not :base | :lifetime { fail Refusal.unknown_parameter }
    parameter
  })

  if not request.payload.is_empty() { fail :refresh_with_payload }
  Change { name: read_name(name), action: :refresh(read_terms(parameters)) }
}

fn read_leaving(request: Message, name: [u8]) -> Change fails Refusal {
  if not request.queries().is_empty() { fail :unknown_parameter }
  Change { name: read_name(name), action: :leave }
}

// ## The parts of a query

type Role = device_name | base | lifetime | label

table role_of(name: [u8]) -> Role {
  "ep"   => :device_name
  "base" => :base
  "lt"   => :lifetime
  else   => :label
}

// One part of a query, which it borrows. The value is none if the part has no `=`.
data Parameter { role: Role, name: [u8], value: [u8]? }

fn Parameter.new(query: [u8]) -> Parameter {
  (name, value) = query.cut('=')
  Parameter { role: role_of(name), name, value }
}

spec fn are_parts_of(parameters: [Parameter], queries: [List<u8>]) -> Bool {
  parameters == queries.map(query => Parameter(query))
}

// Every value is read through this, which refuses a name that came earlier, or a missing value.
fn value_at(parameters: [Parameter], at: Size) -> [u8] fails Refusal {
  require at < parameters.size

  parameter = parameters[at]
  if parameters[..at].any(earlier => earlier.name == parameter.name) { fail :repeated_parameter }
  parameter.value else fail :no_value
}

// Returns none if no parameter has this role. It reads the last one, so that a repeat is refused.
fn value_for(parameters: [Parameter], role: Role) -> [u8]? fails Refusal {
  claim every request: Message {
    if succeeds and result is some(value) and are_parts_of(parameters, protocol.queries(request)) {
      match role {
        :device_name => protocol.gives(request, "ep", value)
        :base => protocol.gives(request, "base", value)
        :lifetime => protocol.gives(request, "lt", value)
        :label => true
      }
    }
  }

  value_at(parameters, try parameters.find_last_where(parameter => parameter.role == role))
}

// ## Their values

fn read_name(bytes: [u8]) -> Name fails Refusal {
  Name.of(bytes.utf8() else fail :bad_name) else fail :bad_name
}

fn read_terms(parameters: [Parameter]) -> Terms fails Refusal {
  Terms {
    base: value_for(parameters, :base).map(value => read_base(value)),
    lifetime: value_for(parameters, :lifetime).map(value => read_lifetime(value)),
  }
}

fn read_labels(given: [Parameter]) -> List<Label> fails Refusal {
  claim every queries: List<List<u8>> {
    if succeeds and are_parts_of(given, queries) { protocol.are_labels_of(result, queries) }
  }

  var labels = List<Label>()
  for at, parameter in given { labels.push(Label(parameter.name, value_at(given, at))) }
  labels
}

fn read_base(bytes: [u8]) -> Base fails Refusal {
  text = bytes.utf8() else fail :bad_base
  Base(text) catch _ { fail :bad_base }
}

fn read_lifetime(bytes: [u8]) -> Lifetime fails Refusal {
  Lifetime.of(bytes.parse_digits(10) else fail :bad_lifetime) else fail :bad_lifetime
}
