// Why a request may be refused, and how a response becomes the reply to its request.
import ./coap { Code, Header, Kind, Message, Option }

// The reasons are short, since they're sent to small devices.
pub table Refusal      | code: Code              | reason: Str {
  // Any request
  bad_option           | :bad_option             | "unsupported option"
  proxy_request        | :proxying_not_supported | "not a proxy"
  wrong_path           | :not_found              | "try /.well-known/core"
  // A lookup
  only_get             | :method_not_allowed     | "only GET"
  wrong_accept         | :not_acceptable         | "only link-format"
  paging               | :bad_request            | "no paging"
  bad_block_size       | :bad_request            | "bad block size"
  too_many_filters     | :bad_request            | "too many filters"
  nameless_filter      | :bad_request            | "filter has no name"
  past_the_end         | :bad_request            | "no such block"
  // A request under /rd
  only_post            | :method_not_allowed     | "only POST"
  only_post_or_delete  | :method_not_allowed     | "only POST or DELETE"
  wrong_content_format | :unsupported_format     | "only link-format"
  unknown_parameter    | :bad_request            | "unknown parameter"
  repeated_parameter   | :bad_request            | "repeated parameter"
  no_value             | :bad_request            | "parameter has no value"
  no_name              | :bad_request            | "ep is missing"
  bad_name             | :bad_request            | "bad name"
  bad_lifetime         | :bad_request            | "bad lt"
  bad_base             | :bad_request            | "bad base"
  bad_label_name       | :bad_request            | "bad label name"
  bad_label_value      | :bad_request            | "bad label value"
  reserved_label       | :bad_request            | "label name is reserved"
  bad_anchor           | :bad_request            | "anchor must be absolute"
  bad_links            | :bad_request            | "bad links"
  ep_attribute         | :bad_request            | "links can't have ep"
  refresh_with_payload | :bad_request            | "a refresh has no payload"
  not_registered       | :not_found              | "not registered"
  no_room              | :service_unavailable    | "no room"
}

// The parts of a reply that don't depend on how the request was sent.
pub data Response { code: Code, options: List<Option> = [], payload: List<u8> = [] }

pub fn Refusal.response(self) -> Response { Response { code: @code, payload: @reason.bytes } }

pub fn Response.into_reply(take self, request: Message) -> Message {
  Response { code, options, payload } = take self

  // A non-confirmable reply needs an id that this caller hasn't had from us lately. The request's
  // own is one, and takes no memory to choose.
  kind: Kind = if request.header.kind is :confirmable { :acknowledgment } else { :non_confirmable }
  Message {
    header: Header { kind, code: code.number, id: request.header.id },
    token: request.token,
    options,
    payload,
  }
}
