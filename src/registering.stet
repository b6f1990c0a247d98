// Carries out a request to register, refresh or leave, and works out its reply.
import addr { Endpoint }
import ./change { Change }
import ./coap { Message, Option, OptionName }
import ./protocol
import ./registration { Name, Registration }
import ./registry { Registry }
import ./replies { Refusal, Response }

pub fn reply_to(
  edit registry: Registry,
  request: Message,
  sender: Endpoint,
  now: MonotonicTime,
) -> Message {
  claim terminates
  claim if protocol.is_for_registry(request) { protocol.is_reply_to(result, request) }

  // Nothing about a device changes, now or later, unless the request names it and is accepted.
  claim every name: Text, later: MonotonicTime {
    if later >= now and registry.in_force(name, later) != (old registry).in_force(name, later) {
      (result.header.code == 0x41 and protocol.asks_to_register(request, name))
        or (result.header.code == 0x44 and protocol.asks_to_refresh(request, name))
        or (result.header.code == 0x42 and protocol.asks_to_leave(request, name))
    }
  }

  // A device is told that it has registered, refreshed or left only if it has.
  claim if result.header.code < 0x80 {
    Change.from_request(request) returns change and match change.action {
      :register(payload, labels, terms) => result.header.code == 0x41
        and Registration(change.name, payload, labels, terms, sender, now) returns accepted
        and registry.in_force(change.name, now) == accepted.as_of(now)
      :refresh(terms) => result.header.code == 0x44
        and (old registry).in_force(change.name, now) is some(current)
        and current.refreshed(terms, sender, now) returns accepted
        and registry.in_force(change.name, now) == accepted.as_of(now)
      :leave => result.header.code == 0x42 and registry.in_force(change.name, now) is none
    }
  }

  response = apply(edit registry, Change.from_request(request), sender, now) catch refusal {
    refusal.response()
  }

  response.into_reply(request)
}

fn apply(edit registry: Registry, change: Change, sender: Endpoint, now: MonotonicTime) -> Response
    fails Refusal {
  match change.action {
    :register(payload, labels, terms) => {
      registry.put(Registration(change.name, payload, labels, terms, sender, now), now)
      Response { code: :created, options: location_of(change.name) }
    }
    :refresh(terms) => {
      current = registry.find(change.name, now) else fail :not_registered
      refreshed = current.refreshed(terms, sender, now)
      registry.put(refreshed, now)
      Response { code: :changed }
    }
    :leave => {
      registry.remove(change.name)
      Response { code: :deleted }
    }
  }
}

fn location_of(name: Name) -> List<Option> {
  number = OptionName.location_path.number
  [Option { number, value: "rd" }, Option { number, value: name.bytes }]
}
