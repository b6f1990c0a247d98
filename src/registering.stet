// Carries out a request to register, refresh or leave, and works out its reply.
import addr { Endpoint }
import ./change { Change }
import ./coap { Message, Option, OptionName }
import ./registration { Name, Registration }
import ./registry { Registry }
import ./replies { Refusal, Response }

pub fn reply_to(
  edit registry: Registry,
  request: Message,
  sender: Endpoint,
  now: MonotonicTime,
) -> Message {
  claim terminates

  response = apply(edit registry, Change.from_request(request), sender, now) catch refusal {
    refusal.response()
  }

  response.into_reply(request)
}

fn apply(edit registry: Registry, change: Change, sender: Endpoint, now: MonotonicTime) -> Response
    fails Refusal {
  match change.action {
    :register(payload, terms) => {
      registry.put(Registration(change.name, payload, terms, sender, now), now)
      Response { code: :created, options: location_of(change.name) }
    }
    :refresh(terms) => {
      current = registry.find(change.name, now) else fail :not_registered
      refreshed = current.refreshed(terms, sender, now)
      registry.put(refreshed, now)
      Response { code: :changed }
    }
    :leave => {
      registry.remove(change.name)
      Response { code: :deleted }
    }
  }
}

fn location_of(name: Name) -> List<Option> {
  number = OptionName.location_path.number
  [Option { number, value: "rd" }, Option { number, value: name.bytes }]
}
