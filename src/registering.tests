// Option numbers and codes are written out here, as the RFCs give them.
import ./directory { Directory }
import ./helpers { at, from_port, request }
import ./link_file

test "a registration's reply says where to refresh it" {
  var registry = Registry()
  reply = reply_to(edit registry, request("POST /rd?ep=Lamp"), from_port(1), at(0s))
  expect reply.header.code == 0x41 and reply.payload.is_empty()
  expect reply.options == [Option { number: 8, value: "rd" }, Option { number: 8, value: "Lamp" }]
}

// ## A plain model, written from the rules

// These are in byte order.
table Device | text: Str {
  upper      | "Lamp"
  lower      | "lamp"
  longer     | "lamp-2"
}

// `sent` has BASE and NAME where those go.
table Payload | text: Str              | sent: Str {
  empty       | ""                     | ""
  relative    | "</on>;RT=x"           | `<BASE/on>;rt=x;ep="NAME"`
  two         | "<a:b>;anchor=up <c:>" | `<a:b>;anchor="BASE/up";ep="NAME",<c:>;ep="NAME"`
  invalid     | "<a>,<b c>"            | ""
  with_ep     | "<a>;ep=lamp"          | ""
}

type Small = Int where 0 <= it <= 3

// A lifetime of 0 is invalid.
data Query { host: Small?, lifetime: Small? }

fn Query.text(self) -> Text {
  (@host.map(host => "&base=coap://h{host}") else "") + (@lifetime.map(n => "&lt={n}") else "")
}

type Act = register(Payload, Query) | refresh(Query) | leave | wait(seconds: Small)
data Step { device: Device, port: Small, act: Act }
data Row { payload: Payload, host: Small?, port: Small, lifetime: Int, seconds_left: Int }

// Returns the code of the reply.
fn model_step(edit rows: Map<Device, Row>, step: Step) -> u8? {
  Step { device, port, act } = step
  match act {
    :register(payload, query) => {
      if payload is :invalid | :with_ep or query.lifetime == 0 { return 0x80 }
      lifetime = query.lifetime.map(n => Int(n)) else 90_000
      rows[device] = Row { payload, host: query.host, port, lifetime, seconds_left: lifetime }
      0x41
    }
    :refresh(query) => {
      if query.lifetime == 0 { return 0x80 }
      edit row = rows.get(device) else return 0x84
      if query.host is not none { row.host = query.host }
      if query.lifetime is some(lifetime) { row.lifetime = lifetime }
      row.port = port
      row.seconds_left = row.lifetime
      0x44
    }
    :leave => {
      rows.swap_remove(device)
      0x42
    }
    :wait(seconds) => {
      for _, edit row in rows { row.seconds_left -= seconds }
      rows.retain((_, row) => row.seconds_left > 0)
      none
    }
  }
}

fn model_answer(rows: Map<Device, Row>) -> Text {
  var answer = "<file:>"
  for device in Device.all {
    row = rows.get(device) else continue
    base = if row.host is some(host) { "coap://h{host}" } else { "coap://127.0.0.1:{row.port}" }
    if row.payload is not :empty {
      answer.add(",{row.payload.sent.replace("BASE", base).replace("NAME", device.text)}")
    }
  }

  answer
}

test "replies and answers agree with the model as devices come and go" (steps: List<Step>) {
  file = Directory(link_file.parse("<file:>"))
  var registry = Registry(), rows = Map<Device, Row>(), now = at(0s)
  for step in steps {
    name = step.device.text
    sent: Message? = match step.act {
      :register(payload, query) => request("POST /rd?ep={name}{query.text()}", payload.text)
      :refresh(query) => request("POST /rd/{name}?{query.text()}")
      :leave => request("DELETE /rd/{name}")
      :wait(seconds) => {
        now += Duration.from_seconds(seconds)
        none
      }
    }

    reply = sent.map(message => reply_to(edit registry, message, from_port(u16(step.port)), now))
    expect reply?.header.code == model_step(edit rows, step)
    expect registry.answer(file, [], now).utf8_lossy() == model_answer(rows)
  }
}
