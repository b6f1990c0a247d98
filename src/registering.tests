// Option numbers and codes are written out here, as the RFCs give them.
import ./directory { Directory }
import ./helpers { at, from_port, request }
import ./link_parser

test "a registration's reply says where to refresh it" {
  var registry = Registry()
  reply = reply_to(edit registry, request("POST /rd?ep=Lamp"), from_port(1), at(0s))
  expect reply.header.code == 0x41 and reply.payload.is_empty()
  expect reply.options == [Option { number: 8, value: "rd" }, Option { number: 8, value: "Lamp" }]
}

// ## A plain model, written from the rules

// These are in byte order.
table Device | text: Str {
  upper      | "Lamp"
  lower      | "lamp"
  longer     | "lamp-2"
}

// `sent` has BASE, LABELS and NAME where those go, and OTHERS for the labels other than `room`.
table Payload | text: Str              | sent: Str {
  empty       | ""                     | ""
  relative    | "</on>;RT=x"           | `<BASE/on>;rt=xLABELS;ep="NAME"`
  two         | "<a:b>;anchor=up <c:>" | `<a:b>;anchor="BASE/up"LABELS;ep="NAME",<c:>LABELS;ep="NAME"`
  own_room    | "<a:>;Room=yard <b:>"  | `<a:>;room=yardOTHERS;ep="NAME",<b:>LABELS;ep="NAME"`
  invalid     | "<a>,<b c>"            | ""
  with_ep     | "<a>;ep=lamp"          | ""
}

table Labels | query: Str          | sent: Str                 | others: Str {
  unlabeled  | ""                  | ""                        | ""
  hall       | "&room=hall"        | `;room="hall"`            | ""
  several    | "&z=1&room=a,b&d=;" | `;z="1";room="a,b";d=";"` | `;z="1";d=";"`
  repeated   | "&room=a&room=a"    | ""                        | ""
}

type Small = Int where 0 <= it <= 3

// A lifetime of 0 is invalid.
data Query { host: Small?, lifetime: Small? }

fn Query.text(self) -> Text {
  (@host.map(host => "&base=coap://h{host}") else "") + (@lifetime.map(n => "&lt={n}") else "")
}

type Act =
  | register(Payload, Labels, Query)
  | refresh(Query)
  | refresh_with_label
  | leave
  | wait(seconds: Small)

data Step { device: Device, port: Small, act: Act }

data Row {
  payload: Payload,
  labels: Labels,
  host: Small?,
  port: Small,
  lifetime: Int,
  seconds_left: Int,
}

// Returns the code of the reply.
fn model_step(edit rows: Map<Device, Row>, step: Step) -> u8? {
  Step { device, port, act } = step
  match act {
    :register(payload, labels, query) => {
      if payload is :invalid | :with_ep or query.lifetime == 0 { return 0x80 }
      if labels is :repeated { return 0x80 }
      lifetime = query.lifetime.map(n => Int(n)) else 90_000
      rows[device] = Row {
        payload,
        labels,
        host: query.host,
        port,
        lifetime,
        seconds_left: lifetime,
      }

      0x41
    }
    :refresh(query) => {
      if query.lifetime == 0 { return 0x80 }
      edit row = rows.get(device) else return 0x84
      if query.host is not none { row.host = query.host }
      if query.lifetime is some(lifetime) { row.lifetime = lifetime }
      row.port = port
      row.seconds_left = row.lifetime
      0x44
    }
    :refresh_with_label => 0x80
    :leave => {
      rows.swap_remove(device)
      0x42
    }
    :wait(seconds) => {
      for _, edit row in rows { row.seconds_left -= seconds }
      rows.retain((_, row) => row.seconds_left > 0)
      none
    }
  }
}

fn model_answer(rows: Map<Device, Row>) -> Text {
  var answer = "<file:>"
  for device in Device.all {
    row = rows.get(device) else continue
    base = if row.host is some(host) { "coap://h{host}" } else { "coap://127.0.0.1:{row.port}" }
    if row.payload is not :empty {
      sent =
        row.payload.sent.replace("LABELS", row.labels.sent).replace("OTHERS", row.labels.others)
      answer.add(",{sent.replace("BASE", base).replace("NAME", device.text)}")
    }
  }

  answer
}

test "replies and answers agree with the model as devices come and go" (steps: List<Step>) {
  file = Directory(link_parser.parse("<file:>"))
  var registry = Registry(), rows = Map<Device, Row>(), now = at(0s)
  for step in steps {
    name = step.device.text
    sent: Message? = match step.act {
      :register(payload, labels, query) =>
        request("POST /rd?ep={name}{labels.query}{query.text()}", payload.text)
      :refresh(query) => request("POST /rd/{name}?{query.text()}")
      :refresh_with_label => request("POST /rd/{name}?lt=1&room=attic")
      :leave => request("DELETE /rd/{name}")
      :wait(seconds) => {
        now += Duration.from_seconds(seconds)
        none
      }
    }

    reply = sent.map(message => reply_to(edit registry, message, from_port(u16(step.port)), now))
    expect reply?.header.code == model_step(edit rows, step)
    expect registry.answer(file, [], now).utf8_lossy() == model_answer(rows)
  }
}
