// Tests of the whole server as devices register, refresh and leave.
import codec
import tasks
import server/scenarios {
  kill, move_clock, reload_config, start, udp_connect_to, udp_listen_at, wait,
}
import ./coap
import ./helpers { option }
import ./scenes {
  Delay, ask, block_of, code_for, found, found_in_blocks, lamp_answer, look_up_on_both_paths, send,
  with_server,
}

with scenarios

// ## Registering

const clock = "<coap://hub/clock>;rt=time"

fn lamp_links(base: Str) -> List<Text> {
  [
    "<{base}state>;rt=light;title=\"Hall, north; up\";ep=\"lamp\"",
    "<coap://docs/lamp>;anchor=\"{base}state\";ep=\"lamp\"",
  ]
}

fn register_lamp() {
  links = `<state>;RT=light;title="Hall, north; up",<coap://docs/lamp>;anchor="state"`
  reply = ask("POST /rd?ep=lamp&base=coap://Lamp.local/v1/", links)
  expect reply.header.code == 0x41 and reply.values(:location_path) == ["rd", "lamp"]
}

// The fan has registered from port 4000, with no base.
fn with_lamp_and_fan(scenario: fn()) {
  with_server(clock, () => {
    register_lamp()
    udp_listen_at("fan", 4000)
    udp_connect_to("fan", scenarios.port)
    expect code_for("POST /rd?ep=fan", "</on>;rt=fan", "fan") == 0x41
    scenario()
  })
}

test "devices register and are found, and a refresh moves their relative addresses" {
  with_lamp_and_fan(() => {
    register_lamp()
    links = lamp_links("coap://lamp.local/v1/")
    first = look_up_on_both_paths("ep=lamp")
    expect first.payload.utf8_lossy() == links.join(",")
    expect found("rt") == "{clock},<coap://127.0.0.1:4000/on>;rt=fan;ep=\"fan\",{links[0]}"

    udp_listen_at("moved", 4001)
    udp_connect_to("moved", scenarios.port)
    expect code_for("POST /rd/fan", client: "moved") == 0x44
    expect code_for("POST /rd/lamp", client: "moved") == 0x44
    expect found("ep=fan") == `<coap://127.0.0.1:4001/on>;rt=fan;ep="fan"`
    expect look_up_on_both_paths("ep=lamp") == first

    expect code_for("POST /rd/lamp?base=coap://10.0.0.9/v2/") == 0x44
    expect found("ep=lamp") == lamp_links("coap://10.0.0.9/v2/").join(",")
  })
}

test "a refused request changes nothing, not even a lifetime" {
  with_lamp_and_fan(() => {
    before = look_up_on_both_paths("")
    for query in ["", "?ep=..", "?ep=a&ep=b"] { expect code_for("POST /rd{query}") == 0x80 }
    for bad in ["lt=0", "lt=4294967296", "base=/v3/", "room="] {
      expect code_for("POST /rd?ep=lamp&{bad}") == 0x80
    }

    for payload in ["<a>,<b c>", "<a>;EP=fan", "@base <coap://x/> <a>"] {
      expect code_for("POST /rd?ep=lamp", payload) == 0x80
    }

    expect code_for("POST /rd/lamp?lt=1", "<a>") == 0x80
    plain_text = option(12, [])
    expect ask("POST /rd?ep=lamp", "<a>", options: [plain_text]).header.code == 0x8f
    expect code_for("GET /rd") == 0x85 and code_for("POST /rd-lookup/res") == 0x85
    expect code_for("POST /rd/Lamp") == 0x84
    wait(2s)
    expect look_up_on_both_paths("") == before
  })
}

test "a payload is refused if a link's address is commented out and its attributes aren't" {
  with_server("\n", () => {
    expect code_for("POST /rd?ep=p&base=coap://p", "</x>;rt=temp") == 0x41
    expect code_for("POST /rd?ep=p&base=coap://p", "</x>;rt=temp\n#</y>\n;rt=light") == 0x80
    expect found("ep=p") == `<coap://p/x>;rt=temp;ep="p"`
  })
}

test "an `ep` in the file doesn't reserve a name, and stays when that device leaves" {
  with_server("<coap://h/a>;ep=lamp", () => {
    expect code_for("POST /rd?ep=lamp&base=coap://l", "</on>") == 0x41
    expect found("ep=lamp") == `<coap://h/a>;ep=lamp,<coap://l/on>;ep="lamp"`
    expect code_for("DELETE /rd/lamp") == 0x42
    expect found("ep=lamp") == "<coap://h/a>;ep=lamp"
  })
}

test "a registration ignores options that it has no use for, but not one that's too long" {
  with_server("\n", () => {
    // These are two Content-Formats, an Accept and a Block2.
    options = [option(12, [40]), option(12, []), option(17, []), option(23, [0x17])]
    var request = helpers.request("POST /rd?ep=a", "<a:>", options)
    request.header.kind = :non_confirmable
    reply = coap.decode(send("phone", coap.encode(request)))
    expect reply.header == coap.Header { kind: :non_confirmable, code: 0x41, id: request.header.id }
    expect found("") == `<a:>;ep="a"`

    expect code_for("POST /rd?ep=a&n={"x".repeat(254)}", "<b:>") == 0x82
    expect found("") == `<a:>;ep="a"`
    expect code_for("POST /rd?ep=a&n={"x".repeat(253)}", "<b:>") == 0x41
  })
}

test "a device drops out when it falls silent, however the date is changed" {
  jump = each(0s, 2400h, -2400h)
  with_server(clock, () => {
    expect code_for("POST /rd?ep=door&lt=3&base=coap://door", "</open>") == 0x41
    wait(2s)
    expect code_for("POST /rd/door") == 0x44
    move_clock(jump)
    wait(2s)
    expect found("ep=door") == `<coap://door/open>;ep="door"`
    wait(2s)
    expect found("ep=door") == "" and code_for("POST /rd/door") == 0x84
  })
}

test "a device that leaves changes the tags of just the answers that it was in" {
  with_lamp_and_fan(() => {
    (everything, lamp) = (block_of("", 0), block_of("ep=lamp", 0))
    for _ in 0..2 { expect code_for("DELETE /rd/fan") == 0x42 }
    expect block_of("", 1).tag != everything.tag

    whole = lamp_links("coap://lamp.local/v1/").join(",")
    var joined = copy lamp.payload
    for number in 1..whole.size.ceil_div(16) {
      block = block_of("ep=lamp", u32(number))
      expect block.tag == lamp.tag
      joined.extend(block.payload)
    }

    expect joined == whole.bytes
  })
}

test "a reload keeps registrations, and a restart forgets them" {
  with_server(clock, () => {
    register_lamp()
    date = "<coap://hub/date>;rt=time"
    reload_config([("home.links", date)])
    expect found("rt") == "{date},{lamp_links("coap://lamp.local/v1/")[0]}"

    kill()
    start([])
    expect found("rt") == date and code_for("POST /rd/lamp") == 0x84
  })
}

test "callers get whole answers while several devices come and go" (delays_ms: [Delay; 2]) {
  with_server(() => {
    for i in 0..2 {
      udp_connect_to("caller-{i}", scenarios.port)
      udp_connect_to("d{i}", scenarios.port)
    }

    (answers, _) = simulate(
      only: [],
      () => tasks.all(
        () => tasks.map_index(2, i => found_in_blocks("rt=light", "caller-{i}", may_shrink: true)),
        () => tasks.map_index(2, i => {
          _ = tasks.sleep(Duration.from_ms(delays_ms[i]))
          expect code_for("POST /rd?ep=d{i}", "<a:{i}>;rt=light", "d{i}") == 0x41
          expect found_in_blocks("rt=light", "d{i}", may_shrink: true).contains("<a:{i}>")
          expect code_for("DELETE /rd/d{i}", client: "d{i}") == 0x42
        }),
      ),
    )

    (first, second) = (`,<a:0>;rt=light;ep="d0"`, `,<a:1>;rt=light;ep="d1"`)
    endings: List<Text> = ["", first, second, first + second]
    expect answers.all(answer => endings.any(ending => answer == lamp_answer + ending))
    expect found_in_blocks("rt=light") == lamp_answer
  })
}

// ## Labels

const probe_in = `<coap://probe/in>;rt=temp;room="Küche 1";ep="probe"`

fn with_labeled_devices(scenario: fn()) {
  with_server("<coap://hub/date>;rt=time", () => {
    expect code_for(
      "POST /rd?ep=lamp&base=coap://lamp&room=hall&floor=2",
      "</on>;rt=light,</level>",
    ) == 0x41
    probe_links = "</in>;rt=temp,</out>;ROOM=yard;rt=temp"
    expect code_for("POST /rd?room=Küche 1&ep=probe&base=coap://probe", probe_links) == 0x41
    scenario()
  })
}

test "a device is found by its labels, except where a link has its own attribute" {
  with_labeled_devices(() => {
    ending = `;room="hall";floor="2";ep="lamp"`
    expect found("room=hall") == "<coap://lamp/on>;rt=light{ending},<coap://lamp/level>{ending}"
    expect found("rt=temp") == probe_in + `,<coap://probe/out>;room=yard;rt=temp;ep="probe"`
    expect found("room=Kü*") == probe_in and found("room=Küche") == ""
    expect found("rt=time") == "<coap://hub/date>;rt=time"
  })
}

test "a refresh keeps the labels, and a bad or misplaced label changes nothing" {
  with_labeled_devices(() => {
    expect code_for("POST /rd/lamp?base=coap://lamp2") == 0x44
    expect found("floor=2&rt=light") == `<coap://lamp2/on>;rt=light;room="hall";floor="2";ep="lamp"`

    before = look_up_on_both_paths("")
    queries: List<Text> = [
      "room",
      "room=",
      "Room=hall",
      "2nd=x",
      "room=a&room=b",
      "{"a".repeat(33)}=x",
      "room=a\nb",
      "href=a:b",
      "anchor=hall",
    ]
    for bad in queries {
      reply = ask("POST /rd?ep=lamp&{bad}", "</x>")
      expect reply.header.code == 0x80 and not reply.payload.is_empty()
    }

    expect code_for("POST /rd/lamp?room=attic") == 0x80
    expect code_for("DELETE /rd/lamp?room=hall") == 0x80
    expect look_up_on_both_paths("") == before
  })
}

test "registering again replaces all the labels, even with none" {
  with_labeled_devices(() => {
    expect code_for("POST /rd?ep=lamp&base=coap://lamp&et=oic.d.light", "</on>") == 0x41
    expect found("ep=lamp") == `<coap://lamp/on>;et="oic.d.light";ep="lamp"`
    expect found("room=hall") == "" and found("room=Kü*") == probe_in

    expect code_for("POST /rd?ep=lamp&base=coap://lamp", "</on>") == 0x41
    expect found("ep=lamp") == `<coap://lamp/on>;ep="lamp"`

    // This is the tag that the server gave this answer before there were labels.
    expect codec.hex(look_up_on_both_paths("ep=lamp").values(:etag)[0]) == "83c0a4f5b4ab9f3d"
  })
}
