// These tests run the real main on a simulated network and clock.
import codec
import file_details
import server/scenarios {
  checkpoint, kill, move_clock, reload_config, remove_file, run_command, send_sigterm, start,
  udp_connect_to, udp_listen_at, wait, write_bytes, write_file,
}
import ./blocks
import ./helpers

with scenarios

const lamp_file = "@base <coap://lamp> </on>;rt=light"
const lamp_answer = "<coap://lamp/on>;rt=light"

fn with_server(links: Str = lamp_file, scenario: fn()) {
  scenarios.run(
    main,
    settings: ["--listen", "127.0.0.1:8090", "--links", "home.links"],
    files: [("home.links", links)],
    () => {
      udp_connect_to("phone", scenarios.port)
      scenario()
    },
  )
}

// Returns the reply, which is empty if there was none.
fn send(client: Str, datagram: [u8]) -> List<u8> { write_bytes(client, datagram, 100ms).bytes() }

// Sends a request such as "POST /rd?ep=lamp", and returns its reply.
fn ask(
  line: Str,
  payload: Str = "",
  client: Str = "phone",
  options: [coap.Option] = [],
) -> Message {
  coap.decode(send(client, coap.encode(helpers.request(line, payload, options))))
}

fn code_for(line: Str, payload: Str = "", client: Str = "phone") -> u8 {
  ask(line, payload, client).header.code
}

// Expects the same 2.05 from each path, and returns it.
fn look_up_on_both_paths(query: Str) -> Message {
  reply = ask("GET /.well-known/core?{query}")
  expect reply.header.code == 0x45 and ask("GET /rd-lookup/res?{query}") == reply
  reply
}

// The links that both paths give for this query.
fn found(query: Str) -> Text { look_up_on_both_paths(query).payload.utf8_lossy() }

data Received { tag: List<u8>, payload: List<u8>, has_more: Bool }

data PastTheEnd {}

// Fetches one 16-byte block of an answer.
fn block_of(query: Str, number: u32, client: Str = "phone") -> Received
    fails PastTheEnd | coap.Malformed {
  options = [coap.number_option(:block2, number * 16)]
  reply = ask("GET /.well-known/core?{query}", client: client, options: options)
  if number > 0 and reply.header.code == 0x80 and reply.payload == "no such block" {
    fail PastTheEnd {}
  }

  expect reply.header.code == 0x45
  [tag] = reply.values(:etag) else panic("a block has one tag")
  block_option = reply.number(:block2) else panic("a block has this option")
  Received { tag, payload: reply.payload, has_more: (block_option & 8) != 0 }
}

// Fetches every block, and starts again whenever the answer changes, as a caller should.
fn found_in_blocks(query: Str, client: Str = "phone", may_shrink: Bool = false) -> Text {
  var received = List<Received>()
  while received.last()?.has_more != false {
    block = block_of(query, u32(received.size), client) catch PastTheEnd(_) {
      expect may_shrink
      received.clear()
      continue
    }

    if received.all(earlier => earlier.tag == block.tag) {
      received.push(block)
    } else {
      received.clear()
    }
  }

  concat(received.map(block => block.payload[..])).utf8_lossy()
}

// Returns what the server prints as it refuses to start with these links.
fn complaint_about(links: Str) -> Text {
  write_file("bad.links", links)
  refused = run_command("--listen 127.0.0.1:8091 --links bad.links")
  expect refused.exit_code == 2
  refused.stderr
}

// ## Exact bytes

// These datagrams are built by hand, so that they don't depend on the server's own encoder.
const core_path = concat([[0xbb], ".well-known", [0x04], "core"])

test "a request is answered in kind, with its id and its token" {
  with_server(() => {
    content = concat([[0x48], blocks.tag_of(lamp_answer), [0x81, 40, 0xff], lamp_answer])
    expect send("phone", concat([[0x41, 0x01, 1, 2, 0xaa], core_path]))
      == concat([[0x61, 0x45, 1, 2, 0xaa], content])
    expect send("phone", concat([[0x50, 0x01, 1, 3], core_path]))
      == concat([[0x50, 0x45, 1, 3], content])
  })
}

test "another path is 4.04, and another method is 4.05" {
  with_server(() => {
    not_found = concat([[0x60, 0x84, 0, 1, 0xff], "try /.well-known/core"])
    expect send("phone", [0x40, 0x01, 0, 1]) == not_found
    expect send("phone", concat([[0x40, 0x01, 0, 1], core_path, [0x00]])) == not_found
    expect send("phone", concat([[0x40, 0x02, 0, 2], core_path]))
      == concat([[0x60, 0x85, 0, 2, 0xff], "only GET"])
  })
}

test "apart from paging, /rd-lookup/res answers exactly as /.well-known/core does" {
  lookup_path = concat([[0xb9], "rd-lookup", [0x03], "res"])
  endings: List<List<u8>> = [[], concat([[0x44], "rt=x"]), [0x41, '='], [0x60], [0xc1, 0x10]]
  with_server(() => {
    for method in [u8(0x01), 0x02] {
      for options in endings {
        expect send("phone", concat([[0x40, method, 0, 1], lookup_path, options]))
          == send("phone", concat([[0x40, method, 0, 1], core_path, options]))
      }
    }
  })
}

test "paging is refused on /rd-lookup/res, and is a filter on /.well-known/core" {
  with_server("<coap://h/a>;rt=light,<coap://h/b>;count=10", () => {
    for query in ["rt=light&count=10", "page=0&count=10", "page=1", "COUNT"] {
      reply = ask("GET /rd-lookup/res?{query}")
      expect reply.header.code == 0x80 and reply.payload == "no paging"
    }

    expect found("rt=light") == "<coap://h/a>;rt=light" and found("counter=10") == ""
    expect ask("GET /.well-known/core?count=10").payload == "<coap://h/b>;count=10"

    expect code_for("POST /rd?ep=p&page=1&count=2", "<a:>") == 0x41
    expect ask("GET /.well-known/core?page=1").payload == `<a:>;page="1";count="2";ep="p"`
  })
}

test "a confirmable message is reset if it's a ping, a response or malformed" {
  with_server(() => {
    expect send("phone", [0x40, 0x00, 0, 1]) == [0x70, 0, 0, 1]
    expect send("phone", [0x40, 0x45, 0, 2]) == [0x70, 0, 0, 2]
    expect send("phone", [0x40, 0x01, 0, 3, 0xff]) == [0x70, 0, 0, 3]
  })
}

test "anything else that isn't a request gets no reply" {
  with_server(() => {
    expect send("phone", [0x40]).is_empty()
    expect send("phone", [0x00, 0x01, 0, 0]).is_empty()
    expect send("phone", [0x50, 0x45, 0, 1]).is_empty()
    expect send("phone", [0x50, 0x01, 0, 2, 0xff]).is_empty()
    expect send("phone", concat([[0x60, 0x01, 0, 3], core_path])).is_empty()
    expect send("phone", [0x70, 0x00, 0, 4]).is_empty()
  })
}

test "a request of 1,500 bytes gets a reply, and a longer one gets none" {
  with_server(() => {
    // A GET's payload is ignored, so these would still be valid if they were cut short.
    head = concat([[0x40, 0x01, 0, 1], core_path, [0xff]])
    for size in [1501, 9000] {
      expect send("phone", concat([head, "x".repeat(size - head.size)])).is_empty()
    }

    expect send("phone", concat([head, "x".repeat(1500 - head.size)])).ends_with(lamp_answer)
  })
}

test "a reply doesn't depend on who asks, or on what was asked before" {
  // These all have the same id and token, so a server that remembered one would mix them up.
  head = concat([[0x41, 0x01, 0, 1, 0xaa], core_path])
  requests = [
    head,
    concat([head, [0x48], "rt=light", [0x80]]),
    concat([head, [0x48], "rt=other", [0x80]]),
    concat([head, [0xc1, 0x10]]),
    concat([head, [0xff]]),
  ]

  with_server(() => {
    udp_connect_to("tablet", scenarios.port)
    forward = requests.map(request => send("phone", request))
    expect Set.of(forward).size == requests.size
    expect requests.reversed().map(request => send("tablet", request)) == forward.reversed()
  })
}

test "the server doesn't start with a file that's missing or invalid" {
  scenarios.run(main, autostart: false, files: [("bad.links", "# lamp\n</on>")], () => {
    bad = run_command("--listen 127.0.0.1:8090 --links bad.links")
    expect bad.exit_code == 2
    reason = "a relative address needs an @base before it, on line 2, column 2"
    expect bad.stderr == "finder: --links: \"bad.links\": \"{reason}\"\n"

    missing = run_command("--listen 127.0.0.1:8090 --links missing.links")
    expect missing.exit_code == 2 and missing.stderr.contains("missing.links")
  })
}

test "a file is refused if a link's address is commented out and its attributes aren't" {
  (links, place) = each(
    ("@base <coap://h>\n</x>;rt=temp\n#</y>\n  ;rt=light\n", "on line 4, column 3"),
    ("<coap://h/x>;rt=temp\n## <coap://h/y>\n# gone\n;rt=light\n", "on line 4, column 1"),
  )
  with_server(() => {
    since = checkpoint()
    write_file("home.links", links)
    wait(7s)
    expect found_in_blocks("rt=light") == lamp_answer
    expect since.was_logged(place) and complaint_about(links).contains(place)
  })
}

test "an error's line counts a lone CR, and counts a CR LF once" {
  (first, second) = each(("\r", "\r"), ("\r\n", "\r"), ("\r\n", "\r\n"))
  with_server(() => {
    complaint = complaint_about("<coap://h/a>{first}<coap://h/b>{second}oops")
    expect complaint.contains("on line 3, column 1\"")
  })
}

test "the server stops cleanly when it's told to" {
  with_server(() => {
    since = checkpoint()
    send_sigterm()
    expect since.exit_codes() == [0]
  })
}

// ## Transfers

// Both of its blocks differ from lamp_answer's, so a mix of the two would show.
const bulb_answer = "<coap://bulb/up>;rt=light;obs"

test "a transfer goes on after a restart, from another address, and after an edit to other links" {
  with_server(() => {
    first = block_of("rt=light", 0)
    kill()
    start([])
    reload_config([("home.links", "{lamp_file} </heat>;rt=temperature")])
    expect found("").ends_with("rt=temperature")

    udp_connect_to("tablet", scenarios.port)
    second = block_of("rt=light", 1, "tablet")
    expect second.tag == first.tag and first.payload + second.payload == lamp_answer
  })
}

test "an edit is noticed without a signal, and changes the tag" {
  with_server(() => {
    before = block_of("rt=light", 1)
    write_file("home.links", bulb_answer)
    wait(7s)
    expect block_of("rt=light", 1).tag != before.tag
    expect found_in_blocks("rt=light") == bulb_answer
  })
}

test "a file that's invalid, empty or gone leaves the last good links in use" {
  with_server(() => {
    since = checkpoint()
    reload_config([("home.links", "{bulb_answer};title=\"")])
    expect since.was_logged("this quote is never closed")
    expect found_in_blocks("rt=light") == lamp_answer

    reload_config([("home.links", "")])
    expect found_in_blocks("rt=light") == lamp_answer

    remove_file("home.links")
    wait(7s)
    expect found_in_blocks("rt=light") == lamp_answer

    reload_config([("home.links", bulb_answer)])
    expect found_in_blocks("rt=light") == bulb_answer
  })
}

// All but the last are as long as lamp_file.
table Version | text: Str                            | answer: Str? {
  lamp        | lamp_file                            | lamp_answer
  bulb        | "@base <coap://bulb> </up>;rt=light" | "<coap://bulb/up>;rt=light"
  invalid     | "@base <coap://bulb> </up ;rt=light" | none
  empty       | ""                                   | none
}

table Pause  | time: Duration {
  moment     | 300ms
  one_check  | 2s
  two_checks | 4s
  promised   | 10s
  long       | 70s
}

data Edit { version: Version, keeps_date: Bool, pause: Pause, ends_with_sighup: Bool = false }
type Edits = List<Edit> where it.size <= 6

fn Edit.make(self) {
  before = scenarios.main_host().run_function(() => io.stat("home.links")) else panic("it's there")
  write_file("home.links", @version.text)
  if @keeps_date {
    scenarios.main_host().run_function(() => {
      file_details.set_times("home.links", before.modified, before.modified)
    })
  }

  wait(@pause.time)
}

fn check_edits(edits: [Edit]) {
  with_server(() => {
    // A file that wasn't left for ten seconds may or may not have been loaded.
    var possible: List<Text> = [lamp_answer]
    for step in edits {
      step.make()
      if step.version.answer is some(answer) {
        if step.pause.time >= 10s { possible.clear() }
        possible.push(answer)
      }

      expect possible.has(found(""))
      if step.version.answer is not none and step.pause.time >= 10s {
        since = checkpoint()
        wait(20s)
        expect not since.was_logged("reload")
      }

      if step.ends_with_sighup {
        reload_config([])
        expect possible.has(found(""))
      }
    }
  })
}

test "after any edits, a valid file is in use within ten seconds, and then adds nothing to the log" (
  edits: Edits,
) {
  check_edits(edits)
}

test "an invalid file isn't retried once it's mended, even if that keeps its size and date" {
  check_edits([
    Edit { version: :invalid, keeps_date: false, pause: :promised },
    Edit { version: :invalid, keeps_date: true, pause: :promised },
    Edit { version: each(Version.lamp, Version.bulb), keeps_date: true, pause: :promised },
  ])
}

test "an invalid file is logged, even if it has the old one's size and date" {
  with_server(() => {
    wait(3s)
    since = checkpoint()
    Edit { version: :invalid, keeps_date: true, pause: :promised }.make()
    expect since.was_logged("expected `>`") and found("") == lamp_answer
  })
}

test "a file that's emptied just as a change is caught up with isn't loaded" {
  seconds = each(0..10)
  with_server(() => {
    wait(3s)
    Edit { version: :bulb, keeps_date: true, pause: :moment }.make()
    wait(Duration.from_seconds(seconds))
    write_file("home.links", "")
    wait(10s)
    reload_config([])
    expect [lamp_answer, Version.bulb.answer else ""].has(found(""))
  })
}

type Delay = Int where 0 <= it <= 400

test "callers who fetch during a reload get the old answer or the new one" (delay_ms: Delay) {
  with_server(() => {
    for i in 0..3 { udp_connect_to("caller-{i}", scenarios.port) }
    (answers, _) = simulate(
      only: [],
      () => tasks.all(
        () => tasks.map_index(3, i => found_in_blocks("rt=light", "caller-{i}")),
        () => {
          _ = tasks.sleep(Duration.from_ms(delay_ms))
          reload_config([("home.links", bulb_answer)])
        },
      ),
    )
    expect answers.all(answer => answer == lamp_answer or answer == bulb_answer)
  })
}

// ## Registering

const clock = "<coap://hub/clock>;rt=time"

fn lamp_links(base: Str) -> List<Text> {
  [
    "<{base}state>;rt=light;title=\"Hall, north; up\";ep=\"lamp\"",
    "<coap://docs/lamp>;anchor=\"{base}state\";ep=\"lamp\"",
  ]
}

fn register_lamp() {
  links = `<state>;RT=light;title="Hall, north; up",<coap://docs/lamp>;anchor="state"`
  reply = ask("POST /rd?ep=lamp&base=coap://Lamp.local/v1/", links)
  expect reply.header.code == 0x41 and reply.values(:location_path) == ["rd", "lamp"]
}

// The fan has registered from port 4000, with no base.
fn with_lamp_and_fan(scenario: fn()) {
  with_server(clock, () => {
    register_lamp()
    udp_listen_at("fan", 4000)
    udp_connect_to("fan", scenarios.port)
    expect code_for("POST /rd?ep=fan", "</on>;rt=fan", "fan") == 0x41
    scenario()
  })
}

test "devices register and are found, and a refresh moves their relative addresses" {
  with_lamp_and_fan(() => {
    register_lamp()
    links = lamp_links("coap://lamp.local/v1/")
    first = look_up_on_both_paths("ep=lamp")
    expect first.payload.utf8_lossy() == links.join(",")
    expect found("rt") == "{clock},<coap://127.0.0.1:4000/on>;rt=fan;ep=\"fan\",{links[0]}"

    udp_listen_at("moved", 4001)
    udp_connect_to("moved", scenarios.port)
    expect code_for("POST /rd/fan", client: "moved") == 0x44
    expect code_for("POST /rd/lamp", client: "moved") == 0x44
    expect found("ep=fan") == `<coap://127.0.0.1:4001/on>;rt=fan;ep="fan"`
    expect look_up_on_both_paths("ep=lamp") == first

    expect code_for("POST /rd/lamp?base=coap://10.0.0.9/v2/") == 0x44
    expect found("ep=lamp") == lamp_links("coap://10.0.0.9/v2/").join(",")
  })
}

test "a refused request changes nothing, not even a lifetime" {
  with_lamp_and_fan(() => {
    before = look_up_on_both_paths("")
    for query in ["", "?ep=..", "?ep=a&ep=b"] { expect code_for("POST /rd{query}") == 0x80 }
    for bad in ["lt=0", "lt=4294967296", "base=/v3/", "room="] {
      expect code_for("POST /rd?ep=lamp&{bad}") == 0x80
    }

    for payload in ["<a>,<b c>", "<a>;EP=fan", "@base <coap://x/> <a>"] {
      expect code_for("POST /rd?ep=lamp", payload) == 0x80
    }

    expect code_for("POST /rd/lamp?lt=1", "<a>") == 0x80
    plain_text = coap.Option { number: 12, value: [] }
    expect ask("POST /rd?ep=lamp", "<a>", options: [plain_text]).header.code == 0x8f
    expect code_for("GET /rd") == 0x85 and code_for("POST /rd-lookup/res") == 0x85
    expect code_for("POST /rd/Lamp") == 0x84
    wait(2s)
    expect look_up_on_both_paths("") == before
  })
}

test "a payload is refused if a link's address is commented out and its attributes aren't" {
  with_server("\n", () => {
    expect code_for("POST /rd?ep=p&base=coap://p", "</x>;rt=temp") == 0x41
    expect code_for("POST /rd?ep=p&base=coap://p", "</x>;rt=temp\n#</y>\n;rt=light") == 0x80
    expect found("ep=p") == `<coap://p/x>;rt=temp;ep="p"`
  })
}

test "a device drops out when it falls silent, however the date is changed" {
  jump = each(0s, 2400h, -2400h)
  with_server(clock, () => {
    expect code_for("POST /rd?ep=door&lt=3&base=coap://door", "</open>") == 0x41
    wait(2s)
    expect code_for("POST /rd/door") == 0x44
    move_clock(jump)
    wait(2s)
    expect found("ep=door") == `<coap://door/open>;ep="door"`
    wait(2s)
    expect found("ep=door") == "" and code_for("POST /rd/door") == 0x84
  })
}

test "a device that leaves changes the tags of just the answers that it was in" {
  with_lamp_and_fan(() => {
    (everything, lamp) = (block_of("", 0), block_of("ep=lamp", 0))
    for _ in 0..2 { expect code_for("DELETE /rd/fan") == 0x42 }
    expect block_of("", 1).tag != everything.tag

    whole = lamp_links("coap://lamp.local/v1/").join(",")
    var joined = copy lamp.payload
    for number in 1..whole.size.ceil_div(16) {
      block = block_of("ep=lamp", u32(number))
      expect block.tag == lamp.tag
      joined.extend(block.payload)
    }

    expect joined == whole.bytes
  })
}

test "a reload keeps registrations, and a restart forgets them" {
  with_server(clock, () => {
    register_lamp()
    date = "<coap://hub/date>;rt=time"
    reload_config([("home.links", date)])
    expect found("rt") == "{date},{lamp_links("coap://lamp.local/v1/")[0]}"

    kill()
    start([])
    expect found("rt") == date and code_for("POST /rd/lamp") == 0x84
  })
}

test "callers get whole answers while several devices come and go" (delays_ms: [Delay; 2]) {
  with_server(() => {
    for i in 0..2 {
      udp_connect_to("caller-{i}", scenarios.port)
      udp_connect_to("d{i}", scenarios.port)
    }

    (answers, _) = simulate(
      only: [],
      () => tasks.all(
        () => tasks.map_index(2, i => found_in_blocks("rt=light", "caller-{i}", may_shrink: true)),
        () => tasks.map_index(2, i => {
          _ = tasks.sleep(Duration.from_ms(delays_ms[i]))
          expect code_for("POST /rd?ep=d{i}", "<a:{i}>;rt=light", "d{i}") == 0x41
          expect found_in_blocks("rt=light", "d{i}", may_shrink: true).contains("<a:{i}>")
          expect code_for("DELETE /rd/d{i}", client: "d{i}") == 0x42
        }),
      ),
    )

    (first, second) = (`,<a:0>;rt=light;ep="d0"`, `,<a:1>;rt=light;ep="d1"`)
    endings: List<Text> = ["", first, second, first + second]
    expect answers.all(answer => endings.any(ending => answer == lamp_answer + ending))
    expect found_in_blocks("rt=light") == lamp_answer
  })
}

// ## Labels

const probe_in = `<coap://probe/in>;rt=temp;room="Küche 1";ep="probe"`

fn with_labeled_devices(scenario: fn()) {
  with_server("<coap://hub/date>;rt=time", () => {
    expect code_for(
      "POST /rd?ep=lamp&base=coap://lamp&room=hall&floor=2",
      "</on>;rt=light,</level>",
    ) == 0x41
    probe_links = "</in>;rt=temp,</out>;ROOM=yard;rt=temp"
    expect code_for("POST /rd?room=Küche 1&ep=probe&base=coap://probe", probe_links) == 0x41
    scenario()
  })
}

test "a device is found by its labels, except where a link has its own attribute" {
  with_labeled_devices(() => {
    ending = `;room="hall";floor="2";ep="lamp"`
    expect found("room=hall") == "<coap://lamp/on>;rt=light{ending},<coap://lamp/level>{ending}"
    expect found("rt=temp") == probe_in + `,<coap://probe/out>;room=yard;rt=temp;ep="probe"`
    expect found("room=Kü*") == probe_in and found("room=Küche") == ""
    expect found("rt=time") == "<coap://hub/date>;rt=time"
  })
}

test "a refresh keeps the labels, and a bad or misplaced label changes nothing" {
  with_labeled_devices(() => {
    expect code_for("POST /rd/lamp?base=coap://lamp2") == 0x44
    expect found("floor=2&rt=light") == `<coap://lamp2/on>;rt=light;room="hall";floor="2";ep="lamp"`

    before = look_up_on_both_paths("")
    queries: List<Text> = [
      "room",
      "room=",
      "Room=hall",
      "2nd=x",
      "room=a&room=b",
      "{"a".repeat(33)}=x",
      "room=a\nb",
      "href=a:b",
      "anchor=hall",
    ]
    for bad in queries {
      reply = ask("POST /rd?ep=lamp&{bad}", "</x>")
      expect reply.header.code == 0x80 and not reply.payload.is_empty()
    }

    expect code_for("POST /rd/lamp?room=attic") == 0x80
    expect code_for("DELETE /rd/lamp?room=hall") == 0x80
    expect look_up_on_both_paths("") == before
  })
}

test "registering again replaces all the labels, even with none" {
  with_labeled_devices(() => {
    expect code_for("POST /rd?ep=lamp&base=coap://lamp&et=oic.d.light", "</on>") == 0x41
    expect found("ep=lamp") == `<coap://lamp/on>;et="oic.d.light";ep="lamp"`
    expect found("room=hall") == "" and found("room=Kü*") == probe_in

    expect code_for("POST /rd?ep=lamp&base=coap://lamp", "</on>") == 0x41
    expect found("ep=lamp") == `<coap://lamp/on>;ep="lamp"`

    // This is the tag that the server gave this answer before there were labels.
    expect codec.hex(look_up_on_both_paths("ep=lamp").values(:etag)[0]) == "83c0a4f5b4ab9f3d"
  })
}
