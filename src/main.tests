// Tests of the whole server. Those of reloading and of devices have files of their own.
import server/scenarios {
  checkpoint, kill, reload_config, run_command, send_sigterm, start, udp_connect_to,
}
import ./blocks
import ./helpers { option }
import ./scenes {
  ask, block_of, code_for, complaint_about, found, lamp_answer, lamp_file, send, with_server,
}

with scenarios

// ## Exact bytes

// These datagrams are built by hand, so that they don't depend on the server's own encoder.
const core_path = concat([[0xbb], ".well-known", [0x04], "core"])

test "a request is answered in kind, with its id and its token" {
  with_server(() => {
    content = concat([[0x48], blocks.tag_of(lamp_answer), [0x81, 40, 0xff], lamp_answer])
    expect send("phone", concat([[0x41, 0x01, 1, 2, 0xaa], core_path]))
      == concat([[0x61, 0x45, 1, 2, 0xaa], content])
    expect send("phone", concat([[0x50, 0x01, 1, 3], core_path]))
      == concat([[0x50, 0x45, 1, 3], content])
  })
}

test "another path is 4.04, and another method is 4.05" {
  with_server(() => {
    not_found = concat([[0x60, 0x84, 0, 1, 0xff], "try /.well-known/core"])
    expect send("phone", [0x40, 0x01, 0, 1]) == not_found
    expect send("phone", concat([[0x40, 0x01, 0, 1], core_path, [0x00]])) == not_found
    expect send("phone", concat([[0x40, 0x02, 0, 2], core_path]))
      == concat([[0x60, 0x85, 0, 2, 0xff], "only GET"])
  })
}

test "apart from paging, /rd-lookup/res answers exactly as /.well-known/core does" {
  lookup_path = concat([[0xb9], "rd-lookup", [0x03], "res"])
  endings: List<List<u8>> = [[], concat([[0x44], "rt=x"]), [0x41, '='], [0x60], [0xc1, 0x10]]
  with_server(() => {
    for method in [u8(0x01), 0x02] {
      for options in endings {
        expect send("phone", concat([[0x40, method, 0, 1], lookup_path, options]))
          == send("phone", concat([[0x40, method, 0, 1], core_path, options]))
      }
    }
  })
}

test "a confirmable message is reset if it's a ping, a response or malformed" {
  with_server(() => {
    expect send("phone", [0x40, 0x00, 0, 1]) == [0x70, 0, 0, 1]
    expect send("phone", [0x40, 0x45, 0, 2]) == [0x70, 0, 0, 2]
    expect send("phone", [0x40, 0x01, 0, 3, 0xff]) == [0x70, 0, 0, 3]
  })
}

test "anything else that isn't a request gets no reply" {
  with_server(() => {
    expect send("phone", [0x40]).is_empty()
    expect send("phone", [0x00, 0x01, 0, 0]).is_empty()
    expect send("phone", [0x50, 0x45, 0, 1]).is_empty()
    expect send("phone", [0x50, 0x01, 0, 2, 0xff]).is_empty()
    expect send("phone", concat([[0x60, 0x01, 0, 3], core_path])).is_empty()
    expect send("phone", [0x70, 0x00, 0, 4]).is_empty()
  })
}

test "a request of 1,500 bytes gets a reply, and a longer one gets none" {
  with_server(() => {
    // A GET's payload is ignored, so these would still be valid if they were cut short.
    head = concat([[0x40, 0x01, 0, 1], core_path, [0xff]])
    for size in [1501, 9000] {
      expect send("phone", concat([head, "x".repeat(size - head.size)])).is_empty()
    }

    expect send("phone", concat([head, "x".repeat(1500 - head.size)])).ends_with(lamp_answer)
  })
}

test "a reply doesn't depend on who asks, or on what was asked before" {
  // These all have the same id and token, so a server that remembered one would mix them up.
  head = concat([[0x41, 0x01, 0, 1, 0xaa], core_path])
  requests = [
    head,
    concat([head, [0x48], "rt=light", [0x80]]),
    concat([head, [0x48], "rt=other", [0x80]]),
    concat([head, [0xc1, 0x10]]),
    concat([head, [0xff]]),
  ]

  with_server(() => {
    udp_connect_to("tablet", scenarios.port)
    forward = requests.map(request => send("phone", request))
    expect Set.of(forward).size == requests.size
    expect requests.reversed().map(request => send("tablet", request)) == forward.reversed()
  })
}

// ## Starting and stopping

test "the server doesn't start with a file that's missing or invalid" {
  scenarios.run(main, autostart: false, files: [("bad.links", "# lamp\n</on>")], () => {
    bad = run_command("--listen 127.0.0.1:8090 --links bad.links")
    expect bad.exit_code == 2
    reason = "a relative address needs an @base before it, on line 2, column 2"
    expect bad.stderr == "finder: --links: \"bad.links\": \"{reason}\"\n"

    missing = run_command("--listen 127.0.0.1:8090 --links missing.links")
    expect missing.exit_code == 2 and missing.stderr.contains("missing.links")
  })
}

test "a host can't have a zone, or be a number that isn't a plain IPv4 address" {
  host = each("1234", "192.168.001.010", "[fe80::1%25eth0]")
  with_server(() => {
    expect complaint_about("<coap://{host}/a>").contains("on line 1, column 2\"")
  })
}

test "an error's line counts a lone CR, and counts a CR LF once" {
  (first, second) = each(("\r", "\r"), ("\r\n", "\r"), ("\r\n", "\r\n"))
  with_server(() => {
    complaint = complaint_about("<coap://h/a>{first}<coap://h/b>{second}oops")
    expect complaint.contains("on line 3, column 1\"")
  })
}

test "the server stops cleanly when it's told to" {
  with_server(() => {
    since = checkpoint()
    send_sigterm()
    expect since.exit_codes() == [0]
  })
}

// ## Lookups

test "paging is refused on /rd-lookup/res, and is a filter on /.well-known/core" {
  with_server("<coap://h/a>;rt=light,<coap://h/b>;count=10", () => {
    for query in ["rt=light&count=10", "page=0&count=10", "page=1", "COUNT"] {
      reply = ask("GET /rd-lookup/res?{query}")
      expect reply.header.code == 0x80 and reply.payload == "no paging"
    }

    expect found("rt=light") == "<coap://h/a>;rt=light" and found("counter=10") == ""
    expect ask("GET /.well-known/core?count=10").payload == "<coap://h/b>;count=10"

    expect code_for("POST /rd?ep=p&page=1&count=2", "<a:>") == 0x41
    expect ask("GET /.well-known/core?page=1").payload == `<a:>;page="1";count="2";ep="p"`
  })
}

test "paging is refused after a wrong method or Accept, and before any other 4.00" {
  with_server("<coap://h/a>", () => {
    reply = ask("GET /rd-lookup/res?=x&count=1", options: [option(23, [7])])
    expect reply.header.code == 0x80 and reply.payload == "no paging"
    expect ask("GET /rd-lookup/res?count=1", options: [option(17, [])]).header.code == 0x86
    expect code_for("POST /rd-lookup/res?count=1") == 0x85
  })
}

test "a lookup that carries its answer's tag still gets the answer" {
  with_server("<coap://h/a>", () => {
    reply = ask("GET /.well-known/core", options: [option(4, block_of("", 0).tag)])
    expect reply.header.code == 0x45 and reply.payload == "<coap://h/a>"
  })
}

test "addresses are sent in a normal form, and a value's `#` and duplicate links are kept" {
  with_server("<coap://H:05683/v/%2e%2e/a>;rt=light#old\n<a:>\n<a:>", () => {
    expect found("") == "<coap://h:5683/a>;rt=light#old,<a:>,<a:>"
    expect found("rt=light") == ""
  })
}

test "a transfer goes on after a restart, from another address, and after an edit to other links" {
  with_server(() => {
    first = block_of("rt=light", 0)
    kill()
    start([])
    reload_config([("home.links", "{lamp_file} </heat>;rt=temperature")])
    expect found("").ends_with("rt=temperature")

    udp_connect_to("tablet", scenarios.port)
    second = block_of("rt=light", 1, "tablet")
    expect second.tag == first.tag and first.payload + second.payload == lamp_answer
  })
}
