// These tests run the real main on a simulated network and clock.
import server/scenarios { checkpoint, run_command, send_sigterm, udp_connect_to, write_bytes }
import ./blocks

with scenarios

const lamp_file = "@base <coap://lamp> </on>;rt=light"
const lamp_answer = "<coap://lamp/on>;rt=light"

fn with_server(links: Str = lamp_file, scenario: fn()) {
  scenarios.run(
    main,
    settings: ["--listen", "127.0.0.1:8090", "--links", "home.links"],
    files: [("home.links", links)],
    () => {
      udp_connect_to("phone", scenarios.port)
      scenario()
    },
  )
}

// Returns the reply, which is empty if there was none.
fn send(client: Str, datagram: [u8]) -> List<u8> { write_bytes(client, datagram, 100ms).bytes() }

const core_path = concat([[0xbb], ".well-known", [0x04], "core"])

test "a request is answered in kind, with its id and its token" {
  with_server(() => {
    content = concat([[0x48], blocks.tag_of(lamp_answer), [0x81, 40, 0xff], lamp_answer])
    expect send("phone", concat([[0x41, 0x01, 1, 2, 0xaa], core_path]))
      == concat([[0x61, 0x45, 1, 2, 0xaa], content])
    expect send("phone", concat([[0x50, 0x01, 1, 3], core_path]))
      == concat([[0x50, 0x45, 1, 3], content])
  })
}

test "another path is 4.04, and another method is 4.05" {
  with_server(() => {
    not_found = concat([[0x60, 0x84, 0, 1, 0xff], "try /.well-known/core"])
    expect send("phone", [0x40, 0x01, 0, 1]) == not_found
    expect send("phone", concat([[0x40, 0x01, 0, 1], core_path, [0x00]])) == not_found
    expect send("phone", concat([[0x40, 0x02, 0, 2], core_path]))
      == concat([[0x60, 0x85, 0, 2, 0xff], "only GET"])
  })
}

test "a confirmable message is reset if it's a ping, a response or malformed" {
  with_server(() => {
    expect send("phone", [0x40, 0x00, 0, 1]) == [0x70, 0, 0, 1]
    expect send("phone", [0x40, 0x45, 0, 2]) == [0x70, 0, 0, 2]
    expect send("phone", [0x40, 0x01, 0, 3, 0xff]) == [0x70, 0, 0, 3]
  })
}

test "anything else that isn't a request gets no reply" {
  with_server(() => {
    expect send("phone", [0x40]).is_empty()
    expect send("phone", [0x00, 0x01, 0, 0]).is_empty()
    expect send("phone", [0x50, 0x45, 0, 1]).is_empty()
    expect send("phone", [0x50, 0x01, 0, 2, 0xff]).is_empty()
    expect send("phone", concat([[0x60, 0x01, 0, 3], core_path])).is_empty()
    expect send("phone", [0x70, 0x00, 0, 4]).is_empty()
  })
}

test "the server doesn't start with a file that's missing or invalid" {
  scenarios.run(main, autostart: false, files: [("bad.links", "# lamp\n</on>")], () => {
    bad = run_command("--listen 127.0.0.1:8090 --links bad.links")
    expect bad.exit_code == 2
    reason = "a relative address needs an @base before it, on line 2, column 2"
    expect bad.stderr == "finder: --links: \"bad.links\": \"{reason}\"\n"

    missing = run_command("--listen 127.0.0.1:8090 --links missing.links")
    expect missing.exit_code == 2 and missing.stderr.contains("missing.links")
  })
}

test "the server stops cleanly when it's told to" {
  with_server(() => {
    since = checkpoint()
    send_sigterm()
    expect since.exit_codes() == [0]
  })
}
