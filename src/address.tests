// Returns none if the reference is refused.
fn resolved(base: Str, reference: [u8]) -> Text? {
  resolve(Base(base), reference) catch _ { return none }
}

// These are the sets of RFC 3986, appendix A.
const letters = "abcdefghijklmnopqrstuvwxyzABCDEFGHIJKLMNOPQRSTUVWXYZ"
const unreserved = "{letters}0123456789-._~"
const sub_delims = "!$&'()*+,;="

test "each part of an address may have just the bytes that RFC 3986 allows there" {
  // Each set includes the delimiters that would end its part, and leave a valid address.
  (before, after, allowed) = each(
    ("coap://a", "b@h/", "{unreserved}{sub_delims}:/?#"),
    ("coap://a", "b/", "{unreserved}{sub_delims}@/?#"),
    ("coap://h/a", "b", "{unreserved}{sub_delims}:@/?#"),
    ("a", "b", "{unreserved}{sub_delims}:@/?#"),
    ("?a", "b", "{unreserved}{sub_delims}:@/?#"),
    ("#a", "b", "{unreserved}{sub_delims}:@/?"),
  )
  for byte in u8(0)..=255 {
    is_accepted = resolved("coap://h", concat([before, [byte], after])) is not none
    expect (byte, is_accepted) == (byte, allowed.bytes.has(byte))
  }
}

test "a percent sign has to begin an escape" {
  start = each("coap://h/", "coap://h/?", "coap://h/#", "coap://h/?%20")
  expect resolved("coap://h", "{start}%7b%7C") == "{start}%7b%7C"
  for bad in ["%", "%b", "%bg", "%gb", "%%20"] {
    expect resolved("coap://h", "{start}{bad}") is none
  }
}

test "brackets may only surround a host" {
  expect resolved("coap://h", "//[::1]:1/a") == "coap://[::1]:1/a"
  expect resolved("coap://h", each("//[::1]/[a]", "//h?a[]=1", "//[a]@h", "//h[a]")) is none
}

test "a path that would turn into a host is refused" {
  // Without its dots, this would be coap://other.
  expect resolved("coap://h", "coap:/.//other") is none
  expect resolved("coap://h", "/.//other") == "coap://h//other"
}

test "a CoAP address needs a host, as RFC 7252 says in section 6.1" {
  scheme = each("coap", "COAP", "coaps", "coap+tcp", "coaps+tcp", "coap+ws", "coaps+ws")
  for rest in [":", ":on", ":/lamp/on", "://", ":///on", "://:5683/on", "://me@/on"] {
    expect (rest, resolved("coap://h", "{scheme}{rest}")) == (rest, none)
  }

  expect resolved("coap://h", "{scheme}://lamp") == "{scheme.lower_ascii()}://lamp"
}

test "an address of another kind needn't have a host" {
  reference = each("urn:dev:1", "tag:lamp.local,2020:on", "file:///manual")
  expect resolved("coap://h", reference) == reference
}

test "an address and its base may come to 4 MiB" {
  base = Base("coap://h/{"a".repeat((4 << 20) - 11)}")
  expect resolve(base, "/b") == "coap://h/b"
  expect resolve(base, "/bc") fails :too_long

  longest = "a:{"b".repeat((4 << 20) - 2)}"
  expect resolve(none, longest) == longest
  expect resolve(none, "{longest}b") fails :too_long
}

fn root_of(sender: Str) -> Text {
  resolve(Base.of_sender(addr.parse_endpoint(sender) else panic("the senders are valid")), "/")
}

test root_of {
  "10.0.0.9:5683"                => "coap://10.0.0.9/"
  "10.0.0.9:15683"               => "coap://10.0.0.9:15683/"
  "0.0.0.0:0"                    => "coap://0.0.0.0:0/"
  "[::ffff:10.0.0.9]:5684"       => "coap://10.0.0.9:5684/"
  "[2001:0DB8:0:0:1:0:0:1]:5683" => "coap://[2001:db8::1:0:0:1]/"
  "[fe80:0:0:0:0:0:0:5683]:80"   => "coap://[fe80::5683]:80/"
  "[64:ff9b::10.0.0.9]:1"        => "coap://[64:ff9b::a00:9]:1/"
}

test "every sender has a base" (sender: Endpoint) {
  base = Base.of_sender(sender)
  expect resolve(base, "on") == "{base.text}/on"
}

// ## A plain model of section 5.2, which shares nothing with url

data Reference { host: Text? = none, path: Text, query: Text? = none, fragment: Text? = none }

fn part(mark: Str, value: Text?) -> Text {
  if value is some(text) { "{mark}{text}" } else { "" }
}

fn Reference.text(self) -> Text {
  part("//", @host) + @path + part("?", @query) + part("#", @fragment)
}

fn without_dots(path: Str) -> Text {
  segments = path.split('/').list()
  var kept = List<Text>()
  for at, segment in segments[1..] {
    if segment == ".." { _ = kept.pop() }
    if segment is not "." | ".." {
      kept.push("/{segment}")
    } else if at == segments.size - 2 {
      kept.push("/")
    }
  }

  kept.join("")
}

fn target(base: Reference, reference: Reference) -> Reference {
  if reference.host is not none {
    return Reference { ..reference, path: without_dots(reference.path) }
  }

  if reference.path.is_empty() {
    return Reference {
      ..base,
      query: reference.query else base.query,
      fragment: reference.fragment,
    }
  }

  folder = if reference.path.starts_with("/") { "" } else { "{base.path.cut_last('/').0}/" }
  Reference { ..reference, host: base.host, path: without_dots(folder + reference.path) }
}

// Every path that has up to `depth` segments, each after a slash.
fn paths(depth: Int) -> List<Text> {
  if depth == 0 { return [""] }
  var all: List<Text> = [""]
  for segment in ["a", "b;c,d", ".", "..", "..a", ""] {
    for rest in paths(depth - 1) { all.push("/{segment}{rest}") }
  }

  all
}

test "every short path resolves as the model says" {
  base_path = each(paths(2))
  base = Reference { host: "lamp:1", path: base_path, query: "old", fragment: "top" }
  for path in paths(3) {
    var references: List<Reference> = [Reference { host: "bulb", path }]
    for form in [path[..], path.trim_prefix("/")] {
      // Two slashes would begin a host.
      if form.starts_with("//") { continue }
      references.push(Reference { path: form })
      references.push(Reference { path: form, query: "x/../y", fragment: "/./z" })
    }

    for reference in references {
      expect (reference.text(), resolved("coap:{base.text()}", reference.text()))
        == (reference.text(), some("coap:{target(base, reference).text()}"))
    }
  }
}
