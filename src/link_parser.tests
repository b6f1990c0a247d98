// Each link of a file, as it would be sent.
fn links_in(text: Str) -> List<Text> { parse(text).map(link => link.written().utf8_lossy()) }

fn failure_in(text: Str) -> ParseError? {
  _ = parse(text) catch ParseError(e) { return e }
  none
}

fn error_in(text: Str) -> Text {
  failure_in(text).map(e => "{e.line}:{e.column} {e.message}") else "no error"
}

// The longer messages.
const no_base = "a relative address needs an @base before it"
const no_host = "a CoAP address needs a host, as in <coap://lamp.local/on>"
const not_a_base = "a base needs a scheme and a host, as in <coap://lamp.local>"
const runs_on = "a value needs quotes, or a comma or a space before the next link or @base"
const has_control = "a quoted value can't hold a line break or a control character"
const is_stray = "this attribute follows an address that's commented out"

test "a link has an address, and attributes of three forms" {
  expect parse(`<coap://a/t>;RT="Temp";ct=0;obs`) == [
    Link {
      address: "coap://a/t",
      attributes: [
        Attribute { name: "rt", value: :quoted("Temp") },
        Attribute { name: "ct", value: :bare("0") },
        Attribute { name: "obs", value: :flag },
      ],
    },
  ]
}

test "commas and semicolons in a quoted value or an address don't split a link" {
  link = each(
    `<coap://a/1>;title="Hall, north; upstairs"`,
    `<coap://a/1>;title="\",<coap://a/fake>;rt=\"light"`,
    `<coap://a/1>;title="ends in \\";rt="a;b"`,
    `<coap://a/1>;title="# Küche, 20 °C"`,
    `<coap://a/1,2;3>;title*=UTF-8'de'K%c3%bcche`,
  )
  expect links_in("{link},<coap://a/2>") == [link, "<coap://a/2>"]
}

test "comments, whitespace and a byte-order mark are left out" {
  text = "\u{feff}# lamps\r\n<coap://a/1> # one\r\n  ; obs\r\n  ;ct=0\r\n<coap://a/2>,\r\n"
  expect links_in(text) == ["<coap://a/1>;obs;ct=0", "<coap://a/2>"]
  expect links_in("").is_empty()
}

test "they may come between any two tokens, and at the end" {
  gap = each("", " \t\r\n\u{c}", " # a, <b>; \"c\n# d\n")
  text = ["", "@base", "<coap://a>", "<1>", ";", "obs", ";", "ct=0", ",", "<2>", "# end"].join(gap)
  expect links_in(text) == ["<coap://a/1>;obs;ct=0", "<coap://a/2>"]
}

test "a comment ends at a carriage return" {
  expect links_in("# lamps\r<coap://a/1>\r<coap://a/2>\r") == ["<coap://a/1>", "<coap://a/2>"]
  expect links_in("@base <coap://a> <1>\n# next\r@base <coap://b>\n<2>")
    == ["<coap://a/1>", "<coap://b/2>"]
}

test "an attribute or a whole link may be commented out" {
  text = "<coap://h/x> # was <coap://h/y>\n#;rt=old\n;rt=temp\n#<coap://h/y>\n#;rt=light\n,<coap://h/z>\n"
  expect links_in(text) == ["<coap://h/x>;rt=temp", "<coap://h/z>"]
}

test "a stray attribute is refused as one, whatever came before the comment" {
  before = each("", "@base", "@base <coap://h>", "<a:>", "<a:>;", "<a:>;obs", "<a:>,")
  expect error_in("{before} #<b:>\n;rt=x") == "2:1 {is_stray}"
}

test "an address is resolved as in RFC 3986, section 5.4" {
  (reference, resolved) = each(
    ("g", "coap://a/b/c/g"),
    ("./g/", "coap://a/b/c/g/"),
    ("/g", "coap://a/g"),
    ("//g", "coap://g"),
    ("?y", "coap://a/b/c/d;p?y"),
    ("#s", "coap://a/b/c/d;p?q#s"),
    ("", "coap://a/b/c/d;p?q"),
    ("..", "coap://a/b/"),
    ("../../../g", "coap://a/g"),
    ("g;x=1/../y", "coap://a/b/c/y"),
    ("g?y/../x", "coap://a/b/c/g?y/../x"),
    ("g:h", "g:h"),
    ("http://x/y/../z", "http://x/z"),
  )
  expect links_in("@base <coap://a/b/c/d;p?q> <{reference}>;anchor=\"{reference}\"")
    == ["<{resolved}>;anchor=\"{resolved}\""]
}

test "each device's links use its own base" {
  text = """
    @base <coap://[2001:db8::1]:61616>
    <temp>;title="/temp"
    @base <coaps://Lamp.local/v1/>
    <state>;Anchor=/
    """
  expect links_in(text) == [
    `<coap://[2001:db8::1]:61616/temp>;title="/temp"`,
    `<coaps://lamp.local/v1/state>;anchor="coaps://lamp.local/"`,
  ]
}

test "with a fixed base, `@base` may only be in a comment or a value" {
  base = Base("coap://lamp/v1/")
  links = parse("# @base <coap://x>\n<on>;anchor=..;t=\"@base <coap://y>\"", base)
  expect links == parse(`<coap://lamp/v1/on>;anchor="coap://lamp/";t="@base <coap://y>"`)
  expect parse(each("@base <coap://x/> <a>", "<a>\n@base <coap://x/>"), base) fails ParseError {
    ..,
  }
}

test "a link, an anchor or a base that needs percent-encoding is invalid" {
  bad = each("coap://h/\{x}", "coap://h/a|b", "coap://h/a?%b", "coap://h/[x]", "coap://h/a#b#c")
  expect error_in("<{bad}>") == "1:2 this isn't a valid address"
  expect error_in("<a:>;anchor=\"{bad}\"") == "1:6 this isn't a valid address"
  expect error_in("@base <{bad}>") == "1:8 this isn't a valid address"
}

test "an unquoted value doesn't swallow the link or the base after it" {
  // Files that don't end in a line break look like this once they're joined.
  next = each("<on>;rt=light", "<on;v=1>", "@base <coap://lamp> <on>", "@base<coap://lamp><on>")
  expect error_in("@base <coap://heater> <temp>;ct=0{next}") == "1:33 {runs_on}"
}

test "the links may come to 4 MiB as they're sent, and reading stops there" {
  // The first link is sent as <coap://h/a>;anchor="coap://h/b";t="\\", and a comma follows it.
  first = `@base <coap://h> <a>; anchor=b; t="\\" # a comment`
  room = (4 << 20) - 40 - "<a:>;t=".size
  expect parse("{first}\n<a:>;t={"x".repeat(room)}").size == 2
  expect parse("{first}\n<a:>;t={"x".repeat(room + 1)}; !broken=") fails TooLarge {}
}

test "a long base can't be multiplied by links or by anchors" {
  part = each("<x>", ";anchor=x")
  text = "@base <coap://h/{"a".repeat(20_000)}/> <x>{part.repeat(300)} broken"
  expect parse(text) fails TooLarge {}
}

test "a long base can't be gone through without end, even for short addresses" {
  base = "@base <a://h/{"a".repeat((1 << 20) - 6)}>"
  expect parse("{base}{"<b:>".repeat(256)}").size == 256
  expect parse("{base}{"<b:>".repeat(257)}") fails TooMuchResolving {}
  expect parse("{base}<b:>{";anchor=b:".repeat(256)}") fails TooMuchResolving {}
}

// Titles are made of the pieces that could confuse a parser.
table Piece | text: Str {
  comma     | ","
  semicolon | ";"
  quote     | `"`
  backslash | `\`
  hash      | " #"
  address   | "<coap://a/fake>"
  attribute | "rt=é"
}

test "links with any titles read back as they were written" (titles: List<List<Piece>>) {
  links = titles.map(pieces => Link {
    address: "coap://a/1",
    attributes: [
      Attribute { name: "title", value: :quoted(concat(pieces.map(piece => piece.text.bytes))) },
      Attribute { name: "obs", value: :flag },
    ],
  })

  expect parse(links.map(link => link.written().utf8_lossy()).join(",")) == links
}

// ## Whole files, however they're laid out

table LineEnd | text: Str {
  lf          | "\n"
  cr_lf       | "\r\n"
  cr          | "\r"
}

type Gap = nothing | space | line_break(LineEnd) | comment(LineEnd)

fn Gap.text(self) -> Text {
  match self {
    :nothing => ""
    :space => " \t"
    :line_break(end) => end.text
    :comment(end) => " # @base <coap://old> <x>;t=\"a,{end.text}"
  }
}

// `sent` has HOST where the device's host goes.
table Form     | in_file: Str    | sent: Str                    | is_unquoted: Bool {
  flag         | "Obs"           | "obs"                        | false
  number       | "ct=0"          | "ct=0"                       | true
  punctuation  | "u=a@b#c>=d"    | "u=a@b#c>=d"                 | true
  title        | `t="#<a>@base"` | `t="#<a>@base"`              | false
  anchor       | `anchor="../"`  | `anchor="coap://HOST/"`      | false
  short_anchor | "anchor=up"     | `anchor="coap://HOST/v1/up"` | true
}

table Target     | text: Str {
  plain          | "on"
  with_comma     | "a,b"
  with_semicolon | "a;v=1"
}

data Description {
  begins_device: Bool,
  target: Target,
  attributes: List<(Gap, Form)>,
  has_comma: Bool,
  gap: Gap,
}

test "a file loads as the links that were written in it, or is refused if they run together" (
  descriptions: List<Description>,
) {
  var text = "", links = List<Text>(), host = "", ends_in_value = false, runs_together = false
  for at, Description { begins_device, target, attributes, has_comma, gap } in descriptions {
    runs_together = runs_together or ends_in_value
    if begins_device or at == 0 {
      host = "device-{at}"
      text.add("@base{gap.text()}<coap://{host}/v1/>{gap.text()}")
    }

    text.add("<{target.text}>")
    var link = "<coap://{host}/v1/{target.text}>"
    for (before, form) in attributes {
      text.add("{before.text()};{before.text()}{form.in_file}")
      link.add(";{form.sent.replace("HOST", host)}")
    }

    text.add("{gap.text()}{if has_comma { "," } else { "" }}")
    links.push(link)
    ends_in_value = attributes.last() is some((_, last))
      and last.is_unquoted
      and gap is :nothing
      and not has_comma
  }

  if runs_together {
    expect parse(text) fails ParseError { .. }
  } else {
    expect links_in(text) == links
  }
}

// ## Lines that are commented out

table Mark | text: Str {
  live     | ""
  hash     | "#"
  spaced   | "  # \t"
  repeated | "##\t# "
}

data Line { mark: Mark, end: LineEnd, gap: Gap }

fn Line.holding(self, content: Str) -> Text { "{@mark.text}{content}{@end.text}{@gap.text()}" }

data Paragraph { first: Line, later: List<Line> }

test "whichever lines are commented out, a link only gets its own attributes" (
  paragraphs: List<Paragraph>,
) {
  var text = "", links = List<Text>(), strays = List<Int>()
  for at, Paragraph { first, later } in paragraphs {
    var link = "<a:{at}>;of={at}"
    text.add(first.holding(link))
    for line in later {
      if line.mark is :live {
        link.add(";of={at}")
        if first.mark is not :live { strays.push(text.size) }
      }

      text.add(line.holding(";of={at}"))
    }

    if first.mark is :live { links.push(link) }
  }

  if strays.first() is some(stray) {
    expect failure_in(text)?.offset == stray
  } else {
    expect links_in(text) == links
  }
}

// ## What an error says, and where

// There's at least one for each place where the parser can find a fault at a line and column.
table Mistake      | text: Str                 | line: Int | column: Int | message: Str {
  no_link          | "oops"                    | 1         | 1           | "expected `<`"
  open_address     | "<a:"                     | 1         | 4           | "expected `>`"
  open_before_link | "<a:;obs,<b:>"            | 1         | 9           | "expected `>`"
  bad_address      | "<coap://a/my lamp>"      | 1         | 2           | "this isn't a valid address"
  relative_address | "</lamp>"                 | 1         | 2           | no_base
  relative_anchor  | `<a:>;anchor="/"`         | 1         | 6           | no_base
  hostless_address | "<coap:/lamp.local/on>"   | 1         | 2           | no_host
  hostless_anchor  | "<a:>;anchor=coap:///on"  | 1         | 6           | no_host
  relative_base    | "@base </lamp>"           | 1         | 8           | not_a_base
  hostless_base    | "@base <lamp.local:5683>" | 1         | 8           | not_a_base
  no_name          | "<a:>;="                  | 1         | 6           | "expected the name of an attribute"
  href             | "<a:>;href=x"             | 1         | 6           | "an attribute can't be named href"
  capital_href     | "<a:>;Href=x"             | 1         | 6           | "an attribute can't be named href"
  no_anchor        | "<a:>;anchor"             | 1         | 12          | "expected a value"
  no_value         | "<a:>;t="                 | 1         | 8           | "expected a value"
  run_on           | "<a:>;t=x<b:>"            | 1         | 8           | runs_on
  open_quote       | `<a:>;t="é";u="`          | 1         | 14          | "this quote is never closed"
  escaped_quote    | `<a:>;t="x\"`             | 1         | 8           | "this quote is never closed"
  lf_in_quotes     | "<a:>;t=\"x\n<b:>;t=y\""  | 1         | 8           | has_control
  cr_in_quotes     | "<a:>;t=\"\r\""           | 1         | 8           | has_control
  stray_attribute  | "#<a:>\r\t;obs"           | 2         | 2           | is_stray
  stray_after_link | "<a:> # <b:>\n ;obs"      | 2         | 2           | is_stray
}

fn Mistake.error_after(self, earlier_lines: Int) -> Text {
  "{earlier_lines + @line}:{@column} {@message}"
}

test "each mistake has its message, line and column" {
  mistake = each(Mistake.all)
  expect error_in(mistake.text) == mistake.error_after(0)
}

// This isn't a Mistake, since a line ending after it would move the error.
expect error_in("<a:>;") == "1:6 expected the name of an attribute"

test "any error gives its line and column, however the lines end" (
  earlier: List<(Bool, LineEnd)>,
  last_end: LineEnd,
) {
  var text = ""
  for (is_blank, end) in earlier {
    // A CR and an LF with nothing between them would be one ending.
    if not is_blank or (text.ends_with("\r") and end is :lf) { text.add("<a:> # é") }
    text.add(end.text)
  }

  for mistake in Mistake.all {
    expect error_in("{text}{mistake.text}{last_end.text}") == mistake.error_after(earlier.size)
  }
}
