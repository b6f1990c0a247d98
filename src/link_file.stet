// Reads the file of links. It's in link-format (RFC 6690), but may also have comments and
// whitespace between the parts of a link, and needn't have commas between links.
import scan { ParseError, Scanner }
import url
import ./link { Attribute, Link, Value }
import ./quoting

const name_bytes = ascii_set_where(c => c.is_letter() or c.is_digit() or "!#$&+-.^_`|~*".has(c))
const bare_value_bytes = ascii_set_where(c => c is '!'..='~' and c is not '"' | ',' | ';' | '\\')

pub fn parse(text: Str) -> List<Link> fails ParseError {
  var input = scan.new(text.trim_prefix("\u{feff}"), scan.Comments { line: "#" })
  var links = List<Link>()
  while input.skip_to_token() is not none {
    links.push(read_link(edit input))
    _ = input.eat_token(",")
  }

  links
}

fn read_link(edit input: Scanner) -> Link {
  var link = Link { address: read_address(edit input) }
  while input.eat_token(";") { link.attributes.push(read_attribute(edit input)) }
  link
}

fn read_address(edit input: Scanner) -> Text {
  input.expect_token("<")
  start = input.offset()
  address = copy input.eat_until('>')
  if not input.eat(">") or url.parse(address) is none {
    fail input.error_at(start, "expected a valid address, and then >")
  }

  address
}

fn read_attribute(edit input: Scanner) -> Attribute {
  _ = input.skip_to_token()
  start = input.offset()
  name = input.eat_while(name_bytes).lower_ascii()
  if name.is_empty() { fail input.error("expected the name of an attribute") }

  // Filters use this name for the address, so RFC 6690 reserves it.
  if name == "href" {
    fail input.error_at(start, "an attribute can't be named href")
  }

  Attribute { name, value: read_value(edit input) }
}

fn read_value(edit input: Scanner) -> Value {
  if not input.eat("=") { return :flag }
  if input.peek_byte() == '"' { return :quoted(read_quoted(edit input)) }
  bare = input.eat_while(bare_value_bytes)
  if bare.is_empty() { fail input.error("expected a value") }
  :bare(bare.bytes)
}

fn read_quoted(edit input: Scanner) -> List<u8> {
  unquoted = quoting.unquote(input.rest) else fail input.error("this quote is never closed")

  // Without this, a forgotten quote would swallow the links on the following lines.
  if unquoted.value.any(byte => byte is 0..=8 | 10..=31 | 127) {
    fail input.error("a quoted value can't hold a line break or a control character")
  }

  _ = input.eat(input.rest.first_bytes(unquoted.size))
  unquoted.value
}
