// Reads the file of links. It's in link-format (RFC 6690), but may also have comments and
// whitespace between the parts of a link, and needn't have commas between links. A line
// such as `@base <coap://lamp.local>` says what the addresses after it are relative to.
import scan { ParseError, Scanner }
import ./address { Base }
import ./budget { Budget, TooMuchResolving }
import ./directory { TooLarge }
import ./link { Attribute, Link, Value }
import ./link_format {
  is_valid_attribute, is_valid_link, is_valid_value, link_bytes, size_with_commas,
}
import ./quoting

const name_bytes = ascii_set_where(c => c.is_letter() or c.is_digit() or "!#$&+-.^_`|~*".has(c))
const bare_value_bytes = ascii_set_where(c => c is '!'..='~' and c is not '"' | ',' | ';' | '\\')
const address_ends = ascii_set("><\r\n")

pub fn parse(text: Str) -> List<Link> fails ParseError | TooLarge | TooMuchResolving {
  claim never panics
  claim terminates
  claim if succeeds {
    size_with_commas(result) <= (4 << 20) + 1 and every link in result { is_valid_link(link) }
  }

  var input = scan.new(text.trim_prefix("\u{feff}"), scan.Comments { line: "#" })
  var links = List<Link>(), base: Base? = none, budget = Budget()
  while input.skip_to_token() is not none {
    decreases input.remaining()
    invariant every link in links { is_valid_link(link) }

    // The links that are held never come to more than 4 MiB, even if the file is refused later.
    invariant size_with_commas(links) == budget.link_bytes <= (4 << 20) + 1

    if input.eat("@base") {
      base = read_base(edit input)
    } else {
      links.push(read_link(edit input, base, edit budget))
      _ = input.eat_token(",")
    }
  }

  links
}

// Resolves a reference that was read at the offset `start`.
fn resolve_at(
  input: Scanner,
  start: Size,
  base: Base?,
  reference: [u8],
  edit budget: Budget,
) -> Text {
  if base is some(device) { budget.spend_on_base(device.text.size) }
  address.resolve(base, reference) catch problem { fail input.error_at(start, problem.message) }
}

fn read_base(edit input: Scanner) -> Base {
  input.expect_token("<")
  start = input.offset()
  text = read_to_bracket(edit input)
  Base(text) catch problem { fail input.error_at(start, problem.message) }
}

fn read_link(edit input: Scanner, base: Base?, edit budget: Budget) -> Link {
  claim if succeeds { input.remaining() < old input.remaining() }
  claim if succeeds {
    is_valid_link(result)
      and budget.link_bytes == old budget.link_bytes + link_bytes(result).size + 1
  }

  input.expect_token("<")
  start = input.offset()
  reference = read_to_bracket(edit input)
  var link = Link { address: resolve_at(input, start, base, reference, edit budget) }
  budget.spend_on_link(link.address.size + "<>,".size)

  // One link can be too large by itself, so each attribute is paid for before it's kept.
  while input.eat_token(";") {
    invariant is_valid_link(link) and input.remaining() < old input.remaining()
    invariant budget.link_bytes == old budget.link_bytes + link_bytes(link).size + 1

    attribute = read_attribute(edit input, base, edit budget)
    budget.spend_on_link(attribute.written().size)
    link.attributes.push(attribute)
  }

  link
}

fn read_to_bracket(edit input: Scanner) -> Text {
  reference = copy input.eat_until_one_of(address_ends)
  if not input.eat(">") { fail input.error("expected `>`") }
  reference
}

fn read_attribute(edit input: Scanner, base: Base?, edit budget: Budget) -> Attribute {
  claim if succeeds { is_valid_attribute(result) }

  _ = input.skip_to_token()
  start = input.offset()
  name = input.eat_while(name_bytes).lower_ascii()
  if name.is_empty() { fail input.error("expected the name of an attribute") }

  // Filters use this name for the address, so RFC 6690 reserves it.
  if name == "href" {
    fail input.error_at(start, "an attribute can't be named href")
  }

  value = read_value(edit input)
  if name != "anchor" { return Attribute { name, value } }

  // An anchor is an address too: that of the resource which the link is from.
  if value is :flag { fail input.error("expected a value") }
  anchor = resolve_at(input, start, base, value.bytes(), edit budget)
  Attribute { name, value: :quoted(anchor.into_bytes()) }
}

fn read_value(edit input: Scanner) -> Value {
  claim if succeeds { is_valid_value(result) }

  // A quoted value is taken whole, so nothing in it is ever read as a separator.
  claim every value: List<u8> {
    written = ['='] + quoting.quoted(value)
    if (old input.rest).bytes.starts_with(written)
        and every byte in value { not is_control(byte) } {
      succeeds
        and result is :quoted(found)
        and found == value
        and (old input.rest).bytes == written + input.rest.bytes
    }
  }

  if not input.eat("=") { return :flag }
  if input.peek_byte() == '"' { return :quoted(read_quoted(edit input)) }
  bare = input.eat_while(bare_value_bytes)
  if bare.is_empty() { fail input.error("expected a value") }
  :bare(bare.bytes)
}

fn read_quoted(edit input: Scanner) -> List<u8> {
  unquoted = quoting.unquote(input.rest) else fail input.error("this quote is never closed")

  // Without this, a forgotten quote would swallow the links on the following lines.
  if unquoted.value.any(is_control) {
    fail input.error("a quoted value can't hold a line break or a control character")
  }

  _ = input.eat(input.rest.first_bytes(unquoted.size))
  unquoted.value
}

fn is_control(byte: u8) -> Bool { (byte < ' ' and byte != '\t') or byte == 0x7f }
