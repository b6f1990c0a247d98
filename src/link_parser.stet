// Reads links from text: the file's, or the payload of a device that registers. Both are in
// link-format (RFC 6690), but may also have comments and whitespace between the parts of a link,
// and needn't have commas between links. In the file, a line such as `@base <coap://lamp.local>`
// says what the addresses after it are relative to.
import scan { ParseError, Scanner }
import url
import ./address { Base }
import ./budget { Budget, TooMuchResolving }
import ./footprint { TooLarge }
import ./link { Attribute, Link, Value }
import ./link_format {
  attribute_bytes, footprint_of, is_valid_attribute, is_valid_link, is_valid_value, link_bytes,
  value_bytes,
}
import ./quoting
import ./reading_back {
  comes_next, has_attributes, is_among_attributes, is_among_links, is_answer_of,
  is_resolved_attribute, is_resolved_link,
}

const name_bytes = ascii_set_where(c => c.is_letter() or c.is_digit() or "!#$&+-.^_`|~*".has(c))
const bare_value_bytes = ascii_set_where(c => c is '!'..='~' and c is not '"' | ',' | ';' | '\\')
const space_bytes = ascii_set_where(c => c.is_space())
const line_ends = ascii_set("\r\n")
const comment_padding = ascii_set(" \t#")
const address_ends = ascii_set("><\r\n")

// A device's payload is read with a `fixed_base`, and may have no `@base` of its own.
pub fn parse(text: Str, fixed_base: Base? = none) -> List<Link>
    fails ParseError | TooLarge | TooMuchResolving {
  claim never panics
  claim terminates
  claim if succeeds {
    footprint_of(result) <= (4 << 20) + 1 and every link in result { is_valid_link(link) }
  }

  // A whole answer reads back as the same links.
  claim every original: List<Link> {
    if fixed_base is none and is_answer_of(text, original) { succeeds and result == original }
  }

  var input = scan.new(text.trim_prefix("\u{feff}"))
  var links = List<Link>(), base = fixed_base, budget = Budget()
  loop {
    decreases input.remaining()
    invariant every link in links { is_valid_link(link) }

    // The links that are held never come to more than 4 MiB, even if the text is refused later.
    invariant footprint_of(links) == budget.footprint <= (4 << 20) + 1

    invariant every original: List<Link> {
      if fixed_base is none and is_answer_of(text, original) {
        base is none and is_among_links(original, links, input.rest)
      }
    }

    skip_filler_or_refuse_stray(edit input)
    if input.is_at_end() { return links }
    prove every original: List<Link> {
      if fixed_base is none and is_answer_of(text, original) {
        links.size < original.size
          and input.peek_byte() == '<'
          and is_resolved_link(original[links.size])
          and comes_next(input.rest, link_bytes(original[links.size]), ",")
      }
    }

    if fixed_base is none and input.eat("@base") {
      base = read_base(edit input)
    } else {
      link = read_link(edit input, base, edit budget)
      prove every original: List<Link> {
        if fixed_base is none and is_answer_of(text, original) {
          later = original[links.size + 1..]
          link == original[links.size]
            and input.rest.bytes
              == if later.is_empty() { [] } else { [','] + link_format.answer_bytes(later) }
        }
      }

      links.push(link)
      _ = input.eat(",")
    }
  }
}

// Use this and not the Scanner's own errors, which don't count a lone CR as the end of a line.
fn error_at(input: Scanner, offset: Size, message: Str) -> ParseError {
  before = input.text.first_bytes(offset)
  line = 1 + before.count("\n") + before.count("\r") - before.count("\r\n")
  line_start = if before.bytes.find_last_where(byte => line_ends.has(byte)) is some(end) {
    end + 1
  } else {
    0
  }

  column = 1 + before.last_bytes(before.size - line_start).char_count()
  ParseError { message, offset, line, column }
}

fn error_here(input: Scanner, message: Str) -> ParseError {
  error_at(input, input.offset(), message)
}

// Resolves a reference that was read at the offset `start`.
fn resolve_at(
  input: Scanner,
  start: Size,
  base: Base?,
  reference: [u8],
  edit budget: Budget,
) -> Text {
  claim if succeeds {
    address.is_absolute(result) and result == address.resolve(base, reference)
  }

  claim if base is none and address.is_resolved(reference) { succeeds and result == reference }

  if base is some(device) { budget.spend_on_base(device.text.size) }
  address.resolve(base, reference) catch problem { fail error_at(input, start, problem.message) }
}

fn read_base(edit input: Scanner) -> Base {
  (start, text) = read_brackets(edit input)
  Base(text) catch problem { fail error_at(input, start, problem.message) }
}

fn read_link(edit input: Scanner, base: Base?, edit budget: Budget) -> Link {
  claim if succeeds { input.remaining() < old input.remaining() }
  claim if succeeds {
    is_valid_link(result) and budget.footprint == old budget.footprint + link_bytes(result).size + 1
  }

  // The link's address is the one in its brackets, resolved against the base.
  claim every reference: Text {
    if succeeds
        and (old input.rest).bytes.starts_with(['<'] + reference.bytes + ['>'])
        and url.is_url_text(reference) {
      result.address == address.resolve(base, reference)
    }
  }

  claim every original: Link {
    if base is none
        and is_resolved_link(original)
        and comes_next(old input.rest, link_bytes(original), ",")
        and old budget.footprint + link_bytes(original).size <= 4 << 20 {
      succeeds
        and result == original
        and (old input.rest).bytes == link_bytes(original) + input.rest.bytes
    }
  }

  (start, text) = read_brackets(edit input)
  resolved = resolve_at(input, start, base, text, edit budget)
  budget.spend_on_link(footprint.with_comma(resolved.size + "<>".size))
  Link { address: resolved, attributes: read_attributes(edit input, base, edit budget) }
}

// Returns what's between the angle brackets, and its offset.
fn read_brackets(edit input: Scanner) -> (Size, Text) {
  claim if succeeds { input.remaining() < old input.remaining() }
  claim every original: Text {
    written = ['<'] + original.bytes + ['>']
    if (old input.rest).bytes.starts_with(written) and url.is_url_text(original) {
      succeeds and result.1 == original and (old input.rest).bytes == written + input.rest.bytes
    }
  }

  skip_filler_or_refuse_stray(edit input)
  if not input.eat("<") { fail error_here(input, "expected `<`") }
  start = input.offset()
  reference = copy input.eat_until_one_of(address_ends)
  if not input.eat(">") { fail error_here(input, "expected `>`") }
  (start, reference)
}

// This also skips the filler after the last one.
fn read_attributes(edit input: Scanner, base: Base?, edit budget: Budget) -> List<Attribute> {
  claim if succeeds {
    input.remaining() <= old input.remaining()
      and budget.footprint == old budget.footprint + result.flat_map(attribute_bytes).size
      and every attribute in result { is_valid_attribute(attribute) }
  }

  claim every original: List<Attribute> {
    written = original.flat_map(attribute_bytes)
    if base is none
        and has_attributes(old input.rest, original)
        and old budget.footprint + written.size <= (4 << 20) + 1 {
      succeeds and result == original and (old input.rest).bytes == written + input.rest.bytes
    }
  }

  var attributes = List<Attribute>()
  loop {
    invariant input.remaining() <= old input.remaining()

    // One link can be too large by itself, so each attribute is paid for before it's kept.
    invariant budget.footprint == old budget.footprint + attributes.flat_map(attribute_bytes).size
    invariant every original: List<Attribute> {
      if base is none and has_attributes(old input.rest, original) {
        is_among_attributes(old input.rest, original, attributes, input.rest)
      }
    }

    skip_filler_or_refuse_stray(edit input)
    if not input.eat(";") { return attributes }
    attribute = read_attribute(edit input, base, edit budget)
    budget.spend_on_link(attribute.written().size)
    attributes.push(attribute)
  }
}

fn read_attribute(edit input: Scanner, base: Base?, edit budget: Budget) -> Attribute {
  claim if succeeds { is_valid_attribute(result) }
  claim every original: Attribute {
    written = original.name.bytes + value_bytes(original.value)
    if base is none
        and is_resolved_attribute(original)
        and comes_next(old input.rest, written, ",;") {
      succeeds and result == original and (old input.rest).bytes == written + input.rest.bytes
    }
  }

  skip_filler_or_refuse_stray(edit input)
  start = input.offset()
  name = input.eat_while(name_bytes).lower_ascii()
  if name.is_empty() { fail error_here(input, "expected the name of an attribute") }

  // Filters use this name for the address, so RFC 6690 reserves it.
  if name == "href" {
    fail error_at(input, start, "an attribute can't be named href")
  }

  prove every original: Attribute {
    if is_valid_attribute(original)
        and comes_next(old input.rest, original.name.bytes + value_bytes(original.value), ",;") {
      name == original.name
        and (old input.rest).bytes == name.bytes + input.rest.bytes
        and comes_next(input.rest, value_bytes(original.value), ",;")
    }
  }

  value = read_value(edit input)
  if name != "anchor" { return Attribute { name, value } }

  // An anchor is an address too: that of the resource which the link is from.
  if value is :flag { fail error_here(input, "expected a value") }
  anchor = resolve_at(input, start, base, value.bytes(), edit budget)
  Attribute { name, value: :quoted(anchor.into_bytes()) }
}

fn read_value(edit input: Scanner) -> Value {
  claim if succeeds { is_valid_value(result) }
  claim every original: Value {
    if is_valid_value(original) and comes_next(old input.rest, value_bytes(original), ",;") {
      succeeds
        and result == original
        and (old input.rest).bytes == value_bytes(original) + input.rest.bytes
    }
  }

  // A quoted value is taken whole, so nothing in it is ever read as a separator.
  claim every value: List<u8> {
    written = ['='] + quoting.quoted(value)
    if (old input.rest).bytes.starts_with(written)
        and every byte in value { not is_control(byte) } {
      succeeds
        and result is :quoted(found)
        and found == value
        and (old input.rest).bytes == written + input.rest.bytes
    }
  }

  if not input.eat("=") { return :flag }
  if input.peek_byte() == '"' { return :quoted(read_quoted(edit input)) }
  start = input.offset()
  bare = input.eat_while(bare_value_bytes)
  if bare.is_empty() { fail error_here(input, "expected a value") }

  // Commas are optional here, so these may be the start of what follows the value, or part of it.
  if bare.has('<') or bare.ends_with("@base") {
    fail error_at(
      input,
      start,
      "a value needs quotes, or a comma or a space before the next link or @base",
    )
  }

  :bare(bare.bytes)
}

fn read_quoted(edit input: Scanner) -> List<u8> {
  unquoted = quoting.unquote(input.rest) else fail error_here(input, "this quote is never closed")

  // Without this, a forgotten quote would swallow the links on the following lines.
  if unquoted.value.any(is_control) {
    fail error_here(input, "a quoted value can't hold a line break or a control character")
  }

  _ = input.eat(input.rest.first_bytes(unquoted.size))
  unquoted.value
}

fn is_control(byte: u8) -> Bool { (byte < ' ' and byte != '\t') or byte == 0x7f }

// ## Filler, which is whitespace and comments

// An attribute is a stray if the filler before it has an address that's commented out. If it were
// accepted, it would go to the link before that one.
fn skip_filler_or_refuse_stray(edit input: Scanner) {
  claim succeeds or input.peek_byte() == ';'
  claim input.remaining() <= old input.remaining() and input.peek_byte() != '#'
  claim if not begins_with_filler(old input.rest) { succeeds and input.rest == old input.rest }

  // The Scanner could skip comments itself, but then a claim couldn't say what it skips.
  var skipped_address = false
  input.skip_while(space_bytes)
  while input.eat("#") {
    invariant begins_with_filler(old input.rest)
      or (input.rest == old input.rest and not skipped_address)

    input.skip_while(comment_padding)
    if input.peek_byte() == '<' { skipped_address = true }
    _ = input.eat_until_one_of(line_ends)
    input.skip_while(space_bytes)
  }

  if skipped_address and input.peek_byte() == ';' {
    fail error_here(input, "this attribute follows an address that's commented out")
  }
}

spec fn begins_with_filler(text: [u8]) -> Bool {
  text.first() is some(first) and (first.is_space() or first == '#')
}
