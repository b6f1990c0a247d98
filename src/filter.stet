// The filters in a request's query, and which links meet them (RFC 6690, section 4.1).
import ./link { Attribute, Link }

pub type Pattern = exact(List<u8>) | prefix(List<u8>)

// The name is in lower case, as an attribute's is.
pub data Filter { name: List<u8>, pattern: Pattern }

// Reads `name=value`, `name=prefix*`, or a `name` alone, which accepts any value. Returns none if
// the name is empty. CoAP sends each part of a query by itself, with its escapes already decoded.
pub fn parse(query: [u8]) -> Filter? {
  claim (result is none) == (query.is_empty() or query[0] == '=')
  claim if result is some(filter) { spells(query, filter) }

  (name, value) = query.cut('=')
  if name.is_empty() { return none }
  wanted = value else "*".bytes
  pattern: Pattern = if wanted.strip_suffix("*") is some(start) {
    :prefix(start)
  } else {
    :exact(wanted)
  }

  Filter { name: name.lower_ascii(), pattern }
}

// What it means for a part of a query to stand for a filter. The name ends at the first `=`.
pub spec fn spells(query: [u8], filter: Filter) -> Bool {
  size = filter.name.size
  if size > query.size { return false }
  (name, rest) = (query[..size], query[size..])
  not name.has('=')
    and (every i in 0..size { filter.name[i] == name[i].lower_ascii() })
    and match filter.pattern {
      :exact(whole) => rest == ['='] + whole and whole.last() != '*'
      :prefix(start) => rest == ['='] + start + ['*'] or (rest.is_empty() and start.is_empty())
    }
}

// What it means for a link to meet a filter.
pub spec fn meets(link: Link, filter: Filter) -> Bool {
  if filter.name == "href" { return fits(link.address.bytes, filter.pattern) }
  any attribute in link.attributes {
    attribute.name.bytes == filter.name and offers(attribute, filter.pattern)
  }
}

spec fn offers(attribute: Attribute, pattern: Pattern) -> Bool {
  value = attribute.value.bytes()
  if fits(value, pattern) { return true }
  attribute.name is "rt" | "if" | "rel" | "rev" | "ct"
    and any word in value.words().remaining() { fits(word, pattern) }
}

spec fn fits(value: [u8], pattern: Pattern) -> Bool {
  match pattern {
    :exact(whole) => value == whole
    :prefix(start) => start.size <= value.size and value[..start.size] == start
  }
}

pub fn Filter.accepts(self, link: Link) -> Bool {
  claim result == meets(link, self)

  // Nobody who asks for a light is sent a link just because some other attribute mentions one.
  claim if result and @name != "href" and @pattern is :exact(wanted) | :prefix(wanted) {
    any attribute in link.attributes {
      attribute.name.bytes == @name and attribute.value.bytes().contains(wanted)
    }
  }

  if @name == "href" { return @pattern.matches(link.address) }
  link.attributes.any(attribute => @name == attribute.name.bytes and @pattern.finds(attribute))
}

fn Pattern.finds(self, attribute: Attribute) -> Bool {
  claim result == offers(attribute, self)

  value = attribute.value.bytes()
  @matches(value) or (is_list(attribute.name) and value.words().any(word => @matches(word)))
}

// These attributes hold several values, with spaces between them.
fn is_list(name: Str) -> Bool { name is "rt" | "if" | "rel" | "rev" | "ct" }

fn Pattern.matches(self, value: [u8]) -> Bool {
  match self {
    :exact(whole) => value == whole
    :prefix(start) => value.starts_with(start)
  }
}
