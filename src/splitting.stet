// How a caller splits an answer into links, and a link into its parts, for claims to use. It knows
// nothing of this server's parser: it just skips what's in angle brackets or in quotes.
import ./link { Attribute, Link }
import ./link_format { attribute_bytes, is_valid_attribute, is_valid_link, link_bytes }
import ./quoting

// A caller that splits an answer at its commas gets exactly the links, whatever their values hold.
pub proof fn answer_splits(links: [Link]) {
  require not links.is_empty(), every link in links { is_valid_link(link) }
  claim split(links.map(link_bytes).join(","), ',') == links.map(link_bytes)
  claim place_after(:before_link, links.map(link_bytes).join(",")) is :in_attributes

  (earlier, last) = (links[..links.size - 1], links[links.size - 1])
  link_splits(last)
  if earlier.is_empty() {
    one_piece(link_bytes(last), ',')
  } else {
    answer_splits(earlier)
    prove links.map(link_bytes).join(",")
      == earlier.map(link_bytes).join(",") + [','] + link_bytes(last)
    one_more_piece(earlier.map(link_bytes).join(","), ',', link_bytes(last))
  }
}

// One that splits a link at its semicolons gets exactly its address and its attributes.
pub proof fn link_splits(link: Link) {
  require is_valid_link(link)
  claim split(link_bytes(link), ';')
    == [['<'] + link.address.bytes + ['>']]
      + link.attributes.map(attribute => attribute_bytes(attribute)[1..])
  claim is_unbroken(:before_link, link_bytes(link), ',')
    and place_after(:before_link, link_bytes(link)) is :in_attributes
  decreases link.attributes.size

  if link.attributes.last() is some(last) {
    shorter = Link { ..link, attributes: link.attributes[..link.attributes.size - 1] }
    link_splits(shorter)
    attribute_is_unbroken(last, ',')
    attribute_is_unbroken(last, ';')
    one_more_piece(link_bytes(shorter), ';', attribute_bytes(last)[1..])
    joins(:before_link, link_bytes(shorter) + [';'], attribute_bytes(last)[1..], ',')
  } else {
    address_is_unbroken(link.address, ',')
    address_is_unbroken(link.address, ';')
    one_piece(link_bytes(link), ';')
  }
}

pub type Place = before_link | in_address | in_attributes | in_quotes | after_backslash

spec fn step(place: Place, byte: u8) -> Place {
  match (place, byte) {
    (:before_link, '<') => :in_address
    (:in_address, '>') => :in_attributes
    (:in_attributes, ',') => :before_link
    (:in_attributes, '"') => :in_quotes
    (:in_quotes, '"') => :in_attributes
    (:in_quotes, '\\') => :after_backslash
    (:after_backslash, _) => :in_quotes
    else => place
  }
}

spec fn place_after(start: Place, text: [u8]) -> Place {
  last = text.last() else return start
  step(place_after(start, text[..text.size - 1]), last)
}

pub spec fn split(text: [u8], separator: u8) -> [List<u8>] {
  claim not result.is_empty()

  last = text.last() else return [[]]
  before = text[..text.size - 1]
  pieces = split(before, separator)
  if last == separator and place_after(:before_link, before) is :in_attributes {
    return pieces + [[]]
  }

  pieces[..pieces.size - 1] + [pieces[pieces.size - 1] + [last]]
}

// ## Steps of the proofs

// The text has no separator that would count.
spec fn is_unbroken(start: Place, text: [u8], separator: u8) -> Bool {
  last = text.last() else return true
  before = text[..text.size - 1]
  is_unbroken(start, before, separator)
    and (last != separator or place_after(start, before) is not :in_attributes)
}

proof fn joins(start: Place, a: [u8], b: [u8], separator: u8) {
  claim place_after(start, a + b) == place_after(place_after(start, a), b)
  claim is_unbroken(start, a + b, separator)
    == (is_unbroken(start, a, separator) and is_unbroken(place_after(start, a), b, separator))

  if not b.is_empty() { joins(start, a, b[..b.size - 1], separator) }
}

proof fn one_piece(text: [u8], separator: u8) {
  require is_unbroken(:before_link, text, separator)
  claim split(text, separator) == [text]

  if not text.is_empty() { one_piece(text[..text.size - 1], separator) }
}

proof fn one_more_piece(text: [u8], separator: u8, piece: [u8]) {
  require place_after(:before_link, text) is :in_attributes
  require is_unbroken(step(:in_attributes, separator), piece, separator)
  claim split(text + [separator] + piece, separator) == split(text, separator) + [piece]
  claim place_after(:before_link, text + [separator] + piece)
    == place_after(step(:in_attributes, separator), piece)

  if not piece.is_empty() { one_more_piece(text, separator, piece[..piece.size - 1]) }
}

// Nothing in the text ends the place that it's in.
proof fn stays(place: Place, text: [u8], separator: u8) {
  require every byte in text {
    step(place, byte) == place and (byte != separator or place is not :in_attributes)
  }

  claim place_after(place, text) == place and is_unbroken(place, text, separator)

  if not text.is_empty() { stays(place, text[..text.size - 1], separator) }
}

proof fn address_is_unbroken(address: [u8], separator: u8) {
  require not address.has('>')
  claim place_after(:before_link, ['<'] + address + ['>']) is :in_attributes
  claim is_unbroken(:before_link, ['<'] + address + ['>'], separator)

  stays(:in_address, address, separator)
  joins(:before_link, ['<'], address, separator)
}

proof fn attribute_is_unbroken(attribute: Attribute, separator: u8) {
  require is_valid_attribute(attribute), separator is ',' | ';'
  claim place_after(:in_attributes, attribute_bytes(attribute)[1..]) is :in_attributes
  claim is_unbroken(:in_attributes, attribute_bytes(attribute)[1..], separator)

  if attribute.value is :quoted(value) {
    start = attribute.name.bytes + ['=']
    stays(:in_attributes, start, separator)
    escaped_is_unbroken(value, separator)
    joins(:in_attributes, start + ['"'], quoting.escaped(value), separator)
  }
}

proof fn escaped_is_unbroken(value: [u8], separator: u8) {
  claim place_after(:in_quotes, quoting.escaped(value)) is :in_quotes
  claim is_unbroken(:in_quotes, quoting.escaped(value), separator)

  if value.last() is some(last) { escaped_is_unbroken(value[..value.size - 1], separator) }
}
