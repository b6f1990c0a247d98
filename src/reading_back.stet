// The terms and lemmas for link_parser's claim that an answer reads back as the same links.
import ./address
import ./link { Attribute, Link }
import ./link_format {
  answer_bytes, attribute_bytes, is_valid_attribute, is_valid_link, link_bytes, footprint_of,
  value_bytes,
}

// The text is the answer that has these links, and they would fit in a directory.
pub spec fn is_answer_of(text: [u8], links: [Link]) -> Bool {
  text == answer_bytes(links)
    and footprint_of(links) <= (4 << 20) + 1
    and every link in links { is_resolved_link(link) }
}

pub spec fn is_resolved_link(link: Link) -> Bool {
  is_valid_link(link)
    and address.is_resolved(link.address)
    and every attribute in link.attributes { is_resolved_attribute(attribute) }
}

pub spec fn is_resolved_attribute(attribute: Attribute) -> Bool {
  is_valid_attribute(attribute)
    and (attribute.name != "anchor" or address.is_resolved(attribute.value.bytes()))
}

// The text begins with the part, and then ends or has one of the separators.
pub spec fn comes_next(text: [u8], part: [u8], separators: [u8]) -> Bool {
  text.starts_with(part) and (text.size == part.size or separators.has(text[part.size]))
}

// ## Partway through a link's attributes

pub spec fn has_attributes(text: [u8], attributes: [Attribute]) -> Bool {
  comes_next(text, attributes.flat_map(attribute_bytes), ",")
    and every attribute in attributes { is_resolved_attribute(attribute) }
}

// Of the text's attributes, `done` have been read, which leaves `rest`. The claim says what's next.
pub spec fn is_among_attributes(
  text: [u8],
  all: [Attribute],
  done: [Attribute],
  rest: [u8],
) -> Bool {
  claim if result and has_attributes(text, all) {
    if all.get(done.size) is some(next) {
      rest.first() == ';'
        and comes_next(rest[1..], next.name.bytes + value_bytes(next.value), ",;")
        and done.flat_map(attribute_bytes).size + attribute_bytes(next).size
          <= all.flat_map(attribute_bytes).size
    } else {
      done == all and (rest.is_empty() or rest[0] == ',')
    }
  }

  if all.starts_with(done) and done.size < all.size { proof around_attribute(all, done.size) }
  all.starts_with(done) and text == done.flat_map(attribute_bytes) + rest
}

proof fn around_attribute(all: [Attribute], at: Int) {
  require 0 <= at < all.size
  claim all.flat_map(attribute_bytes)
    == all[..at].flat_map(attribute_bytes)
      + attribute_bytes(all[at])
      + all[at + 1..].flat_map(attribute_bytes)
  claim at + 1 == all.size or all[at + 1..].flat_map(attribute_bytes).first() == ';'
}

// ## Partway through an answer's links

pub spec fn is_among_links(all: [Link], done: [Link], rest: [u8]) -> Bool {
  claim if result {
    if all.get(done.size) is some(next) {
      later = all[done.size + 1..]
      rest == link_bytes(next) + (if later.is_empty() { [] } else { [','] + answer_bytes(later) })
        and footprint_of(done) + link_bytes(next).size + 1 <= footprint_of(all)
    } else {
      done == all and rest.is_empty()
    }
  }

  if done.size < all.size { proof first_link(all[done.size..]) }
  all.starts_with(done) and rest == answer_bytes(all[done.size..])
}

proof fn first_link(links: [Link]) {
  require not links.is_empty()
  claim answer_bytes(links)
    == link_bytes(links[0]) + if links.size == 1 { [] } else { [','] + answer_bytes(links[1..]) }

  if links.size > 1 { first_link(links[..links.size - 1]) }
}
