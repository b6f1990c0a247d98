// The bytes of a link, and which links may be sent, for claims to use (RFC 6690, section 2).
import ./address
import ./link { Attribute, Link, Value }
import ./quoting

pub spec fn answer_bytes(links: [Link]) -> [u8] { links.map(link_bytes).join(",") }

pub spec fn link_bytes(link: Link) -> [u8] {
  ['<'] + link.address.bytes + ['>'] + link.attributes.flat_map(attribute_bytes)
}

pub spec fn attribute_bytes(attribute: Attribute) -> [u8] {
  [';'] + attribute.name.bytes + value_bytes(attribute.value)
}

pub spec fn value_bytes(value: Value) -> [u8] {
  match value {
    :flag => []
    :bare(bytes) => ['='] + bytes
    :quoted(bytes) => ['='] + quoting.quoted(bytes)
  }
}

pub spec fn footprint_of(links: [Link]) -> Int { links.sum(link => link_bytes(link).size + 1) }

pub spec fn is_valid_link(link: Link) -> Bool {
  address.is_absolute(link.address)
    and every attribute in link.attributes { is_valid_attribute(attribute) }
}

pub spec fn is_valid_attribute(attribute: Attribute) -> Bool {
  is_valid_name(attribute.name)
    and is_valid_value(attribute.value)
    and (attribute.name != "anchor"
      or (attribute.value is :quoted(anchor) and address.is_absolute(anchor)))
}

pub spec fn is_valid_name(name: [u8]) -> Bool {
  not name.is_empty() and name[0] != '#' and name != "href" and every byte in name {
    byte is 'a'..='z' | '0'..='9' | '!' | '#' | '$' | '&' | '+' | '-' | '.' | '^' | '_' | '`' | '|'
      | '~' | '*'
  }
}

pub spec fn is_valid_value(value: Value) -> Bool {
  match value {
    :flag => true
    :bare(bytes) => not bytes.is_empty() and not bytes.ends_with("@base") and every byte in bytes {
      '!' <= byte <= '~' and byte is not '"' | ',' | ';' | '<' | '\\'
    }
    :quoted(bytes) => every byte in bytes { byte == '\t' or (byte >= ' ' and byte != 0x7f) }
  }
}

// ## For proofs

pub proof fn answers_join(first: [Link], second: [Link]) {
  claim answer_bytes(first).is_empty() == first.is_empty()
  claim answer_bytes(second).is_empty() == second.is_empty()
  claim answer_bytes(first + second)
    == answer_bytes(first)
      + (if first.is_empty() or second.is_empty() { [] } else { [','] })
      + answer_bytes(second)

  if not second.is_empty() { answers_join(first, second[..second.size - 1]) }
}
