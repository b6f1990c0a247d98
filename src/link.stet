// A link, and how it's written in an answer (RFC 6690, section 2).
import ./link_format
import ./quoting

// A value keeps the form that it was given in, since small parsers may expect `ct=0` and
// `title="x"`. A `flag` has no value, as in `;obs`.
pub type Value = flag | bare(List<u8>) | quoted(List<u8>)

// The name is in lower case.
pub data Attribute { name: Text, value: Value }

pub data Link { address: Text, attributes: List<Attribute> = [] }

pub fn Value.bytes(self) -> [u8] {
  // Filters see just the value that a caller is sent.
  claim link_format.value_bytes(self) == match self {
    :flag => result
    :bare(_) => ['='] + result
    :quoted(_) => ['='] + quoting.quoted(result)
  }

  match self {
    :flag => []
    :bare(bytes) | :quoted(bytes) => bytes
  }
}

pub fn Attribute.written(self) -> List<u8> {
  claim result == link_format.attribute_bytes(self)

  match @value {
    :flag => concat([";", @name])
    :bare(bytes) => concat([";", @name, "=", bytes])
    :quoted(bytes) => concat([";", @name, "=", quoting.quote(bytes)])
  }
}

pub fn Link.has(self, name: Str) -> Bool { @attributes.any(attribute => attribute.name == name) }

pub fn Link.written(self) -> List<u8> {
  claim result == link_format.link_bytes(self)

  var out = concat(["<", @address, ">"])
  for attribute in @attributes { out.extend(attribute.written()) }
  out
}
