// Quoted values, in which a backslash makes the next byte stand for itself.

// `size` is how much of the text the value took, with its quotes and backslashes.
pub data Unquoted { value: List<u8>, size: Size }

pub spec fn escaped(value: [u8]) -> [u8] {
  value.flat_map(byte => if byte == '"' or byte == '\\' { ['\\', byte] } else { [byte] })
}

pub spec fn quoted(value: [u8]) -> [u8] { ['"'] + escaped(value) + ['"'] }

pub fn quote(value: [u8]) -> List<u8> {
  claim result == quoted(value)

  var out: List<u8> = ['"']
  for byte in value {
    if byte is '"' | '\\' { out.push('\\') }
    out.push(byte)
  }

  out.push('"')
  out
}

// Reads the quoted value that `text` begins with. Returns none if there isn't a whole one.
pub fn unquote(text: [u8]) -> Unquoted? {
  // Whatever a value holds and whatever follows it, it's read whole, and nothing more is read.
  claim every original: List<u8> {
    if text.starts_with(quoted(original)) {
      result is some(found) and found.value == original and found.size == quoted(original).size
    }
  }

  if text.first() != '"' { return none }
  var value = List<u8>(), at = 1
  while at < text.size {
    invariant every original: List<u8> {
      if text.starts_with(quoted(original)) {
        original.starts_with(value) and at == 1 + escaped(value).size
      }
    }

    if text[at] == '"' { return Unquoted { value, size: at + 1 } }
    if text[at] == '\\' { at += 1 }
    value.push(try text.get(at))
    at += 1
  }

  none
}
