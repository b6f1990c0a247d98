// Quoted values, in which a backslash makes the next byte stand for itself.

// `size` is how much of the text the value took, with its quotes and backslashes.
pub data Unquoted { value: List<u8>, size: Size }

spec fn escaped(value: [u8]) -> [u8] {
  value.flat_map(byte => if byte == '"' or byte == '\\' { ['\\', byte] } else { [byte] })
}

pub spec fn quoted(value: [u8]) -> [u8] { ['"'] + escaped(value) + ['"'] }

pub fn quote(value: [u8]) -> List<u8> {
  claim result == quoted(value)

  var out: List<u8> = ['"']
  for at, byte in value {
    invariant out == ['"'] + escaped(value[..at])

    if byte is '"' | '\\' { out.push('\\') }
    out.push(byte)
  }

  out.push('"')
  out
}

// Reads the quoted value that `text` begins with. Returns none if there isn't a whole one.
pub fn unquote(text: [u8]) -> Unquoted? {
  // Whatever a value holds and whatever follows it, it's read whole, and nothing more is read.
  claim every original: List<u8> {
    if text.starts_with(quoted(original)) {
      result is some(found) and found.value == original and found.size == quoted(original).size
    }
  }

  if text.first() != '"' { return none }
  var value = List<u8>(), at = 1
  while at < text.size {
    invariant every original: List<u8> {
      if text.starts_with(quoted(original)) {
        original.starts_with(value) and at == 1 + escaped(value).size
      }
    }

    prove every original: List<u8> {
      if text.starts_with(quoted(original)) { comes_next(text, at, original, value.size) }
    } by {
      if text.starts_with(quoted(original)) { next_byte(text, original, value.size) }
    }

    if text[at] == '"' { return Unquoted { value, size: at + 1 } }
    if text[at] == '\\' { at += 1 }
    value.push(try text.get(at))
    at += 1
  }

  none
}

// At `at`, the text has the value's byte at `index`, or the closing quote if there are no more.
spec fn comes_next(text: [u8], at: Int, value: [u8], index: Int) -> Bool {
  byte = value.get(index) else return text.get(at) == '"'
  if byte == '"' or byte == '\\' {
    text.get(at) == '\\' and text.get(at + 1) == byte
  } else {
    text.get(at) == byte
  }
}

proof fn next_byte(text: [u8], value: [u8], index: Int) {
  require text.starts_with(quoted(value)), 0 <= index <= value.size
  claim comes_next(text, 1 + escaped(value[..index]).size, value, index)

  if index < value.size {
    prove value == value[..index] + [value[index]] + value[index + 1..]
    prove escaped(value)
      == escaped(value[..index]) + escaped([value[index]]) + escaped(value[index + 1..])
  }
}
