// Quoted values, in which a backslash makes the next byte stand for itself.

// `size` is how much of the text the value took, with its quotes and backslashes.
pub data Unquoted { value: List<u8>, size: Size }

pub fn quote(value: [u8]) -> List<u8> {
  var out: List<u8> = ['"']
  for byte in value {
    if byte is '"' | '\\' { out.push('\\') }
    out.push(byte)
  }

  out.push('"')
  out
}

// Reads the quoted value that `text` begins with. Returns none if there isn't a whole one.
pub fn unquote(text: [u8]) -> Unquoted? {
  if text.first() != '"' { return none }
  var value = List<u8>(), at = 1
  while at < text.size {
    if text[at] == '"' { return Unquoted { value, size: at + 1 } }
    if text[at] == '\\' { at += 1 }
    value.push(try text.get(at))
    at += 1
  }

  none
}
