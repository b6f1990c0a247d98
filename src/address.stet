// Checks addresses, and resolves them against a device's base (RFC 3986).
import url

// What a path, a query or a fragment may have as it is. Any other byte has to be percent-encoded.
const plain_bytes =
  ascii_set_where(c => c.is_letter() or c.is_digit() or "-._~!$&'()*+,;=:@/?".has(c))

pub table Problem | message: Str {
  invalid         | "this isn't a valid address"
  no_base         | "a relative address needs an @base before it"
  not_a_base      | "a base needs a scheme and a host, as in <coap://lamp.local>"
}

// What the addresses of one device are relative to.
pub type Base { pub readonly text: Text }

pub fn Base.new(text: Str) -> Base fails Problem {
  parts = parse(text) else fail :invalid
  if parts.raw_scheme is none or parts.normalized_host() is none { fail :not_a_base }
  Base { text }
}

// Returns the absolute address that `reference` stands for (section 5.2).
pub fn resolve(base: Base?, reference: [u8]) -> Text fails Problem {
  text = reference.utf8() else fail :invalid

  // This comes first because url.resolve would guess what an invalid address was meant to be.
  parts = parse(text) else fail :invalid
  if parts.raw_scheme is not none { return url.resolve(text, text) else fail :invalid }
  url.resolve((base else fail :no_base).text, text) else fail :invalid
}

// After the host, url.parse accepts some bytes that browsers leave unencoded, such as `{` and `|`.
// A small device's parser needn't, so this refuses them.
fn parse(text: Str) -> url.Parts? {
  parts = try url.parse(text)
  is_valid = is_encoded(parts.path)
    and is_encoded(parts.query else "")
    and is_encoded(parts.fragment else "")
  if is_valid { parts } else { none }
}

fn is_encoded(part: [u8]) -> Bool {
  for at, byte in part {
    if not plain_bytes.has(byte) and not begins_with_escape(part[at..]) { return false }
  }

  true
}

fn begins_with_escape(bytes: [u8]) -> Bool {
  bytes is ['%', high, low, ..] and high.to_digit(16) is not none and low.to_digit(16) is not none
}
