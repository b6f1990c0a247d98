// Checks addresses, and resolves them against a device's base (RFC 3986).
import addr { Endpoint }
import url

// What a path, a query or a fragment may have as it is. Any other byte has to be percent-encoded.
const plain_bytes =
  ascii_set_where(c => c.is_letter() or c.is_digit() or "-._~!$&'()*+,;=:@/?".has(c))

// Resolving takes up to 20 bytes of memory for each byte of an address and its base. No answer has
// room for an address that's longer than this.
const max_size_with_base = 4 << 20

pub table Problem | message: Str {
  invalid         | "this isn't a valid address"
  too_long        | "this address and its base come to over 4194304 bytes"
  no_base         | "a relative address needs an @base before it"
  no_host         | "a CoAP address needs a host, as in <coap://lamp.local/on>"
  not_a_base      | "a base needs a scheme and a host, as in <coap://lamp.local>"
}

// What the addresses of one device are relative to.
pub type Base { pub readonly text: Text }
  claim is_valid(@text) and @text.url_scheme() is not none and url.has_host(@text)

pub fn Base.new(text: Str) -> Base fails Problem {
  claim if succeeds { result.text == text }

  parts = parse(text) else fail :invalid
  if parts.raw_scheme is none or parts.normalized_host() is none { fail :not_a_base }
  Base { text }
}

// The base of a device that gives none. It leaves out CoAP's default port.
pub fn Base.of_sender(sender: Endpoint) -> Base fails Problem {
  host_and_port = Endpoint { ..sender, address: sender.address.unmapped() }.text()
  Base("coap://{host_and_port.trim_suffix(":5683")}")
}

// Returns the absolute address that `reference` stands for (section 5.2).
pub fn resolve(base: Base?, reference: [u8]) -> Text fails Problem {
  claim succeeds
    == (is_utf8(reference)
      and reference.size + (base?.text.size else 0) <= 4 << 20
      and is_valid(reference)
      and url.can_resolve(against(base, reference), reference)
      and names_its_device(url.resolve_spec(against(base, reference), reference)))
  claim if succeeds {
    result == url.resolve_spec(against(base, reference), reference)
  }

  // Nobody is sent an address that they'd have to resolve, or that could end its link early.
  claim if succeeds { is_absolute(result) }

  // A path never leads to another device, however many `..` it has.
  claim if succeeds and url.is_same_site_reference(reference) {
    base is some(device) and url.has_same_origin(result, device.text)
  }

  if reference.size + (base?.text.size else 0) > max_size_with_base { fail :too_long }
  text = reference.utf8() else fail :invalid

  // This comes first because url.resolve would guess what an invalid address was meant to be.
  parts = parse(text) else fail :invalid
  base_text = if parts.raw_scheme is none { (base else fail :no_base).text[..] } else { text }
  resolved = url.resolve(base_text, text) else fail :invalid
  if lacks_host(url.parse(resolved) else panic("a resolved address is valid")) { fail :no_host }
  resolved
}

// Other schemes may do without a host, as `urn:` does.
fn lacks_host(parts: url.Parts) -> Bool {
  (parts.raw_scheme else "") is "coap" | "coaps" | "coap+tcp" | "coaps+tcp" | "coap+ws" | "coaps+ws"
    and (parts.raw_host else "").is_empty()
}

// After the host, url.parse accepts some bytes that browsers leave unencoded, such as `{` and `|`.
// A small device's parser needn't, so this refuses them.
fn parse(text: Str) -> url.Parts? {
  claim (result is not none) == is_valid(text)

  parts = try url.parse(text)
  is_strict = is_encoded(parts.path)
    and is_encoded(parts.query else "")
    and is_encoded(parts.fragment else "")
  if is_strict { parts } else { none }
}

fn is_encoded(part: [u8]) -> Bool {
  claim result == needs_no_encoding(part)

  for at, byte in part {
    if not plain_bytes.has(byte) and not begins_with_escape(part[at..]) { return false }
  }

  true
}

fn begins_with_escape(bytes: [u8]) -> Bool {
  bytes is ['%', high, low, ..] and high.to_digit(16) is not none and low.to_digit(16) is not none
}

// ## What the claims mean

// It has a scheme, any host that it needs, and no space, quote, backslash or angle bracket.
pub spec fn is_absolute(address: [u8]) -> Bool {
  address.url_scheme() is not none and names_its_device(address) and url.is_url_text(address)
}

// A CoAP address says which device to ask (RFC 7252, section 6, and RFC 8323, section 8).
spec fn names_its_device(address: [u8]) -> Bool {
  (address.url_scheme() else []) is not "coap" | "coaps" | "coap+tcp" | "coaps+tcp" | "coap+ws"
      | "coaps+ws"
    or (address.url_host() is some(host) and not host.is_empty())
}

// It's valid, absolute and not too long, and resolving it changes nothing.
pub spec fn is_resolved(address: [u8]) -> Bool {
  is_utf8(address)
    and address.size <= 4 << 20
    and is_valid(address)
    and url.can_resolve(address, address)
    and url.resolve_spec(address, address) == address
    and names_its_device(address)
}

// A reference with a scheme needs no base.
spec fn against(base: Base?, reference: [u8]) -> [u8] {
  if reference.url_scheme() is none and base is some(device) {
    device.text.bytes
  } else {
    reference
  }
}

spec fn is_valid(reference: [u8]) -> Bool {
  url.is_reference(reference)
    and needs_no_encoding(reference.url_path())
    and needs_no_encoding(reference.url_query() else [])
    and needs_no_encoding(reference.url_fragment() else [])
}

// This lists what's left out, where the code lists what's allowed.
spec fn needs_no_encoding(part: [u8]) -> Bool {
  every at in 0..part.size {
    '!' <= part[at] <= '~'
      and part[at] is not '"' | '#' | '<' | '>' | '[' | '\\' | ']' | '^' | '`' | '{' | '|' | '}'
      and (part[at] != '%'
        or (at + 2 < part.size and is_hex(part[at + 1]) and is_hex(part[at + 2])))
  }
}

spec fn is_hex(byte: u8) -> Bool { byte is '0'..='9' | 'a'..='f' | 'A'..='F' }
