// Returns none if the reference is refused.
fn resolved(base: Str, reference: [u8]) -> Text? {
  resolve(Base(base), reference) catch _ { return none }
}

// These are the sets of RFC 3986, appendix A.
const letters = "abcdefghijklmnopqrstuvwxyzABCDEFGHIJKLMNOPQRSTUVWXYZ"
const unreserved = "{letters}0123456789-._~"
const sub_delims = "!$&'()*+,;="

test "each part of an address may have just the bytes that RFC 3986 allows there" {
  // Each set includes the delimiters that would end its part, and leave a valid address.
  (before, after, allowed) = each(
    ("coap://a", "b@h/", "{unreserved}{sub_delims}:/?#"),
    ("coap://a", "b/", "{unreserved}{sub_delims}@/?#"),
    ("coap://h/a", "b", "{unreserved}{sub_delims}:@/?#"),
    ("a", "b", "{unreserved}{sub_delims}:@/?#"),
    ("?a", "b", "{unreserved}{sub_delims}:@/?#"),
    ("#a", "b", "{unreserved}{sub_delims}:@/?"),
  )
  for byte in u8(0)..=255 {
    is_accepted = resolved("coap://h", concat([before, [byte], after])) is not none
    expect (byte, is_accepted) == (byte, allowed.bytes.has(byte))
  }
}

test "a percent sign has to begin an escape" {
  start = each("coap://h/", "coap://h/?", "coap://h/#", "coap://h/?%20")
  expect resolved("coap://h", "{start}%7b%7C") == "{start}%7b%7C"
  for bad in ["%", "%b", "%bg", "%gb", "%%20"] {
    expect resolved("coap://h", "{start}{bad}") is none
  }
}

test "brackets may only surround a host" {
  expect resolved("coap://h", "//[::1]:1/a") == "coap://[::1]:1/a"
  expect resolved("coap://h", each("//[::1]/[a]", "//h?a[]=1", "//[a]@h", "//h[a]")) is none
}
