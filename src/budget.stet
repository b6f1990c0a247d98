// What it may cost to read the links of the file, or of a device's payload. A short text can stand
// for a great deal, since each address repeats its base, so this is counted as the text is read and
// not afterward.
import ./footprint { TooLarge }

// Resolving an address goes through the whole of its base, even if it keeps little of it. This
// much takes about a second, and lets the most links that fit each have a base of 500 bytes.
const max_base_bytes = 256 << 20

pub data TooMuchResolving {}

pub TooMuchResolving is Shown {
  fn text(self) -> LogLine {
    "the bases come to over {max_base_bytes} bytes, counted once for each address"
  }
}

pub type Budget { pub readonly footprint: Size = 0, pub readonly base_bytes: Size = 0 }
  claim @footprint <= (4 << 20) + 1 and @base_bytes <= max_base_bytes

pub fn Budget.new() -> Budget { Budget {} }

pub fn Budget.spend_on_link(edit self, size: Size) fails TooLarge {
  if not footprint.fits(@footprint + size) { fail TooLarge {} }
  @footprint += size
}

pub fn Budget.spend_on_base(edit self, size: Size) fails TooMuchResolving {
  if @base_bytes + size > max_base_bytes { fail TooMuchResolving {} }
  @base_bytes += size
}
