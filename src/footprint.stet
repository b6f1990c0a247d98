// How much room links take. A link's footprint is its size as it's sent, with a comma after it, so
// that footprints can simply be added up. The last link of an answer has no comma, so links that
// come to 4 MiB have a footprint of `(4 << 20) + 1`, which is how claims write the limit.

// The file's links may come to this much, and so may all the devices'. Each block is cut from an
// answer that's worked out afresh, so this bounds a request's work. The two together have to stay
// within 16 MiB, which is as far as blocks of 16 bytes can be numbered.
const max_links_size = 4 << 20

pub data TooLarge {}

pub TooLarge is Shown {
  fn text(self) -> LogLine { "the links come to over {max_links_size} bytes" }
}

pub fn with_comma(size: Size) -> Int { size + ",".size }

pub fn fits(footprint: Int) -> Bool { footprint <= with_comma(max_links_size) }
