import codec

test Position.from_option {
  0x00       => Position { number: 0, size: :of_16 }
  0x16       => Position { number: 1, size: :of_1024 }
  0x2a       => Position { number: 2, size: :of_64 }
  0xff_fff0  => Position { number: 1_048_575, size: :of_16 }
  0x07       => none
  0x100_0000 => none
}

expect Position { number: 2, size: :of_64 }.to_option(has_more: true) == 0x2a
expect Position { number: 2, size: :of_64 }.to_option(has_more: false) == 0x22

// This is the start of a test vector of FIPS 180.
expect codec.hex(tag_of("abc")) == "ba7816bf8f01cfea"

test "an answer that fills its last block has no empty one after it" {
  answer = "0123456789abcdefFEDCBA9876543210"
  tag = tag_of(answer)
  expect cut(answer, Position { number: 0, size: :of_16 })
    == Block { tag, bytes: "0123456789abcdef", has_more: true }
  expect cut(answer, Position { number: 1, size: :of_16 })
    == Block { tag, bytes: "FEDCBA9876543210", has_more: false }
  expect cut(answer, Position { number: 2, size: :of_16 }) is none
}

test "an empty answer has one block" {
  expect cut("", Position {}) == Block { tag: tag_of(""), bytes: [], has_more: false }
  expect cut("", Position { number: 1 }) is none
}
