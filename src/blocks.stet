// Cuts an answer into numbered blocks (RFC 7959). Each block is cut afresh from the whole answer,
// so there's no transfer to remember.
import sha256

// The order is the protocol's, which writes a size as its position here.
pub table BlockSize | bytes: Int {
  of_16             | 16
  of_32             | 32
  of_64             | 64
  of_128            | 128
  of_256            | 256
  of_512            | 512
  of_1024           | 1024
}

pub type BlockNumber = Int where 0 <= it < 1 << 20

// Which block of an answer. The default is for a caller that doesn't choose.
pub data Position { number: BlockNumber = 0, size: BlockSize = :of_1024 }

// Eight bytes are the most that an ETag option holds.
pub type Tag = List<u8> where it.size == 8

pub data Block { tag: Tag, bytes: List<u8>, has_more: Bool }

// Reads a Block2 option. Returns none if it has the reserved size, or too large a number. The bit
// that says whether more blocks follow means nothing in a request.
pub fn Position.from_option(value: u32) -> Position? {
  Position {
    number: try BlockNumber.of(Int(value) / 16),
    size: try BlockSize.all.get(Int(value) % 8),
  }
}

pub fn Position.to_option(self, has_more: Bool) -> u32 {
  u32(@number * 16 + (if has_more { 8 } else { 0 }) + Int(@size))
}

// The tag depends on nothing but the answer. So it outlasts a restart, and an edit to other links
// doesn't make a slow caller start again.
pub fn tag_of(answer: [u8]) -> Tag { copy sha256.sha256(answer)[..8] }

// Returns none if the block is past the end. An empty answer has one empty block.
pub fn cut(answer: [u8], position: Position) -> Block? {
  start = position.number * position.size.bytes
  if start > 0 and start >= answer.size { return none }
  end = min(start + position.size.bytes, answer.size)
  Block { tag: tag_of(answer), bytes: answer[start..end], has_more: end < answer.size }
}
