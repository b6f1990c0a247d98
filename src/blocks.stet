// Cuts an answer into numbered blocks (RFC 7959). Each block is cut afresh from the whole answer,
// so there's no transfer to remember.
import sha256

// The order is the protocol's, which writes a size as its position here.
pub table BlockSize | bytes: Int {
  of_16             | 16
  of_32             | 32
  of_64             | 64
  of_128            | 128
  of_256            | 256
  of_512            | 512
  of_1024           | 1024
}

pub type BlockNumber = Int where 0 <= it < 1 << 20

// Which block of an answer. The default is for a caller that doesn't choose.
pub data Position { number: BlockNumber = 0, size: BlockSize = :of_1024 }

// Eight bytes are the most that an ETag option holds.
pub type Tag = List<u8> where it.size == 8

pub data Block { tag: Tag, bytes: List<u8>, has_more: Bool }

// Reads a Block2 option. Returns none if it has the reserved size, or too large a number. The bit
// that says whether more blocks follow means nothing in a request.
pub fn Position.from_option(value: u32) -> Position? {
  Position {
    number: try BlockNumber.of(Int(value) / 16),
    size: try BlockSize.all.get(Int(value) % 8),
  }
}

pub fn Position.to_option(self, has_more: Bool) -> u32 {
  claim Position.from_option(result) == self and ((result & 8) != 0) == has_more

  u32(@number * 16 + (if has_more { 8 } else { 0 }) + Int(@size))
}

// The tag depends on nothing but the answer. So it outlasts a restart, and an edit to other links
// doesn't make a slow caller start again.
pub fn tag_of(answer: [u8]) -> Tag { copy sha256.sha256(answer)[..8] }

// Returns none if the block is past the end. An empty answer has one empty block.
pub fn cut(answer: [u8], position: Position) -> Block? {
  claim (result is not none) == (position.number == 0 or position.start() < answer.size)
  claim if result is some(block) {
    block.tag == tag_of(answer) and is_part(block, answer, position)
  }

  start = position.number * position.size.bytes
  if start > 0 and start >= answer.size { return none }
  end = min(start + position.size.bytes, answer.size)
  Block { tag: tag_of(answer), bytes: answer[start..end], has_more: end < answer.size }
}

// ## Joining

pub spec fn Position.start(self) -> Int { @number * (16 << Int(@size)) }

// The block has the answer's bytes from that position, and is full unless it's the last.
pub spec fn is_part(block: Block, answer: [u8], position: Position) -> Bool {
  end = position.start() + block.bytes.size
  end <= answer.size
    and block.bytes == answer[position.start()..end]
    and block.has_more == (end < answer.size)
    and block.bytes.size <= position.size.bytes
    and (block.bytes.size == position.size.bytes or not block.has_more)
}

// A block that a caller got, and the answer as it stood at the time.
pub data Fetch { answer: List<u8>, position: Position, block: Block }

pub spec fn joined(fetches: [Fetch]) -> [u8] { fetches.flat_map(fetch => fetch.block.bytes) }

// If a caller asks each time for the block that follows what it has, of any size, and they all
// carry an answer's tag, then it has the start of that answer. After a last block, it has it all.
pub proof fn blocks_join(answer: [u8], fetches: [Fetch]) {
  require every fetch in fetches {
    fetch.block.tag == tag_of(fetch.answer) and is_part(fetch.block, fetch.answer, fetch.position)
  }

  require every i in 0..fetches.size { fetches[i].position.start() == joined(fetches[..i]).size }
  require every fetch in fetches { fetch.block.tag == tag_of(answer) }

  // This is assumed of the hash: none of the other answers happens to have the same tag.
  require every fetch in fetches {
    fetch.answer == answer or tag_of(fetch.answer) != tag_of(answer)
  }

  claim answer.starts_with(joined(fetches))
  claim if fetches.last() is some(last) { (joined(fetches) == answer) == not last.block.has_more }

  if fetches.size > 0 { blocks_join(answer, fetches[..fetches.size - 1]) }
}
