// The Huffman codes of a deflate block (RFC 1951, section 3.2.2). Bits are read lowest first.

pub const max_bits = 15
pub type CodeLength = u8 where it <= max_bits

// A symbol, and the bits that stand for it.
pub data Word { symbol: u16, bits: u16, size: CodeLength }

// A code's shorter words are found by a table of this many bits.
const table_bits = 9

pub type Code {
  pub readonly words: List<Word>,  // shortest first
  ends: [Size; max_bits + 1],      // where those of each size end
  table: List<u16>,                // a symbol times 16, plus its size, or 0 for a longer word
}

// Makes the code whose symbols have these sizes, where 0 is for one that isn't used. Returns none
// if they don't use every string of bits exactly once. As in zlib, one word of one bit, or no word
// at all, is allowed too.
pub fn Code.of(sizes: [CodeLength]) -> Code? {
  require sizes.size <= 288

  var counts = [Size(0); max_bits + 1]
  for size in sizes {
    if size > 0 { counts[size] += 1 }
  }

  var places = [Size(0); max_bits + 1], next_bits = [Size(0); max_bits + 1]
  var total: Size = 0, used: Size = 0
  for size in 1..=max_bits {
    (places[size], next_bits[size]) = (total, 2 * used)
    total += counts[size]
    used = 2 * used + counts[size]
  }

  if used != 1 << max_bits and not (total <= 1 and total == counts[1]) { return none }

  var words = List.filled(total, Word { symbol: 0, bits: 0, size: 0 })
  var table = List.filled(1 << table_bits, u16(0))
  for symbol, size in sizes {
    if size == 0 { continue }
    bits = u16(next_bits[size]).reverse_bits() >> (16 - size)
    words[places[size]] = Word { symbol: u16(symbol), bits, size }
    places[size] += 1
    next_bits[size] += 1
    if size <= table_bits {
      for at in Int(bits)..table.size by 1 << size { table[at] = u16(16 * symbol + size) }
    }
  }

  Code { words, ends: places, table }
}

pub inline fn Code.words_of_size(self, size: Int) -> [Word] {
  require 1 <= size <= max_bits

  @words[@ends[size - 1]..@ends[size]]
}

// Returns the symbol that the bits start with, and its size.
pub inline fn Code.read(self, bits: u64) -> (Size, CodeLength)? {
  entry = @table[Int(bits % (1 << table_bits))]
  if entry != 0 { (entry / 16, u8(entry % 16)) } else { @read_long(bits) }
}

// The words of one size are consecutive numbers, if they're read from their highest bit.
fn Code.read_long(self, bits: u64) -> (Size, CodeLength)? {
  var rank = 0
  for size in 1..=max_bits {
    rank = 2 * rank + Int((bits >> (size - 1)) & 1)
    words = @words_of_size(size)
    if words.get(rank) is some(word) { return (word.symbol, word.size) }
    rank -= words.size
  }

  none
}
