// Reads a deflate block (RFC 1951) as tokens, which say what to copy but don't copy it.
//
// That's most of the work of unpacking, and it needs nothing from earlier blocks. Places in the
// input are counted in bits. A function may read past the input's end, where it finds zeros, and
// its caller then waits for more input instead of using the answer.
import ./huffman { Code, CodeLength, Word }

// How far back a copy may start.
pub const window_bytes = 32_768

// The longest copy that's expanded in one move.
pub const short_copy = 32

// A length times 65,536, plus a distance less 1. A length of 1 is a literal byte, whose distance is
// counted from the end of a list of all the bytes, so that it can be copied like anything else.
pub type Token = u32

pub inline fn length_of(token: Token) -> Size { token >> 16 }
pub inline fn distance_of(token: Token) -> Size { 1 + Int(token % window_bytes) }

inline fn literal(byte: Size) -> Token { u32((1 << 16) + 255 - byte) }

// Returns at least 57 bits.
pub inline fn peek(input: [u8], at: Size) -> u64 {
  if at / 8 + 8 <= input.size { return input.load_le64(at / 8) >> (at % 8) }
  input[min(at / 8, input.size)..].load_le64_padded() >> (at % 8)
}

inline fn low_bits(bits: u64, count: Int) -> Size { Int(bits & ((u64(1) << count) - 1)) }

inline fn take_bits(input: [u8], edit at: Size, count: Int) -> Size {
  at += count
  low_bits(peek(input, at - count), count)
}

const end_of_block = 256
const length_symbols = 286
const distance_symbols = 30

// What a length's or a distance's symbol stands for: a base, plus a number in the next few bits.
data Range { base: u16, extra_bits: CodeLength }

const lengths = ranges(first: 3, per_step: 4, count: 28) + [Range { base: 258, extra_bits: 0 }]
const distances = ranges(first: 0, per_step: 2, count: distance_symbols)

fn ranges(first: u16, per_step: Int, count: Int) -> List<Range> {
  var base = first
  List.filled_by(count, at => {
    range = Range { base, extra_bits: u8(max(at / per_step - 1, 0)) }
    base += u16(1) << range.extra_bits
    range
  })
}

pub data Codes { lengths: Code, distances: Code }

pub const fixed_codes = Codes {
  lengths: fixed_code([(144, 8), (112, 9), (24, 7), (8, 8)]),
  distances: fixed_code([(32, 5)]),
}

fn fixed_code(runs: [(Size, CodeLength)]) -> Code {
  Code.of(runs.flat_map(((count, size)) => List.filled(count, size))) else panic("it's complete")
}

const header_order = [16, 17, 18, 0, 8, 7, 9, 6, 10, 5, 11, 4, 12, 3, 13, 2, 14, 1, 15]

// Reads the codes that a block brings with it, or returns none if they're invalid.
pub fn read_codes(input: [u8], edit at: Size) -> Codes? {
  length_count = 257 + take_bits(input, edit at, 5)
  total = length_count + 1 + take_bits(input, edit at, 5)
  header_count = 4 + take_bits(input, edit at, 4)
  if length_count > length_symbols or total - length_count > distance_symbols { return none }

  // The words' sizes are themselves written in a code.
  var header_sizes = [CodeLength(0); 19]
  for symbol in header_order[..header_count] {
    header_sizes[symbol] = u8(take_bits(input, edit at, 3))
  }

  header = try Code.of(header_sizes)
  if header.words.size < 2 { return none }
  var sizes = List<CodeLength>()
  sizes.reserve(total)
  while sizes.size < total {
    (symbol, size) = try header.read(peek(input, at))
    at += size
    match symbol {
      0..=15 => sizes.push(u8(symbol))
      16 => {
        repeats = 3 + take_bits(input, edit at, 2)
        sizes.grow_by(repeats, try sizes.last())
      }
      17 => sizes.grow_by(3 + take_bits(input, edit at, 3), 0)
      else => sizes.grow_by(11 + take_bits(input, edit at, 7), 0)
    }
  }

  if sizes.size > total or sizes[end_of_block] == 0 { return none }
  Codes {
    lengths: try Code.of(sizes[..length_count]),
    distances: try Code.of(sizes[length_count..]),
  }
}

type Item = token(Token) | end | invalid

// Returns what the bits start with, and how many of them it takes.
inline fn Codes.read(self, bits: u64) -> (Item, Size) {
  (symbol, size) = @lengths.read(bits) else return (:invalid, 1)
  if symbol < end_of_block { return (:token(literal(symbol)), size) }
  if symbol == end_of_block { return (:end, size) }
  length = lengths.get(symbol - end_of_block - 1) else return (:invalid, size)

  middle = Int(size + length.extra_bits)
  (far, far_size) = @distances.read(bits >> middle) else return (:invalid, middle + 1)
  distance = distances.get(far) else return (:invalid, middle + far_size)
  high = length.base + low_bits(bits >> size, length.extra_bits)
  low = distance.base + low_bits(bits >> (middle + far_size), distance.extra_bits)
  (:token(u32((high << 16) + low)), middle + far_size + distance.extra_bits)
}

const key_bits = 12
const key_count = 1 << key_bits
const distance_key_bits = 8
const distance_key_count = 1 << distance_key_bits

// A key's bits, and a distance's 13 extra ones.
type ShortSize = u8 where it <= key_bits + 13
type Base = Token where it < 259 << 16

// For each of n keys, which are the next few bits: how many bits to take, or 0 if the key isn't
// enough to tell, and the value that they stand for, apart from the extra bits at their end.
type Table<n> {
  sizes: [ShortSize; n] = [0; n],
  extra_starts: [ShortSize; n] = [0; n],
  bases: [Base; n] = [0; n],
}

// A table is built for keys of one bit, then of two, and so on. This makes it ready for `count`.
inline fn Table.widen(edit self, count: Size) {
  half = 1 << (count - 1)
  @sizes.copy_items(0, half, half)
  @extra_starts.copy_items(0, half, half)
  @bases.copy_items(0, half, half)
}

inline fn Table.set(edit self, key: Size, count: Size, size: Size, base: Size) {
  (@sizes[key], @extra_starts[key], @bases[key]) = (u8(size), u8(count), u32(base))
}

inline fn Table.value(self, key: Size, bits: u64) -> Token {
  require key < n

  @bases[key] + ((u32.wrap(bits) & ((u32(1) << @sizes[key]) - 1)) >> @extra_starts[key])
}

// Most tokens can be told from one key. Literals and copies then take the same steps, so there's no
// branch between them to be guessed wrong. Where a key only tells the length, its size is 0, but
// its base has the length, and its extra bits start where the distance does.
type Shortcuts {
  tokens: Table<key_count> = Table {},
  distances: Table<distance_key_count> = Table {},
}

fn Shortcuts.fill(edit self, codes: Codes) {
  for count in 1..=distance_key_bits {
    @distances.widen(count)
    for far in codes.distances.words_of_size(count) {
      distance = distances.get(far.symbol) else continue
      @distances.set(far.bits, count, count + distance.extra_bits, distance.base)
    }
  }

  for count in 1..=key_bits {
    @tokens.widen(count)
    for word in codes.lengths.words {
      if word.size > count { break }
      if word.symbol > end_of_block {
        @add_copies(codes, word, count)
      } else if word.symbol < end_of_block and word.size == count {
        @tokens.set(word.bits, count, count, literal(word.symbol))
      }
    }
  }
}

// Adds the copies that start with this length's word, and take `count` bits to tell.
inline fn Shortcuts.add_copies(edit self, codes: Codes, word: Word, count: Size) {
  length = lengths.get(word.symbol - end_of_block - 1) else return
  middle = Int(word.size + length.extra_bits)
  if middle > count { return }
  for extra in 0..1 << length.extra_bits {
    (key, base) = (word.bits + (extra << word.size), (length.base + extra) << 16)
    if middle == count {
      @tokens.set(key, count, 0, base)
    } else if length.base + extra <= short_copy {
      for far in codes.distances.words_of_size(count - middle) {
        distance = distances.get(far.symbol) else continue
        whole_key = key + (Int(far.bits) << middle)
        @tokens.set(whole_key, count, count + distance.extra_bits, base + distance.base)
      }
    }
  }
}

// Adds tokens until one has no shortcut, or it's near the input's end or the limit.
inline fn Shortcuts.read(self, input: [u8], edit at: Size, edit out: List<Token>, limit: Size) {
  var next = at / 8 + 7, held = 56 - at % 8
  if next + 8 > input.size { return }
  var bits = input.load_le64(next - 7) >> (at % 8), key = Int(bits % key_count)
  while out.size + 2 <= limit and next + 8 <= input.size {
    // All 64 bits are now the input's, though `held` only counts those of whole bytes. Two tokens
    // leave enough of them for the next key, which so doesn't have to wait for this load.
    bits |= input.load_le64(next) <<% held
    next += 7 - (held >> 3)
    held |= 56

    var size = @tokens.sizes[key]
    if size == 0 {
      middle = @tokens.extra_starts[key]
      bits >>= middle
      far = Int(bits % distance_key_count)
      size = @distances.sizes[far]
      if middle == 0 or size == 0 { break }
      push_halves_if_long(edit out, @tokens.bases[key] + @distances.value(far, bits))
      held -= middle
    } else {
      out.push(@tokens.value(key, bits))
      bits >>= size
      key = Int(bits % key_count)
      held -= size

      size = @tokens.sizes[key]
      if size == 0 { continue }
      out.push(@tokens.value(key, bits))
    }

    bits >>= size
    key = Int(bits % key_count)
    held -= size
  }

  at = 8 * next - held
}

// Two short copies are quicker to expand than one long one. This has no branch to guess wrong.
inline fn push_halves_if_long(edit out: List<Token>, token: Token) {
  is_long = length_of(token) > short_copy
  half = if is_long { (token >> 17) << 16 } else { 0 }
  out.push(token - half)
  out.push(half + (token & 0xffff))
  out.truncate(out.size - Int(not is_long))
}

// A block that's being read.
pub type Block { codes: Codes, tokens_read: Size = 0, shortcuts: Box<Shortcuts>? = none }

pub fn Block.new(take codes: Codes) -> Block { Block { codes } }

pub type Stop = full | needs_input | end | invalid

// Shortcuts take longer to make than a block this short takes to read.
const short_block = 256
const max_tokens = 8192

// Reads some more of the block's tokens, and says why it stopped.
pub fn Block.read(edit self, input: [u8], edit at: Size) -> (List<Token>, Stop) {
  if @shortcuts is none and @tokens_read >= short_block {
    var shortcuts = Box.of(Shortcuts {})
    shortcuts.fill(@codes)
    @shortcuts = shortcuts
  }

  limit = if @shortcuts is none { short_block } else { max_tokens }
  (tokens, stop) = @read_up_to(limit, input, edit at)
  @tokens_read += tokens.size
  (tokens, stop)
}

simd fn Block.read_up_to(self, limit: Size, input: [u8], edit place: Size) -> (List<Token>, Stop) {
  var at = place, out = List<Token>()
  out.reserve_exact(limit)
  loop {
    if @shortcuts is some(shortcuts) { shortcuts.read(input, edit at, edit out, limit) }
    place = at
    if out.size == limit { return (out, :full) }
    (item, size) = @codes.read(peek(input, at))
    if at + size > 8 * input.size { return (out, :needs_input) }
    match item {
      :token(token) => out.push(token)
      :invalid => return (out, :invalid)
      :end => {
        place = at + size
        return (out, :end)
      }
    }

    at += size
  }
}
