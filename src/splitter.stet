// Cuts gzip data into segments that probably start at a block, so that each core can read one.
//
// Nothing marks where a block starts, so this looks for bits that make a valid header. It's only a
// guess. `Decoder.join` checks it, so a wrong or a missing one only costs time.
import ./deflate
import ./members { Segment }

pub type SegmentSize = Size where it > 0

// `pending` is the start of the next segment, and `guess` is the bit at which it has a block.
pub type Splitter {
  segment_bytes: SegmentSize,
  pending: List<u8> = [],
  guess: Size? = none,
  last_size: Size = 0,
  misses: Size = 0,  // how many segments in a row have ended without a guess
}

pub fn Splitter.new(segment_bytes: SegmentSize) -> Splitter { Splitter { segment_bytes } }

// A header is never this long.
const header_bytes = 600

// Returns from one to three times `segment_bytes`, or what's left, or none at the end. The source
// adds to a list until it has the given size, or else returns false because the input has ended.
// It may also do that to end a segment early, if the list isn't empty.
pub fn Splitter.next<E>(edit self, source: fn(edit List<u8>, Size) -> Bool fails E) -> Segment?
    fails E {
  // Some data has no blocks that can be found, such as what's stored without packing.
  is_worth_searching = @misses < 2 or @misses % 16 == 0
  step = @segment_bytes.ceil_div(32)
  var bytes = @pending.take(), searched = @search_start(), found: Size? = none
  bytes.reserve_exact(searched + 2 * step + header_bytes)
  while found is none and searched < 3 * @segment_bytes {
    if not source(edit bytes, searched + step + header_bytes) {
      bytes.shrink_to_fit()  // Thousands of segments that ended early may be waiting at once.
      return if bytes.is_empty() { none } else { Segment(bytes, @guess.take()) }
    }

    if is_worth_searching { found = find_block(bytes, searched, searched + step) }
    searched += step
  }

  @misses = if found is none { @misses + 1 } else { 0 }

  // Two segments may share a byte.
  end = found else (8 * searched)
  (@pending, @last_size) = (bytes[end / 8..], end / 8)
  bytes.truncate(end.ceil_div(8))
  Segment(bytes, replace(edit @guess, found.map(bit => bit % 8)))
}

// A packer's blocks tend to be of nearly one size. So this segment can probably end where the last
// one did, and looking from just before there saves searching half a block.
fn Splitter.search_start(self) -> Size {
  likely = @last_size - @last_size / 128
  if @segment_bytes < likely < @segment_bytes + @segment_bytes / 2 {
    likely
  } else {
    @segment_bytes
  }
}

// Returns the first bit in `bytes[start..end]` at which there seems to be a block that has its own
// codes, including one for the longest distances. Reads give those to almost every block.
simd fn find_block(bytes: [u8], start: Size, end: Size) -> Size? {
  for byte in start..end by 6 {
    // After a bit that marks the last block come the type, 2, and a count of distances, 29.
    bits = deflate.peek(bytes, 8 * byte)
    has_type = ~(bits >> 1) & (bits >> 2)
    has_count = (bits >> 8) & ~(bits >> 9) & (bits >> 10) & (bits >> 11) & (bits >> 12)
    var candidates = has_type & has_count & ((1 << 48) - 1)
    while candidates != 0 {
      bit = 8 * byte + candidates.trailing_zeros()
      candidates &= candidates - 1
      if not has_complete_header_code(bytes, bit) { continue }
      var at: Size = bit + 3
      if deflate.read_codes(bytes, edit at) is not none { return bit }
    }
  }

  none
}

// What three words of these 3-bit sizes take up, out of 128.
const shares: List<u8> = List.filled_by(512, sizes => {
  u8([sizes % 8, sizes / 8 % 8, sizes / 64].sum(size => if size == 0 { 0 } else { 128 >> size }))
})

// A quick test that nearly all false candidates fail.
inline fn has_complete_header_code(bytes: [u8], bit: Size) -> Bool {
  count = 4 + Int((deflate.peek(bytes, bit) >> 13) % 16)
  sizes = deflate.peek(bytes, bit + 17) & ((u64(1) << (3 * count)) - 1)
  var total = 0
  for k in 0..7 { total += shares[Int((sizes >> (9 * k)) % 512)] }
  total == 128
}
