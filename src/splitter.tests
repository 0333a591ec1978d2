import random
import ./gzip_helpers { gzipped, plain_unpack, unpack_segments }

fn split(packed: [u8], segment_bytes: SegmentSize) -> List<Segment> {
  var splitting = Splitter(segment_bytes), segments = List<Segment>(), at = 0
  while splitting.next((edit bytes, size) => {
    more = packed[at..].first_items(max(size - bytes.size, 0))
    bytes.extend(more)
    at += more.size
    bytes.size >= size
  }) is some(segment) {
    segments.push(segment)
  }

  segments
}

// Letters that repeat from nearly a window back, so that a block has a code for that distance.
fn far_repeats(count: Size) -> List<u8> {
  var rng = random.new(1)
  letters = List.filled_by(count, _ => "ACGT"[rng.below(4)])
  letters + List.filled(30_000 - count, u8('N')) + letters
}

const member = gzipped(far_repeats(1000))
const several_blocks = gzipped(far_repeats(30_000))

test "a block is found where it starts" {
  expect find_block(member, 0, member.size) == 80
  expect find_block(member + member, member.size - 9, member.size + 20) == 8 * member.size + 80
}

type Segments = Int where 500 <= it <= 20_000

test "segments give the same as reading in order, even if the data is damaged" (
  segment_bytes: Segments,
  damage: u16?,
) {
  var packed = several_blocks + member + several_blocks
  if damage is some(at) { packed[2 + at % (packed.size - 2)] ^= 4 }
  expect unpack_segments(split(packed, segment_bytes), 9000) == plain_unpack(packed)
}

test "a stored block that holds gzip data misleads the guess, and not the answer" {
  var packed = member[..10] + [1]
  packed.put_le16(u16(member.size + 100))
  packed.put_le16(~u16(member.size + 100))
  content = List.filled(100, u8(0)) + member
  packed.extend(content)
  packed.extend(gzipped(content).last_items(8))

  expect find_block(packed, 100, 200) is not none
  expect unpack_segments(split(packed, 100), 9000) == :bytes(content)
}
