// Compares the whole of unpacking with the standard library's, which shares no code with it.
import codec
import random
import ./gzip_helpers { Unpacked, any_content, gzipped, plain_unpack, unpack_segments }
import ./members { Segment }

// Cuts the data anywhere, and guesses at random that blocks start there.
fn unpack(packed: [u8], piece_size: Size, step: Size) -> Unpacked {
  var segments = List<Segment>(), rng = random.new(step)
  for at in 0..packed.size by piece_size {
    guess: Size? = if at > 0 and rng.below(2) == 0 { rng.below(8) } else { none }
    start = if (guess else 0) > 0 { at - 1 } else { at }
    segments.push(Segment(packed[start..min(at + piece_size, packed.size)], guess))
  }

  unpack_segments(segments, step)
}

// Gives a member some of the header's optional fields.
fn with_fields(member: [u8], flags: u8) -> List<u8> {
  var header = copy member[..10]
  header[3] = flags
  if flags & 4 != 0 { header.extend([3, 0, 'a', 0, 'c']) }
  if flags & 8 != 0 { header.extend("reads.fastq\0") }
  if flags & 16 != 0 { header.push(0) }
  if flags & 2 != 0 { header.put_le16(u16.wrap(crc.crc32(0, header))) }
  header + member[10..]
}

test "whole or damaged, gzip data gives what the standard library gives" (seed: u32) {
  var rng = random.new(seed), packed = List<u8>(), content = List<u8>()
  for _ in 0..1 + rng.below(3) {
    bytes = any_content(edit rng, rng.below(1 << rng.below(14)))
    packed.append(with_fields(gzipped(bytes), u8(rng.below(32))))
    content.append(bytes)
  }

  packed.grow_by(rng.below(3), 0)
  (piece_size, step) = (1 + rng.below(1 << rng.below(14)), 1 + rng.below(5000))
  expect unpack(packed, piece_size, step) == :bytes(content)

  for _ in 0..4 {
    var damaged = copy packed
    at = 2 + rng.below(min(packed.size - 2, 1 << (4 + rng.below(12))))
    match rng.below(4) {
      0 => damaged.truncate(at)
      1 => damaged.push("\u{1f}x"[rng.below(2)])
      else => damaged[at] ^= u8(1) << rng.below(8)
    }

    expect unpack(damaged, piece_size, step) == plain_unpack(damaged)
  }
}

test "copies reach back a whole window" {
  var rng = random.new(1)
  start = any_content(edit rng, 40_000)
  content = start + start.last_items(32_000) + any_content(edit rng, 60_000)
  expect unpack(gzipped(content), 9000, 20_000) == :bytes(content)
}

test "a copy can't reach into an earlier member" {
  // This member's fixed block starts with a copy from one byte back.
  reaching: List<u8> = [0x1f, 0x8b, 8, 0, 0, 0, 0, 0, 0, 0, 0x03, 0x02, 0x00]
  expect unpack(gzipped("abc") + reaching, 99, 99) == :refused(Problem.corrupt.message)
}

test "only zeros and blanks may follow the last member" {
  packed = gzipped("abc") + [u8(each(0..256)), 0]
  expect unpack(packed, 99, 99) == plain_unpack(packed)
}

test "every member's checksum and size are checked, even if it's empty" {
  var packed = [gzipped("abc"), gzipped(""), gzipped("ACGT".repeat(20))]
  edit damaged = packed[each(0..3)]
  damaged[damaged.size - 1 - each(0..8)] ^= 1
  expect unpack(concat([packed[0], packed[1], packed[2]]), each(1, 999), each(1, 999))
    == :refused(Problem.wrong_checksum.message)
}

test "data that's cut anywhere but between members is refused" {
  (first, second) = (gzipped("abc"), gzipped("def"))
  size = each(1..first.size + second.size)
  expect unpack((first + second)[..size], 7, 2)
    == if size == first.size { :bytes("abc".bytes) } else { :refused(Problem.truncated.message) }
}

// Random bits soon reach the lengths and distances that the fixed codes have but don't allow.
test "noise in a fixed block gives what the standard library gives" (seed: u32) {
  var rng = random.new(seed)
  for _ in 0..20 {
    var packed = gzipped("")[..10] + List.filled_by(40, _ => u8(rng.below(256)))
    packed[10] = (packed[10] & 0xf8) | 0b011
    if ends_in_invalid_code(packed) { packed.push(0) }
    expect unpack(packed, 99, 99) == plain_unpack(packed)
  }
}

// Such data is both truncated and corrupt. Like zlib, the program waits for the rest of the code,
// and the standard library doesn't.
fn ends_in_invalid_code(packed: [u8]) -> Bool {
  unpack(packed, 99, 99) == :refused(Problem.truncated.message)
    and plain_unpack(packed) == :refused(Problem.corrupt.message)
    and plain_unpack(packed[..packed.size - 1]) == :refused(Problem.truncated.message)
}

test "data that ends a bit short of an invalid distance is refused" {
  packed = codec.from_hex(
    "1f8b08000000000000ffe316f48a8975b3106c9bb9b5ae537f9f104326277bc98af6c05392cab30eba4b7a4ed2b769d6c7f6"
  ) else panic("it's hex")
  expect ends_in_invalid_code(packed)
  expect unpack(packed + [0], 99, 99) == :refused(Problem.corrupt.message)
}
