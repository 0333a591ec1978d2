// Compares the whole of unpacking with the standard library's, which shares no code with it.
import gzip
import random
import system

type Unpacked = bytes(List<u8>) | refused(Text)

fn plain_unpack(packed: [u8]) -> Unpacked {
  var unpacker = gzip.Decompressor.new(:gzip, system.no_limit), out = List<u8>()
  var pieces: List<List<u8>> = [packed]
  while (unpacker.next(() => pieces.pop()) catch e { return :refused("{e}") }) is some(piece) {
    out.extend(piece)
  }

  :bytes(out)
}

fn unpack(packed: [u8], piece_size: Size, step: Size) -> Unpacked {
  var decoder = members.Decoder(), expanding = Expander(), out = List<u8>(), rest = packed
  {
    while expanding.fill(edit out, out.size + step, () => {
      loop {
        if decoder.next() is some(part) { return part }
        if rest.is_empty() { return none }
        decoder.push(rest.first_items(piece_size))
        rest = rest[min(piece_size, rest.size)..]
      }
    }) {}

    decoder.finish()
  } catch problem {
    return :refused(problem.message)
  }

  :bytes(out)
}

pub fn gzipped(bytes: [u8]) -> List<u8> {
  var packed = List<u8>()
  gzip.Compressor.new(:gzip).compress_to(piece => packed.extend(piece), add => add(bytes))
  packed
}

// Has letters, noise, runs, and copies of every length from near and far.
pub fn any_content(edit rng: random.Rng, size: Int) -> List<u8> {
  var bytes = List<u8>()
  noise = rng.below(4) == 0
  while bytes.size < size {
    count = 1 + rng.below(1 << rng.below(10))
    if noise or rng.below(50) == 0 {
      for _ in 0..count { bytes.push(u8(rng.below(256))) }
    } else if bytes.is_empty() or rng.below(2) == 0 {
      for _ in 0..count { bytes.push("ACGT"[rng.below(4)]) }
    } else {
      back = 1 + rng.below(min(bytes.size, 1 << rng.below(16)))
      for _ in 0..count { bytes.push(bytes[bytes.size - back]) }
    }
  }

  bytes
}

// Gives a member some of the header's optional fields.
fn with_fields(member: [u8], flags: u8) -> List<u8> {
  var header = copy member[..10]
  header[3] = flags
  if flags & 4 != 0 { header.extend([3, 0, 'a', 0, 'c']) }
  if flags & 8 != 0 { header.extend("reads.fastq\0") }
  if flags & 16 != 0 { header.push(0) }
  if flags & 2 != 0 { header.put_le16(u16.wrap(crc.crc32(0, header))) }
  header + member[10..]
}

test "whole or damaged, gzip data gives what the standard library gives" (seed: u32) {
  var rng = random.new(seed), packed = List<u8>(), content = List<u8>()
  for _ in 0..1 + rng.below(3) {
    bytes = any_content(edit rng, rng.below(1 << rng.below(14)))
    packed.append(with_fields(gzipped(bytes), u8(rng.below(32))))
    content.append(bytes)
  }

  packed.grow_by(rng.below(3), 0)
  (piece_size, step) = (1 + rng.below(1 << rng.below(14)), 1 + rng.below(5000))
  expect unpack(packed, piece_size, step) == :bytes(content)

  for _ in 0..4 {
    var damaged = copy packed
    at = 2 + rng.below(min(packed.size - 2, 1 << (4 + rng.below(12))))
    match rng.below(4) {
      0 => damaged.truncate(at)
      1 => damaged.push("\u{1f}x"[rng.below(2)])
      else => damaged[at] ^= u8(1) << rng.below(8)
    }

    expect unpack(damaged, piece_size, step) == plain_unpack(damaged)
  }
}

test "copies reach back a whole window" {
  var rng = random.new(1)
  start = any_content(edit rng, 40_000)
  content = start + start.last_items(32_000) + any_content(edit rng, 60_000)
  expect unpack(gzipped(content), 9000, 20_000) == :bytes(content)
}

test "a copy can't reach into an earlier member" {
  // This member's fixed block starts with a copy from one byte back.
  reaching: List<u8> = [0x1f, 0x8b, 8, 0, 0, 0, 0, 0, 0, 0, 0x03, 0x02, 0x00]
  expect unpack(gzipped("abc") + reaching, 99, 99) == :refused(Problem.corrupt.message)
}

test "only zeros and blanks may follow the last member" {
  packed = gzipped("abc") + [u8(each(0..256)), 0]
  expect unpack(packed, 99, 99) == plain_unpack(packed)
}
