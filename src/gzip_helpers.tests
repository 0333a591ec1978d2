// Packs and unpacks gzip data, for several modules' tests.
import gzip
import random
import system
import ./expander { Expander }
import ./members { Segment }

pub fn gzipped(bytes: [u8]) -> List<u8> {
  var packed = List<u8>()
  gzip.Compressor.new(:gzip).compress_to(piece => packed.extend(piece), add => add(bytes))
  packed
}

// Has letters, noise, runs, and copies of every length from near and far.
pub fn any_content(edit rng: random.Rng, size: Int) -> List<u8> {
  var bytes = List<u8>()
  noise = rng.below(4) == 0
  while bytes.size < size {
    count = 1 + rng.below(1 << rng.below(10))
    if noise or rng.below(50) == 0 {
      for _ in 0..count { bytes.push(u8(rng.below(256))) }
    } else if bytes.is_empty() or rng.below(2) == 0 {
      for _ in 0..count { bytes.push("ACGT"[rng.below(4)]) }
    } else {
      back = 1 + rng.below(min(bytes.size, 1 << rng.below(16)))
      for _ in 0..count { bytes.push(bytes[bytes.size - back]) }
    }
  }

  bytes
}

pub type Unpacked = bytes(List<u8>) | refused(Text)

pub fn plain_unpack(packed: [u8]) -> Unpacked {
  var unpacker = gzip.Decompressor.new(:gzip, system.no_limit), out = List<u8>()
  var pieces: List<List<u8>> = [packed]
  while (unpacker.next(() => pieces.pop()) catch e { return :refused("{e}") }) is some(piece) {
    out.extend(piece)
  }

  :bytes(out)
}

pub fn unpack_segments(take segments: List<Segment>, step: Size) -> Unpacked {
  var expanding = Expander(), out = List<u8>()
  {
    for segment in take segments {
      var ahead = segment
      ahead.read_ahead()
      expanding.join(ahead)
      loop {
        (start, limit) = (out.size, out.size + step)
        out.grow_to(limit + expander.overshoot, '?')
        end = expanding.fill(edit out, start, limit)
        out.truncate(end)
        if end < limit { break }
      }
    }

    expanding.finish()
  } catch problem {
    return :refused(problem.message)
  }

  :bytes(out)
}
