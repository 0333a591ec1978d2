// Cuts one input into chunks of whole records, and unpacks it on the way if it's gzipped.
import io
import ./deflate
import ./expander { Expander }
import ./fastq { Chunk, Chunker }
import ./feeding { Feed, Feeder }
import ./input { Input, Unreadable }
import ./rules
import ./splitter

// How an input is read. If one program is writing both of a lane's pipes, either `may_stall` until
// the other has been read.
pub data Reading {
  chunk_bytes: fastq.ChunkSize,
  segment_bytes: splitter.SegmentSize,
  may_stall: Bool = false,
}

// Returns the input's cutter, and its feeder if it needs one. A cutter only reads for itself if the
// input is plain and can't stall. Of one that can, not even the first bytes are waited for here.
// Keep the input until they're done, since dropping it closes its file.
pub fn begin(source: Input, reading: Reading) -> (Cutter, Feeder?) fails Unreadable {
  claim if succeeds { result.0.given().is_empty() }
  claim if reading.may_stall { succeeds }

  var reader = source.reader()
  if not reading.may_stall and input.format_of(edit reader) is :plain {
    chunker = Chunker(reading.chunk_bytes, 0)
    return (Cutter { source: :direct(reader, proof_only([])), chunker }, none)
  }

  chunker = Chunker(reading.chunk_bytes, deflate.window_bytes)
  cutter = Cutter { source: :relayed([], proof_only([])), chunker }
  (cutter, Feeder(reader, reading.segment_bytes, reading.may_stall))
}

// Where a cutter gets its bytes. Each `ProofOnly` is all that has been taken from that source.
type Source =
  | direct(io.Reader, ProofOnly<List<u8>>)  // the input itself
  | relayed(List<u8>, ProofOnly<List<u8>>)  // a feeder's text, if any is waiting
  | unpacked(Expander)                      // a feeder's segments

spec fn Source.given(self) -> [u8] {
  match self {
    :direct(_, taken) | :relayed(_, taken) => taken
    :unpacked(expanding) => expanding.output()
  }
}

// Why a cutter last stopped filling.
pub type Supply = full | waiting | ended

pub type Cutter {
  source: Source,
  chunker: Chunker,
  pub readonly supply: Supply = :waiting,
  pub readonly in_chunks: ProofOnly<List<u8>> = proof_only([]),  // the text of the chunks so far
}
  // No byte is lost or repeated.
  claim @in_chunks + @chunker.held() == @source.given() and @chunker.position() == @in_chunks.size
  claim if @supply is :ended { @source.is_all_checked() }

// All that has been read from a plain input, or unpacked from a gzipped one.
pub spec fn Cutter.given(self) -> [u8] { @source.given() }

// Gzipped input has ended between members, and all of them were intact.
pub spec fn Cutter.is_all_checked(self) -> Bool { @source.is_all_checked() }

spec fn Source.is_all_checked(self) -> Bool {
  if self is :unpacked(expanding) { expanding.is_all_checked() }
}

// Gets a chunk's worth ready to cut, if it can. `next_feed` returns none if the next isn't ready.
pub fn Cutter.fill(take self, edit spare: List<u8>, next_feed: fn() -> Feed?) -> Cutter
    fails Unreadable | fastq.Damaged {
  claim if succeeds { result.in_chunks == old @in_chunks }
  claim if succeeds and result.supply is :ended and (old @supply) is not :ended {
    any Source.fill(_, _, _, limit) returned end { end < limit }
  }

  if @supply is :ended { return self }
  Cutter { source: first_source, chunker: first_chunker, in_chunks, .. } = take self
  var source = first_source, chunker = first_chunker
  loop {
    // The cutter's own claim holds of its parts each time around.
    invariant in_chunks + chunker.held() == source.given() and chunker.position() == in_chunks.size

    is_full = chunker.fill(
      edit spare,
      (edit buffer, start, limit) => source.fill(edit buffer, start, limit),
    )
    prove in_chunks + chunker.held() == source.given()
    if is_full {
      if chunker.lines >= 4 { return Cutter { source, chunker, supply: :full, in_chunks } }
      chunker.want_more()
      continue
    }

    if source is :direct(_, _) { break }
    feed = next_feed() else return Cutter { source, chunker, supply: :waiting, in_chunks }
    if not source.take_feed(feed, chunker.is_at_start()) { break }
  }

  Cutter { source, chunker, supply: :ended, in_chunks }
}

// What a cutter can give, counted in records of four lines.
pub type Stock =
  | reads(Size)
  | waiting(Size)  // It has room for more, once there's a feed.
  | blanks(Size)   // It's full of blank lines.
  | spent          // All that's left is the last chunk.

pub fn Cutter.stock(self) -> Stock {
  match (@supply, @chunker.read_count()) {
    (:waiting, count) => :waiting(count)
    (:full, 0) => :blanks(@chunker.lines / 4)
    (:ended, 0) => :spent
    (:full | :ended, count) => :reads(count)
  }
}

pub fn Cutter.cut(edit self, count: Size) -> Chunk {
  // Each chunk starts where the one before it ended.
  claim @in_chunks == old @in_chunks + result.text() and result.bytes_before == old @in_chunks.size
  claim not result.is_last and @supply == old @supply

  chunk = @chunker.cut(count)
  @in_chunks = proof_only(@in_chunks + chunk.text())
  chunk
}

// A run can't succeed without this last chunk.
pub fn Cutter.finish(take self) -> Chunk {
  proved require @supply is :ended and @is_all_checked()
  claim @given().slice(@in_chunks.size, @given().size) is some(rest)
    and result.text() == rules.with_last_newline(rest)
  claim result.bytes_before == @in_chunks.size and result.is_last

  Cutter { chunker, .. } = take self
  chunker.finish()
}

fn Source.fill(edit self, edit buffer: [u8], start: Size, limit: Size) -> Size fails Unreadable {
  proved require start <= limit, limit + fastq.slack <= buffer.size
  claim buffer[..start] == (old buffer)[..start]
  claim if succeeds { start <= result <= buffer.size }
  claim if succeeds { @given() == (old self).given() + buffer[start..result] }
  claim if succeeds and result < limit and self is :unpacked(expanding) { expanding.is_drained() }

  match edit self {
    :direct(reader, taken) => {
      end = input.read_into(edit reader, edit buffer, start, limit)
      taken = proof_only(taken + buffer[start..end])
      end
    }
    :relayed(text, taken) => {
      size = min(text.size, limit - start)
      buffer[start..start + size].copy_from(text[..size])
      text.remove_range(0, size)
      taken = proof_only(taken + buffer[start..start + size])
      start + size
    }
    :unpacked(expanding) => expanding.fill(edit buffer, start, limit) catch problem {
      fail Unreadable { reason: problem.message }
    }
  }
}

// Call this once `fill` has stopped short of its limit. It returns false at the input's end.
fn Source.take_feed(edit self, take feed: Feed, is_at_start: Bool) -> Bool fails Unreadable {
  proved require if is_at_start { @given().is_empty() }
  proved require if self is :unpacked(expanding) { expanding.is_drained() }
  claim if succeeds {
    @given() == (old self).given() and (result or @is_all_checked())
  }

  claim if succeeds { result == (feed is not :end) }

  // Only the feeder knows the format, so a source relays text unless its first feed is a segment.
  if feed is :segment(_) and is_at_start and self is :relayed(_, _) { self = :unpacked(Expander()) }

  match take feed {
    :segment(segment) => {
      :unpacked(expanding) = edit self else panic("a feeder only gives one kind of feed")
      expanding.join(segment)
    }
    :text(more) => {
      :relayed(text, _) = edit self else panic("a feeder only gives one kind of feed")
      text.append(more)
    }
    :failed(failure) => fail failure
    :end => {
      if self is :unpacked(expanding) {
        expanding.finish() catch problem { fail Unreadable { reason: problem.message } }
      }

      return false
    }
  }

  true
}
