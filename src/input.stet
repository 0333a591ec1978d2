// The bytes of a FASTQ file or stream, which may be gzipped, and the chunks that they're cut into.
import io
import ./deflate
import ./expander { Expander }
import ./fastq { Chunk, Chunker }
import ./members { Segment }
import ./rules
import ./splitter { Splitter }

pub data Unreadable { reason: Text }

// There's no file if it's standard input, and that can only be read in order.
pub type Input { file: io.File?, pub readonly when_opened: io.Stat? }

// Opens standard input if there's no path.
pub fn open(path: Path?) -> Input fails Unreadable {
  {
    file: io.File? = if path is some(named) { io.open(named) } else { io.open_stdin() }
    when_opened = file?.stat()
    Input { file, when_opened }
  } catch e {
    fail unreadable(e)
  }
}

// Reading stops at the size that a file had at first, so call this once it's all been read.
pub fn Input.check_unchanged(self) fails Unreadable {
  (some(file), some(earlier)) = (@file, @when_opened) else return
  if earlier.kind is not :file { return }
  now = file.stat() catch e { fail unreadable(e) }
  if now.size != earlier.size or now.modified != earlier.modified {
    fail Unreadable { reason: "it changed while it was being read" }
  }
}

fn unreadable(e: io.Error) -> Unreadable { Unreadable { reason: "{e.reason}" } }

// Fills the buffer from `start` up to `limit`, or to the input's end, and returns where it got to.
fn read_into(edit reader: io.Reader, edit buffer: [u8], start: Size, limit: Size) -> Size
    fails Unreadable {
  require start <= limit <= buffer.size
  spec from = (old reader).position()
  claim never uses files except [files.read]
  claim if succeeds {
    start <= result <= limit and buffer[..start] == (old buffer)[..start]
  }

  claim if succeeds { reader.position() == from + result - start }
  claim every contents: List<u8> {
    if succeeds and io.holds(reader.name, contents) and from <= contents.size <= reader.end {
      contents.slice(from, reader.position()) == buffer[start..result]
        and (result == limit or reader.position() == contents.size)
    }
  }

  var at = start
  while at < limit {
    invariant reader.position() == from + at - start
    invariant every contents: List<u8> {
      if io.holds(reader.name, contents) and from <= contents.size <= reader.end {
        contents.slice(from, reader.position()) == buffer[start..at]
      }
    }

    size = min(reader.fill(1) catch e { fail unreadable(e) }, limit - at)
    if size == 0 { break }
    buffer[at..][..size].copy_from(reader.buffered()[..size])
    reader.skip(size)
    at += size
  }

  at
}

// Plain input goes straight to the cutter. Gzipped input reaches it as a feeder's segments.
pub fn Input.start(
  self,
  chunk_bytes: fastq.ChunkSize,
  segment_bytes: splitter.SegmentSize,
) -> (Cutter, Feeder?) fails Unreadable {
  claim if succeeds { result.0.given().is_empty() }

  var reader = if @file is some(file) { file.reader() } else { io.stdin() }
  _ = reader.fill(2) catch e { fail unreadable(e) }
  if not reader.buffered().starts_with(members.magic) {
    return (
      Cutter { source: :plain(reader, proof_only([])), chunker: Chunker(chunk_bytes, 0) },
      none,
    )
  }

  source = Source.gzipped(Expander())
  cutter = Cutter { source, chunker: Chunker(chunk_bytes, deflate.window_bytes) }
  (cutter, Feeder { reader, splitting: Splitter(segment_bytes) })
}

pub type Feeder { reader: io.Reader, splitting: Splitter }
pub type Feed = segment(Segment) | end | failed(Unreadable)

pub fn Feeder.next(edit self) -> Feed {
  edit reader = @reader
  next = @splitting.next((edit bytes, size) => {
    start = bytes.size
    bytes.grow_to(size, 0)
    end = read_into(edit reader, edit bytes, start, max(start, size))
    bytes.truncate(end)
    bytes.size >= size
  }) catch e {
    return :failed(e)
  }

  if take next is some(segment) { :segment(segment) } else { :end }
}

// Beside a plain reader is all that has been taken from it.
type Source = plain(io.Reader, ProofOnly<List<u8>>) | gzipped(Expander)

spec fn Source.given(self) -> [u8] {
  match self {
    :plain(_, taken) => taken
    :gzipped(expanding) => expanding.output()
  }
}

pub type Cutter {
  source: Source,
  chunker: Chunker,
  pub readonly in_chunks: ProofOnly<List<u8>> = proof_only([]),  // the text of the chunks so far
}
  // No byte is lost or repeated.
  claim @in_chunks + @chunker.held() == @source.given() and @chunker.position() == @in_chunks.size

// All that has been read from a plain input, or unpacked from a gzipped one.
pub spec fn Cutter.given(self) -> [u8] { @source.given() }

// Gzipped input has ended between members, and all of them were intact.
pub spec fn Cutter.is_all_checked(self) -> Bool {
  if @source is :gzipped(expanding) { expanding.is_all_checked() }
}

// The cutter comes back unless the input has ended.
pub type Cut = chunk(Cutter, Chunk) | needs_feed(Cutter) | last(Chunk)

// `next_feed` returns none if the next one isn't ready.
pub fn Cutter.next(take self, edit spare: List<u8>, next_feed: fn() -> Feed?) -> Cut
    fails Unreadable | fastq.Damaged {
  // Each chunk starts where the one before it ended.
  spec earlier = old @in_chunks
  claim if succeeds {
    match result {
      :chunk(rest, chunk) => rest.in_chunks == earlier + chunk.text()
        and chunk.bytes_before == earlier.size
        and not chunk.is_last
      :needs_feed(rest) => rest.in_chunks == earlier
      :last(chunk) => chunk.bytes_before == earlier.size and chunk.is_last
    }
  }

  claim before Cutter.finish(_) {
    any Source.fill(_, _, _, limit) returned end { end < limit }
  }

  Cutter { source: first_source, chunker: first_chunker, in_chunks } = take self
  var source = first_source, chunker = first_chunker
  loop {
    // The cutter's own claim holds of its parts each time around.
    invariant in_chunks + chunker.held() == source.given() and chunker.position() == in_chunks.size

    is_full = chunker.fill(
      edit spare,
      (edit buffer, start, limit) => source.fill(edit buffer, start, limit),
    )
    prove in_chunks + chunker.held() == source.given()
    if is_full {
      chunk = chunker.cut() else continue
      return :chunk(
        Cutter { source, chunker, in_chunks: proof_only(in_chunks + chunk.text()) },
        chunk,
      )
    }

    :gzipped(expanding) = edit source else break
    match take (next_feed() else return :needs_feed(Cutter { source, chunker, in_chunks })) {
      :segment(segment) => expanding.join(segment)
      :failed(failure) => fail failure
      :end => {
        expanding.finish() catch problem { fail Unreadable { reason: problem.message } }
        break
      }
    }
  }

  :last(Cutter { source, chunker, in_chunks }.finish())
}

// A run can't succeed without this last chunk.
fn Cutter.finish(take self) -> Chunk {
  proved require @is_all_checked()
  claim @given().slice(@in_chunks.size, @given().size) is some(rest)
    and result.text() == rules.with_last_newline(rest)
  claim result.bytes_before == @in_chunks.size and result.is_last

  Cutter { chunker, .. } = take self
  chunker.finish()
}

fn Source.fill(edit self, edit buffer: [u8], start: Size, limit: Size) -> Size fails Unreadable {
  proved require start <= limit, limit + fastq.slack <= buffer.size
  claim if succeeds {
    start <= result <= buffer.size and buffer[..start] == (old buffer)[..start]
  }

  claim if succeeds { @given() == (old self).given() + buffer[start..result] }
  claim if succeeds and result < limit and self is :gzipped(expanding) { expanding.is_drained() }

  match edit self {
    :plain(reader, taken) => {
      end = read_into(edit reader, edit buffer, start, limit)
      taken = proof_only(taken + buffer[start..end])
      end
    }
    :gzipped(expanding) => expanding.fill(edit buffer, start, limit) catch problem {
      fail Unreadable { reason: problem.message }
    }
  }
}
