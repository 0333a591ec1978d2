// The bytes of a FASTQ file or stream, which may be gzipped, and the chunks that they're cut into.
import io
import ./deflate
import ./expander { Expander }
import ./fastq { Chunk, Chunker }
import ./members { Segment }
import ./splitter { Splitter }

pub data Unreadable { reason: Text }

pub type Input { reader: io.Reader, is_gzipped: Bool }

// Reads standard input if there's no path.
pub fn open(path: Path?) -> Input fails Unreadable {
  var reader = io.reader_or_stdin(path) catch e { fail unreadable(e) }
  _ = reader.fill(2) catch e { fail unreadable(e) }
  is_gzipped = reader.buffered().starts_with(members.magic)
  Input { reader, is_gzipped }
}

fn unreadable(e: io.Error) -> Unreadable { Unreadable { reason: "{e.reason}" } }

// Passes on `count` bytes in pieces, or fewer at the end of the input, and returns how many.
inline fn read_pieces(edit reader: io.Reader, count: Int, add: fn(Size, [u8])) -> Size
    fails Unreadable {
  var done: Size = 0
  while done < count {
    size = min(reader.fill(1) catch e { fail unreadable(e) }, count - done)
    if size == 0 { break }
    add(done, reader.buffered()[..size])
    reader.skip(size)
    done += size
  }

  done
}

// Plain input goes straight to the cutter. Gzipped input reaches it as a feeder's segments.
pub fn Input.start(
  take self,
  chunk_bytes: fastq.ChunkSize,
  segment_bytes: splitter.SegmentSize,
) -> (Cutter, Feeder?) {
  reader = take @reader
  if not @is_gzipped {
    return (Cutter { source: :plain(reader), chunker: Chunker(chunk_bytes, 0) }, none)
  }

  source = Source.gzipped(Expander())
  cutter = Cutter { source, chunker: Chunker(chunk_bytes, deflate.window_bytes) }
  (cutter, Feeder { reader, splitting: Splitter(segment_bytes) })
}

pub type Feeder { reader: io.Reader, splitting: Splitter }
pub type Feed = segment(Segment) | end | failed(Unreadable)

pub fn Feeder.next(edit self) -> Feed {
  edit reader = @reader
  next = @splitting.next((edit bytes, size) => {
    _ = read_pieces(edit reader, size - bytes.size, (_, piece) => bytes.extend(piece))
    bytes.size >= size
  }) catch e {
    return :failed(e)
  }

  if take next is some(segment) { :segment(segment) } else { :end }
}

type Source = plain(io.Reader) | gzipped(Expander)
pub type Cutter { source: Source, chunker: Chunker }
pub type Cut = chunk(Chunk) | needs_feed | last(Chunk)

// `next_feed` returns none if the next one isn't ready.
pub fn Cutter.next(edit self, edit spare: List<u8>, next_feed: fn() -> Feed?) -> Cut
    fails Unreadable {
  edit source = @source
  loop {
    next = @chunker.next(
      edit spare,
      (edit buffer, start, limit) => source.fill(edit buffer, start, limit),
    )
    if take next is some(chunk) { return :chunk(chunk) }
    :gzipped(expanding) = edit source else break
    match take (next_feed() else return :needs_feed) {
      :segment(segment) => expanding.join(segment)
      :failed(failure) => fail failure
      :end => {
        expanding.finish() catch problem { fail Unreadable { reason: problem.message } }
        break
      }
    }
  }

  :last(@chunker.finish())
}

fn Source.fill(edit self, edit buffer: [u8], start: Size, limit: Size) -> Size fails Unreadable {
  match edit self {
    :plain(reader) => start + read_pieces(edit reader, limit - start, (at, piece) => {
      buffer[start + at..][..piece.size].copy_from(piece)
    })
    :gzipped(expanding) => expanding.fill(edit buffer, start, limit) catch problem {
      fail Unreadable { reason: problem.message }
    }
  }
}
