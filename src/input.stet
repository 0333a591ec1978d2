// The bytes of a FASTQ file or stream, which may be gzipped.
import io
import ./deflate
import ./expander { Expander }
import ./members { Decoder, Part }

pub data Unreadable { reason: Text }

data Unpacker { decoder: Decoder, expanding: Expander }

pub type Input { reader: io.Reader, unpacker: Unpacker? }

// Reads standard input if there's no path.
pub fn open(path: Path?) -> Input fails Unreadable {
  var reader = io.reader_or_stdin(path) catch e { fail unreadable(e) }
  _ = reader.fill(2) catch e { fail unreadable(e) }
  is_gzipped = reader.buffered().starts_with(members.magic)
  Input {
    reader,
    unpacker: if is_gzipped {
      Unpacker { decoder: Decoder(), expanding: Expander() }
    } else {
      none
    },
  }
}

// How many of the bytes that it has given have to be at the end of the list that `fill` gets.
pub fn Input.history_bytes(self) -> Size {
  if @unpacker is none { 0 } else { deflate.window_bytes }
}

// Adds to the bytes until there are at least `size`, or returns false at the end.
pub fn Input.fill(edit self, edit bytes: List<u8>, size: Size) -> Bool fails Unreadable {
  edit unpacker = @unpacker else return read_into(edit @reader, edit bytes, size)
  unpacker.expanding.fill(
    edit bytes,
    size,
    () => next_part(edit unpacker.decoder, edit @reader),
  ) catch members.Problem(problem) {
    fail Unreadable { reason: problem.message }
  }
}

fn next_part(edit decoder: Decoder, edit reader: io.Reader) -> Part? {
  loop {
    if decoder.next() is some(part) { return part }
    piece = reader.next() catch e { fail unreadable(e) }
    if piece is none {
      decoder.finish()
      return none
    }

    decoder.push(try piece)
  }
}

fn read_into(edit reader: io.Reader, edit bytes: List<u8>, size: Size) -> Bool fails Unreadable {
  while bytes.size < size {
    count = min(reader.fill(1) catch e { fail unreadable(e) }, size - bytes.size)
    if count == 0 { return false }
    bytes.extend(reader.buffered()[..count])
    reader.skip(count)
  }

  true
}

fn unreadable(e: io.Error) -> Unreadable { Unreadable { reason: "{e.reason}" } }
