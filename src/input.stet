// The bytes of a FASTQ file or stream, which may be gzipped.
import gzip
import io
import system

pub data Unreadable { reason: Text }

pub type Input { reader: io.Reader, unpacker: gzip.Decompressor? }

// Reads standard input if there's no path.
pub fn open(path: Path?) -> Input fails Unreadable {
  var reader = io.reader_or_stdin(path) catch e { fail unreadable(e) }
  _ = reader.fill(2) catch e { fail unreadable(e) }
  is_gzipped = reader.buffered().starts_with([0x1f, 0x8b])
  Input {
    reader,
    unpacker: if is_gzipped { gzip.Decompressor.new(:gzip, system.no_limit) } else { none },
  }
}

// Returns the next piece, or none at the end.
pub fn Input.next(edit self) -> List<u8>? fails Unreadable {
  if edit @unpacker is some(unpacker) {
    return unpacker.next(() => @reader.next()) catch e { fail Unreadable { reason: "{e}" } }
  }

  @reader.next() catch e { fail unreadable(e) }
}

fn unreadable(e: io.Error) -> Unreadable { Unreadable { reason: "{e.reason}" } }
