// Opens a FASTQ file or stream, and reads its bytes.
import io
import ./members

pub data Unreadable { reason: Text }

// Where an input is, and what it was when it was opened. Standard input has no path, and no stat
// either unless it's a file.
pub data Origin { path: Path?, stat: io.Stat? }

// `name` is for messages. There's no file if it's a pipe on standard input, which can only be read
// in order.
pub type Input { pub readonly name: Text, pub readonly origin: Origin, file: io.File? }

// Opens standard input if there's no path.
pub fn open(name: Str, path: Path?) -> Input fails Unreadable {
  {
    file: io.File? = if path is some(named) { io.open(named) } else { io.open_stdin() }
    Input { name, origin: Origin { path, stat: file?.stat() }, file }
  } catch e {
    fail unreadable(e)
  }
}

pub fn Input.is_stream(self) -> Bool { @origin.stat?.kind is not some(:file) }

pub fn Input.reader(self) -> io.Reader {
  if @file is some(file) { file.reader() } else { io.stdin() }
}

// Says whether two inputs are one file or one pipe, whatever their names.
pub fn Input.is_same_as(self, other: Input) -> Bool fails io.Error {
  @identity() is some(own) and other.identity() is some(others) and own.is_same_file(others)
}

// A pipe on standard input can only be asked about by name.
fn Input.identity(self) -> io.Stat? { @origin.stat else io.stat("/dev/stdin") }

// Reading stops at the size that a file had at first, so call this once it's all been read.
pub fn Input.check_unchanged(self) fails Unreadable {
  (some(file), some(earlier)) = (@file, @origin.stat) else return
  if earlier.kind is not :file { return }
  now = file.stat() catch e { fail unreadable(e) }
  if now.size != earlier.size or now.modified != earlier.modified {
    fail Unreadable { reason: "it changed while it was being read" }
  }
}

pub fn unreadable(e: io.Error) -> Unreadable { Unreadable { reason: "{e.reason}" } }

// Fills the buffer from `start` up to `limit`, or to the input's end, and returns where it got to.
pub fn read_into(edit reader: io.Reader, edit buffer: [u8], start: Size, limit: Size) -> Size
    fails Unreadable {
  require start <= limit <= buffer.size
  spec from = (old reader).position()
  claim never uses files except [files.read]
  claim buffer[..start] == (old buffer)[..start]
  claim if succeeds { start <= result <= limit }
  claim if succeeds { reader.position() == from + result - start }
  claim every contents: List<u8> {
    if succeeds and io.holds(reader.name, contents) and from <= contents.size <= reader.end {
      contents.slice(from, reader.position()) == buffer[start..result]
        and (result == limit or reader.position() == contents.size)
    }
  }

  var at = start
  while at < limit {
    invariant reader.position() == from + at - start
    invariant every contents: List<u8> {
      if io.holds(reader.name, contents) and from <= contents.size <= reader.end {
        contents.slice(from, reader.position()) == buffer[start..at]
      }
    }

    size = min(reader.fill(1) catch e { fail unreadable(e) }, limit - at)
    if size == 0 { break }
    buffer[at..][..size].copy_from(reader.buffered()[..size])
    reader.skip(size)
    at += size
  }

  at
}

pub type Format = plain | gzip

// Waits for the input's first two bytes, and leaves them to be read.
pub fn format_of(edit reader: io.Reader) -> Format fails Unreadable {
  _ = reader.fill(2) catch e { fail unreadable(e) }
  if reader.buffered().starts_with(members.magic) { :gzip } else { :plain }
}
