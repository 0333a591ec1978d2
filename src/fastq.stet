// FASTQ files: cutting one into chunks of whole records, and finding each record's tags.
//
// A record has four lines. A line of qualities can start with @ too, so the only sure way to find
// where a record starts is to count the lines before it.
import ./barcode { Length }

pub table Problem | message: Str {
  no_header       | "expected a header that starts with @"
  no_plus         | "expected a line that starts with +"
  wrong_size      | "the qualities aren't as long as the sequence"
  cut_short       | "the input ends in the middle of this read"
}

pub data Damaged { line: Int, problem: Problem }

// Whole lines, the first of which should start a record.
pub data Chunk { bytes: List<u8>, lines_before: Int }

pub type ChunkSize = Size where it > 0

pub type Chunker {
  chunk_bytes: ChunkSize,
  pending: List<u8> = [],
  lines_before: Int = 0,
  has_ended: Bool = false,
}

pub fn Chunker.new(chunk_bytes: ChunkSize) -> Chunker { Chunker { chunk_bytes } }

// Returns up to `chunk_bytes` of whole records, or more if one record needs it, or none at the end.
// The last chunk has whatever is left, with a newline added if it lacks one.
pub fn Chunker.next<E>(edit self, source: fn() -> List<u8>? fails E) -> Chunk? fails E {
  var bytes = @pending.take(), limit: Size = @chunk_bytes
  loop {
    bytes.reserve(limit + limit / 8)
    while bytes.size <= limit and not @has_ended {
      if source() is some(piece) { bytes.extend(piece) } else { @has_ended = true }
    }

    if bytes.size <= limit {
      if try bytes.last() != '\n' { bytes.push('\n') }
      return Chunk { bytes, lines_before: @lines_before }
    }

    if whole_records(bytes[..limit]) is some((size, lines)) {
      lines_before = @lines_before
      @lines_before += lines
      @pending = bytes.split_off(size)
      return Chunk { bytes, lines_before }
    }

    limit *= 2
  }
}

// Returns how many of the bytes, and how many lines, make up whole records, if any do.
fn whole_records(bytes: [u8]) -> (Size, Int)? {
  lines = count_lines(bytes)

  // Step back over the unfinished line, and the lines of the unfinished record.
  var newline = bytes.size
  for _ in 0..=lines % 4 { newline = try bytes[..newline].find_last('\n') }
  (newline + 1, lines - lines % 4)
}

simd fn count_lines(bytes: [u8]) -> Int { bytes.count(byte => byte == '\n') }

// A record is `start..end` of its chunk's bytes.
pub data Record { start: Size, end: Size, has_tags: Bool }

// A chunk's records, and their tags. Each tag is in capitals, with N for what can't be read, and is
// cut or padded with N to the length of its column's barcodes.
pub data Parsed { records: List<Record>, first_tags: List<u8>, second_tags: List<u8> }

pub fn parse(chunk: Chunk, first_length: Length, second_length: Length) -> Parsed fails Damaged {
  bytes = chunk.bytes[..]
  var records = List<Record>(), first_tags = List<u8>(), second_tags = List<u8>()
  var at: Size = 0
  while at < bytes.size {
    start = at
    line = chunk.lines_before + 4 * records.size + 1
    if bytes[at] != '@' {
      if bytes[at..].trim().is_empty() { break }  // A file may end with blank lines.
      fail Damaged { line, problem: :no_header }
    }

    cut_short = Damaged { line, problem: :cut_short }
    header = next_line(bytes, edit at) else fail cut_short
    sequence = next_line(bytes, edit at) else fail cut_short
    plus = next_line(bytes, edit at) else fail cut_short
    qualities = next_line(bytes, edit at) else fail cut_short
    if plus.first() != '+' { fail Damaged { line: line + 2, problem: :no_plus } }
    if qualities.size != sequence.size { fail Damaged { line: line + 3, problem: :wrong_size } }

    tags = tags_of(header)
    (first, second) = tags else ([], [])
    add_tag(edit first_tags, first, first_length)
    add_tag(edit second_tags, second, second_length)
    records.push(Record { start, end: at, has_tags: tags is not none })
  }

  normalize(edit first_tags)
  normalize(edit second_tags)
  Parsed { records, first_tags, second_tags }
}

// Returns a line without its LF or CR LF.
inline fn next_line(bytes: [u8], edit at: Size) -> [u8]? {
  line = bytes[at..][..try bytes[at..].find('\n')]
  at += line.size + 1
  if line.last() == '\r' { line[..line.size - 1] } else { line }
}

// The tags follow the header's last colon, with a + between them.
inline fn tags_of(header: [u8]) -> ([u8], [u8])? {
  (first, second) = header[try header.find_last(':') + 1..].cut('+')
  (first, try second)
}

inline fn add_tag(edit tags: List<u8>, tag: [u8], length: Length) {
  tags.extend(tag.first_items(length))
  if tag.size < length { tags.grow_by(length - tag.size, 'N') }
}

simd fn normalize(edit tags: [u8]) {
  for edit letter in tags {
    capital = letter & ~u8(0x20)
    letter = if barcode.is_readable(capital) { capital } else { 'N' }
  }
}
