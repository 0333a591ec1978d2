// Reads a chunk as plainly as it can be read. `fastq.parse` is proved to give the same.
import ./barcode { Length }
import ./fastq { Chunk, Damaged, Parsed, Record }

pub fn parse(chunk: Chunk, first_length: Length, second_length: Length) -> Parsed fails Damaged {
  claim never panics
  claim terminates

  bytes = chunk.buffer[..chunk.end]
  var records = List<Record>(), first_tags = List<u8>(), second_tags = List<u8>()
  var start = chunk.start
  while start < bytes.size {
    line = chunk.lines_before + 4 * records.size + 1
    if bytes[start] != '@' {
      if bytes[start..].trim().is_empty() { break }  // A file may end with blank lines.
      fail Damaged { line, problem: :no_header }
    }

    (header_end, end) = read_record(bytes, start, line)
    tags = tags_of(bytes[start..header_end])
    (first, second) = tags else ([], [])
    add_tag(edit first_tags, first, first_length)
    add_tag(edit second_tags, second, second_length)
    records.push(Record { start, end, has_tags: tags is not none })
    start = end
  }

  Parsed { records, first_tags, second_tags }
}

// Returns where a record's header ends, and where the record does.
pub fn read_record(bytes: [u8], start: Size, line: Int) -> (Size, Size) fails Damaged {
  require bytes.get(start) == '@', line < 1 << 60
  claim never panics
  claim if succeeds { start <= result.0 < result.1 <= bytes.size }

  var at = start
  cut_short = Damaged { line, problem: :cut_short }
  header = next_line(bytes, edit at) else fail cut_short
  sequence = next_line(bytes, edit at) else fail cut_short
  plus = next_line(bytes, edit at) else fail cut_short
  qualities = next_line(bytes, edit at) else fail cut_short
  if plus.first() != '+' { fail Damaged { line: line + 2, problem: :no_plus } }
  if qualities.size != sequence.size { fail Damaged { line: line + 3, problem: :wrong_size } }
  (start + header.size, at)
}

// Returns a line without its LF or CR LF.
fn next_line(bytes: [u8], edit at: Size) -> [u8]? {
  proved require at <= bytes.size
  claim if after_first(bytes, old at, '\n') is some(next) {
    at == next and result is some(line) and line == bytes[old at..end_of_line(bytes, old at, next)]
  } else {
    result is none
  }

  line = bytes[at..][..try bytes[at..].find('\n')]
  at += line.size + 1
  if line.last() == '\r' { line[..line.size - 1] } else { line }
}

// The tags follow the header's last colon, with a + between them. At most one may be empty.
pub fn tags_of(header: [u8]) -> ([u8], [u8])? {
  (first, rest) = header[try header.find_last(':') + 1..].cut('+')
  second = try rest
  if first.is_empty() and second.is_empty() { none } else { (first, second) }
}

fn add_tag(edit tags: List<u8>, tag: [u8], length: Length) {
  claim tags == old tags + tidied(tag, length)

  for at in 0..length {
    capital = (tag.get(at) else 'N') & ~u8(0x20)
    tags.push(if barcode.is_readable(capital) { capital } else { 'N' })
  }
}

// The place after the first `wanted` at or beyond `from`.
pub spec fn after_first(bytes: [u8], from: Int, wanted: u8) -> Int? {
  opaque

  claim if result is some(next) { 0 <= from < next <= bytes.size and bytes[next - 1] == wanted }

  if from < 0 or from > bytes.size { return none }
  from + try bytes[from..].find(wanted) + 1
}

// Where the line `start..next` ends, without its LF or CR LF.
pub spec fn end_of_line(bytes: [u8], start: Int, next: Int) -> Int {
  if next - 2 >= start and bytes.get(next - 2) == '\r' { next - 2 } else { next - 1 }
}

// A tag in capitals, with N for what can't be read, and cut or padded with N to a length.
pub spec fn tidied(tag: [u8], length: Length) -> [u8] {
  opaque

  claim result.size == length
  claim every at, letter in result { letter == tidied_letter(tag.get(at) else 'N') }

  range_list(0, length).map(at => tidied_letter(tag.get(at) else 'N'))
}

pub spec fn tidied_letter(letter: u8) -> u8 {
  match letter {
    'A' | 'a' => 'A'
    'C' | 'c' => 'C'
    'G' | 'g' => 'G'
    'T' | 't' => 'T'
    else => 'N'
  }
}
