// Reads a chunk as plainly as it can be read. `fastq.parse` is compared with this.
import ./barcode { Length }
import ./fastq { Chunk, Damaged, Parsed, Record }

pub fn parse(chunk: Chunk, first_length: Length, second_length: Length) -> Parsed fails Damaged {
  bytes = chunk.buffer[..chunk.end]
  var records = List<Record>(), first_tags = List<u8>(), second_tags = List<u8>()
  var at = chunk.start
  while at < bytes.size {
    start = at
    line = chunk.lines_before + 4 * records.size + 1
    if bytes[at] != '@' {
      if bytes[at..].trim().is_empty() { break }  // A file may end with blank lines.
      fail Damaged { line, problem: :no_header }
    }

    cut_short = Damaged { line, problem: :cut_short }
    header = next_line(bytes, edit at) else fail cut_short
    sequence = next_line(bytes, edit at) else fail cut_short
    plus = next_line(bytes, edit at) else fail cut_short
    qualities = next_line(bytes, edit at) else fail cut_short
    if plus.first() != '+' { fail Damaged { line: line + 2, problem: :no_plus } }
    if qualities.size != sequence.size { fail Damaged { line: line + 3, problem: :wrong_size } }

    tags = tags_of(header)
    (first, second) = tags else ([], [])
    add_tag(edit first_tags, first, first_length)
    add_tag(edit second_tags, second, second_length)
    records.push(Record { start, end: at, has_tags: tags is not none })
  }

  Parsed { records, first_tags, second_tags }
}

// Returns a line without its LF or CR LF.
fn next_line(bytes: [u8], edit at: Size) -> [u8]? {
  line = bytes[at..][..try bytes[at..].find('\n')]
  at += line.size + 1
  if line.last() == '\r' { line[..line.size - 1] } else { line }
}

// The tags follow the header's last colon, with a + between them.
fn tags_of(header: [u8]) -> ([u8], [u8])? {
  (first, second) = header[try header.find_last(':') + 1..].cut('+')
  (first, try second)
}

fn add_tag(edit tags: List<u8>, tag: [u8], length: Length) {
  for at in 0..length {
    capital = (tag.get(at) else 'N') & ~u8(0x20)
    tags.push(if barcode.is_readable(capital) { capital } else { 'N' })
  }
}
