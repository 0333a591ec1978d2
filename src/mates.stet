// Checks that the nth reads of two files are a pair.
import ./barcode { Length }
import ./fastq { Chunk, Damaged, Mate, Parsed }
import ./faults { Fault }
import ./plain_fastq
import ./rules

const ends_name = ascii_set(" \t")

fn name_of(header: [u8]) -> [u8] {
  claim result == rules.name_of(header)

  without_number(header[..header.find_in(ends_name) else header.size])
}

fn without_number(text: [u8]) -> [u8] {
  claim result == rules.unnumbered(text)

  is_numbered = text.size >= 2 and text[text.size - 2] == '/' and text[text.size - 1] is '1' | '2'
  if is_numbered { text[..text.size - 2] } else { text }
}

fn agree(read1: [u8], read2: [u8], compares_tags: Bool) -> Bool {
  claim result == rules.are_mates(read1, read2, compares_tags)

  (first, second) = (fastq.first_line(read1), fastq.first_line(read2))
  if name_of(first) != name_of(second) { return false }
  if not compares_tags { return true }
  (some(tags), some(others)) =
    (plain_fastq.tags_of(first), plain_fastq.tags_of(second)) else return true
  tags.0 == others.0 and without_number(tags.1) == without_number(others.1)
}

// Parses a chunk and that of its mates, or fails with the fault of the first pair that has one.
pub fn parse_in_step(
  read1: Chunk,
  read2: Chunk,
  lengths: (Length, Length),
  compares_tags: Bool,
) -> (Parsed, Parsed) fails Fault {
  spec bytes1 = read1.buffer[..read1.end]
  spec bytes2 = read2.buffer[..read2.end]
  claim if succeeds {
    is_parse_of(result.0, read1, lengths) and is_parse_of(result.1, read2, lengths)
  }

  claim if succeeds {
    result.0.records.size == result.1.records.size and every at, record in result.0.records {
      rules.are_mates(record.text(bytes1), result.1.records[at].text(bytes2), compares_tags)
    }
  }

  (firsts, first_damage) = parse_up_to_damage(read1, lengths)
  (seconds, second_damage) = parse_up_to_damage(read2, lengths)
  count = min(firsts.records.size, seconds.records.size)
  for at in 0..count {
    first = read1.buffer[firsts.records[at].start..firsts.records[at].end]
    second = read2.buffer[seconds.records[at].start..seconds.records[at].end]
    if not agree(first, second, compares_tags) {
      fail Fault.not_mates(pair_number(read1, at), shown_header(first), shown_header(second))
    }
  }

  if firsts.records.size == count and first_damage is some(damage) {
    fail Fault.damaged(:read1, damage)
  }

  if seconds.records.size == count and second_damage is some(damage) {
    fail Fault.damaged(:read2, damage)
  }

  if seconds.records.size > count { fail missing_read(:read1, read1, read2, count) }
  if firsts.records.size > count { fail missing_read(:read2, read2, read1, count) }
  (firsts, seconds)
}

fn pair_number(chunk: Chunk, at: Size) -> Int { chunk.lines_before / 4 + at + 1 }

fn shown_header(record: [u8]) -> Text { fastq.first_line(record).utf8_lossy() }

// Blank lines only face reads in a file's last chunk, or else if more text comes after them.
fn missing_read(mate: Mate, chunk: Chunk, other: Chunk, at: Size) -> Fault {
  if chunk.is_last { return :ended(mate, pair_number(other, at)) }
  :damaged(mate, Damaged { line: chunk.lines_before + 4 * at + 1, problem: :no_header })
}

pub spec fn is_parse_of(parsed: Parsed, chunk: Chunk, lengths: (Length, Length)) -> Bool {
  bytes = chunk.buffer[..chunk.end]
  fastq.cover(parsed.records, bytes, chunk.start)
    and parsed.has_header_tags(bytes, lengths.0, lengths.1)
}

// The reads before any damage are needed too, since they may be out of step.
fn parse_up_to_damage(chunk: Chunk, lengths: (Length, Length)) -> (Parsed, Damaged?) {
  claim if result.1 is none { is_parse_of(result.0, chunk, lengths) }

  parsed = fastq.parse(chunk, lengths.0, lengths.1) catch damage {
    sound = fastq.parse(chunk.before(damage), lengths.0, lengths.1) catch _ {
      panic("the parser stops at the first damage")
    }

    return (sound, damage)
  }

  (parsed, none)
}
