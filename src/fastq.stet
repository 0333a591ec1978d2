// FASTQ files: cutting one into chunks of whole records, and finding each record's tags.
//
// A record has four lines. A line of qualities can start with @ too, so the only sure way to find
// where a record starts is to count the lines before it.
part proofs/fastq

import masks
import ./barcode { Length, tag_at }
import ./plain_fastq { after_first, end_of_line, tidied, tidied_letter }
import ./rules
import ./sheet { Side }

pub table Problem | message: Str {
  no_header       | "expected a header that starts with @"
  no_plus         | "expected a line that starts with +"
  wrong_size      | "the qualities aren't as long as the sequence"
  cut_short       | "the input ends in the middle of this read"
  too_long        | "this read doesn't end within 64 MB"
}

// The two reads of a pair, and their files. A single read counts as read 1.
pub table Mate | number: Int {
  read1        | 1
  read2        | 2
}

pub data Damaged { line: Int, problem: Problem }

// `buffer[start..end]` is whole lines, the first of which should start a record. A buffer keeps its
// size, so that it can be used again without being cleared.
pub type Chunk {
  pub readonly buffer: List<u8>,
  pub readonly start: Size = 0,
  pub readonly end: Size,
  pub readonly lines_before: Size,
  pub readonly bytes_before: Size = 0,
  pub readonly is_last: Bool = false,  // only `Chunker.finish` sets this
} where start <= end <= buffer.size

pub fn Chunk.of(bytes: [u8], lines_before: Size = 0) -> Chunk {
  Chunk { buffer: bytes, end: bytes.size, lines_before }
}

pub spec fn Chunk.text(self) -> [u8] { @buffer[@start..@end] }

pub spec fn Chunk.bytes_through(self) -> Int { @bytes_before + @end - @start }

// An empty chunk at this one's end. It has no lines to number.
pub fn Chunk.empty_after(self) -> Chunk {
  claim result.text().is_empty()
    and result.bytes_before == @bytes_through()
    and result.is_last == @is_last

  Chunk { ..Chunk.of([]), bytes_before: @bytes_before + @end - @start, is_last: @is_last }
}

// A copy that ends before the damaged record.
pub fn Chunk.before(self, damage: Damaged) -> Chunk {
  text = @buffer[@start..@end]
  (lines, sound) = (count_lines(text), (damage.line - 1 - @lines_before) / 4 * 4)
  Chunk { ..self, end: @start + end_of_lines(text, lines, sound), is_last: false }
}

pub fn Chunk.into_buffer(take self) -> List<u8> {
  Chunk { buffer, .. } = take self
  buffer
}

pub type ChunkSize = Size where it > 0

// The longest reads that have been sequenced take an eighth of this.
const max_record_bytes = 64 << 20

pub type Chunker {
  chunk_bytes: ChunkSize,
  history_bytes: Size,
  pending: Chunk = Chunk.of([]),
  pub readonly lines: Size = 0,  // how many whole lines are pending
  wanted: Size,  // up to `chunk_bytes`, or more if that has turned out to be less than a record
}
  // Whatever the input is, there's a limit to how much of it is gathered at once.
  claim @wanted <= max(@chunk_bytes, max_record_bytes)
  claim @lines == @pending.text().count(byte => byte == '\n')

// The source is always shown the last `history_bytes` that it gave, as unpacking gzip needs.
pub fn Chunker.new(chunk_bytes: ChunkSize, history_bytes: Size) -> Chunker {
  claim result.held().is_empty() and result.position() == 0

  Chunker { chunk_bytes, history_bytes, wanted: chunk_bytes }
}

// How far past its limit a source may write.
pub const slack = 1024

// What the source has given that isn't in a chunk yet, and how much came before that.
pub spec fn Chunker.held(self) -> [u8] { @pending.text() }
pub spec fn Chunker.position(self) -> Int { @pending.bytes_before }

pub fn Chunker.is_at_start(self) -> Bool {
  claim result == (@position() == 0 and @held().is_empty())

  @pending.bytes_before == 0 and @pending.start == @pending.end
}

// Gets about `chunk_bytes` ready to cut. The source writes in a buffer from one place up to
// another, and returns where it got to. If that's short of the limit, this returns false. It takes
// `spare` for its buffer if it needs one.
pub inline fn Chunker.fill<E>(
  edit self,
  edit spare: List<u8>,
  source: fn(edit [u8], Size, Size) -> Size fails E,
) -> Bool fails E {
  limit = @history_bytes + @wanted
  @make_room(limit + slack, edit spare)
  end = @pending.end
  spec earlier = @pending.text()
  if end < limit { @pending.end = source(edit @pending.buffer, end, limit) }
  prove @pending.text() == earlier + @pending.buffer[end..@pending.end]
  @lines += count_lines(@pending.buffer[end..@pending.end])
  @pending.end >= limit
}

fn Chunker.make_room(edit self, size: Size, edit spare: List<u8>) {
  claim @held() == (old self).held() and @position() == (old self).position()
  claim @pending.buffer.size >= size

  if @pending.buffer.size >= size { return }
  spare.reserve_exact(size - spare.size)
  spare.grow_to(size, 0)
  spare[..@pending.end].copy_from(@pending.buffer[..@pending.end])
  @pending.buffer = spare.take()
}

// Call this if `fill` has returned true without a whole record, and then it gets more.
pub fn Chunker.want_more(edit self) fails Damaged {
  require @lines < 4
  claim if fails {
    @held().size >= max_record_bytes and @held().count(byte => byte == '\n') < 4
  }

  claim @held() == (old self).held() and @position() == (old self).position()

  if @pending.end - @pending.start >= max_record_bytes {
    fail Damaged { line: @pending.lines_before + 1, problem: :too_long }
  }

  @wanted = min(2 * @wanted, max_record_bytes)
}

// How many whole records are held. Blank lines at the end don't count, as they may end the file.
pub fn Chunker.read_count(self) -> Size {
  held = @pending.buffer[@pending.start..@pending.end]
  size = held.trim_end().size
  if size == 0 {
    0
  } else {
    min(@lines / 4, (@lines - count_lines(held[size..])) / 4 + 1)
  }
}

// Returns the next `count` records.
pub fn Chunker.cut(edit self, count: Size) -> Chunk {
  require 4 * count <= @lines
  claim result.text() + @held() == (old self).held() and not result.is_last
  claim result.bytes_before == (old self).position() and @position() == result.bytes_through()
  claim is_whole_lines(result.text(), 4 * count)

  lines = 4 * count
  size = end_of_lines(@pending.buffer[@pending.start..@pending.end], @lines, lines)
  cut = @pending.start + size
  kept = min(cut, max(@pending.end - @history_bytes, 0))
  rest = Chunk {
    ..Chunk.of(@pending.buffer[kept..@pending.end], @pending.lines_before + lines),
    start: cut - kept,
    bytes_before: @pending.bytes_before + size,
  }

  var chunk = replace(edit @pending, rest)
  (chunk.end, chunk.is_last) = (cut, false)
  @lines -= lines

  // What's left is copied at each cut. If the mates are far longer, that would be nearly all of it.
  @wanted = min(size + @chunk_bytes.ceil_div(16), @chunk_bytes)
  chunk
}

// Returns whatever is left at the input's end, with a newline added if it lacks one.
pub fn Chunker.finish(take self) -> Chunk {
  claim result.text() == rules.with_last_newline(@held())
  claim result.bytes_before == @position() and result.is_last

  Chunk { buffer, start, end, lines_before, bytes_before, .. } = take @pending
  var bytes = buffer
  bytes.truncate(end)
  if end > start and bytes.last() != '\n' { bytes.push('\n') }
  Chunk { start, end: bytes.size, buffer: bytes, lines_before, bytes_before, is_last: true }
}

pub spec fn is_whole_lines(text: [u8], count: Int) -> Bool {
  (text.is_empty() or text.last() == '\n') and text.count(byte => byte == '\n') == count
}

// Returns where the first `wanted` lines end. They're usually nearly all of the `lines`, so this
// steps back over the others.
fn end_of_lines(bytes: [u8], lines: Size, wanted: Size) -> Size {
  require wanted <= lines
  proved require lines == bytes.count(byte => byte == '\n')
  claim result <= bytes.size and is_whole_lines(bytes[..result], wanted)

  if wanted == 0 { return 0 }
  var newline = bytes.size
  for passed in 0..lines - wanted + 1 {
    invariant newline <= bytes.size and (passed == 0 or bytes.get(newline) == '\n')
    invariant bytes[..newline].count(byte => byte == '\n') == lines - passed

    newline = bytes[..newline].find_last('\n') else panic("the lines have been counted")
  }

  newline + 1
}

simd fn count_lines(bytes: [u8]) -> Int { bytes.count(byte => byte == '\n') }

// A record is `start..end` of its chunk's bytes.
pub data Record { start: Size, end: Size, has_tags: Bool }

pub spec fn Record.text(self, bytes: [u8]) -> [u8] { bytes.slice(@start, @end) else [] }

// Returns the first line, without its LF or CR LF.
pub fn first_line(text: [u8]) -> [u8] {
  claim result == rules.first_line(text)

  line = text[..text.find('\n') else text.size]
  if line.last() == '\r' { line[..line.size - 1] } else { line }
}

// The records are whole, and follow one another from `start` with nothing between them.
pub spec fn are_in_a_row(records: [Record], bytes: [u8], start: Int) -> Bool {
  every at, record in records {
    record.start == (if at == 0 { start } else { records[at - 1].end })
      and record.start < record.end <= bytes.size
      and rules.is_record(record.text(bytes))
  }
}

pub proof fn join_up(reads: [rules.Read], records: [Record], bytes: [u8], start: Size, n: Size) {
  require are_in_a_row(records, bytes, start), start <= bytes.size, n <= records.size == reads.size
  require every at, each in reads { each.text == records[at].text(bytes) }
  claim bytes.slice(start, if n == 0 { start } else { records[n - 1].end })
    == rules.text_of(reads[..n])

  if n > 0 { join_up(reads, records, bytes, start, n - 1) }
}

// Nothing but blanks comes after the records.
pub spec fn cover(records: [Record], bytes: [u8], start: Int) -> Bool {
  are_in_a_row(records, bytes, start)
    and bytes.slice(records.last()?.end else start, bytes.size) is some(rest)
    and rules.is_blank(rest)
}

pub spec fn are_tags_of(
  tags: [u8],
  records: [Record],
  bytes: [u8],
  side: Side,
  length: Length,
) -> Bool {
  opaque

  tags.size == records.size * length and every at, record in records {
    tag_at(tags, length, at) == rules.tag_of(record.text(bytes), side, length)
  }
}

// A chunk's records, and their tags. Each tag is in capitals, with N for what can't be read, and is
// cut or padded with N to the length of its column's barcodes.
pub data Parsed { records: List<Record>, first_tags: List<u8>, second_tags: List<u8> }

pub spec fn Parsed.has_header_tags(
  self,
  bytes: [u8],
  first_length: Length,
  second_length: Length,
) -> Bool {
  are_tags_of(@first_tags, @records, bytes, :first, first_length)
    and are_tags_of(@second_tags, @records, bytes, :second, second_length)
    and every record in @records { record.has_tags == rules.has_tags(record.text(bytes)) }
}

// Works 32 bytes at a time. plain_fastq.stet is the easier one to read.
pub simd fn parse(chunk: Chunk, first_length: Length, second_length: Length) -> Parsed
    fails Damaged {
  claim same as plain_fastq.parse
  spec whole = chunk.buffer[..chunk.end]
  claim if succeeds { cover(result.records, whole, chunk.start) }
  claim if succeeds { result.has_header_tags(whole, first_length, second_length) }

  bytes = chunk.buffer[..chunk.end]
  var records = List<Record>(), first_tags = Tags(first_length), second_tags = Tags(second_length)
  var start = chunk.start
  while start < bytes.size {
    spec plain = plain_fastq.parse.after(records.size)

    invariant start == plain.start and records == plain.records
    invariant first_tags.length == first_length and second_tags.length == second_length
    invariant first_tags.tidied() == plain.first_tags and second_tags.tidied() == plain.second_tags
    invariant are_in_a_row(records, bytes, chunk.start)
    invariant start == (records.last()?.end else chunk.start) <= bytes.size
    invariant are_tags_of(first_tags.tidied(), records, bytes, :first, first_length)
    invariant are_tags_of(second_tags.tidied(), records, bytes, :second, second_length)
    invariant every record in records { record.has_tags == rules.has_tags(record.text(bytes)) }

    line = chunk.lines_before + 4 * records.size + 1
    if bytes[start] != '@' {
      if bytes[start..].trim().is_empty() { break }  // A file may end with blank lines.
      fail Damaged { line, problem: :no_header }
    }

    (header_end, end) = read_record(bytes, start, line)
    tags = find_tags(bytes, start, header_end)
    (first, second) = tags else (header_end + 1, header_end + 1)
    spec plain_tags = plain_fastq.tags_of(bytes[start..header_end]) else ([], [])
    prove (bytes.slice(first, second - 1) else []) == plain_tags.0
    prove (bytes.slice(second, header_end) else []) == plain_tags.1
    record = Record { start, end, has_tags: tags is not none }
    proof own_tags(record.text(bytes), bytes[start..header_end], first_length, second_length)
    proof one_more_tag(first_tags.tidied(), records, record, bytes, :first, first_length)
    proof one_more_tag(second_tags.tidied(), records, record, bytes, :second, second_length)
    proof one_more_record(records, record, bytes, chunk.start)
    first_tags.add(bytes, first, second - 1)
    second_tags.add(bytes, second, header_end)
    records.push(record)
    start = end
  }

  Parsed { records, first_tags: first_tags.finish(), second_tags: second_tags.finish() }
}

inline fn read_record(bytes: [u8], start: Size, line: Int) -> (Size, Size) fails Damaged {
  require bytes.get(start) == '@', line < 1 << 60
  claim same as plain_fastq.read_record
  claim if succeeds { start < result.0 < result.1 <= bytes.size }
  claim if succeeds { rules.is_record(bytes[start..result.1]) }
  claim if succeeds {
    rules.first_line(bytes[start..result.1]) == bytes[start..result.0]
  }

  cut_short = Damaged { line, problem: :cut_short }
  sequence = after(bytes, start, '\n') else fail cut_short
  plus = after(bytes, sequence, '\n') else fail cut_short
  qualities = after(bytes, plus, '\n') else fail cut_short
  end = after(bytes, qualities, '\n') else fail cut_short
  if bytes[plus] != '+' { fail Damaged { line: line + 2, problem: :no_plus } }
  if line_end(bytes, end) - qualities != line_end(bytes, plus) - sequence {
    fail Damaged { line: line + 3, problem: :wrong_size }
  }

  proof four_lines(bytes, start, sequence, plus, qualities, end)
  (line_end(bytes, sequence), end)
}

inline fn places_of(wanted: u8, bytes: [u8], at: Size) -> u32 {
  require at + 32 <= bytes.size
  claim every k in 0..32 { has_bit32(result, k) == (bytes[at + k] == wanted) }

  masks.bitmask_x32(k => bytes[at + k] == wanted)
}

// Returns the place after the first `wanted` at or beyond `from`.
inline fn after(bytes: [u8], from: Size, wanted: u8) -> Size? {
  proved require from <= bytes.size
  claim result == after_first(bytes, from, wanted)

  var at = from
  while at + 32 <= bytes.size {
    invariant from <= at <= bytes.size and every k in from..at { bytes[k] != wanted }

    bytes.prefetch(at + 1024)
    found = places_of(wanted, bytes, at)
    if found != 0 { return at + found.trailing_zeros() + 1 }
    at += 32
  }

  at + try bytes[at..].find(wanted) + 1
}

// Where the line before `next` ends, without its LF or CR LF.
inline fn line_end(bytes: [u8], next: Size) -> Size { next - 1 - Int(bytes[next - 2] == '\r') }

// Returns where a header's two tags start. They follow its last colon, with a + between them.
inline fn find_tags(bytes: [u8], start: Size, end: Size) -> (Size, Size)? {
  proved require start <= end <= bytes.size
  claim if result is some((first, second)) {
    start < first < second <= end
      and plain_fastq.tags_of(bytes[start..end]) is some(tags)
      and tags.0 == bytes[first..second - 1]
      and tags.1 == bytes[second..end]
  } else {
    plain_fastq.tags_of(bytes[start..end]) is none
  }

  (first, second) = try tag_places(bytes, start, end)
  if end - first == 1 { none } else { (first, second) }
}

inline fn tag_places(bytes: [u8], start: Size, end: Size) -> (Size, Size)? {
  proved require start <= end <= bytes.size
  claim are_tag_places(bytes, start, end, result)

  if end - start >= 32 {
    colons = places_of(':', bytes, end - 32)
    if colons != 0 {
      first = end - colons.leading_zeros()
      all_pluses = places_of('+', bytes, end - 32)
      pluses = u64(all_pluses) >> colons.bit_width()
      proof highest_bit(colons)
      return if pluses == 0 { none } else { (first, first + pluses.trailing_zeros() + 1) }
    }
  }

  first = start + try bytes[start..end].find_last(':') + 1
  (first, first + try bytes[first..end].find('+') + 1)
}

// One column's tags are `letters[..size]`. The rest is room to copy a whole vector at a time.
pub type Tags { pub readonly length: Length, letters: List<u8> = [], size: Size = 0 }
  claim @size <= @letters.size

pub spec fn Tags.tidied(self) -> [u8] {
  opaque

  claim result.size == @size
  claim every at, letter in result { letter == tidied_letter(@letters[at]) }

  @letters[..@size].map(letter => tidied_letter(letter))
}

pub fn Tags.new(length: Length) -> Tags { Tags { length } }

pub inline fn Tags.add(edit self, bytes: [u8], start: Size, end: Size) {
  proved require end <= bytes.size
  claim @length == old @length
  claim @tidied() == (old self).tidied() + tidied(bytes.slice(start, end) else [], @length)

  if @letters.size < @size + @length + 16 { @letters.grow_by(@size + 4096, 0) }
  if @length <= 16 and end - start >= @length and start + 16 <= bytes.size {
    @letters[@size..][..16].copy_from(bytes[start..][..16])
  } else {
    for k in 0..@length {
      @letters[@size + k] = if start + k < end { bytes[start + k] } else { 'N' }
    }
  }

  @size += @length
}

pub fn Tags.finish(take self) -> List<u8> {
  claim result == @tidied()

  var letters = take @letters
  letters.truncate(@size)
  normalize(edit letters)
  letters
}

simd fn normalize(edit tags: [u8]) {
  claim every at, letter in tags { letter == tidied_letter((old tags)[at]) }

  for edit letter in tags {
    capital = letter & ~u8(0x20)
    letter = if barcode.is_readable(capital) { capital } else { 'N' }
  }
}
