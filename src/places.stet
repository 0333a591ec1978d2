// Tags that are letters of the reads themselves: where they are, and cutting them out.
import ./barcode { Length }
import ./fastq { Mate }
import ./rules

// Where a tag starts. It's written as READ:POSITION, which counts from 1, but `start` counts
// from 0.
pub data Position { mate: Mate, start: Size }

pub Position is Shown {
  fn text(self) -> Text { "{@mate.number}:{@start + 1}" }
}

pub Position is FromText {
  misfit = "must be READ:POSITION, as in 2:151. READ is 1 or 2, and positions count from 1"

  fn read(text: Str) -> Position? {
    (number, rest) = text.cut(':')
    mate = try Mate.all.first_where(each => "{each.number}" == number)
    position = try Size.of(try (try rest).parse_digits(10))
    Position { mate, start: try Size.of(position - 1) }
  }
}

// The letters that one tag takes up.
pub data Place { mate: Mate, start: Size, length: Length }

pub fn Position.with_length(self, length: Length) -> Place {
  Place { mate: @mate, start: @start, length }
}

pub fn Place.position(self) -> Position { Position { mate: @mate, start: @start } }

pub fn Place.end(self) -> Int { @start + @length }

// The places of the tags for barcode1 and barcode2.
pub type Places { pub readonly first: Place, pub readonly second: Place }
  claim not overlap(@first, @second)

fn overlap(a: Place, b: Place) -> Bool {
  a.mate == b.mate and a.start < b.end() and b.start < a.end()
}

// Returns none if the tags would share a letter.
pub fn Places.of(first: Place, second: Place) -> Places? {
  if overlap(first, second) { none } else { Places { first, second } }
}

// Returns the tags in a pair's records, if both fit. A single read's `read2` is empty.
pub fn Places.tags_of(self, read1: [u8], read2: [u8]) -> ([u8], [u8])? {
  claim result == rules.tags_inside(self, read1, read2)

  (try @first.tag_of(read1, read2), try @second.tag_of(read1, read2))
}

fn Place.tag_of(self, read1: [u8], read2: [u8]) -> [u8]? {
  claim result == rules.tag_inside(self, read1, read2)

  (_, rest) = split_line(if @mate is :read1 { read1 } else { read2 })
  fastq.first_line(rest).slice(@start, @end())
}

// Returns the first line, with its ending, and the rest.
fn split_line(text: [u8]) -> ([u8], [u8]) {
  claim result.0 == rules.whole_line(text) and result.1 == rules.after_line(text)

  newline = text.find('\n') else return (text, [])
  (text[..newline + 1], text[newline + 1..])
}

// Adds a record to `out`, without the letters and the qualities of the tags that are in it.
pub fn Places.add_without_tags(self, edit out: List<u8>, record: [u8], mate: Mate) {
  require @fit_in(record, mate)
  claim out == old out + rules.without_tags(record, self, mate)

  (header, after_header) = split_line(record)
  (letters, after_letters) = split_line(after_header)
  (plus, qualities) = split_line(after_letters)
  out.extend(header)
  @add_line(edit out, letters, mate)
  out.extend(plus)
  @add_line(edit out, qualities, mate)
}

// A read only goes to a sample if its tags fit, and the parser has matched the two lines' lengths.
fn Places.fit_in(self, record: [u8], mate: Mate) -> Bool {
  needed = max(@first.end_in(mate), @second.end_in(mate))
  if needed == 0 { return true }
  (letters, rest) = split_line(split_line(record).1)
  needed <= min(letters.size, split_line(rest).1.size)
}

fn Place.end_in(self, mate: Mate) -> Int {
  if @mate == mate { @end() } else { 0 }
}

fn Places.add_line(self, edit out: List<u8>, line: [u8], mate: Mate) {
  claim out == old out + rules.outside_tags(line, self, mate)

  (earlier, later) = if @first.start < @second.start {
    (@first, @second)
  } else {
    (@second, @first)
  }

  (a, b) = if earlier.mate == mate { (earlier.start, earlier.end()) } else { (0, 0) }
  (c, d) = if later.mate == mate { (later.start, later.end()) } else { (b, b) }
  out.extend(line[..a])
  out.extend(line[b..c])
  out.extend(line[d..])
  proof around_gaps(line, self, mate, a, b, c, d, line.size)
}

// The tags are `a..b` and `c..d` of the line.
proof fn around_gaps(
  line: [u8],
  inside: Places,
  mate: Mate,
  a: Size,
  b: Size,
  c: Size,
  d: Size,
  n: Size,
) {
  require a <= b <= c <= d <= line.size, n <= line.size
  require every at in 0..line.size {
    (rules.is_in_tag(inside.first, mate, at) or rules.is_in_tag(inside.second, mate, at))
      == (a <= at < b or c <= at < d)
  }

  claim rules.outside_tags(line[..n], inside, mate)
    == line[..min(a, n)] + line[min(b, n)..min(c, n)] + line[min(d, n)..n]

  if n > 0 { around_gaps(line, inside, mate, a, b, c, d, n - 1) }
}
