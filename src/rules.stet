// What a read and its tags are, and where it belongs, said in terms of the sheet and its own text.
//
// None of this is compiled. The parser and the classifier are proved to follow it.
import ./barcode { Length, differences }
import ./fastq { Mate }
import ./places { Place, Places }
import ./plain_fastq { tidied }
import ./sample_lookup { Verdict }
import ./sharing { Tolerance }
import ./sheet { Sample, Sheet, Side }

// `text` is the record in the input, and `saved` is what its pile gets.
pub spec data Read { text: List<u8>, has_tags: Bool, verdict: Verdict, saved: List<u8> }

pub spec fn text_of(reads: [Read]) -> [u8] { reads.flat_map(each => each.text) }

// The piles are the samples, in the sheet's order, and then the undecided one.
pub spec fn pile_for(verdict: Verdict, sample_count: Int) -> Int {
  if verdict is :sample(sample) | :rescued(sample) { sample } else { sample_count }
}

pub spec fn reads_in(reads: [Read], pile: Int, sample_count: Int) -> [Read] {
  reads.filter(each => pile_for(each.verdict, sample_count) == pile)
}

// What a pile's file should hold: its reads, in their order.
pub spec fn file_of(reads: [Read], pile: Int, sample_count: Int) -> [u8] {
  reads_in(reads, pile, sample_count).flat_map(each => each.saved)
}

pub spec fn is_record(text: [u8]) -> Bool {
  opaque

  text.first() == '@' and text.last() == '\n' and text.count(byte => byte == '\n') == 4
}

pub spec fn with_last_newline(text: [u8]) -> [u8] {
  if text.is_empty() or text.last() == '\n' { text } else { text + ['\n'] }
}

pub spec fn is_blank(text: [u8]) -> Bool {
  every byte in text { byte.is_space() }
}

// The first line, without its LF or CR LF. A record's is its header.
pub spec fn first_line(text: [u8]) -> [u8] {
  opaque

  line = text[..text.find('\n') else text.size]
  if line.last() == '\r' { line[..line.size - 1] } else { line }
}

// The tags follow the header's last colon, with a + between them. At most one may be empty.
spec fn written_tags(record: [u8]) -> ([u8], [u8])? {
  header = first_line(record)
  tags = header[try header.find_last(':') + 1..]
  plus = try tags.find('+')
  if tags.size == 1 { return none }
  (tags[..plus], tags[plus + 1..])
}

pub spec fn has_tags(record: [u8]) -> Bool {
  opaque

  written_tags(record) is not none
}

pub spec fn tag_of(record: [u8], side: Side, length: Length) -> [u8] {
  opaque

  claim result.size == length

  (first, second) = written_tags(record) else ([], [])
  tidied(if side is :first { first } else { second }, length)
}

// The first line, with its ending.
pub spec fn whole_line(text: [u8]) -> [u8] {
  opaque

  claim result.size <= text.size

  if text.find('\n') is some(newline) { text[..newline + 1] } else { text }
}

pub spec fn after_line(text: [u8]) -> [u8] { text[whole_line(text).size..] }

// A tag inside a read has to fit wholly in the letters, which are the record's second line.
pub spec fn tag_inside(place: Place, read1: [u8], read2: [u8]) -> [u8]? {
  letters = first_line(after_line(if place.mate is :read1 { read1 } else { read2 }))
  letters.slice(place.start, place.start + place.length)
}

pub spec fn tags_inside(inside: Places, read1: [u8], read2: [u8]) -> ([u8], [u8])? {
  opaque

  (try tag_inside(inside.first, read1, read2), try tag_inside(inside.second, read1, read2))
}

pub spec fn is_in_tag(place: Place, mate: Mate, at: Int) -> Bool {
  place.mate == mate and place.start <= at < place.start + place.length
}

// Every byte of a line whose position isn't in a tag, in order.
pub spec fn outside_tags(line: [u8], inside: Places, mate: Mate) -> [u8] {
  last = line.last() else return []
  at = line.size - 1
  before = outside_tags(line[..at], inside, mate)
  is_lost = is_in_tag(inside.first, mate, at) or is_in_tag(inside.second, mate, at)
  if is_lost { before } else { before + [last] }
}

// Only the letters and the qualities lose anything.
pub spec fn without_tags(record: [u8], inside: Places, mate: Mate) -> [u8] {
  opaque

  from_letters = after_line(record)
  from_plus = after_line(from_letters)
  whole_line(record)
    + outside_tags(whole_line(from_letters), inside, mate)
    + whole_line(from_plus)
    + outside_tags(after_line(from_plus), inside, mate)
}

// A sample's read loses the tags that are inside it, and an undecided one loses nothing.
pub spec fn as_saved(record: [u8], verdict: Verdict, inside: Places?, mate: Mate) -> [u8] {
  if verdict is :sample(_) | :rescued(_) and inside is some(tags) {
    without_tags(record, tags, mate)
  } else {
    record
  }
}

// A pair's tags are inside its reads, or else in read 1's header. A single read's `read2` is empty.
pub spec fn has_tags_to_judge(inside: Places?, read1: [u8], read2: [u8]) -> Bool {
  tags = inside else return has_tags(read1)
  tags_inside(tags, read1, read2) is not none
}

pub spec fn tag_to_judge(
  inside: Places?,
  read1: [u8],
  read2: [u8],
  side: Side,
  length: Length,
) -> [u8] {
  tags = inside else return tag_of(read1, side, length)
  (first, second) = tags_inside(tags, read1, read2) else ([], [])
  tidied(if side is :first { first } else { second }, length)
}

// One final /1 or /2 only says which mate a read is.
pub spec fn unnumbered(text: [u8]) -> [u8] {
  text.strip_suffix("/1") else text.strip_suffix("/2") else text
}

// A name is the header up to its first space or tab.
pub spec fn name_of(header: [u8]) -> [u8] {
  unnumbered(header[..header.find_where(byte => byte is ' ' | '\t') else header.size])
}

spec fn compared_tags(record: [u8]) -> ([u8], [u8])? {
  (first, second) = try written_tags(record)
  (first, unnumbered(second))
}

// Mates have the same name. If tags in headers count, and both have some, they're the same too.
pub spec fn are_mates(read1: [u8], read2: [u8], compares_tags: Bool) -> Bool {
  opaque

  name_of(first_line(read1)) == name_of(first_line(read2))
    and if compares_tags and has_tags(read1) and has_tags(read2) {
      compared_tags(read1) == compared_tags(read2)
    }
}

// The nth reads of the two lists have the same name, and go to the same pile.
pub spec fn are_in_step(firsts: [Read], seconds: [Read]) -> Bool {
  firsts.size == seconds.size and every at, each in firsts {
    are_mates(each.text, seconds[at].text, false) and each.verdict == seconds[at].verdict
  }
}

// So the nth reads of each pile's two files are mates too.
pub proof fn mates_stay_together(firsts: [Read], seconds: [Read], pile: Int, sample_count: Int) {
  require are_in_step(firsts, seconds)
  claim are_in_step(reads_in(firsts, pile, sample_count), reads_in(seconds, pile, sample_count))

  if firsts.size > 0 {
    mates_stay_together(firsts[..firsts.size - 1], seconds[..seconds.size - 1], pile, sample_count)
  }
}

pub spec fn misread(tag: [u8], sample: Sample, side: Side) -> Int {
  letters = if side is :first { sample.first.bytes } else { sample.second.bytes }
  differences(tag, letters, letters.size)
}

// The tag is within the tolerance of this sample's barcode, and nearer to it than to any other
// barcode of the column.
pub spec fn is_read_as(sheet: Sheet, side: Side, tag: [u8], tolerance: Int, own: Sample) -> Bool {
  misread(tag, own, side) <= tolerance and every other in sheet.samples {
    (if side is :first { other.first == own.first } else { other.second == own.second })
      or misread(tag, own, side) < misread(tag, other, side)
  }
}

pub spec fn belongs_to(
  sheet: Sheet,
  tolerance: Tolerance,
  first: [u8],
  second: [u8],
  at: Int,
) -> Bool {
  own = sheet.samples.get(at) else return false
  is_read_as(sheet, :first, first, tolerance.first, own)
    and is_read_as(sheet, :second, second, tolerance.second, own)
    and every place, other in sheet.samples {
      place == at or other.first != own.first or other.second != own.second
    }
}

// The tags are valid barcodes of two samples, and no sample has both.
pub spec fn is_swap(sheet: Sheet, tolerance: Tolerance, first: [u8], second: [u8]) -> Bool {
  any a in sheet.samples {
    is_read_as(sheet, :first, first, tolerance.first, a) and any b in sheet.samples {
      is_read_as(sheet, :second, second, tolerance.second, b)
        and every other in sheet.samples { other.first != a.first or other.second != b.second }
    }
  }
}

pub spec fn is_right(
  verdict: Verdict,
  sheet: Sheet,
  tolerance: Tolerance,
  first: [u8],
  second: [u8],
) -> Bool {
  opaque

  (verdict is :swap(_)) == is_swap(sheet, tolerance, first, second)
    and if verdict is :sample(at) {
      belongs_to(sheet, tolerance, first, second, at)
    } else {
      every at in 0..sheet.samples.size { not belongs_to(sheet, tolerance, first, second, at) }
    }
}

// The tag in the chosen column is read as a barcode that only this sample has there, and the other
// tag is near no barcode at all.
pub spec fn is_rescued_for(
  sheet: Sheet,
  tolerance: Tolerance,
  rescue: Side?,
  first: [u8],
  second: [u8],
  at: Int,
) -> Bool {
  match rescue {
    none => false
    some(:first) => names_only(sheet, :first, first, tolerance.first, at)
      and is_unknown(sheet, :second, second, tolerance.second)
    some(:second) => names_only(sheet, :second, second, tolerance.second, at)
      and is_unknown(sheet, :first, first, tolerance.first)
  }
}

pub spec fn names_only(sheet: Sheet, side: Side, tag: [u8], tolerance: Int, at: Int) -> Bool {
  own = sheet.samples.get(at) else return false
  is_read_as(sheet, side, tag, tolerance, own) and every place, other in sheet.samples {
    place == at
      or (if side is :first { other.first != own.first } else { other.second != own.second })
  }
}

pub spec fn is_unknown(sheet: Sheet, side: Side, tag: [u8], tolerance: Int) -> Bool {
  every sample in sheet.samples { misread(tag, sample, side) > tolerance }
}

pub spec fn is_right_on_rescue(
  verdict: Verdict,
  sheet: Sheet,
  tolerance: Tolerance,
  rescue: Side?,
  first: [u8],
  second: [u8],
) -> Bool {
  opaque

  if verdict is :rescued(at) {
    is_rescued_for(sheet, tolerance, rescue, first, second, at)
  } else {
    every at in 0..sheet.samples.size {
      not is_rescued_for(sheet, tolerance, rescue, first, second, at)
    }
  }
}

// No tag can be within this many letters of two barcodes, and most of a tag has to be right.
pub spec fn is_safe(sheet: Sheet, side: Side, tolerance: Int) -> Bool {
  2 * tolerance < sheet.length(side) and every a in sheet.samples {
    every b in sheet.samples {
      a.barcode(side) == b.barcode(side) or 2 * tolerance < misread(a.barcode(side).bytes, b, side)
    }
  }
}

pub spec fn default_tolerance(sheet: Sheet, side: Side) -> Int {
  if is_safe(sheet, side, 1) { 1 } else { 0 }
}

// No read that reaches a sample has more than `limit` misread letters in either tag. That goes for
// any tags at all, including those of samples that aren't listed. A rescue only excuses the tag in
// the column that wasn't chosen.
pub spec fn only_takes_reads_within(
  sheet: Sheet,
  tolerance: Tolerance,
  rescue: Side?,
  limit: Int,
) -> Bool {
  every first: List<u8> {
    every second: List<u8> {
      every at, sample in sheet.samples {
        if belongs_to(sheet, tolerance, first, second, at)
            or is_rescued_for(sheet, tolerance, rescue, first, second, at) {
          (misread(first, sample, :first) <= limit or rescue is some(:second))
            and (misread(second, sample, :second) <= limit or rescue is some(:first))
        }
      }
    }
  }
}

// Whatever the tolerance, a sample never gets a read that fits another sample just as well.
pub proof fn tie_is_never_assigned(
  sheet: Sheet,
  tolerance: Tolerance,
  first: [u8],
  second: [u8],
  chosen: Size,
  rival: Size,
) {
  require chosen < sheet.samples.size, rival < sheet.samples.size, rival != chosen
  require is_right(:sample(chosen), sheet, tolerance, first, second)

  spec a = sheet.samples[chosen]
  spec b = sheet.samples[rival]
  claim misread(first, a, :first) + misread(second, a, :second)
    < misread(first, b, :first) + misread(second, b, :second)
}

// A rescued read is nearer to its sample than to any other in the chosen column, and its other tag
// fits no sample. So it's never a swap or a tie, nor a read that another sample could have had.
pub proof fn rescued_read_fits_no_other_sample(
  sheet: Sheet,
  tolerance: Tolerance,
  side: Side,
  first: [u8],
  second: [u8],
  chosen: Size,
  rival: Size,
) {
  require chosen < sheet.samples.size, rival < sheet.samples.size, rival != chosen
  require is_right_on_rescue(:rescued(chosen), sheet, tolerance, side, first, second)

  spec tag = if side is :first { first } else { second }
  spec own = sheet.samples[chosen]
  spec other = sheet.samples[rival]
  claim misread(tag, own, side) <= tolerance.of_side(side)
  claim own.barcode(side) != other.barcode(side)
  claim misread(tag, own, side) < misread(tag, other, side)
  claim misread(first, other, :first) > tolerance.first
    or misread(second, other, :second) > tolerance.second
  claim not is_swap(sheet, tolerance, first, second)
}

// If no samples clash, a read with no more misread letters than the tolerance reaches its own.
pub proof fn misread_read_reaches_its_sample(
  verdict: Verdict,
  sheet: Sheet,
  tolerance: Tolerance,
  first: [u8],
  second: [u8],
  own: Size,
) {
  require own < sheet.samples.size, sharing.can_all_share(sheet, tolerance)
  require misread(first, sheet.samples[own], :first) <= tolerance.first
  require misread(second, sheet.samples[own], :second) <= tolerance.second
  require is_right(verdict, sheet, tolerance, first, second)
  claim verdict == :sample(own)

  sample = sheet.samples[own]
  prove every at, other in sheet.samples {
    at == own
      or ((other.first != sample.first or other.second != sample.second)
        and (other.first == sample.first or misread(first, other, :first) > tolerance.first)
        and (other.second == sample.second or misread(second, other, :second) > tolerance.second))
  } by {
    barcode.triangle(first, sample.first, other.first, sample.first.size)
    barcode.triangle(first, other.first, sample.first, sample.first.size)
    barcode.triangle(second, sample.second, other.second, sample.second.size)
    barcode.triangle(second, other.second, sample.second, sample.second.size)
  }
}
