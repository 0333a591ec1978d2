// Why the vector parser's masks find the places that the plain one searches for.
part of fastq

proof fn highest_bit(mask: u32) {
  require mask != 0
  claim mask.bit_width() == 32 - mask.leading_zeros() and has_bit32(mask, mask.bit_width() - 1)
  claim every k in 0..32 {
    if k >= mask.bit_width() { not has_bit32(mask, k) }
  }
}

spec fn follows_last_colon(bytes: [u8], start: Size, end: Size, first: Int) -> Bool {
  start < first <= end <= bytes.size
    and bytes[first - 1] == ':'
    and every k in first..end { bytes[k] != ':' }
}

spec fn are_tag_places(bytes: [u8], start: Size, end: Size, places: (Size, Size)?) -> Bool {
  if places is some((first, second)) {
    follows_last_colon(bytes, start, end, first)
      and first < second <= end
      and bytes[second - 1] == '+'
      and every k in first..second - 1 { bytes[k] != '+' }
  } else {
    every first in start + 1..end + 1 {
      if follows_last_colon(bytes, start, end, first) {
        every k in first..end { bytes[k] != '+' }
      }
    }
  }
}

proof fn one_line(bytes: [u8], start: Size, next: Size) {
  require after_first(bytes, start, '\n') == next
  claim every k in start..next - 1 { bytes[k] != '\n' }
  claim bytes[start..next].count(byte => byte == '\n') == 1
}

proof fn four_lines(
  bytes: [u8],
  start: Size,
  sequence: Size,
  plus: Size,
  qualities: Size,
  end: Size,
) {
  require bytes.get(start) == '@'
  require after_first(bytes, start, '\n') == sequence, after_first(bytes, sequence, '\n') == plus
  require after_first(bytes, plus, '\n') == qualities, after_first(bytes, qualities, '\n') == end
  claim rules.is_record(bytes[start..end])
  claim rules.first_line(bytes[start..end]) == bytes[start..end_of_line(bytes, start, sequence)]

  one_line(bytes, sequence, plus)
}

proof fn own_tags(record: [u8], header: [u8], first_length: Length, second_length: Length) {
  require rules.first_line(record) == header

  spec tags = plain_fastq.tags_of(header)
  claim rules.has_tags(record) == (tags is not none)
  claim rules.tag_of(record, :first, first_length) == tidied((tags else ([], [])).0, first_length)
  claim rules.tag_of(record, :second, second_length)
    == tidied((tags else ([], [])).1, second_length)
}

proof fn one_more_record(records: [Record], record: Record, bytes: [u8], start: Size) {
  require are_in_a_row(records, bytes, start), record.start == (records.last()?.end else start)
  require record.start < record.end <= bytes.size, rules.is_record(record.text(bytes))
  claim are_in_a_row(records + [record], bytes, start)
}

proof fn one_more_tag(
  tags: [u8],
  records: [Record],
  record: Record,
  bytes: [u8],
  side: Side,
  length: Length,
) {
  require are_tags_of(tags, records, bytes, side, length)

  spec tag = rules.tag_of(record.text(bytes), side, length)
  claim are_tags_of(tags + tag, records + [record], bytes, side, length)
}
