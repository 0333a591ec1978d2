// Why the vector parser's masks find the places that the plain one searches for.
part of fastq

proof fn lowest_bit(mask: u32) {
  claim mask == 0 or has_bit32(mask, mask.trailing_zeros())
  claim every k in 0..32 {
    if mask == 0 or k < mask.trailing_zeros() { not has_bit32(mask, k) }
  }
}

proof fn lowest_bit_from(mask: u32, from: Size) {
  require from <= 32

  spec rest = u64(mask) >> from
  claim rest == 0 or has_bit32(mask, from + rest.trailing_zeros())
  claim every k in 0..32 {
    if k >= from and (rest == 0 or k < from + rest.trailing_zeros()) { not has_bit32(mask, k) }
  }
}

proof fn highest_bit(mask: u32) {
  require mask != 0
  claim mask.bit_width() == 32 - mask.leading_zeros() and has_bit32(mask, mask.bit_width() - 1)
  claim every k in 0..32 {
    if k >= mask.bit_width() { not has_bit32(mask, k) }
  }
}

spec fn follows_last_colon(bytes: [u8], start: Size, end: Size, first: Int) -> Bool {
  start < first <= end <= bytes.size
    and bytes[first - 1] == ':'
    and every k in first..end { bytes[k] != ':' }
}

spec fn are_tag_places(bytes: [u8], start: Size, end: Size, places: (Size, Size)?) -> Bool {
  if places is some((first, second)) {
    follows_last_colon(bytes, start, end, first)
      and first < second <= end
      and bytes[second - 1] == '+'
      and every k in first..second - 1 { bytes[k] != '+' }
  } else {
    every first in start + 1..end + 1 {
      if follows_last_colon(bytes, start, end, first) {
        every k in first..end { bytes[k] != '+' }
      }
    }
  }
}

proof fn places_give_tags(bytes: [u8], start: Size, end: Size, places: (Size, Size)?) {
  require start <= end <= bytes.size, are_tag_places(bytes, start, end, places)
  claim if places is some((first, second)) {
    plain_fastq.tags_of(bytes[start..end]) is some(tags)
      and tags.0 == bytes[first..second - 1]
      and tags.1 == bytes[second..end]
  } else {
    plain_fastq.tags_of(bytes[start..end]) is none
  }

  if bytes[start..end].find_last(':') is some(colon) {
    prove follows_last_colon(bytes, start, end, start + colon + 1)
  }
}

proof fn one_line(bytes: [u8], start: Size, next: Size) {
  require after_first(bytes, start, '\n') == next
  claim every k in start..next - 1 { bytes[k] != '\n' }
  claim bytes[start..next].count(byte => byte == '\n') == 1

  unfold after_first(bytes, start, '\n')
  prove bytes[start..next - 1].count(byte => byte == '\n') == 0
}

proof fn four_lines(
  bytes: [u8],
  start: Size,
  sequence: Size,
  plus: Size,
  qualities: Size,
  end: Size,
) {
  require bytes.get(start) == '@'
  require after_first(bytes, start, '\n') == sequence, after_first(bytes, sequence, '\n') == plus
  require after_first(bytes, plus, '\n') == qualities, after_first(bytes, qualities, '\n') == end
  claim rules.is_record(bytes[start..end])
  claim rules.header_of(bytes[start..end]) == bytes[start..end_of_line(bytes, start, sequence)]

  one_line(bytes, start, sequence)
  one_line(bytes, sequence, plus)
  one_line(bytes, plus, qualities)
  one_line(bytes, qualities, end)
  prove bytes[start..end]
    == bytes[start..sequence]
      + bytes[sequence..plus]
      + bytes[plus..qualities]
      + bytes[qualities..end]
  prove bytes[start..end].find('\n') == sequence - 1 - start
}

proof fn own_tags(record: [u8], header: [u8], first_length: Length, second_length: Length) {
  require rules.header_of(record) == header

  spec tags = plain_fastq.tags_of(header)
  claim rules.has_tags(record) == (tags is not none)
  claim rules.tag_of(record, :first, first_length) == tidied((tags else ([], [])).0, first_length)
  claim rules.tag_of(record, :second, second_length)
    == tidied((tags else ([], [])).1, second_length)
}

proof fn one_more_record(records: [Record], record: Record, bytes: [u8], start: Size) {
  require are_in_a_row(records, bytes, start), record.start == (records.last()?.end else start)
  require record.start < record.end <= bytes.size, rules.is_record(record.text(bytes))
  claim are_in_a_row(records + [record], bytes, start)
}

proof fn one_more_tag(
  tags: [u8],
  records: [Record],
  record: Record,
  bytes: [u8],
  side: Side,
  length: Length,
) {
  require are_tags_of(tags, records, bytes, side, length)

  spec tag = rules.tag_of(record.text(bytes), side, length)
  claim are_tags_of(tags + tag, records + [record], bytes, side, length)

  unfold are_tags_of(tags, records, bytes, side, length)
  prove every at in 0..records.size {
    tag_at(tags + tag, length, at) == tag_at(tags, length, at)
  } by {
    prove at * length + length <= tags.size
    unfold tag_at(tags + tag, length, at)
    unfold tag_at(tags, length, at)
  }

  prove tag_at(tags + tag, length, records.size) == tag by {
    unfold tag_at(tags + tag, length, records.size)
  }

  unfold are_tags_of(tags + tag, records + [record], bytes, side, length)
}
