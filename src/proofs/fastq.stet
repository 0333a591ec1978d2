// Why the vector parser's masks find the places that the plain one searches for.
part of fastq

proof fn lowest_bit(mask: u32) {
  claim mask == 0 or has_bit32(mask, mask.trailing_zeros())
  claim every k in 0..32 {
    if mask == 0 or k < mask.trailing_zeros() { not has_bit32(mask, k) }
  }
}

proof fn lowest_bit_from(mask: u32, from: Size) {
  require from <= 32

  spec rest = u64(mask) >> from
  claim rest == 0 or has_bit32(mask, from + rest.trailing_zeros())
  claim every k in 0..32 {
    if k >= from and (rest == 0 or k < from + rest.trailing_zeros()) { not has_bit32(mask, k) }
  }
}

proof fn highest_bit(mask: u32) {
  require mask != 0
  claim mask.bit_width() == 32 - mask.leading_zeros() and has_bit32(mask, mask.bit_width() - 1)
  claim every k in 0..32 {
    if k >= mask.bit_width() { not has_bit32(mask, k) }
  }
}

spec fn follows_last_colon(bytes: [u8], start: Size, end: Size, first: Int) -> Bool {
  start < first <= end <= bytes.size
    and bytes[first - 1] == ':'
    and every k in first..end { bytes[k] != ':' }
}

spec fn are_tag_places(bytes: [u8], start: Size, end: Size, places: (Size, Size)?) -> Bool {
  if places is some((first, second)) {
    follows_last_colon(bytes, start, end, first)
      and first < second <= end
      and bytes[second - 1] == '+'
      and every k in first..second - 1 { bytes[k] != '+' }
  } else {
    every first in start + 1..end + 1 {
      if follows_last_colon(bytes, start, end, first) {
        every k in first..end { bytes[k] != '+' }
      }
    }
  }
}

proof fn places_give_tags(bytes: [u8], start: Size, end: Size, places: (Size, Size)?) {
  require start <= end <= bytes.size, are_tag_places(bytes, start, end, places)
  claim if places is some((first, second)) {
    plain_fastq.tags_of(bytes[start..end]) is some(tags)
      and tags.0 == bytes[first..second - 1]
      and tags.1 == bytes[second..end]
  } else {
    plain_fastq.tags_of(bytes[start..end]) is none
  }

  if bytes[start..end].find_last(':') is some(colon) {
    prove follows_last_colon(bytes, start, end, start + colon + 1)
  }
}
