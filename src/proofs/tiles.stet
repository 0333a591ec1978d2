// What the rows of a tile mean, and the lemmas that tie them to the plain rule.
part of tiles

// How many of two neighboring letters a tag gets wrong, for one row of the table.
spec fn wrong_in_row(tag: [u8], row: Int) -> Int {
  Int(is_wrong(tag, 2 * (row / 16), row % 16 / 4)) + Int(is_wrong(tag, 2 * (row / 16) + 1, row % 4))
}

spec fn is_wrong(tag: [u8], at: Int, code: Int) -> Bool {
  0 <= at < tag.size and tag[at] != bases.get(code)
}

// One word of a row has the misses of its 64 tags.
spec fn has_misses(one: u64, both: u64, tile: [u8], length: Length, word: Int, row: Int) -> Bool {
  opaque

  every k in 0..64 {
    if 64 * word + k < tile.size / length {
      Int(has_bit(one, k)) + 2 * Int(has_bit(both, k))
        == wrong_in_row(tag_at(tile, length, 64 * word + k), row)
    }
  }
}

// The first rows of the table are right in this word.
spec fn is_filled(table: [Misses], tile: [u8], length: Length, word: Int, rows: Int) -> Bool {
  0 <= word < words and every row in 0..min(rows, table.size) {
    has_misses(table[row].one[word], table[row].both[word], tile, length, word, row)
  }
}

// Each word has up to eight letters of one of 64 tags, from `start` on.
spec fn has_letters(letters: [u64; 64], tile: [u8], length: Length, word: Int, start: Int) -> Bool {
  every k in 0..64 {
    if 64 * word + k < tile.size / length {
      holds_letters(letters[k], tag_at(tile, length, 64 * word + k), start)
    }
  }
}

spec fn holds_letters(letters: u64, tag: [u8], start: Int) -> Bool {
  every place in 0..8 {
    if 0 <= start + place < tag.size { byte_of(letters, place) == tag[start + place] }
  }
}

// For each base, a mask of the tags that get it wrong at one place.
spec fn marks_wrong(wrong: [u64; 4], tile: [u8], length: Length, word: Int, at: Int) -> Bool {
  every code in 0..4 {
    every k in 0..64 {
      if 64 * word + k < tile.size / length {
        has_bit(wrong[code], k) == is_wrong(tag_at(tile, length, 64 * word + k), at, code)
      }
    }
  }
}

proof fn pair_has_misses(
  left: [u64; 4],
  right: [u64; 4],
  tile: [u8],
  length: Length,
  word: Int,
  pair: Size,
  code: Size,
) {
  require code < 16
  require marks_wrong(left, tile, length, word, 2 * pair)
  require marks_wrong(right, tile, length, word, 2 * pair + 1)

  spec a = left[code / 4]
  spec b = right[code % 4]
  claim has_misses(a ^ b, a & b, tile, length, word, 16 * pair + code)

  bits_of(a, b)
  prove (16 * pair + code) / 16 == pair and (16 * pair + code) % 16 == code
  prove (16 * pair + code) % 4 == code % 4
  unfold has_misses(a ^ b, a & b, tile, length, word, 16 * pair + code)
}

proof fn bits_of(a: u64, b: u64) {
  claim every k in 0..64 { has_bit(a ^ b, k) == (has_bit(a, k) != has_bit(b, k)) }
  claim every k in 0..64 { has_bit(a & b, k) == (has_bit(a, k) and has_bit(b, k)) }
  claim every k in 0..64 { has_bit(a | b, k) == (has_bit(a, k) or has_bit(b, k)) }
  claim every k in 0..64 { has_bit(~a, k) == not has_bit(a, k) }
}
