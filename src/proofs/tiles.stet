// What the rows of a tile mean, and the lemmas that tie them to the plain rule.
part of tiles

// How many of two neighboring letters a tag gets wrong, for one row of the table.
spec fn wrong_in_row(tag: [u8], row: Int) -> Int {
  Int(is_wrong(tag, 2 * (row / 16), row % 16 / 4)) + Int(is_wrong(tag, 2 * (row / 16) + 1, row % 4))
}

spec fn is_wrong(tag: [u8], at: Int, code: Int) -> Bool {
  0 <= at < tag.size and tag[at] != bases.get(code)
}

// One word of a row has the misses of its 64 tags.
spec fn has_misses(one: u64, both: u64, tile: [u8], length: Length, word: Int, row: Int) -> Bool {
  opaque

  every k in 0..64 {
    if 64 * word + k < tile.size / length {
      Int(has_bit(one, k)) + 2 * Int(has_bit(both, k))
        == wrong_in_row(tag_at(tile, length, 64 * word + k), row)
    }
  }
}

// The first rows of the table are right in this word.
spec fn is_filled(table: [Misses], tile: [u8], length: Length, word: Int, rows: Int) -> Bool {
  0 <= word < words and every row in 0..min(rows, table.size) {
    has_misses(table[row].one[word], table[row].both[word], tile, length, word, row)
  }
}

// Each word has up to eight letters of one of 64 tags, from `start` on.
spec fn has_letters(letters: [u64; 64], tile: [u8], length: Length, word: Int, start: Int) -> Bool {
  every k in 0..64 {
    if 64 * word + k < tile.size / length {
      holds_letters(letters[k], tag_at(tile, length, 64 * word + k), start)
    }
  }
}

spec fn holds_letters(letters: u64, tag: [u8], start: Int) -> Bool {
  every place in 0..8 {
    if 0 <= start + place < tag.size { byte_of(letters, place) == tag[start + place] }
  }
}

// For each base, a mask of the tags that get it wrong at one place.
spec fn marks_wrong(wrong: [u64; 4], tile: [u8], length: Length, word: Int, at: Int) -> Bool {
  every code in 0..4 {
    every k in 0..64 {
      if 64 * word + k < tile.size / length {
        has_bit(wrong[code], k) == is_wrong(tag_at(tile, length, 64 * word + k), at, code)
      }
    }
  }
}

proof fn pair_has_misses(
  left: [u64; 4],
  right: [u64; 4],
  tile: [u8],
  length: Length,
  word: Int,
  pair: Size,
  code: Size,
) {
  require code < 16
  require marks_wrong(left, tile, length, word, 2 * pair)
  require marks_wrong(right, tile, length, word, 2 * pair + 1)

  spec a = left[code / 4]
  spec b = right[code % 4]
  claim has_misses(a ^ b, a & b, tile, length, word, 16 * pair + code)

  rows.bits_of(a, b)

  // A row's number gives back its two letters, and where they are.
  prove (16 * pair + code) / 16 == pair and (16 * pair + code) % 16 == code
  prove (16 * pair + code) % 4 == code % 4
  unfold has_misses(a ^ b, a & b, tile, length, word, 16 * pair + code)
}

spec fn Misses.count(self, lane: Int) -> Int {
  Int(has_lane(@one, lane)) + 2 * Int(has_lane(@both, lane))
}

spec fn is_table_of(table: [Misses], tile: [u8], length: Length) -> Bool {
  table.size == 16 * length.ceil_div(2)
    and tile.size / length <= lanes
    and every row in 0..table.size {
      every lane in 0..tile.size / length {
        table[row].count(lane) == wrong_in_row(tag_at(tile, length, lane), row)
      }
    }
}

proof fn words_make_table(table: [Misses], tile: [u8], length: Length) {
  require table.size == 16 * length.ceil_div(2), tile.size / length <= lanes
  require every word in 0..words { is_filled(table, tile, length, word, table.size) }
  claim is_table_of(table, tile, length)
}

// This is the row of the table for one pair of a barcode's letters.
spec fn is_step(step: Int, letters: [u8], pair: Int) -> Bool {
  0 <= 2 * pair < letters.size
    and step / 16 == pair
    and bases.get(step % 16 / 4) == letters[2 * pair]
    and (2 * pair + 1 == letters.size or bases.get(step % 4) == letters[2 * pair + 1])
}

spec fn are_own_steps(steps: [u16], letters: [u8]) -> Bool {
  steps.size == letters.size.ceil_div(2)
    and every pair, step in steps { is_step(step, letters, pair) }
}

spec fn steps_at(steps: [u16], step_count: Int, at: Int) -> [u16] {
  opaque

  steps.slice(at * step_count, at * step_count + step_count) else []
}

// These are the steps of the column's first n barcodes.
spec fn are_steps_of(steps: [u16], column: Panel, n: Int) -> Bool {
  n <= column.barcodes.size and steps.size == n * column.length.ceil_div(2) and every at in 0..n {
    are_own_steps(steps_at(steps, column.length.ceil_div(2), at), column.barcodes[at].bytes)
  }
}

proof fn steps_grow(before: [u16], steps: [u16], column: Panel, n: Size) {
  require n < column.barcodes.size, are_steps_of(before, column, n), before.is_prefix_of(steps)
  require are_own_steps(steps[before.size..], column.barcodes[n].bytes)
  claim are_steps_of(steps, column, n + 1)
}

// What one lane adds up to over the first n steps.
spec fn total(table: [Misses], steps: [u16], lane: Int, n: Int) -> Int {
  claim result >= 0

  if n <= 0 or n > steps.size { return 0 }
  total(table, steps, lane, n - 1)
    + if table.get(steps[n - 1]) is some(row) { row.count(lane) } else { 0 }
}

proof fn total_is_distance(
  table: [Misses],
  steps: [u16],
  lane: Int,
  tag: [u8],
  letters: [u8],
  n: Size,
) {
  require tag.size == letters.size, are_own_steps(steps, letters), n <= steps.size
  require table.size == 16 * steps.size
  require every row in 0..table.size { table[row].count(lane) == wrong_in_row(tag, row) }
  claim total(table, steps, lane, n) == differences(tag, letters, min(2 * n, tag.size))

  if n > 0 { total_is_distance(table, steps, lane, tag, letters, n - 1) }
}

proof fn own_steps_add_up(steps: [u16], column: Panel, at: Size, table: [Misses], tile: [u8]) {
  require at < column.barcodes.size, are_steps_of(steps, column, column.barcodes.size)
  require is_table_of(table, tile, column.length)

  spec count = column.length.ceil_div(2)
  claim at * count + count <= steps.size
  claim every step in steps[at * count..][..count] { step < table.size }
  claim every lane in 0..tile.size / column.length {
    total(table, steps[at * count..][..count], lane, count)
      == differences(tag_at(tile, column.length, lane), column.barcodes[at].bytes, column.length)
  }

  own = steps[at * count..][..count]
  letters = column.barcodes[at].bytes
  prove every lane in 0..tile.size / column.length {
    total(table, own, lane, count)
      == differences(tag_at(tile, column.length, lane), letters, column.length)
  } by {
    total_is_distance(table, own, lane, tag_at(tile, column.length, lane), letters, count)
  }
}

spec fn is_near(column: Panel, tag: [u8], allowed: Int, at: Int) -> Bool {
  0 <= at < column.barcodes.size
    and differences(tag, column.barcodes[at].bytes, column.length) <= allowed
}

// Whether none, one or several of the barcodes from this place on are near the tag.
spec fn near_ones(column: Panel, tag: [u8], allowed: Int, from: Int) -> Match {
  decreases column.barcodes.size - from
  claim if result is :found(i) { from <= i < column.barcodes.size }

  if from < 0 or from >= column.barcodes.size { return :unknown }
  later = near_ones(column, tag, allowed, from + 1)
  if not is_near(column, tag, allowed, from) { return later }
  if later is :unknown { :found(from) } else { :tie }
}

spec fn has_found(is_near_some: Bool, is_near_several: Bool, near: Match) -> Bool {
  is_near_some == (near is not :unknown) and is_near_several == (near is :tie)
}

spec fn shows(hits: Hits, lane: Int, near: Match) -> Bool {
  has_found(has_lane(hits.near_some, lane), has_lane(hits.several, lane), near)
    and if near is :found(i) { number_in(hits.place, lane, hits.place.size) == i }
}

spec fn gray_bit(number: Size, bit: Int) -> Bool {
  opaque

  has_bit(u64(number), bit) != has_bit(u64(number), bit + 1)
}

// A lane has the changes of the code from its barcode's place down to the next one to search.
spec fn follows_code(place: [Row], lane: Int, near: Match, at: Size) -> Bool {
  opaque

  every bit, row in place {
    match near {
      :unknown => not has_lane(row, lane)
      :found(i) => has_lane(row, lane) == (gray_bit(i, bit) != gray_bit(max(at - 1, 0), bit))
      :tie => true
    }
  }
}

proof fn code_changes_one_bit(at: Size, count: Size) {
  require 0 < at < count
  claim at.trailing_zeros() < count.bit_width()
  claim every bit in 0..64 {
    (gray_bit(at, bit) != gray_bit(at - 1, bit)) == (bit == at.trailing_zeros())
  }
}

proof fn code_step(
  before: [Row],
  place: [Row],
  near_some: Row,
  lane: Int,
  column: Panel,
  tag: [u8],
  allowed: Int,
  at: Size,
) {
  require at < column.barcodes.size, place.size == before.size, place.size <= 64
  require follows_code(before, lane, near_ones(column, tag, allowed, at + 1), at + 1)
  require has_lane(near_some, lane) == (near_ones(column, tag, allowed, at) is not :unknown)
  require every bit in 0..place.size {
    (has_lane(place[bit], lane) != has_lane(before[bit], lane))
      == (at > 0 and bit == at.trailing_zeros() and has_lane(near_some, lane))
  }

  claim follows_code(place, lane, near_ones(column, tag, allowed, at), at)

  if at > 0 { code_changes_one_bit(at, column.barcodes.size) }
}

spec fn is_decoded(coded: [Row], place: [Row], bit: Int) -> Bool {
  0 <= bit < place.size and coded.size == place.size and every lane in 0..lanes {
    has_lane(place[bit], lane)
      == (has_lane(coded[bit], lane) != (bit + 1 < place.size and has_lane(place[bit + 1], lane)))
  }
}

proof fn decodes_to(coded: [Row], place: [Row], lane: Int, i: Size, count: Size) {
  require 0 <= lane < lanes, i < count, place.size == count.bit_width()
  require follows_code(coded, lane, :found(i), 0)
  require every bit in 0..place.size { is_decoded(coded, place, bit) }
  claim number_in(place, lane, place.size) == i

  decodes_from(coded, place, lane, i, 0)
  rows.bits_make_number(place, lane, u64(i), place.size)
}

proof fn decodes_from(coded: [Row], place: [Row], lane: Int, i: Size, from: Size) {
  require 0 <= lane < lanes, coded.size == place.size, not has_bit(u64(i), place.size)
  require every bit in 0..place.size { has_lane(coded[bit], lane) == gray_bit(i, bit) }
  require every bit in 0..place.size { is_decoded(coded, place, bit) }
  decreases place.size - from
  claim every bit in from..place.size { has_lane(place[bit], lane) == has_bit(u64(i), bit) }

  if from < place.size { decodes_from(coded, place, lane, i, from + 1) }
}

spec fn is_recorded(hits: Hits, lane: Int, before: Match, after: Match) -> Bool {
  if has_lane(hits.several, lane) {
    after is :tie
  } else if has_lane(hits.near_some, lane) {
    after is :found(i) and i == number_in(hits.place, lane, hits.place.size)
  } else {
    after == before
  }
}

// What's known of a tag's match once it has been searched for at each tolerance down to `allowed`.
spec fn is_narrowed(so_far: Match, column: Panel, tag: [u8], tolerance: u8, allowed: Int) -> Bool {
  if tag.size != column.length { return false }
  if allowed > tolerance { return so_far is :unknown }
  if near_ones(column, tag, allowed, 0) is :tie { return so_far is :tie }
  so_far == match_tag(column, tag, tolerance)
}

proof fn near_ones_are_near(column: Panel, tag: [u8], allowed: Int, from: Size) {
  decreases column.barcodes.size - from

  spec near = near_ones(column, tag, allowed, from)
  claim (near is :unknown)
    == every j in from..column.barcodes.size { not is_near(column, tag, allowed, j) }
  claim every i in from..column.barcodes.size {
    (near is :found(found) and found == i)
      == (is_near(column, tag, allowed, i) and every j in from..column.barcodes.size {
        j == i or not is_near(column, tag, allowed, j)
      })
  }

  if from < column.barcodes.size { near_ones_are_near(column, tag, allowed, from + 1) }
}

proof fn narrowing(
  before: Match,
  after: Match,
  column: Panel,
  tag: [u8],
  tolerance: u8,
  allowed: Size,
) {
  require allowed <= tolerance, is_narrowed(before, column, tag, tolerance, allowed + 1)

  spec near = near_ones(column, tag, allowed, 0)

  require after == if near is :unknown { before } else { near }

  claim is_narrowed(after, column, tag, tolerance, allowed)
  claim if near is not :tie or allowed == 0 { after == match_tag(column, tag, tolerance) }

  near_ones_are_near(column, tag, allowed, 0)
  near_ones_are_near(column, tag, allowed + 1, 0)

  if near is :found(i) { prove matching.is_sole_nearest(column, tag, tolerance, i) }
}

proof fn tile_has_its_tags(tags: [u8], length: Length, first: Size, count: Size) {
  require first + count <= tags.size / length
  claim first * length + count * length <= tags.size, count * length / length == count
  claim every at in first..first + count {
    tag_at(tags[first * length..][..count * length], length, at - first) == tag_at(tags, length, at)
  }
}

proof fn chunks_are_tags(tags: [u8], length: Length) {
  require tags.size % length == 0
  claim every at in 0..tags.size / length { tags.chunk(at, length) == tag_at(tags, length, at) }
}
