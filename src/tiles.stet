// Matches many tags at once, with one tag in each bit of a vector.
//
// A tile of tags is turned sideways, so that a row has a bit for each of them. For each two
// neighboring letters, a table then says how many every tag gets wrong against AA, AC, and so on to
// TT. Comparing the whole tile with a barcode of ten letters takes five additions of those rows.
part proofs/tiles

import masks
import ./barcode { Barcode, Length, differences, tag_at }
import ./matching { Match, match_tag }
import ./panel { Panel }
import ./rows { Row, all_lanes, has_lane, lanes, no_lanes, number_in, words }

const bases = "ACGT"

// The tags that get one of two letters wrong, and those that get both wrong.
data Misses { one: Row, both: Row }

// `steps` has, for each barcode in turn, the rows of the table that add up to its distance.
pub type Matcher { pub readonly column: Panel, steps: List<u16> } where steps == steps_of(column)

pub fn Matcher.new(column: Panel) -> Matcher { Matcher { column, steps: steps_of(column) } }

fn steps_of(column: Panel) -> List<u16> {
  claim are_steps_of(result, column, column.barcodes.size)

  step_count = column.length.ceil_div(2)
  var steps = List<u16>()
  for at, each in column.barcodes {
    spec before = steps
    steps.extend(List.filled_by(step_count, pair => step_for(each, pair)))
    proof steps_grow(before, steps, column, at)
  }

  steps
}

// An odd length is padded with an A, both here and in the table.
fn step_for(letters: Barcode, pair: Size) -> u16 {
  require 2 * pair < letters.size
  claim is_step(result, letters.bytes, pair)

  next = letters.get(2 * pair + 1) else 'A'
  u16(16 * pair + 4 * code_of(letters[2 * pair]) + code_of(next))
}

fn code_of(letter: u8) -> Int {
  bases.find(letter) else panic("a barcode has only these letters")
}

fn Matcher.match_one_by_one(self, tags: [u8], tolerance: u8) -> List<Match> {
  require tags.size % @column.length == 0

  length = @column.length
  List.filled_by(tags.size / length, at => match_tag(@column, tags.chunk(at, length), tolerance))
}

// The tags come one after another, each as long as the panel's barcodes.
pub fn Matcher.match_tags(self, tags: [u8], tolerance: u8) -> List<Match> {
  require tags.size % @column.length == 0
  claim same as Matcher.match_one_by_one
  claim result.size == tags.size / @column.length
  claim every at, each in result {
    each == match_tag(@column, tag_at(tags, @column.length, at), tolerance)
  }

  length = @column.length
  var table = List.filled(16 * length.ceil_div(2), Misses { one: no_lanes, both: no_lanes })
  var matches = List.filled(tags.size / length, Match.unknown)
  for number in 0..matches.size.ceil_div(lanes) {
    invariant every at in 0..min(number * lanes, matches.size) {
      matches[at] == match_tag(@column, tag_at(tags, length, at), tolerance)
    }

    invariant every at in number * lanes..matches.size { matches[at] is :unknown }

    first = number * lanes
    count = min(lanes, matches.size - first)
    proof tile_has_its_tags(tags, length, first, count)
    tile = tags[first * length..][..count * length]
    @match_tile(tile, tolerance, edit table, edit matches[first..][..count])
  }

  proof chunks_are_tags(tags, length)
  matches
}

inline fn Matcher.match_tile(
  self,
  tile: [u8],
  tolerance: u8,
  edit table: [Misses],
  edit matches: [Match],
) {
  spec length = @column.length
  proved require table.size == 16 * length.ceil_div(2), matches.size == tile.size / length <= lanes
  proved require every each in matches { each is :unknown }
  claim every lane, each in matches {
    each == match_tag(@column, tag_at(tile, length, lane), tolerance)
  }

  fill_table(tile, @column.length, edit table)

  // A tag that's near several barcodes is a tie, unless it's near fewer at a lower tolerance.
  for allowed in reverse 0..Int(tolerance) + 1 {
    invariant every lane, each in matches {
      is_narrowed(each, @column, tag_at(tile, length, lane), tolerance, allowed)
    }

    hits = match allowed {
      0..=1 => @search<1>(table, u8(allowed), proof_only(tile))
      2..=3 => @search<2>(table, u8(allowed), proof_only(tile))
      else => @search<8>(table, u8(allowed), proof_only(tile))
    }

    spec before = matches
    has_tie = record(hits, edit matches)
    prove every lane, each in matches {
      is_narrowed(each, @column, tag_at(tile, length, lane), tolerance, allowed)
        and (has_tie and allowed > 0
          or each == match_tag(@column, tag_at(tile, length, lane), tolerance))
    } by {
      narrowing(before[lane], each, @column, tag_at(tile, length, lane), tolerance, allowed)
    }

    if not has_tie or allowed == 0 { return }
  }
}

// In a short last tile, the other lanes hold zeros, and are ignored.
simd fn fill_table(tile: [u8], length: Length, edit table: [Misses]) {
  proved require table.size == 16 * length.ceil_div(2), tile.size / length <= lanes
  claim is_table_of(table, tile, length)

  for word in 0..words {
    // Each word is filled in every row before the next one is begun.
    invariant every done in 0..word { is_filled(table, tile, length, done, table.size) }

    for eighth in 0..length.ceil_div(8) {
      // Eight letters fill 64 rows, and leave the earlier words alone.
      invariant every done in 0..word { is_filled(table, tile, length, done, table.size) }
      invariant is_filled(table, tile, length, word, 64 * eighth)

      letters = load_letters(tile, length, word, 8 * eighth)
      for pair in 4 * eighth..min(4 * eighth + 4, length.ceil_div(2)) {
        // Two letters fill 16.
        invariant every done in 0..word { is_filled(table, tile, length, done, table.size) }
        invariant is_filled(table, tile, length, word, 16 * pair)

        place = 2 * (pair - 4 * eighth)
        left = wrong_letters(letters, place)
        right = if 2 * pair + 1 < length { wrong_letters(letters, place + 1) } else { [0; 4] }

        // No tag gets the padding of an odd length wrong.
        prove marks_wrong(right, tile, length, word, 2 * pair + 1)

        // The xor and the and of two masks are the two bits of their sum.
        prove every code in 0..16 {
          has_misses(
            left[code / 4] ^ right[code % 4],
            left[code / 4] & right[code % 4],
            tile,
            length,
            word,
            16 * pair + code,
          )
        } by {
          pair_has_misses(left, right, tile, length, word, pair, code)
        }

        fill_rows(edit table, 16 * pair, word, left, right)
      }
    }
  }

  proof words_make_table(table, tile, length)
}

inline fn fill_rows(
  edit table: [Misses],
  first: Size,
  word: Size,
  left: [u64; 4],
  right: [u64; 4],
) {
  require word < words, first + 16 <= table.size
  claim every row in 0..table.size {
    every each in 0..words {
      if first <= row < first + 16 and each == word {
        table[row].one[each] == left[(row - first) / 4] ^ right[(row - first) % 4]
          and table[row].both[each] == left[(row - first) / 4] & right[(row - first) % 4]
      } else {
        table[row].one[each] == (old table)[row].one[each]
          and table[row].both[each] == (old table)[row].both[each]
      }
    }
  }

  for code in 0..16 {
    table[first + code].one[word] = left[code / 4] ^ right[code % 4]
    table[first + code].both[word] = left[code / 4] & right[code % 4]
  }
}

// Eight letters of each of 64 tags.
inline fn load_letters(tile: [u8], length: Length, word: Size, start: Size) -> [u64; 64] {
  require word < words, start < length
  claim has_letters(result, tile, length, word, start)

  var letters = [u64(0); 64]
  for k in 0..(tile.size / length - 64 * word).clamp(0, 64) {
    letters[k] = letters_of(tile, length, 64 * word + k, start)
  }

  letters
}

inline fn letters_of(tile: [u8], length: Length, lane: Size, start: Size) -> u64 {
  proved require lane < tile.size / length, start < length
  claim holds_letters(result, tag_at(tile, length, lane), start)

  at = lane * length + start
  if at + 8 > tile.size { return tile[at..].load_le64_padded() }
  tile.load_le64(at)
}

// For each base, the tags that don't have it at this place.
inline fn wrong_letters(letters: [u64; 64], place: Size) -> [u64; 4] {
  require place < 8
  claim every code in 0..4 {
    every k in 0..64 {
      has_bit(result[code], k) == (byte_of(letters[k], place) != bases[code])
    }
  }

  var row = [u8(0); 64], wrong = [u64(0); 4]
  for k in 0..64 { row[k] = u8.wrap(letters[k] >> (8 * place)) }
  for code in 0..4 { wrong[code] = masks.bitmask_x64(k => row[k] != bases[code]) }
  wrong
}

// The tags that are near some barcode, and near several. Each row of `place` has one bit of the
// barcode's place, for a tag that's near just one.
data Hits { near_some: Row, several: Row, place: List<Row> }

// Finds the barcodes that each tag of the tile is within `allowed` letters of.
simd fn Matcher.search<bits>(
  self,
  table: [Misses],
  allowed: u8,
  tile: ProofOnly<List<u8>>,
) -> Hits {
  require allowed < 1 << bits
  proved require is_table_of(table, tile, @column.length)
  spec length = @column.length
  claim result.place.size <= 56
  claim every lane in 0..tile.size / length {
    shows(result, lane, near_ones(@column, tag_at(tile, length, lane), allowed, 0))
  }

  (steps, step_count) = (@steps[..], @column.length.ceil_div(2))
  barcode_count = @column.barcodes.size
  start = counter_for<bits>(allowed)
  var near_some = no_lanes, several = no_lanes
  var place = List.filled(barcode_count.bit_width(), no_lanes)
  for at in reverse 0..barcode_count {
    invariant every lane in 0..tile.size / length {
      has_found(
        has_lane(near_some, lane),
        has_lane(several, lane),
        near_ones(@column, tag_at(tile, length, lane), allowed, at),
      )
    }

    invariant every lane in 0..tile.size / length {
      follows_code(place, lane, near_ones(@column, tag_at(tile, length, lane), allowed, at), at)
    }

    spec before = place
    own_steps = steps[at * step_count..][..step_count]
    proof own_steps_add_up(steps, @column, at, table, tile)
    near = rows.negated(too_far<bits>(table, own_steps, start, proof_only(tile.size / length)))
    prove every lane in 0..tile.size / length {
      has_lane(near, lane) == is_near(@column, tag_at(tile, length, lane), allowed, at)
    }

    several = rows.either(several, rows.both(near_some, near))
    near_some = rows.either(near_some, near)

    // A Gray code changes one bit from each number to the next. Every tag that has found its
    // barcode follows those changes on down to 0, and so ends up with the Gray code of that
    // barcode's place.
    if at > 0 {
      proof code_changes_one_bit(at, barcode_count)
      edit changing = place[at.trailing_zeros()]
      changing = rows.differ(changing, near_some)
    }

    prove every lane in 0..tile.size / length {
      follows_code(place, lane, near_ones(@column, tag_at(tile, length, lane), allowed, at), at)
    } by {
      code_step(before, place, near_some, lane, @column, tag_at(tile, length, lane), allowed, at)
    }
  }

  spec coded = place
  decode_gray(edit place)
  prove every lane in 0..tile.size / length {
    if near_ones(@column, tag_at(tile, length, lane), allowed, 0) is :found(i) {
      number_in(place, lane, place.size) == i
    }
  } by {
    if near_ones(@column, tag_at(tile, length, lane), allowed, 0) is :found(i) {
      decodes_to(coded, place, lane, i, barcode_count)
    }
  }

  Hits { near_some, several, place }
}

// Each tag's wrong letters are counted in `bits` rows, starting so that one too many overflows
// them.
inline fn counter_for<bits>(allowed: u8) -> [Row; bits] {
  require allowed < 1 << bits
  claim every lane in 0..lanes { number_in(result, lane, bits) == (1 << bits) - 1 - allowed }

  first = (u64(1) << bits) - 1 - allowed
  var start = [no_lanes; bits]
  for bit in 0..bits {
    start[bit] = if (first >> bit) & 1 == 1 { all_lanes } else { no_lanes }
  }

  prove every lane in 0..lanes { number_in(start, lane, bits) == first } by {
    rows.bits_make_number(start, lane, first, bits)
  }

  start
}

// The tags whose count overflows on these steps.
inline fn too_far<bits>(
  table: [Misses],
  steps: [u16],
  start: [Row; bits],
  count: ProofOnly<Int>,
) -> Row {
  proved require count <= lanes, every step in steps { step < table.size }
  proved require every row in table {
    every lane in 0..count { row.count(lane) <= 2 }
  }

  claim every lane in 0..count {
    has_lane(result, lane)
      == (number_in(start, lane, bits) + total(table, steps, lane, steps.size) >= 1 << bits)
  }

  var sum = copy start, far = no_lanes
  for at, step in steps {
    invariant every lane in 0..count {
      has_lane(far, lane)
        == (number_in(start, lane, bits) + total(table, steps, lane, at) >= 1 << bits)
    }

    invariant every lane in 0..count {
      has_lane(far, lane)
        or number_in(sum, lane, bits)
          == number_in(start, lane, bits) + total(table, steps, lane, at)
    }

    far = rows.either(far, add_misses<bits>(edit sum, table[step]))
  }

  far
}

// Returns the tags whose count has overflowed.
inline fn add_misses<bits>(edit sum: [Row; bits], misses: Misses) -> Row {
  claim every lane in 0..lanes {
    if misses.count(lane) <= 2 {
      number_in(sum, lane, bits) + (if has_lane(result, lane) { 1 << bits } else { 0 })
        == number_in(old sum, lane, bits) + misses.count(lane)
    }
  }

  var carry = rows.either(misses.both, rows.both(sum[0], misses.one))
  sum[0] = rows.differ(sum[0], misses.one)
  for bit in 1..bits {
    invariant every lane in 0..lanes {
      if misses.count(lane) <= 2 {
        number_in(sum, lane, bit) + (if has_lane(carry, lane) { 1 << bit } else { 0 })
          == number_in(old sum, lane, bit) + misses.count(lane)
      }
    }

    (sum[bit], carry) = (rows.differ(sum[bit], carry), rows.both(sum[bit], carry))
  }

  carry
}

// Each bit of a number is the parity of its Gray code's bits from there up.
inline fn decode_gray(edit place: [Row]) {
  claim every bit in 0..place.size { is_decoded(old place, place, bit) }

  for bit in reverse 1..place.size {
    invariant every done in max(bit - 1, 0)..place.size { is_decoded(old place, place, done) }
    invariant every left in 0..bit - 1 { place[left] == (old place)[left] }

    place[bit - 1] = rows.differ(place[bit - 1], place[bit])
  }
}

// Changes the matches of the tags that are near a barcode, and says if any of them is near several.
simd fn record(hits: Hits, edit matches: [Match]) -> Bool {
  proved require matches.size <= lanes, hits.place.size <= 56
  claim every lane, each in matches { is_recorded(hits, lane, (old matches)[lane], each) }
  claim result or every lane in 0..matches.size { not has_lane(hits.several, lane) }

  var has_tie = false
  for word in 0..matches.size.ceil_div(64) {
    invariant every lane, each in matches {
      if lane < 64 * word {
        is_recorded(hits, lane, (old matches)[lane], each)
          and (has_tie or not has_lane(hits.several, lane))
      } else {
        each == (old matches)[lane]
      }
    }

    places = rows.numbers_in_word(hits.place, word)
    (near, several) = (hits.near_some[word], hits.several[word])
    for k in 0..min(64, matches.size - 64 * word) {
      invariant every lane, each in matches {
        if lane < 64 * word + k {
          is_recorded(hits, lane, (old matches)[lane], each)
            and (has_tie or not has_lane(hits.several, lane))
        } else {
          each == (old matches)[lane]
        }
      }

      edit changing = matches[64 * word + k]
      if (near >> k) & 1 == 1 { changing = :found(Int(places[k])) }
      if (several >> k) & 1 == 1 { (changing, has_tie) = (:tie, true) }
    }
  }

  has_tie
}
