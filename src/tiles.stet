// Matches many tags at once, with one tag in each bit of a vector.
//
// A tile of tags is turned sideways, so that a row has a bit for each of them. For each two
// neighboring letters, a table then says how many every tag gets wrong against AA, AC, and so on to
// TT. Comparing the whole tile with a barcode of ten letters takes five additions of those rows.
part proofs/tiles

import masks
import ./barcode { Length, tag_at }
import ./matching { Match }
import ./panel { Panel }

const words = 8
const lanes = 64 * words
const bases = "ACGT"

type Row = [u64; words]
const no_lanes: Row = [0; words]

// The tags that get one of two letters wrong, and those that get both wrong.
data Misses { one: Row, both: Row }

// `steps` has, for each barcode in turn, the rows of the table that add up to its distance.
pub type Matcher { column: Panel, steps: List<u16> } where steps == steps_of(column)

pub fn Matcher.new(column: Panel) -> Matcher { Matcher { column, steps: steps_of(column) } }

// An odd length is padded with an A, both here and in the table.
fn steps_of(column: Panel) -> List<u16> {
  var steps = List<u16>()
  for each in column.barcodes {
    for at in 0..each.size by 2 {
      next = if at + 1 < each.size { code_of(each[at + 1]) } else { code_of('A') }
      steps.push(u16(16 * (at / 2) + 4 * code_of(each[at]) + next))
    }
  }

  steps
}

fn code_of(letter: u8) -> Int {
  bases.find(letter) else panic("a barcode has only these letters")
}

fn Matcher.match_one_by_one(self, tags: [u8], tolerance: u8) -> List<Match> {
  require tags.size % @column.length == 0

  tags.chunks(@column.length).map(tag => matching.match_tag(@column, tag, tolerance))
}

// The tags come one after another, each as long as the panel's barcodes.
pub fn Matcher.match_tags(self, tags: [u8], tolerance: u8) -> List<Match> {
  require tags.size % @column.length == 0
  tested claim same as Matcher.match_one_by_one

  length = @column.length
  step_count = length.ceil_div(2)
  var table = List.filled(16 * step_count, Misses { one: no_lanes, both: no_lanes })
  var matches = List.filled(tags.size / length, Match.unknown)
  for first in 0..matches.size by lanes {
    count = min(lanes, matches.size - first)
    fill_table(tags[first * length..][..count * length], length, edit table)

    // A tag that's near several barcodes is a tie, unless it's near fewer at a lower tolerance.
    for allowed in reverse 0..=tolerance {
      hits = match allowed {
        0..=1 => search<1>(table, @steps, step_count, allowed)
        2..=3 => search<2>(table, @steps, step_count, allowed)
        else => search<8>(table, @steps, step_count, allowed)
      }

      if not record(hits, edit matches[first..][..count]) { break }
    }
  }

  matches
}

// In a short last tile, the other lanes hold zeros, and are ignored.
simd fn fill_table(tile: [u8], length: Length, edit table: [Misses]) {
  proved require table.size == 16 * length.ceil_div(2)
  claim every word in 0..words { is_filled(table, tile, length, word, table.size) }

  for word in 0..words {
    invariant every done in 0..word { is_filled(table, tile, length, done, table.size) }

    for eighth in 0..length.ceil_div(8) {
      invariant every done in 0..word { is_filled(table, tile, length, done, table.size) }
      invariant is_filled(table, tile, length, word, 64 * eighth)

      letters = load_letters(tile, length, word, 8 * eighth)
      for pair in 4 * eighth..min(4 * eighth + 4, length.ceil_div(2)) {
        invariant every done in 0..word { is_filled(table, tile, length, done, table.size) }
        invariant is_filled(table, tile, length, word, 16 * pair)

        place = 2 * (pair - 4 * eighth)
        left = wrong_letters(letters, place)
        right = if 2 * pair + 1 < length { wrong_letters(letters, place + 1) } else { [0; 4] }
        prove marks_wrong(left, tile, length, word, 2 * pair)
        proof zero_has_no_bits()
        prove marks_wrong(right, tile, length, word, 2 * pair + 1)
        prove every code in 0..16 {
          has_misses(
            left[code / 4] ^ right[code % 4],
            left[code / 4] & right[code % 4],
            tile,
            length,
            word,
            16 * pair + code,
          )
        } by {
          pair_has_misses(left, right, tile, length, word, pair, code)
        }

        fill_rows(edit table, 16 * pair, word, left, right)
      }
    }
  }
}

inline fn fill_rows(
  edit table: [Misses],
  first: Size,
  word: Size,
  left: [u64; 4],
  right: [u64; 4],
) {
  require word < words, first + 16 <= table.size
  claim every row in 0..table.size {
    every each in 0..words {
      if first <= row < first + 16 and each == word {
        table[row].one[each] == left[(row - first) / 4] ^ right[(row - first) % 4]
          and table[row].both[each] == left[(row - first) / 4] & right[(row - first) % 4]
      } else {
        table[row].one[each] == (old table)[row].one[each]
          and table[row].both[each] == (old table)[row].both[each]
      }
    }
  }

  for code in 0..16 {
    invariant every row in 0..table.size {
      every each in 0..words {
        if first <= row < first + code and each == word {
          table[row].one[each] == left[(row - first) / 4] ^ right[(row - first) % 4]
            and table[row].both[each] == left[(row - first) / 4] & right[(row - first) % 4]
        } else {
          table[row].one[each] == (old table)[row].one[each]
            and table[row].both[each] == (old table)[row].both[each]
        }
      }
    }

    table[first + code].one[word] = left[code / 4] ^ right[code % 4]
    table[first + code].both[word] = left[code / 4] & right[code % 4]
  }
}

// Eight letters of each of 64 tags.
inline fn load_letters(tile: [u8], length: Length, word: Size, start: Size) -> [u64; 64] {
  require word < words, start < length
  claim has_letters(result, tile, length, word, start)

  var letters = [u64(0); 64]
  for k in 0..(tile.size / length - 64 * word).clamp(0, 64) {
    invariant every j in 0..k {
      holds_letters(letters[j], tag_at(tile, length, 64 * word + j), start)
    }

    letters[k] = letters_of(tile, length, 64 * word + k, start)
  }

  letters
}

inline fn letters_of(tile: [u8], length: Length, lane: Size, start: Size) -> u64 {
  proved require lane < tile.size / length, start < length
  claim holds_letters(result, tag_at(tile, length, lane), start)

  proof unfold tag_at(tile, length, lane)
  at = lane * length + start
  if at + 8 > tile.size { return tile[at..].load_le64_padded() }
  proof loaded_word_has_bytes(tile, at)
  tile.load_le64(at)
}

// For each base, the tags that don't have it at this place.
inline fn wrong_letters(letters: [u64; 64], place: Size) -> [u64; 4] {
  require place < 8
  claim every code in 0..4 {
    every k in 0..64 {
      has_bit(result[code], k) == (byte_of(letters[k], place) != bases[code])
    }
  }

  var row = [u8(0); 64], wrong = [u64(0); 4]
  for k in 0..64 { row[k] = u8.wrap(letters[k] >> (8 * place)) }
  for code in 0..4 { wrong[code] = masks.bitmask_x64(k => row[k] != bases[code]) }
  wrong
}

// The tags that are near some barcode, and near several. Each row of `place` has one bit of the
// barcode's place, for a tag that's near just one.
data Hits { near_some: Row, several: Row, place: List<Row> }

// Counts each tag's wrong letters in `bits` rows, starting so that one too many overflows them.
simd fn search<bits>(table: [Misses], steps: [u16], step_count: Size, allowed: u8) -> Hits {
  require step_count > 0, allowed < 1 << bits

  barcode_count = steps.size / step_count
  var start = [no_lanes; bits]
  for bit in 0..bits {
    if (allowed >> bit) & 1 == 0 { start[bit] = [~u64(0); words] }
  }

  var near_some = no_lanes, several = no_lanes
  var place = List.filled(barcode_count.bit_width(), no_lanes)
  for at in reverse 0..barcode_count {
    var sum = copy start, far = no_lanes
    for step in steps[at * step_count..][..step_count] {
      misses = table[step]
      var carry = no_lanes
      for k in 0..words {
        carry[k] = misses.both[k] | (sum[0][k] & misses.one[k])
        sum[0][k] ^= misses.one[k]
      }

      for bit in 1..bits {
        for k in 0..words {
          (sum[bit][k], carry[k]) = (sum[bit][k] ^ carry[k], sum[bit][k] & carry[k])
        }
      }

      for k in 0..words { far[k] |= carry[k] }
    }

    for k in 0..words {
      several[k] |= near_some[k] & ~far[k]
      near_some[k] |= ~far[k]
    }

    // A Gray code changes one bit from each number to the next. Every tag that has found its
    // barcode follows those changes on down to 0, and so ends up with the Gray code of that
    // barcode's place.
    if at > 0 {
      edit changing = place[at.trailing_zeros()]
      for k in 0..words { changing[k] ^= near_some[k] }
    }
  }

  for bit in reverse 1..place.size {
    for k in 0..words { place[bit - 1][k] ^= place[bit][k] }
  }

  Hits { near_some, several, place }
}

// Changes the matches of the tags that are near a barcode, and says if any of them is near several.
simd fn record(hits: Hits, edit matches: [Match]) -> Bool {
  var has_tie = false
  for word in 0..matches.size.ceil_div(64) {
    var places = [u64(0); 64]
    for bit, row in hits.place {
      for k in 0..64 { places[k] |= ((row[word] >> k) & 1) << bit }
    }

    edit part = matches.chunk_up_to(word, 64)
    (near, several) = (hits.near_some[word], hits.several[word])
    for k, edit each in part {
      if (near >> k) & 1 == 1 { each = :found(Int(places[k])) }
      if (several >> k) & 1 == 1 { (each, has_tie) = (:tie, true) }
    }
  }

  has_tie
}
