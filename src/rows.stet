// Rows of 512 bits, with one bit, or lane, for each tag of a tile.

pub const words = 8
pub const lanes = 64 * words

pub type Row = [u64; words]
pub const no_lanes: Row = [0; words]
pub const all_lanes: Row = [~u64(0); words]

pub spec fn has_lane(row: Row, lane: Int) -> Bool {
  opaque

  0 <= lane < lanes and has_bit(row[lane / 64], lane % 64)
}

// The number in one lane of the first n rows. The first row has its lowest bit.
pub spec fn number_in(rows: [Row], lane: Int, n: Int) -> Int {
  claim 0 <= result < 1 << max(n, 0)

  if n <= 0 { return 0 }
  is_set = rows.get(n - 1) is some(row) and has_lane(row, lane)
  number_in(rows, lane, n - 1) + if is_set { 1 << (n - 1) } else { 0 }
}

pub inline fn both(a: Row, b: Row) -> Row {
  claim every lane in 0..lanes {
    has_lane(result, lane) == (has_lane(a, lane) and has_lane(b, lane))
  }

  var row = no_lanes
  for k in 0..words { row[k] = a[k] & b[k] }

  row
}

pub inline fn either(a: Row, b: Row) -> Row {
  claim every lane in 0..lanes {
    has_lane(result, lane) == (has_lane(a, lane) or has_lane(b, lane))
  }

  var row = no_lanes
  for k in 0..words { row[k] = a[k] | b[k] }

  row
}

pub inline fn differ(a: Row, b: Row) -> Row {
  claim every lane in 0..lanes {
    has_lane(result, lane) == (has_lane(a, lane) != has_lane(b, lane))
  }

  var row = no_lanes
  for k in 0..words { row[k] = a[k] ^ b[k] }
  prove every lane in 0..lanes {
    has_lane(row, lane) == (has_lane(a, lane) != has_lane(b, lane))
  } by {
    bits_of(a[lane / 64], b[lane / 64])
  }

  row
}

pub inline fn negated(a: Row) -> Row {
  claim every lane in 0..lanes { has_lane(result, lane) == not has_lane(a, lane) }

  var row = no_lanes
  for k in 0..words { row[k] = ~a[k] }
  prove every lane in 0..lanes { has_lane(row, lane) == not has_lane(a, lane) } by {
    bits_of(a[lane / 64], a[lane / 64])
  }

  row
}

// Turns the 64 lanes of one word the right way up.
pub inline fn numbers_in_word(rows: [Row], word: Size) -> [u64; 64] {
  require word < words
  proved require rows.size <= 56
  claim every k in 0..64 {
    result[k] == number_in(rows, 64 * word + k, rows.size) < 1 << 56
  }

  var numbers = [u64(0); 64]
  for bit, row in rows {
    invariant every j in 0..64 { numbers[j] == number_in(rows, 64 * word + j, bit) }

    for k in 0..64 {
      invariant every j in 0..64 {
        numbers[j] == number_in(rows, 64 * word + j, bit + Int(j < k))
      }

      proof sets_next_bit(numbers[k], row[word] >> k, bit)
      numbers[k] |= ((row[word] >> k) & 1) << bit
    }
  }

  numbers
}

proof fn sets_next_bit(number: u64, source: u64, bit: Size) {
  require bit < 56, number < 1 << bit
  claim number | ((source & 1) << bit) == number + if source & 1 == 1 { 1 << bit } else { 0 }
}

pub proof fn bits_of(a: u64, b: u64) {
  claim every k in 0..64 { has_bit(a ^ b, k) == (has_bit(a, k) != has_bit(b, k)) }
  claim every k in 0..64 { has_bit(a & b, k) == (has_bit(a, k) and has_bit(b, k)) }
  claim every k in 0..64 { has_bit(a | b, k) == (has_bit(a, k) or has_bit(b, k)) }
  claim every k in 0..64 { has_bit(~a, k) == not has_bit(a, k) }
}

pub proof fn bits_make_number(rows: [Row], lane: Int, number: u64, n: Size) {
  require n <= rows.size, n < 64
  require every bit in 0..n { has_lane(rows[bit], lane) == has_bit(number, bit) }
  claim number_in(rows, lane, n) == number & ((u64(1) << n) - 1)
  claim if number < 1 << n { number_in(rows, lane, n) == number }

  if n > 0 {
    bits_make_number(rows, lane, number, n - 1)
    one_more_bit(number, n - 1)
  }
}

proof fn one_more_bit(number: u64, n: Size) {
  require n < 63
  claim number & ((u64(1) << (n + 1)) - 1)
    == (number & ((u64(1) << n) - 1)) + if has_bit(number, n) { 1 << n } else { 0 } by bits
}
