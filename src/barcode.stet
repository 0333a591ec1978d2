// Barcodes, and how far a tag is from one.

// With this limit, a distance or a tolerance fits in a byte.
pub const max_length = 254

pub type Length = Int where 1 <= it <= max_length

pub type Barcode = Text
  where 1 <= it.size <= max_length, it.bytes.all(letter => is_readable(letter))

// A sequencer writes N, or sometimes a dot, for a letter that it couldn't read.
pub fn is_readable(letter: u8) -> Bool { letter is 'A' | 'C' | 'G' | 'T' }

// Counts the places where two strings of letters differ. No barcode has an unreadable letter, so
// one in a tag is a mismatch against all of them.
pub fn distance(a: [u8], b: [u8]) -> Size {
  require a.size == b.size
  claim result == differences(a, b, a.size)
  claim (result == 0) == (a == b)

  var count: Size = 0
  for at in 0..a.size { count += Int(a[at] != b[at]) }

  count
}

// How many of the first n letters differ.
pub spec fn differences(a: [u8], b: [u8], n: Int) -> Int {
  claim 0 <= result <= max(n, 0)

  if n <= 0 { 0 } else { differences(a, b, n - 1) + Int(a.get(n - 1) != b.get(n - 1)) }
}

// One of the tags that come one after another in a list.
pub spec fn tag_at(tags: [u8], length: Length, number: Int) -> [u8] {
  opaque

  claim if 0 <= number < tags.size / length { result.size == length }

  tags.slice(number * length, number * length + length) else []
}

// Two barcodes are no further apart than their distances from any tag add up to.
pub proof fn triangle(tag: [u8], a: [u8], b: [u8], n: Int) {
  claim differences(a, b, n) <= differences(tag, a, n) + differences(tag, b, n)
}

test distance {
  "ACGT", "ACGT" => 0
  "ACGA", "TCGT" => 2
  "NCG.", "ACGT" => 2
}
