// A read's two tags as one key, FIRST+SECOND, which is how they're tallied and printed.
import ./barcode { Length }
import ./sheet { Side }

// Tags are cut or padded to their barcodes' lengths, so all of a run's keys have one size.
pub data KeyFormat { first_length: Length, second_length: Length }

pub fn KeyFormat.key_size(self) -> Size { @first_length + 1 + @second_length }

pub fn KeyFormat.add_key(self, edit keys: List<u8>, first: [u8], second: [u8]) {
  require first.size == @first_length, second.size == @second_length

  keys.extend(first)
  keys.push('+')
  keys.extend(second)
}

pub fn KeyFormat.key_of(self, first: [u8], second: [u8]) -> List<u8> {
  var key = List<u8>()
  @add_key(edit key, first, second)
  key
}

pub fn KeyFormat.tag_in(self, key: [u8], side: Side) -> [u8] {
  require key.size == @key_size()
  claim result.size == if side is :first { @first_length } else { @second_length }

  if side is :first { key[..@first_length] } else { key[@first_length + 1..] }
}

test "a key gives back its two tags" {
  format = KeyFormat { first_length: 4, second_length: 2 }
  key = format.key_of("ACGN", "TT")
  expect key == "ACGN+TT".bytes and key.size == format.key_size()
  expect format.tag_in(key, :first) == "ACGN" and format.tag_in(key, :second) == "TT"
}
