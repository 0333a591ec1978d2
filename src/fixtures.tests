// Builds the reads and the sheets that several modules' tests use.
import random
import ./sheet { Sheet }

// The qualities go round from A to I, so a test can see which ones were cut out.
pub fn record(header: Str, letters: Str = "ACGT") -> Text {
  qualities = "ABCDEFGHI".repeat(letters.size.ceil_div(9)).first_bytes(letters.size)
  "@{header}\n{letters}\n+\n{qualities}\n"
}

// Each word is one read's tags, as in "AA+CC GG+TT".
pub fn reads_with(tags: Str) -> Text { tags.words().map(each => record("r 1:N:0:{each}")).join("") }

// Gives so many reads with each pair of tags.
pub fn repeated_reads(counts: [(Str, Int)]) -> Text {
  counts.map(((tags, count)) => reads_with(tags).repeat(count)).join("")
}

// Each word is one sample's barcodes, as in "AA+CC GG+TT". They're named s0, s1 and so on.
pub fn sheet_with(barcodes: Str) -> Sheet {
  var text = "sample,barcode1,barcode2\n"
  for at, each in barcodes.words().list() { text.add("s{at},{each.replace("+", ",")}\n") }
  sheet.parse(text) catch e { panic("{e.message}") }
}

pub fn random_letters(edit rng: random.Rng, from: Str, length: Int) -> Text {
  var text = ""
  for _ in 0..length { text.push_char(Char(from[rng.below(from.size)])) }
  text
}
