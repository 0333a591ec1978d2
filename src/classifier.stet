// Gives each read its verdict, from its two tags.
import ./pairing { Pair, Pairing, Verdict }
import ./panel { Panel }
import ./sharing { Tolerance }
import ./sheet { Sheet, Side }
import ./tiles

pub type Classifier {
  pub readonly first: Panel,
  pub readonly second: Panel,
  pub readonly tolerance: Tolerance,
  pub readonly pairing: Pairing,
}

pub fn Classifier.new(sheet: Sheet, tolerance: Tolerance) -> Classifier {
  // Each sample's pair stands for the barcodes that the sheet gives it.
  claim result.pairing.pairs.size == sheet.samples.size
  claim every at, pair in result.pairing.pairs {
    result.first.barcodes.get(pair.0) == sheet.samples[at].first
      and result.second.barcodes.get(pair.1) == sheet.samples[at].second
  }

  (first, second) = (Panel(sheet, :first), Panel(sheet, :second))
  pairs: List<Pair> =
    sheet.samples.map(sample => (first.place_of(sample.first), second.place_of(sample.second)))
  Classifier { first, second, tolerance, pairing: Pairing(pairs) }
}

pub fn Classifier.panel(self, side: Side) -> read Panel {
  if side is :first { @first } else { @second }
}

// Each list has the tags of one column, one after another.
pub fn Classifier.classify(self, first_tags: [u8], second_tags: [u8]) -> List<Verdict> {
  firsts = tiles.match_tags(@first, first_tags, @tolerance.first)
  seconds = tiles.match_tags(@second, second_tags, @tolerance.second)
  List.filled_by(firsts.size, read_at => @pairing.decide(firsts[read_at], seconds[read_at]))
}

test "each column has its own barcodes and tolerance" {
  plate = sheet.parse("sample,barcode1,barcode2\na,AAAA,CC\nb,GGGG,TT\nc,AAAA,GG")
  expect Classifier(plate, Tolerance { first: 1, second: 0 })
      .classify("GGGTAAAAAANAAAAA", "TTGGTTCA")
    == [:sample(1), :sample(2), :swap((0, 1)), :unknown]
}
