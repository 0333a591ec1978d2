// Gives each read its verdict, from its two tags.
import ./matching { Match }
import ./pairing { Pair, Pairing, Verdict }
import ./panel { Panel }
import ./sharing { Tolerance }
import ./sheet { Sheet, Side }
import ./tiles { Matcher }

pub type Classifier {
  pub readonly first: Panel,
  pub readonly second: Panel,
  pub readonly tolerance: Tolerance,
  pub readonly pairing: Pairing,
  matchers: (Matcher, Matcher),

  // For each first barcode, a second one that a sample pairs it with, and their verdict. That's
  // nearly every read's, and is quicker to find here than in the pairing.
  partners: List<(Size, Verdict)>,
}
  claim @matchers.0.column == @first and @matchers.1.column == @second
  claim every a, partner in @partners { partner.1 == @pairing.decide(:found(a), :found(partner.0)) }

pub fn Classifier.new(sheet: Sheet, tolerance: Tolerance) -> Classifier {
  // Each sample's pair stands for the barcodes that the sheet gives it.
  claim result.pairing.pairs.size == sheet.samples.size
  claim every at, pair in result.pairing.pairs {
    result.first.barcodes.get(pair.0) == sheet.samples[at].first
      and result.second.barcodes.get(pair.1) == sheet.samples[at].second
  }

  (first, second) = (Panel(sheet, :first), Panel(sheet, :second))
  pairs: List<Pair> =
    sheet.samples.map(sample => (first.place_of(sample.first), second.place_of(sample.second)))
  paired = Pairing(pairs)
  var seconds = List.filled(first.barcodes.size, Size(0))
  for (a, b) in pairs { seconds[a] = b }
  partners =
    List.filled_by(seconds.size, a => (seconds[a], paired.decide(:found(a), :found(seconds[a]))))
  matchers = (Matcher(first), Matcher(second))
  Classifier { first, second, tolerance, pairing: paired, matchers, partners }
}

pub fn Classifier.panel(self, side: Side) -> read Panel {
  if side is :first { @first } else { @second }
}

// Each list has the tags of one column, one after another.
pub fn Classifier.classify(self, first_tags: [u8], second_tags: [u8]) -> List<Verdict> {
  require first_tags.size % @first.length == 0, second_tags.size % @second.length == 0

  firsts = @matchers.0.match_tags(first_tags, @tolerance.first)
  seconds = @matchers.1.match_tags(second_tags, @tolerance.second)
  List.filled_by(firsts.size, read_at => @decide(firsts[read_at], seconds[read_at]))
}

inline fn Classifier.decide(self, first: Match, second: Match) -> Verdict {
  claim result == @pairing.decide(first, second)

  if first is :found(a) and second is :found(b) and @partners[a].0 == b { return @partners[a].1 }
  @pairing.decide(first, second)
}

test "each column has its own barcodes and tolerance" {
  plate = sheet.parse("sample,barcode1,barcode2\na,AAAA,CC\nb,GGGG,TT\nc,AAAA,GG")
  expect Classifier(plate, Tolerance { first: 1, second: 0 })
      .classify("GGGTAAAAAANAAAAA", "TTGGTTCA")
    == [:sample(1), :sample(2), :swap((0, 1)), :unknown]
}
