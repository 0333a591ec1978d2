// Gives each read its verdict, from its two tags.
part proofs/classifier

import ./barcode { tag_at }
import ./matching { Match, match_tag }
import ./panel { Panel }
import ./rules
import ./sample_lookup { BarcodePair, SampleLookup, Verdict }
import ./sharing { Tolerance }
import ./sheet { Sample, Sheet, Side }
import ./tag_keys { KeyFormat }
import ./tiles { Matcher }

pub type Classifier {
  pub readonly sheet: ProofOnly<Sheet>,
  pub readonly first: Panel,
  pub readonly second: Panel,
  pub readonly tolerance: Tolerance,
  pub readonly lookup: SampleLookup,
  matchers: (Matcher, Matcher),

  // For each first barcode, a second one that a sample pairs it with, and their verdict. That's
  // nearly every read's, and is quicker to find here than in the lookup.
  partners: List<(Size, Verdict)>,
}
  claim @first.is_column_of(@sheet, :first) and @second.is_column_of(@sheet, :second)
  // Each sample's barcode pair stands for the barcodes that the sheet gives it.
  claim @lookup.barcode_pairs.size == @sheet.samples.size
    and every at, pair in @lookup.barcode_pairs {
      @first.barcodes.get(pair.0) == @sheet.samples[at].first
        and @second.barcodes.get(pair.1) == @sheet.samples[at].second
    }

  claim @matchers.0.column == @first and @matchers.1.column == @second
  claim every a, partner in @partners { partner.1 == @lookup.decide(:found(a), :found(partner.0)) }

pub fn Classifier.new(sheet: Sheet, tolerance: Tolerance, rescue: Side? = none) -> Classifier {
  claim result.sheet == sheet and result.tolerance == tolerance and result.lookup.rescue == rescue

  (first, second) = (Panel(sheet, :first), Panel(sheet, :second))
  pairs: List<BarcodePair> =
    sheet.samples.map(sample => (first.place_of(sample.first), second.place_of(sample.second)))
  lookup = SampleLookup(pairs, rescue)
  var seconds = List.filled(first.barcodes.size, Size(0))
  for (a, b) in pairs { seconds[a] = b }
  partners =
    List.filled_by(seconds.size, a => (seconds[a], lookup.decide(:found(a), :found(seconds[a]))))
  matchers = (Matcher(first), Matcher(second))
  Classifier { sheet: proof_only(sheet), first, second, tolerance, lookup, matchers, partners }
}

pub fn Classifier.sample_count(self) -> Size {
  claim result == @sheet.samples.size

  @lookup.barcode_pairs.size
}

pub fn Classifier.panel(self, side: Side) -> read Panel {
  if side is :first { @first } else { @second }
}

// For a single tag, the plain rule is quicker than a tile.
pub fn Classifier.match_one(self, side: Side, tag: [u8]) -> Match {
  match_tag(@panel(side), tag, @tolerance.of_side(side))
}

pub fn Classifier.key_format(self) -> KeyFormat {
  KeyFormat { first_length: @first.length, second_length: @second.length }
}

// Each tag is matched by the plain rule, with its own column and tolerance.
pub spec fn Classifier.plain_verdict(self, first: [u8], second: [u8]) -> Verdict {
  if first.size != @first.length or second.size != @second.length { return :unknown }
  @lookup.decide(
    match_tag(@first, first, @tolerance.first),
    match_tag(@second, second, @tolerance.second),
  )
}

// The verdict is the plain one, and the one that the sheet calls for.
pub spec fn Classifier.gives(self, verdict: Verdict, first: [u8], second: [u8]) -> Bool {
  verdict == @plain_verdict(first, second)
    and rules.is_right(verdict, @sheet, @tolerance, first, second)
    and rules.is_right_on_rescue(verdict, @sheet, @tolerance, @lookup.rescue, first, second)
}

// A read that reaches a sample without a rescue reaches the same one with it.
pub proof fn rescue_moves_no_read(
  plain: Classifier,
  rescuing: Classifier,
  without: Verdict,
  verdict: Verdict,
  first: [u8],
  second: [u8],
) {
  require plain.sheet == rescuing.sheet, plain.tolerance == rescuing.tolerance
  require plain.lookup.rescue is none
  require plain.gives(without, first, second), rescuing.gives(verdict, first, second)
  claim if without is :sample(_) | :rescued(_) { verdict == without }
}

// Each list has the tags of one column, one after another.
pub fn Classifier.classify(self, first_tags: [u8], second_tags: [u8]) -> List<Verdict> {
  require first_tags.size % @first.length == 0, second_tags.size % @second.length == 0
  require first_tags.size / @first.length == second_tags.size / @second.length
  claim result.size == first_tags.size / @first.length
  claim every at, verdict in result {
    @gives(verdict, tag_at(first_tags, @first.length, at), tag_at(second_tags, @second.length, at))
  }

  claim every verdict in result {
    if verdict is :sample(sample) | :rescued(sample) { sample < @sheet.samples.size }
  }

  firsts = @matchers.0.match_tags(first_tags, @tolerance.first)
  seconds = @matchers.1.match_tags(second_tags, @tolerance.second)
  verdicts = List.filled_by(firsts.size, read_at => @decide(firsts[read_at], seconds[read_at]))
  prove every at, verdict in verdicts {
    @gives(verdict, tag_at(first_tags, @first.length, at), tag_at(second_tags, @second.length, at))
  } by {
    verdict_is_right(
      self,
      tag_at(first_tags, @first.length, at),
      tag_at(second_tags, @second.length, at),
    )
    rescue_is_right(
      self,
      tag_at(first_tags, @first.length, at),
      tag_at(second_tags, @second.length, at),
    )
  }

  verdicts
}

inline fn Classifier.decide(self, first: Match, second: Match) -> Verdict {
  claim result == @lookup.decide(first, second)

  if first is :found(a) and second is :found(b) and @partners[a].0 == b { return @partners[a].1 }
  @lookup.decide(first, second)
}

test "each column has its own barcodes and tolerance" {
  plate = sheet.parse("sample,barcode1,barcode2\na,AAAA,CC\nb,GGGG,TT\nc,AAAA,GG")
  expect Classifier(plate, Tolerance { first: 1, second: 0 })
      .classify("GGGTAAAAAANAAAAA", "TTGGTTCA")
    == [:sample(1), :sample(2), :swap((0, 1)), :unknown]
}
