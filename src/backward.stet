// Finds the samples whose barcodes were probably entered backward.
//
// A rescue may give such a sample's reads to another, so rescued reads count as undecided here.
import ./classifier { Classifier }
import ./findings { Findings }
import ./sample_lookup { BarcodePair }
import ./sheet { Sample, Sheet, Side }
import ./strays { StrayTallies }
import ./tag_keys { KeyFormat }
import ./tally { Tally }
import ./tiles { Matcher }

pub table Flip       | words: Str {
  as_entered         | "as entered"
  reverse_complement | "reverse complement"
  reversed           | "reversed"
}

pub fn Flip.apply(self, entered: Str) -> Text { @of_letters(entered).utf8_lossy() }

fn Flip.of_letters(self, letters: [u8]) -> List<u8> {
  claim result.size == letters.size

  match self {
    :as_entered => letters
    :reverse_complement => letters.reversed().map(letter => complement(letter))
    :reversed => letters.reversed()
  }
}

table complement(letter: u8) -> u8 {
  'A'  => 'T'
  'C'  => 'G'
  'G'  => 'C'
  'T'  => 'A'
  else => 'N'
}

// `reads` is the number of undecided reads that match the sample's barcodes, once they're flipped.
pub data Suspect { sample: Size, first: Flip, second: Flip, reads: Int }

// One way to flip a sample's barcodes, and the reads that fit it.
data Candidate {
  first: Flip,
  second: Flip,
  barcodes: (Text, Text),  // as flipped
  reads: Int,
  swaps: Int,  // how many of those reads are swaps
  exact: Int,  // how many of the others have no misread letter
}

pub fn find_suspects(plate: Sheet, classifier: Classifier, findings: Findings) -> List<Suspect> {
  evidence = Evidence(classifier, findings.tallies)
  average_share = findings.counts.total() / plate.samples.size
  var suspects = List<Suspect>()
  for sample, entered in plate.samples {
    got = findings.counts.by_sample[sample] - findings.counts.rescued[sample]
    candidates = evidence.candidates_for(entered, classifier.lookup.barcode_pairs[sample])
    convincing = candidates.filter(each => each.is_convincing(got, average_share))
    if convincing.max_by(each => each.rank(classifier)) is some(best) {
      suspects.push(Suspect { sample, first: best.first, second: best.second, reads: best.reads })
    }
  }

  suspects
}

// Fewer reads than this could be chance.
const min_reads = 10

// `got` is how many reads the sample got without rescue.
fn Candidate.is_convincing(self, got: Int, average_share: Int) -> Bool {
  needed = max(min_reads, got + 1)

  // Swaps and misread tags can fit by chance, so they have to come near a sample's share.
  @reads >= needed and (@exact >= needed or @reads >= average_share / 100)
}

// Reads that are only near a flip may be another sample's, so they just break ties. But if the flip
// itself looks like a swap, its exact reads are among the swaps.
fn Candidate.rank(self, classifier: Classifier) -> (Int, Int) {
  first = classifier.match_one(:first, @barcodes.0)
  second = classifier.match_one(:second, @barcodes.1)
  looks_like_swap = classifier.lookup.decide(first, second) is :swap(_)
  (if looks_like_swap { @swaps } else { @exact }, @reads)
}

// A run's strays, counted by the flips that they fit.
type Evidence {
  key_format: KeyFormat,
  unknown_tags: read Tally,
  fitting_unknown: FitCounts,
  fitting_swaps: FitCounts,
}

type FitCounts = Map<(BarcodePair, Flip, Flip), Int>

fn Evidence.new(classifier: Classifier, tallies: StrayTallies) -> Evidence {
  unknown_tags = tallies.unknown_before_rescue()
  Evidence {
    key_format: classifier.key_format(),
    unknown_tags,
    fitting_unknown: count_fitting(classifier, unknown_tags),
    fitting_swaps: count_fitting(classifier, tallies.swap_tags),
  }
}

// Returns each flip that changes the sample's barcodes, which have these `places` in their panels.
fn Evidence.candidates_for(self, entered: Sample, places: BarcodePair) -> List<Candidate> {
  var candidates = List<Candidate>()
  for first in Flip.all {
    for second in Flip.all {
      barcodes = (first.apply(entered.first), second.apply(entered.second))
      if barcodes.0 == entered.first and barcodes.1 == entered.second { continue }
      swaps = @fitting_swaps.get((places, first, second)) else 0
      reads = swaps + (@fitting_unknown.get((places, first, second)) else 0)
      exact = @unknown_tags.count(@key_format.key_of(barcodes.0, barcodes.1))
      candidates.push(Candidate { first, second, barcodes, reads, swaps, exact })
    }
  }

  candidates
}

// For each pair of barcodes and each way to flip them, counts the reads whose two tags are both
// within the tolerance of that.
fn count_fitting(classifier: Classifier, tally: Tally) -> FitCounts {
  firsts = Flip.all.map(flip => near_flipped(classifier, tally, :first, flip))
  seconds = Flip.all.map(flip => near_flipped(classifier, tally, :second, flip))
  listed = Set.of(classifier.lookup.barcode_pairs)

  var fitting: FitCounts = Map()
  for at, count in tally.counts {
    for first in Flip.all {
      for second in Flip.all {
        for a in firsts[Int(first)][at] {
          for b in seconds[Int(second)][at] {
            if listed.has((a, b)) { fitting.get_or_insert(((a, b), first, second), 0) += count }
          }
        }
      }
    }
  }

  fitting
}

// For each of the tally's tags on one side, the barcodes whose flips it's within the tolerance of.
// There's at most one, unless samples were sorted by force.
fn near_flipped(classifier: Classifier, tally: Tally, side: Side, flip: Flip) -> List<List<Size>> {
  column = classifier.panel(side)
  tolerance = classifier.tolerance.of_side(side)
  format = classifier.key_format()

  // A flipped tag is just as near to a barcode as the tag is to the flipped barcode.
  var tags = List<u8>()
  for place in 0..tally.counts.size {
    tags.extend(flip.of_letters(format.tag_in(tally.key(place), side)))
  }

  matches = Matcher(column).match_tags(tags, tolerance)
  is_safe = tolerance <= column.safe_tolerance()
  var searched = Map<List<u8>, List<Size>>()  // A search is slow, and a tag has many partners.
  List.filled_by(matches.size, at => {
    tag = tags.chunk(at, column.length)
    match matches[at] {
      :unknown => []
      :found(place) if is_safe => [place]
      else => searched.get_or_insert_by(tag, () => column.places_within(tag, tolerance))
    }
  })
}
