// Finds the samples whose barcodes were probably entered backward.
//
// A rescue may give such a sample's reads to another, so rescued reads count as undecided here.
import ./classifier { Classifier }
import ./findings { Findings }
import ./matching { Match }
import ./pairing { Pair }
import ./sheet { Sheet, Side }
import ./tally { Tally }
import ./tiles { Matcher }

pub table Flip       | words: Str {
  as_entered         | "as entered"
  reverse_complement | "reverse complement"
  reversed           | "reversed"
}

pub fn Flip.apply(self, entered: Str) -> Text { @of_letters(entered).utf8_lossy() }

fn Flip.of_letters(self, letters: [u8]) -> List<u8> {
  claim result.size == letters.size

  match self {
    :as_entered => letters
    :reverse_complement => letters.reversed().map(letter => complement(letter))
    :reversed => letters.reversed()
  }
}

table complement(letter: u8) -> u8 {
  'A'  => 'T'
  'C'  => 'G'
  'G'  => 'C'
  'T'  => 'A'
  else => 'N'
}

// `reads` is the number of undecided reads that match the sample's barcodes, once they're flipped.
pub data Suspect { sample: Size, first: Flip, second: Flip, reads: Int }

// Fewer reads than this could be chance.
const min_reads = 10

pub fn find_suspects(plate: Sheet, classifier: Classifier, findings: Findings) -> List<Suspect> {
  // Every way to flip every sample is classified, as if it were a read.
  var guesses = List<Suspect>(), first_tags = List<u8>(), second_tags = List<u8>()
  for at, sample in plate.samples {
    for first in Flip.all {
      for second in Flip.all {
        guesses.push(Suspect { sample: at, first, second, reads: 0 })
        first_tags.extend(first.apply(sample.first))
        second_tags.extend(second.apply(sample.second))
      }
    }
  }

  // Swaps and misread tags can fit by chance, so they have to come near a sample's share.
  beyond_chance = findings.counts.total() / plate.samples.size / 100
  unknown = findings.tallies.unknown_before_rescue()
  fitting_unknown = count_fitting(classifier, unknown)
  fitting_swaps = count_fitting(classifier, findings.tallies.swap_tags)

  var best = Map<Size, Suspect>(), best_ranks = Map<Size, (Int, Int)>()
  for at, verdict in classifier.classify(first_tags, second_tags) {
    guess = guesses[at]
    sample = plate.samples[guess.sample]
    (first, second) = (guess.first.apply(sample.first), guess.second.apply(sample.second))
    if first == sample.first and second == sample.second { continue }

    flipped = (classifier.pairing.pairs[guess.sample], guess.first, guess.second)
    exact = unknown.count(classifier.key_format().key_of(first, second))
    swaps = fitting_swaps.get(flipped) else 0
    reads = swaps + (fitting_unknown.get(flipped) else 0)

    got = findings.counts.by_sample[guess.sample] - findings.counts.rescued[guess.sample]
    needed = max(min_reads, got + 1)
    if reads < needed or (exact < needed and reads < beyond_chance) { continue }

    // Reads that are only near a flip may be another sample's, so they just break ties. But if the
    // flip itself looks like a swap, its exact reads are among the swaps.
    rank = (if verdict is :swap(_) { swaps } else { exact }, reads)
    if rank > (best_ranks.get(guess.sample) else (0, 0)) {
      best[guess.sample] = Suspect { ..guess, reads }
      best_ranks[guess.sample] = rank
    }
  }

  best.values()
}

// For each pair of barcodes and each way to flip them, counts the reads whose two tags are both
// within the tolerance of that.
fn count_fitting(classifier: Classifier, tally: Tally) -> Map<(Pair, Flip, Flip), Int> {
  firsts = Flip.all.map(flip => near_flipped(classifier, tally, :first, flip))
  seconds = Flip.all.map(flip => near_flipped(classifier, tally, :second, flip))
  listed = Set.of(classifier.pairing.pairs)

  var fitting = Map<(Pair, Flip, Flip), Int>()
  for at, count in tally.counts {
    for first in Flip.all {
      for second in Flip.all {
        for a in firsts[Int(first)][at] {
          for b in seconds[Int(second)][at] {
            if listed.has((a, b)) { fitting.get_or_insert(((a, b), first, second), 0) += count }
          }
        }
      }
    }
  }

  fitting
}

// For each of the tally's tags on one side, the barcodes whose flips it's within the tolerance of.
// There's at most one, unless samples were sorted by force.
fn near_flipped(classifier: Classifier, tally: Tally, side: Side, flip: Flip) -> List<List<Size>> {
  column = classifier.panel(side)
  tolerance = classifier.tolerance.of_side(side)
  format = classifier.key_format()

  // A flipped tag is just as near to a barcode as the tag is to the flipped barcode.
  var tags = List<u8>()
  for place in 0..tally.counts.size {
    tags.extend(flip.of_letters(format.tag_in(tally.key(place), side)))
  }

  matches = Matcher(column).match_tags(tags, tolerance)
  is_safe = tolerance <= column.safe_tolerance()
  var searched = Map<List<u8>, List<Size>>()  // A search is slow, and a tag has many partners.
  List.filled_by(matches.size, at => {
    tag = tags.chunk(at, column.length)
    match matches[at] {
      :unknown => []
      :found(place) if is_safe => [place]
      else => searched.get_or_insert_by(tag, () => column.places_within(tag, tolerance))
    }
  })
}
