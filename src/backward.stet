// Finds the samples whose barcodes were probably entered backward.
//
// A rescue may give such a sample's reads to another, so rescued reads count as undecided here.
import ./classifier { Classifier }
import ./findings { Findings }
import ./matching { Match }
import ./pairing { Pair }
import ./sheet { Sheet, Side }
import ./tally { Tally }
import ./tiles { Matcher }

pub table Flip       | words: Str {
  as_entered         | "as entered"
  reverse_complement | "reverse complement"
  reversed           | "reversed"
}

pub fn Flip.apply(self, entered: Str) -> Text { @of_letters(entered).utf8_lossy() }

fn Flip.of_letters(self, letters: [u8]) -> List<u8> {
  claim result.size == letters.size

  match self {
    :as_entered => letters
    :reverse_complement => letters.reversed().map(letter => complement(letter))
    :reversed => letters.reversed()
  }
}

table complement(letter: u8) -> u8 {
  'A'  => 'T'
  'C'  => 'G'
  'G'  => 'C'
  'T'  => 'A'
  else => 'N'
}

// `reads` is the number of undecided reads that match the sample's barcodes, once they're flipped.
pub data Suspect { sample: Size, first: Flip, second: Flip, reads: Int }

// Fewer reads than this could be chance.
const min_reads = 10

pub fn find_suspects(plate: Sheet, classifier: Classifier, findings: Findings) -> List<Suspect> {
  // Every way to flip every sample is classified, as if it were a read.
  var guesses = List<Suspect>(), first_tags = List<u8>(), second_tags = List<u8>()
  for at, sample in plate.samples {
    for first in Flip.all {
      for second in Flip.all {
        guesses.push(Suspect { sample: at, first, second, reads: 0 })
        first_tags.extend(first.apply(sample.first))
        second_tags.extend(second.apply(sample.second))
      }
    }
  }

  // Swaps and misread tags can fit by chance, so they have to come near a sample's share.
  beyond_chance = findings.counts.total() / plate.samples.size / 100
  unknown = findings.unknown_before_rescue()
  fitting = count_fitting(classifier, unknown)

  var best = Map<Size, Suspect>(), best_ranks = Map<Size, (Int, Int)>()
  for at, verdict in classifier.classify(first_tags, second_tags) {
    if verdict is :sample(_) { continue }
    guess = guesses[at]
    sample = plate.samples[guess.sample]
    exact = unknown.count("{guess.first.apply(sample.first)}+{guess.second.apply(sample.second)}")

    // A flipped barcode may happen to look like another sample's.
    swaps = if verdict is :swap(pair) { findings.swaps.get(pair) else 0 } else { 0 }
    own_pair = classifier.pairing.pairs[guess.sample]
    reads = swaps + (fitting.get((own_pair, guess.first, guess.second)) else 0)

    got = findings.counts.by_sample[guess.sample] - findings.counts.rescued[guess.sample]
    needed = max(min_reads, got + 1)
    if reads < needed or (exact < needed and reads < beyond_chance) { continue }

    // Reads that are only near a flip may be another sample's, so they just break ties.
    rank = (exact + swaps, reads)
    if rank > (best_ranks.get(guess.sample) else (0, 0)) {
      best[guess.sample] = Suspect { ..guess, reads }
      best_ranks[guess.sample] = rank
    }
  }

  best.values()
}

// Counts the unknown and tied reads that would match a pair of barcodes if those were flipped.
fn count_fitting(classifier: Classifier, unknown: Tally) -> Map<(Pair, Flip, Flip), Int> {
  firsts = Flip.all.map(flip => match_flipped(classifier, unknown, :first, flip))
  seconds = Flip.all.map(flip => match_flipped(classifier, unknown, :second, flip))

  var fitting = Map<(Pair, Flip, Flip), Int>()
  for at, count in unknown.counts {
    as_entered = (firsts[Int(Flip.as_entered)][at], seconds[Int(Flip.as_entered)][at])
    for first in Flip.all {
      for second in Flip.all {
        matches = (firsts[Int(first)][at], seconds[Int(second)][at])
        if matches != as_entered and matches is (:found(a), :found(b)) {
          fitting.get_or_insert(((a, b), first, second), 0) += count
        }
      }
    }
  }

  fitting
}

// A flipped tag is just as near to a barcode as the tag is to the flipped barcode.
fn match_flipped(classifier: Classifier, unknown: Tally, side: Side, flip: Flip) -> List<Match> {
  column = classifier.panel(side)
  start = if side is :first { 0 } else { classifier.first.length + 1 }
  var tags = List<u8>()
  for place in 0..unknown.counts.size {
    tags.extend(flip.of_letters(unknown.key(place)[start..][..column.length]))
  }

  Matcher(column).match_tags(tags, classifier.tolerance.of_side(side))
}
