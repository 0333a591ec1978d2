// Finds the samples whose barcodes were probably entered backward.
import ./barcode { Barcode }
import ./classifier { Classifier }
import ./findings { Findings }
import ./sheet { Sample, Sheet }

pub table Flip       | words: Str {
  as_entered         | "as entered"
  reverse_complement | "reverse complement"
  reversed           | "reversed"
}

pub fn Flip.apply(self, entered: Barcode) -> Text {
  if self is :as_entered { return entered }
  var flipped = ""
  for letter in reverse entered.bytes {
    flipped.push_char(Char(if self is :reversed { letter } else { complement(letter) }))
  }

  flipped
}

table complement(letter: u8) -> u8 {
  'A'  => 'T'
  'C'  => 'G'
  'G'  => 'C'
  'T'  => 'A'
  else => 'N'
}

// `reads` is the number of undecided reads that have the sample's barcodes, once they're flipped.
pub data Suspect { sample: Size, first: Flip, second: Flip, reads: Int }

// Fewer reads than this could be chance.
const min_reads = 10

pub fn find_suspects(plate: Sheet, classifier: Classifier, findings: Findings) -> List<Suspect> {
  // Every way to flip every sample is classified, as if it were a read.
  var guesses = List<Suspect>(), first_tags = List<u8>(), second_tags = List<u8>()
  for at, sample in plate.samples {
    for first in Flip.all {
      for second in Flip.all {
        guesses.push(Suspect { sample: at, first, second, reads: 0 })
        first_tags.extend(first.apply(sample.first))
        second_tags.extend(second.apply(sample.second))
      }
    }
  }

  // Every run has a few swaps of each kind. They only count if they come near a sample's share.
  min_swaps = findings.counts.total() / plate.samples.size / 100

  var best = Map<Size, Suspect>()
  for at, verdict in classifier.classify(first_tags, second_tags) {
    guess = guesses[at]
    sample = plate.samples[guess.sample]
    reads = match verdict {
      :sample(_) => continue
      :tie if is_unchanged(sample, guess) => continue
      :tie | :unknown => findings.unknown.count(
        "{guess.first.apply(sample.first)}+{guess.second.apply(sample.second)}"
      )

      // A flipped barcode may happen to look like another sample's.
      :swap(pair) => {
        swaps = findings.swaps.get(pair) else 0
        if swaps < min_swaps { continue }
        swaps
      }
    }

    to_beat = best.get(guess.sample)?.reads else findings.counts.by_sample[guess.sample]
    if reads >= min_reads and reads > to_beat { best[guess.sample] = Suspect { ..guess, reads } }
  }

  best.values()
}

fn is_unchanged(sample: Sample, guess: Suspect) -> Bool {
  guess.first.apply(sample.first) == sample.first
    and guess.second.apply(sample.second) == sample.second
}
