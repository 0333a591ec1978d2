// What a whole run adds up to.
import ./batch { Batch, Counts, swaps_in }
import ./classifier { Classifier }
import ./pairing { Pair }
import ./rules { Read }
import ./tally { Tally }

// This keeps a tally to a few megabytes, and its counts within 0.001% of the reads that it's given.
const tally_capacity = 100_000

pub data Findings {
  counts: Counts,
  swaps: Map<Pair, Int>,
  swapped: Tally,  // the swaps again, by their tags as they were read
  unknown: Tally,

  // This would be the same as `unknown` until a read is rescued, so it's only kept from then on.
  unknown_or_rescued: Tally? = none,
}

// What `unknown` would be if nothing had been rescued.
pub fn Findings.unknown_before_rescue(self) -> read Tally {
  if @unknown_or_rescued is some(both) { both } else { @unknown }
}

pub spec fn Findings.describes(self, reads: [Read]) -> Bool {
  @counts.describes(reads)
    and every pair: Pair { (@swaps.get(pair) else 0) == swaps_in(reads, pair) }
}

pub fn Findings.new(classifier: Classifier, capacity: tally.Capacity = tally_capacity) -> Findings {
  claim result.describes([])

  key_size = classifier.key_format().key_size()
  Findings {
    counts: Counts(classifier.sample_count()),
    swaps: Map(),
    swapped: Tally(capacity, key_size),
    unknown: Tally(capacity, key_size),
  }
}

// Tags are added one at a time and in order, so the tally doesn't depend on where chunks end.
pub fn Findings.add(edit self, sorted: Batch) {
  claim @counts.is_sum_of(old @counts, sorted.counts)
  claim every pair: Pair {
    (@swaps.get(pair) else 0)
      == ((old @swaps).get(pair) else 0) + swaps_in(sorted.read1.reads, pair)
  }

  @counts.add(sorted.counts)
  for at, swapped in sorted.swaps {
    invariant every pair: Pair {
      (@swaps.get(pair) else 0)
        == ((old @swaps).get(pair) else 0) + sorted.swaps[..at].count(each => each == pair)
    }

    @swaps.get_or_insert(swapped, 0) += 1
  }

  strays = sorted.strays
  @swapped.add_all(strays.swapped)
  if @unknown_or_rescued is none and sorted.counts.rescued.sum() > 0 {
    @unknown_or_rescued = copy @unknown
  }

  @unknown.add_all(strays.unknown)
  if edit @unknown_or_rescued is some(both) { both.add_all(strays.unknown_or_rescued) }
}
