// What a whole run adds up to.
import ./batch { Batch, Counts, swaps_in }
import ./classifier { Classifier }
import ./rules { Read }
import ./sample_lookup { BarcodePair }
import ./strays { StrayTallies }
import ./tally

// This keeps a tally to a few megabytes, and its counts within 0.001% of the reads that it's given.
const tally_capacity = 100_000

pub data Findings {
  counts: Counts,
  swaps_by_barcodes: Map<BarcodePair, Int>,
  tallies: StrayTallies,
}

pub spec fn Findings.describes(self, reads: [Read]) -> Bool {
  @counts.describes(reads) and every pair: BarcodePair {
    (@swaps_by_barcodes.get(pair) else 0) == swaps_in(reads, pair)
  }
}

pub fn Findings.new(classifier: Classifier, capacity: tally.Capacity = tally_capacity) -> Findings {
  claim result.describes([])

  Findings {
    counts: Counts(classifier.sample_count()),
    swaps_by_barcodes: Map(),
    tallies: StrayTallies(classifier.key_format(), capacity),
  }
}

pub fn Findings.add(edit self, sorted: Batch) {
  claim @counts.is_sum_of(old @counts, sorted.counts)
  claim every pair: BarcodePair {
    (@swaps_by_barcodes.get(pair) else 0)
      == ((old @swaps_by_barcodes).get(pair) else 0) + swaps_in(sorted.read1.reads, pair)
  }

  @counts.add(sorted.counts)
  for at, barcodes in sorted.swapped_barcodes {
    invariant every pair: BarcodePair {
      (@swaps_by_barcodes.get(pair) else 0)
        == ((old @swaps_by_barcodes).get(pair) else 0)
          + sorted.swapped_barcodes[..at].count(each => each == pair)
    }

    @swaps_by_barcodes.get_or_insert(barcodes, 0) += 1
  }

  @tallies.add(sorted.strays)
}
