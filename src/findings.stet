// What a whole run adds up to.
import ./batch { Batch, Counts }
import ./pairing { Pair }
import ./sheet { Sheet }
import ./tally { Tally }

// This keeps the tally to a few megabytes, and its counts within 0.001% of the unknown reads.
const unknown_capacity = 100_000

pub data Findings { counts: Counts, swaps: Map<Pair, Int>, unknown: Tally }

pub fn Findings.new(plate: Sheet) -> Findings {
  tags_size = plate.length(:first) + 1 + plate.length(:second)
  Findings {
    counts: Counts(plate.samples.size),
    swaps: Map(),
    unknown: Tally(unknown_capacity, tags_size),
  }
}

// Tags are added one at a time and in order, so the tally doesn't depend on where chunks end.
pub fn Findings.add(edit self, sorted: Batch) {
  @counts.add(sorted.counts)
  for pair in sorted.swaps { @swaps.increment(pair) }
  for tags in sorted.unknown_tags.chunks(sorted.tags_size) { @unknown.add(tags) }
}
