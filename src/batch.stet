// Sorts one chunk of reads into piles. Chunks don't depend on each other, so each core takes one.
import ./classifier { Classifier }
import ./fastq { Record }
import ./pairing { Pair, Verdict }

pub data Batch {
  // The records of each sample, in the sheet's order, and last the undecided ones.
  piles: List<List<u8>>,
  counts: Counts,
  swaps: List<Pair>,

  // The tags of the unknown and tied reads, as FIRST+SECOND, which takes `tags_size` bytes.
  unknown_tags: List<u8>,
  tags_size: Size,
}

pub data Counts {
  by_sample: List<Int>,
  swapped: Int = 0,
  tied: Int = 0,
  unknown: Int = 0,
  untagged: Int = 0,
}

pub fn Counts.new(sample_count: Size) -> Counts {
  Counts { by_sample: List.filled(sample_count, 0) }
}

pub fn Counts.undecided(self) -> Int { @swapped + @tied + @unknown + @untagged }

pub fn Counts.total(self) -> Int { @by_sample.sum() + @undecided() }

pub fn Counts.add(edit self, other: Counts) {
  for sample, count in other.by_sample { @by_sample[sample] += count }
  @swapped += other.swapped
  @tied += other.tied
  @unknown += other.unknown
  @untagged += other.untagged
}

pub fn sort_chunk(classifier: Classifier, chunk: fastq.Chunk) -> Batch {
  (first_length, second_length) = (classifier.first.length, classifier.second.length)
  parsed = fastq.parse(chunk, first_length, second_length)
  verdicts = classifier.classify(parsed.first_tags, parsed.second_tags)
  sample_count = classifier.pairing.pairs.size

  var counts = Counts(sample_count), swaps = List<Pair>(), unknown_tags = List<u8>()
  for at, verdict in verdicts {
    match verdict {
      :sample(sample) => counts.by_sample[sample] += 1
      :swap(pair) => {
        counts.swapped += 1
        swaps.push(pair)
      }
      :unknown if not parsed.records[at].has_tags => counts.untagged += 1
      :tie | :unknown => {
        if verdict is :tie { counts.tied += 1 } else { counts.unknown += 1 }
        unknown_tags.extend(parsed.first_tags.chunk(at, first_length))
        unknown_tags.push('+')
        unknown_tags.extend(parsed.second_tags.chunk(at, second_length))
      }
    }
  }

  piles = deal(chunk.bytes, parsed.records, verdicts, sample_count)
  Batch { piles, counts, swaps, unknown_tags, tags_size: first_length + 1 + second_length }
}

fn pile_of(verdict: Verdict, sample_count: Size) -> Size {
  match verdict {
    :sample(sample) => sample
    :swap(_) | :tie | :unknown => sample_count
  }
}

// Copies each record to the pile that its verdict names.
fn deal(bytes: [u8], records: [Record], verdicts: [Verdict], sample_count: Size) -> List<List<u8>> {
  require verdicts.size == records.size
  require every verdict in verdicts {
    if verdict is :sample(sample) { sample < sample_count }
  }

  claim result.size == sample_count + 1
  claim every pile in 0..result.size {
    result[pile] == dealt(
      bytes,
      records,
      verdicts,
      if pile < sample_count { pile } else { none },
      records.size,
    )
  }

  var sizes = List.filled(sample_count + 1, 0)
  for at, record in records {
    sizes[pile_of(verdicts[at], sample_count)] += record.end - record.start
  }

  var piles = List.filled(sample_count + 1, List<u8>())
  for pile, size in sizes { piles[pile].reserve_exact(size) }
  for at, record in records {
    piles[pile_of(verdicts[at], sample_count)].extend(bytes[record.start..record.end])
  }

  piles
}

// Those of the first n records that were given to this sample, or to none, whole and in order.
spec fn dealt(bytes: [u8], records: [Record], verdicts: [Verdict], owner: Int?, n: Int) -> [u8] {
  record = records.get(n - 1) else return []
  before = dealt(bytes, records, verdicts, owner, n - 1)
  belongs = if verdicts.get(n - 1) is some(:sample(sample)) {
    owner == sample
  } else {
    owner is none
  }

  if belongs { before + (bytes.slice(record.start, record.end) else []) } else { before }
}
