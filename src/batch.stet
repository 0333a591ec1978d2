// Judges one chunk of reads. Chunks don't depend on each other, so each core takes one.
import ./classifier { Classifier }
import ./fastq { Record }
import ./pairing { Pair, Verdict }

pub data Batch {
  bytes: List<u8>,  // the chunk's buffer
  records: List<Record>,
  verdicts: List<Verdict>,
  first_blank_line: Int?,  // if the chunk ends with blank lines
  counts: Counts,
  swaps: List<Pair>,

  // The tags of the unknown and tied reads, as FIRST+SECOND, which takes `tags_size` bytes.
  unknown_tags: List<u8>,
  tags_size: Size,
}

pub data Counts {
  by_sample: List<Int>,
  swapped: Int = 0,
  tied: Int = 0,
  unknown: Int = 0,
  untagged: Int = 0,
}

pub fn Counts.new(sample_count: Size) -> Counts {
  Counts { by_sample: List.filled(sample_count, 0) }
}

pub fn Counts.undecided(self) -> Int { @swapped + @tied + @unknown + @untagged }

pub fn Counts.total(self) -> Int { @by_sample.sum() + @undecided() }

pub fn Counts.add(edit self, other: Counts) {
  for sample, count in other.by_sample { @by_sample[sample] += count }
  @swapped += other.swapped
  @tied += other.tied
  @unknown += other.unknown
  @untagged += other.untagged
}

pub fn judge(classifier: Classifier, take chunk: fastq.Chunk) -> Batch {
  (first_length, second_length) = (classifier.first.length, classifier.second.length)
  parsed = fastq.parse(chunk, first_length, second_length)
  verdicts = classifier.classify(parsed.first_tags, parsed.second_tags)
  sample_count = classifier.pairing.pairs.size

  var counts = Counts(sample_count), swaps = List<Pair>(), unknown_tags = List<u8>()
  for at, verdict in verdicts {
    match verdict {
      :sample(sample) => counts.by_sample[sample] += 1
      :swap(pair) => {
        counts.swapped += 1
        swaps.push(pair)
      }
      :unknown if not parsed.records[at].has_tags => counts.untagged += 1
      :tie | :unknown => {
        if verdict is :tie { counts.tied += 1 } else { counts.unknown += 1 }
        unknown_tags.extend(parsed.first_tags.chunk(at, first_length))
        unknown_tags.push('+')
        unknown_tags.extend(parsed.second_tags.chunk(at, second_length))
      }
    }
  }

  ends_blank = (parsed.records.last()?.end else chunk.start) < chunk.end
  Batch {
    first_blank_line: if ends_blank { chunk.lines_before + 4 * verdicts.size + 1 } else { none },
    bytes: chunk.into_buffer(),
    records: take parsed.records,
    verdicts,
    counts,
    swaps,
    unknown_tags,
    tags_size: first_length + 1 + second_length,
  }
}
