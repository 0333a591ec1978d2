// Judges one chunk of reads. Chunks don't depend on each other, so each core takes one.
import ./classifier { Classifier }
import ./fastq { Record }
import ./matching
import ./pairing { Pair, Verdict }
import ./rules { Read }

pub type Batch {
  pub readonly bytes: List<u8>,  // the chunk's buffer
  pub readonly start: Size,      // where the chunk is in the whole input
  pub readonly end: Size,
  pub readonly is_last: Bool,
  pub readonly records: List<Record>,
  pub readonly verdicts: List<Verdict>,
  pub readonly first_blank_line: Int?,  // if the chunk ends with blank lines
  pub readonly counts: Counts,
  pub readonly swaps: List<Pair>,

  // The tags of the unknown and tied reads, as FIRST+SECOND, which takes `tags_size` bytes.
  pub readonly unknown_tags: List<u8>,
  pub readonly tags_size: Size,

  // The chunk is these reads, and then these blanks.
  pub readonly reads: ProofOnly<List<Read>>,
  pub readonly blanks: ProofOnly<List<u8>>,
}
  claim @reads.size == @records.size == @verdicts.size and every at, each in @reads {
    each.text == @records[at].text(@bytes) and each.verdict == @verdicts[at]
  }

  claim rules.is_blank(@blanks) and @blanks.is_empty() == (@first_blank_line is none)
  claim @end - @start == rules.text_of(@reads).size + @blanks.size
  claim @counts.describes(@reads)
  claim every pair: Pair { @swaps.count(each => each == pair) == swaps_in(@reads, pair) }

pub spec fn Batch.text(self) -> [u8] { rules.text_of(@reads) + @blanks }

pub spec fn swaps_in(reads: [Read], pair: Pair) -> Int {
  reads.count(each => each.verdict == :swap(pair))
}

pub fn Batch.into_buffer(take self) -> List<u8> {
  Batch { bytes, .. } = take self
  bytes
}

pub data Counts {
  by_sample: List<Int>,
  swapped: Int = 0,
  tied: Int = 0,
  unknown: Int = 0,
  untagged: Int = 0,
}

// Each count is that of the reads with its verdict, and together they count every read once.
pub spec fn Counts.describes(self, reads: [Read]) -> Bool {
  opaque

  (every sample, count in @by_sample {
    count == reads.count(each => each.verdict is :sample(given) and given == sample)
  })
    and @swapped == reads.count(each => each.verdict is :swap(_))
    and @tied == reads.count(each => each.verdict is :tie)
    and @unknown == reads.count(each => each.verdict is :unknown and rules.has_tags(each.text))
    and @untagged == reads.count(each => each.verdict is :unknown and not rules.has_tags(each.text))
    and @by_sample.sum() + @swapped + @tied + @unknown + @untagged == reads.size
}

pub fn Counts.new(sample_count: Size) -> Counts {
  claim result.by_sample.size == sample_count and result.describes([])

  Counts { by_sample: List.filled(sample_count, 0) }
}

pub fn Counts.undecided(self) -> Int { @swapped + @tied + @unknown + @untagged }

pub fn Counts.total(self) -> Int {
  claim result == @by_sample.sum() + @swapped + @tied + @unknown + @untagged

  @by_sample.sum() + @undecided()
}

pub fn Counts.add(edit self, other: Counts) {
  require other.by_sample.size == @by_sample.size
  claim @is_sum_of(old self, other)

  for sample, count in other.by_sample { @by_sample[sample] += count }
  @swapped += other.swapped
  @tied += other.tied
  @unknown += other.unknown
  @untagged += other.untagged
}

pub spec fn Counts.is_sum_of(self, a: Counts, b: Counts) -> Bool {
  @by_sample.size == a.by_sample.size == b.by_sample.size
    and (every at, count in @by_sample { count == a.by_sample[at] + b.by_sample[at] })
    and @by_sample.sum() == a.by_sample.sum() + b.by_sample.sum()
    and @swapped == a.swapped + b.swapped
    and @tied == a.tied + b.tied
    and @unknown == a.unknown + b.unknown
    and @untagged == a.untagged + b.untagged
}

pub proof fn counts_add_up(sum: Counts, a: Counts, earlier: [Read], b: Counts, later: [Read]) {
  require sum.is_sum_of(a, b), a.describes(earlier), b.describes(later)
  claim sum.describes(earlier + later)

  unfold a.describes(earlier)
  unfold b.describes(later)
  unfold sum.describes(earlier + later)
}

pub fn judge(classifier: Classifier, take chunk: fastq.Chunk) -> Batch {
  claim if succeeds { result.is_from(chunk, classifier) }

  (first_length, second_length) = (classifier.first.length, classifier.second.length)
  parsed = fastq.parse(chunk, first_length, second_length)
  spec bytes = chunk.buffer[..chunk.end]
  verdicts = classifier.classify(parsed.first_tags, parsed.second_tags)
  prove verdicts.size == parsed.records.size
  spec reads = range_list(0, verdicts.size)
    .map(at => Read { text: parsed.records[at].text(bytes), verdict: verdicts[at] })
  prove every at, each in reads {
    each.text == parsed.records[at].text(bytes) and each.verdict == verdicts[at]
  }

  prove every each in reads { rules.is_record(each.text) and is_judged(each, classifier) }
  proof fastq.join_up(reads, parsed.records, bytes, chunk.start, reads.size)
  (counts, swaps, unknown_tags) = count_up(classifier, parsed, verdicts, proof_only(reads))

  records_end = parsed.records.last()?.end else chunk.start
  ends_blank = records_end < chunk.end
  Batch {
    first_blank_line: if ends_blank { chunk.lines_before + 4 * verdicts.size + 1 } else { none },
    start: chunk.bytes_before,
    end: chunk.bytes_before + chunk.end - chunk.start,
    is_last: chunk.is_last,
    reads: proof_only(reads),
    blanks: proof_only(bytes[records_end..]),
    bytes: chunk.into_buffer(),
    records: take parsed.records,
    verdicts,
    counts,
    swaps,
    unknown_tags,
    tags_size: first_length + 1 + second_length,
  }
}

// The reads are all of the chunk but its last blanks, and each is judged by its own header.
pub spec fn Batch.is_from(self, chunk: fastq.Chunk, classifier: Classifier) -> Bool {
  @text() == chunk.text()
    and @start == chunk.bytes_before
    and @is_last == chunk.is_last
    and every each in @reads { rules.is_record(each.text) and is_judged(each, classifier) }
}

spec fn is_judged(each: Read, classifier: Classifier) -> Bool {
  classifier.gives(
    each.verdict,
    rules.tag_of(each.text, :first, classifier.first.length),
    rules.tag_of(each.text, :second, classifier.second.length),
  )
}

// Missing tags are matched as unreadable ones, but that never puts their reads in another count.
pub proof fn reads_without_tags_are_untagged(counts: Counts, reads: [Read], sorter: Classifier) {
  require sorter.tolerance.first < sorter.first.length, counts.describes(reads)
  require every each in reads { is_judged(each, sorter) and not rules.has_tags(each.text) }
  claim counts.untagged == counts.total()

  prove every each in reads { each.verdict is :unknown } by {
    unfold rules.tag_of(each.text, :first, sorter.first.length)
    matching.unreadable_tag_is_unknown(
      sorter.first,
      rules.tag_of(each.text, :first, sorter.first.length),
      sorter.tolerance.first,
    )
  }
}

// Returns the counts, the swaps and the unknown tags.
fn count_up(
  classifier: Classifier,
  parsed: fastq.Parsed,
  verdicts: [Verdict],
  reads: ProofOnly<List<Read>>,
) -> (Counts, List<Pair>, List<u8>) {
  proved require reads.size == verdicts.size == parsed.records.size and every at, each in reads {
    each.verdict == verdicts[at] and rules.has_tags(each.text) == parsed.records[at].has_tags
  }

  claim result.0.describes(reads)
  claim every pair: Pair {
    result.1.count(each => each == pair) == swaps_in(reads, pair)
  }

  var counts = Counts(classifier.pairing.pairs.size)
  var swaps = List<Pair>()
  var unknown_tags = List<u8>()
  for at, verdict in verdicts {
    invariant counts.describes(reads[..at])

    proof unfold counts.describes(reads[..at])
    match verdict {
      :sample(sample) => counts.by_sample[sample] += 1
      :swap(pair) => {
        counts.swapped += 1
        swaps.push(pair)
      }
      :unknown if not parsed.records[at].has_tags => counts.untagged += 1
      :tie | :unknown => {
        if verdict is :tie { counts.tied += 1 } else { counts.unknown += 1 }
        unknown_tags.extend(parsed.first_tags.chunk(at, classifier.first.length))
        unknown_tags.push('+')
        unknown_tags.extend(parsed.second_tags.chunk(at, classifier.second.length))
      }
    }
  }

  (counts, swaps, unknown_tags)
}
