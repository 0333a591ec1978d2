// Judges a chunk of reads, and any mates. Chunks are independent, so each core takes one.
import ./classifier { Classifier }
import ./fastq { Chunk }
import ./faults { Fault }
import ./lockstep { Chunks }
import ./matching
import ./mates
import ./places { Places }
import ./rules { Read }
import ./sample_lookup { BarcodePair, Verdict }
import ./strays { Strays }
import ./stretch { Stretch }
import ./tagging { Tagged }

pub type Batch {
  pub readonly read1: Stretch,
  pub readonly read2: Stretch?,
  pub readonly counts: Counts,
  pub readonly swapped_barcodes: List<BarcodePair>,  // the barcodes that each swap matched
  pub readonly strays: Strays,
}
  claim if @read2 is some(second) { rules.are_in_step(@read1.reads, second.reads) }
  // A pair is counted once.
  claim @counts.describes(@read1.reads)
  claim every pair: BarcodePair {
    @swapped_barcodes.count(each => each == pair) == swaps_in(@read1.reads, pair)
  }

pub spec fn swaps_in(reads: [Read], pair: BarcodePair) -> Int {
  reads.count(each => each.verdict == :swap(pair))
}

pub fn Batch.into_buffers(take self) -> List<List<u8>> {
  Batch { read1, read2, .. } = take self
  var buffers: List<List<u8>> = [read1.into_buffer()]
  if take read2 is some(second) { buffers.push(second.into_buffer()) }
  buffers
}

pub data Counts {
  by_sample: List<Int>,
  rescued: List<Int>,  // by sample. These are in `by_sample` too.
  swapped: Int = 0,
  tied: Int = 0,
  unknown: Int = 0,
  untagged: Int = 0,
}

// Each count is that of the reads with its verdict, and together they count every read once.
pub spec fn Counts.describes(self, reads: [Read]) -> Bool {
  opaque

  (every sample, count in @by_sample {
    count
      == reads.count(each => each.verdict is :sample(given) | :rescued(given) and given == sample)
  })
    and @rescued.size == @by_sample.size
    and (every sample, count in @rescued {
      count == reads.count(each => each.verdict is :rescued(given) and given == sample)
    })
    and @rescued.sum() == reads.count(each => each.verdict is :rescued(_))
    and @swapped == reads.count(each => each.verdict is :swap(_))
    and @tied == reads.count(each => each.verdict is :tie)
    and @unknown == reads.count(each => each.verdict is :unknown and each.has_tags)
    and @untagged == reads.count(each => each.verdict is :unknown and not each.has_tags)
    and @by_sample.sum() + @swapped + @tied + @unknown + @untagged == reads.size
}

pub fn Counts.new(sample_count: Size) -> Counts {
  claim result.by_sample.size == sample_count and result.describes([])

  Counts { by_sample: List.filled(sample_count, 0), rescued: List.filled(sample_count, 0) }
}

pub fn Counts.undecided(self) -> Int { @swapped + @tied + @unknown + @untagged }

pub fn Counts.total(self) -> Int {
  claim result == @by_sample.sum() + @swapped + @tied + @unknown + @untagged

  @by_sample.sum() + @undecided()
}

pub fn Counts.add(edit self, other: Counts) {
  require other.by_sample.size == @by_sample.size, other.rescued.size == @rescued.size
  claim @is_sum_of(old self, other)

  for sample, count in other.by_sample { @by_sample[sample] += count }
  for sample, count in other.rescued { @rescued[sample] += count }
  @swapped += other.swapped
  @tied += other.tied
  @unknown += other.unknown
  @untagged += other.untagged
}

pub spec fn Counts.is_sum_of(self, a: Counts, b: Counts) -> Bool {
  @by_sample.size == a.by_sample.size == b.by_sample.size
    and (every at, count in @by_sample { count == a.by_sample[at] + b.by_sample[at] })
    and @by_sample.sum() == a.by_sample.sum() + b.by_sample.sum()
    and @rescued.size == a.rescued.size == b.rescued.size
    and (every at, count in @rescued { count == a.rescued[at] + b.rescued[at] })
    and @rescued.sum() == a.rescued.sum() + b.rescued.sum()
    and @swapped == a.swapped + b.swapped
    and @tied == a.tied + b.tied
    and @unknown == a.unknown + b.unknown
    and @untagged == a.untagged + b.untagged
}

pub proof fn counts_add_up(sum: Counts, a: Counts, earlier: [Read], b: Counts, later: [Read]) {
  require sum.is_sum_of(a, b), a.describes(earlier), b.describes(later)
  claim sum.describes(earlier + later)

  // Each count of the joined reads is the sum of that count in the two parts.
  unfold a.describes(earlier)
  unfold b.describes(later)
  unfold sum.describes(earlier + later)
}

// The tags are `inside` the reads, or else in their headers.
pub fn judge(classifier: Classifier, inside: Places?, take chunks: Chunks) -> Batch fails Fault {
  claim if succeeds { result.is_from(chunks, classifier, inside) }

  Chunks { read1, read2 } = take chunks
  if take read2 is some(second) {
    judge_mates(classifier, inside, read1, second)
  } else {
    judge_singles(classifier, inside, read1)
  }
}

fn judge_singles(classifier: Classifier, inside: Places?, take chunk: Chunk) -> Batch fails Fault {
  claim if succeeds { result.is_from(Chunks { read1: chunk }, classifier, inside) }

  lengths = (classifier.first.length, classifier.second.length)
  parsed = fastq.parse(chunk, lengths.0, lengths.1) catch damage {
    fail Fault.damaged(:read1, damage)
  }

  tags = tagging.find_tags(inside, lengths, chunk.buffer[..chunk.end], parsed, [], [])
  verdicts = classifier.classify(tags.first, tags.second)
  read1 = Stretch(chunk, take parsed.records, proof_only(tags.has_tags), verdicts, inside, :read1)
  counted(classifier, tags, read1, none)
}

fn judge_mates(
  classifier: Classifier,
  inside: Places?,
  take first: Chunk,
  take second: Chunk,
) -> Batch fails Fault {
  claim if succeeds {
    result.is_from(Chunks { read1: first, read2: second }, classifier, inside)
  }

  lengths = (classifier.first.length, classifier.second.length)
  (firsts, seconds) = mates.parse_in_step(first, second, lengths, inside is none)
  (bytes, mate_bytes) = (first.buffer[..first.end], second.buffer[..second.end])
  tags = tagging.find_tags(inside, lengths, bytes, firsts, mate_bytes, seconds.records)
  verdicts = classifier.classify(tags.first, tags.second)
  read1 = Stretch(first, firsts.records, proof_only(tags.has_tags), verdicts, inside, :read1)
  read2 = Stretch(second, seconds.records, proof_only(tags.has_tags), verdicts, inside, :read2)
  counted(classifier, tags, read1, read2)
}

fn counted(
  classifier: Classifier,
  tags: Tagged,
  take read1: Stretch,
  take read2: Stretch?,
) -> Batch {
  proved require if read2 is some(second) { rules.are_in_step(read1.reads, second.reads) }
  proved require read1.reads.size == tags.has_tags.size
    and every at, each in read1.reads { each.has_tags == tags.has_tags[at] }
  claim result.read1 == read1 and result.read2 == read2

  (counts, swapped_barcodes, strays) = count_up(classifier, tags, read1.verdicts, read1.reads)
  Batch { read1, read2, counts, swapped_barcodes, strays }
}

// The reads are those of the chunks, mates agree, and each read or pair is judged by its own tags.
pub spec fn Batch.is_from(self, chunks: Chunks, classifier: Classifier, inside: Places?) -> Bool {
  @read1.is_from(chunks.read1, inside, :read1) and match (@read2, chunks.read2) {
    (none, none) => every each in @read1.reads { is_judged(each, [], classifier, inside) }
    (some(second), some(chunk)) => second.is_from(chunk, inside, :read2)
      and every at, each in @read1.reads {
        second.reads.get(at) is some(mate)
          and rules.are_mates(each.text, mate.text, inside is none)
          and is_judged(each, mate.text, classifier, inside)
      }
    else => false
  }
}

spec fn is_judged(each: Read, mate: [u8], classifier: Classifier, inside: Places?) -> Bool {
  each.has_tags == rules.has_tags_to_judge(inside, each.text, mate)
    and classifier.gives(
      each.verdict,
      rules.tag_to_judge(inside, each.text, mate, :first, classifier.first.length),
      rules.tag_to_judge(inside, each.text, mate, :second, classifier.second.length),
    )
}

// Missing tags are matched as unreadable ones, but that never puts their reads in another count.
proof fn read_without_tags_is_untagged(
  each: Read,
  mate: [u8],
  sorter: Classifier,
  inside: Places?,
) {
  require sorter.tolerance.first < sorter.first.length, is_judged(each, mate, sorter, inside)
  require sorter.lookup.rescue is not some(:second)
    or sorter.tolerance.second < sorter.second.length
  require not rules.has_tags_to_judge(inside, each.text, mate)
  claim each.verdict is :unknown and not each.has_tags

  matching.unreadable_tag_is_unknown(
    sorter.first,
    rules.tag_to_judge(inside, each.text, mate, :first, sorter.first.length),
    sorter.tolerance.first,
  )

  if sorter.lookup.rescue is some(:second) {
    matching.unreadable_tag_is_unknown(
      sorter.second,
      rules.tag_to_judge(inside, each.text, mate, :second, sorter.second.length),
      sorter.tolerance.second,
    )
  }
}

pub proof fn reads_without_tags_are_untagged(
  counts: Counts,
  reads: [Read],
  seconds: [List<u8>],
  sorter: Classifier,
  inside: Places?,
) {
  require sorter.tolerance.first < sorter.first.length, counts.describes(reads)
  require sorter.lookup.rescue is not some(:second)
    or sorter.tolerance.second < sorter.second.length
  require seconds.size == reads.size and every at, each in reads {
    is_judged(each, seconds[at], sorter, inside)
      and not rules.has_tags_to_judge(inside, each.text, seconds[at])
  }

  claim counts.untagged == counts.total()

  prove every at, each in reads { each.verdict is :unknown and not each.has_tags } by {
    read_without_tags_is_untagged(each, seconds[at], sorter, inside)
  }
}

// Returns the counts, the swapped barcodes and the strays.
fn count_up(
  classifier: Classifier,
  tags: Tagged,
  verdicts: [Verdict],
  reads: ProofOnly<List<Read>>,
) -> (Counts, List<BarcodePair>, Strays) {
  proved require reads.size == verdicts.size == tags.has_tags.size and every at, each in reads {
    each.verdict == verdicts[at] and each.has_tags == tags.has_tags[at]
  }

  claim result.0.describes(reads)
  claim every pair: BarcodePair {
    result.1.count(each => each == pair) == swaps_in(reads, pair)
  }

  var counts = Counts(classifier.sample_count())
  var swapped_barcodes = List<BarcodePair>()
  var strays = Strays(classifier.key_format())
  for at, verdict in verdicts {
    invariant counts.describes(reads[..at])

    proof unfold counts.describes(reads[..at])
    match verdict {
      :sample(sample) => counts.by_sample[sample] += 1
      :rescued(sample) => {
        counts.by_sample[sample] += 1
        counts.rescued[sample] += 1
        strays.add(:rescued, tags, at)
      }
      :swap(pair) => {
        counts.swapped += 1
        swapped_barcodes.push(pair)
        strays.add(:swap, tags, at)
      }
      :unknown if not tags.has_tags[at] => counts.untagged += 1
      :tie | :unknown => {
        if verdict is :tie { counts.tied += 1 } else { counts.unknown += 1 }
        strays.add(:unknown, tags, at)
      }
    }
  }

  (counts, swapped_barcodes, strays)
}
