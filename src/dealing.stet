// The last step that goes in order: adding up each chunk's findings, and dealing its reads.
import ./batch { Batch }
import ./classifier { Classifier }
import ./fastq { Damaged, Mate }
import ./faults { Fault }
import ./file_dealer { FileDealer }
import ./findings { Findings }
import ./piles { Block, BlockSize }
import ./rules

// A failure waits its turn as a batch does, so that the one that's reported is the input's first.
pub type Outcome = judged(Batch) | failed(Fault)

pub data Blocks { read1: List<Block> = [], read2: List<Block> = [] }

pub type Dealer {
  pub readonly read1: FileDealer,
  pub readonly read2: FileDealer?,
  findings: Findings,
}
  // The two files are in step so far, and mates have gone to the same pile.
  claim if @read2 is some(second) { rules.are_in_step(@read1.reads, second.reads) }
  // Every read or pair so far has been counted once.
  claim @findings.describes(@read1.reads)

pub fn Dealer.new(classifier: Classifier, is_paired: Bool, block_bytes: BlockSize) -> Dealer {
  spec samples = classifier.sheet.samples
  claim result.read1.is_new(samples.size) and is_paired == (result.read2 is not none)
  claim if result.read2 is some(second) { second.is_new(samples.size) }

  Dealer {
    read1: FileDealer(classifier.sample_count(), block_bytes),
    read2: if is_paired { FileDealer(classifier.sample_count(), block_bytes) } else { none },
    findings: Findings(classifier),
  }
}

// Returns the outcome's batch, or fails with what's wrong with the input.
pub fn Dealer.accept(self, take outcome: Outcome) -> Batch {
  claim if succeeds {
    outcome is :judged(judged) and judged == result and @can_take(result)
  }

  claim if outcome is :judged(judged) and @can_take(judged) { succeeds }

  check_blank_lines(@read1, :read1, outcome)
  if @read2 is some(second) { check_blank_lines(second, :read2, outcome) }
  match take outcome {
    :failed(fault) => fail fault
    :judged(judged) => judged
  }
}

// Only a file's end may be blank, and a chunk can't tell if that's where it is.
fn check_blank_lines(file: FileDealer, mate: Mate, next: Outcome) {
  if file.first_blank_line is some(line) and has_text(next, mate) {
    fail Fault.damaged(mate, Damaged { line, problem: :no_header })
  }
}

fn has_text(outcome: Outcome, mate: Mate) -> Bool {
  match outcome {
    :judged(next) if mate is :read1 => not next.read1.records.is_empty()
    :judged(next) => next.read2 is some(second) and not second.records.is_empty()
    :failed(:damaged(file, _)) => file == mate
    :failed(:ended(file, _)) => file != mate
    :failed(:not_mates(_, _, _)) => true
    :failed(:unreadable(_, _)) => false
  }
}

pub spec fn Dealer.can_take(self, judged: Batch) -> Bool {
  @read1.can_take(judged.read1)
    and if @read2 is some(second) and judged.read2 is some(next) { second.can_take(next) }
}

// Counts the next chunk, deals its reads, and returns the blocks that have filled. It uses the
// memory of those that have been `written` again.
pub fn Dealer.deal(edit self, judged: Batch, take written: Blocks) -> Blocks {
  require (judged.read2 is none) == (@read2 is none) and not @has_ended()
  proved require @can_take(judged)
  claim @read1.has_dealt(old @read1, judged.read1, result.read1)
  claim if (old @read2) is some(before) and judged.read2 is some(next) {
    @read2 is some(second) and second.has_dealt(before, next, result.read2)
  } else {
    @read2 is none and result.read2.is_empty()
  }

  spec earlier = @findings.counts
  @findings.add(judged)
  proof batch.counts_add_up(
    @findings.counts, earlier, @read1.reads, judged.counts, judged.read1.reads,
  )
  Blocks { read1: spares, read2: mates_spares } = take written
  var full = Blocks { read1: @read1.deal(judged.read1, spares) }
  if edit @read2 is some(second) and judged.read2 is some(next) {
    full.read2 = second.deal(next, mates_spares)
  }

  full
}

pub fn Dealer.has_ended(self) -> Bool { @read1.has_ended and (@read2?.has_ended else true) }

// Returns the blocks that never filled, and the findings.
pub fn Dealer.finish(take self) -> (Blocks, Findings) {
  claim @read1.is_finished_by(result.0.read1) and result.1.describes(@read1.reads)

  // Both files have been dealt to their ends, and were in step all the way.
  claim if @read2 is some(second) {
    second.is_finished_by(result.0.read2) and rules.are_in_step(@read1.reads, second.reads)
  } else {
    result.0.read2.is_empty()
  }

  Dealer { read1, read2, findings } = take self
  var last = Blocks { read1: read1.finish() }
  if take read2 is some(second) { last.read2 = second.finish() }
  (last, findings)
}
