// The last step that goes in order: adding up each chunk's findings, and dealing its reads.
import ./batch { Batch }
import ./fastq { Damaged }
import ./faults { Fault }
import ./findings { Findings }
import ./piles { Block, BlockSize, Piles }
import ./rules { Read, file_of, text_of }
import ./sheet { Sheet }

// A failure waits its turn as a batch does, so that the one that's reported is the input's first.
pub type Outcome = judged(Batch) | failed(Fault)

pub type Dealer {
  pub readonly piles: Piles,
  findings: Findings,
  first_blank_line: Int? = none,
  pub readonly position: Size = 0,  // how much of the input has been dealt
  pub readonly has_ended: Bool = false,

  // That much of the input is these reads, and then these blanks.
  pub readonly reads: ProofOnly<List<Read>> = proof_only([]),
  pub readonly blanks: ProofOnly<List<u8>> = proof_only([]),
}
  claim @position == text_of(@reads).size + @blanks.size
  claim rules.is_blank(@blanks) and @blanks.is_empty() == (@first_blank_line is none)
  // Every read so far is in the one pile that its verdict names, and has been counted once.
  claim every pile in 0..@piles.sample_count() + 1 {
    @piles.contents(pile) == file_of(@reads, pile, @piles.sample_count())
  }

  claim @findings.describes(@reads)

pub spec fn Dealer.text(self) -> [u8] { text_of(@reads) + @blanks }

pub fn Dealer.new(plate: Sheet, block_bytes: BlockSize) -> Dealer {
  claim result.text().is_empty() and result.piles.given.is_empty() and not result.has_ended
  claim result.piles.sample_count() == plate.samples.size

  Dealer { piles: Piles(plate.samples.size, block_bytes), findings: Findings(plate) }
}

// Returns the outcome's batch, or fails with what's wrong with the input.
pub fn Dealer.accept(self, take outcome: Outcome) -> Batch {
  claim if succeeds {
    outcome is :judged(judged) and judged == result and @can_take(result)
  }

  claim if outcome is :judged(judged) and @can_take(judged) { succeeds }

  // Only the input's end may be blank, and a chunk can't tell if that's where it is.
  has_text = outcome is :failed(:damaged(_, _))
    or (outcome is :judged(next) and not next.read1.records.is_empty())
  if @first_blank_line is some(line) and has_text {
    fail Fault.damaged(:read1, Damaged { line, problem: :no_header })
  }

  match take outcome {
    :failed(fault) => fail fault
    :judged(judged) => judged
  }
}

pub spec fn Dealer.can_take(self, judged: Batch) -> Bool {
  @blanks.is_empty() or judged.read1.reads.is_empty()
}

// Counts the next chunk, deals its reads, and returns the blocks that have filled. It uses the
// memory of those that have been `written` again.
pub fn Dealer.deal(edit self, judged: Batch, take written: List<Block>) -> List<Block> {
  // Proofs can't follow a chunk from core to core, so its place is checked here and in `finish`.
  require judged.read1.start == @position and not @has_ended
  proved require @can_take(judged)
  claim @text() == (old self).text() + judged.read1.text()
    and @reads == old @reads + judged.read1.reads
  claim @position == judged.read1.end and @has_ended == judged.read1.is_last
  claim @piles.given == old @piles.given + result
  claim @piles.sample_count() == (old @piles).sample_count()

  spec earlier = @findings.counts
  @findings.add(judged)
  proof batch.counts_add_up(@findings.counts, earlier, @reads, judged.counts, judged.read1.reads)
  @piles.recycle(written)
  full = @piles.deal(judged.read1.bytes, judged.read1.records, judged.read1.verdicts)
  prove every pile in 0..@piles.sample_count() + 1 {
    @piles.contents(pile) == file_of(@reads + judged.read1.reads, pile, @piles.sample_count())
  } by {
    dealt_is_file(judged, pile, @piles.sample_count(), judged.read1.reads.size)
  }

  @first_blank_line = @first_blank_line else judged.read1.first_blank_line
  (@position, @has_ended) = (judged.read1.end, judged.read1.is_last)
  (@reads, @blanks) =
    (proof_only(@reads + judged.read1.reads), proof_only(@blanks + judged.read1.blanks))
  full
}

proof fn dealt_is_file(judged: Batch, pile: Int, sample_count: Int, n: Size) {
  require n <= judged.read1.reads.size
  claim piles.dealt(
    judged.read1.bytes, judged.read1.records, judged.read1.verdicts, pile, sample_count, n,
  ) == file_of(judged.read1.reads[..n], pile, sample_count)

  if n > 0 { dealt_is_file(judged, pile, sample_count, n - 1) }
}

// Returns the blocks that never filled, and the findings.
pub fn Dealer.finish(take self) -> (List<Block>, Findings) {
  require @has_ended
  spec blocks = (old @piles).given + result.0
  claim piles.are_in_place(blocks) and every pile in 0..@piles.sample_count() + 1 {
    piles.joined(blocks, pile) == file_of(@reads, pile, @piles.sample_count())
  }

  claim result.1.describes(@reads)

  Dealer { piles: heaps, findings, .. } = take self
  (heaps.finish(), findings)
}
