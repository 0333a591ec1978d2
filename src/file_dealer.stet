// Deals one file's reads to its piles.
import ./piles { Block, BlockSize, Piles }
import ./rules { Read, file_of, text_of }
import ./stretch { Stretch }

pub type FileDealer {
  pub readonly piles: Piles,
  pub readonly first_blank_line: Int? = none,
  pub readonly position: Size = 0,  // how much of the file has been dealt
  pub readonly has_ended: Bool = false,

  // That much of the file is these reads, and then these blanks.
  pub readonly reads: ProofOnly<List<Read>> = proof_only([]),
  pub readonly blanks: ProofOnly<List<u8>> = proof_only([]),
}
  claim @position == text_of(@reads).size + @blanks.size
  claim rules.is_blank(@blanks) and @blanks.is_empty() == (@first_blank_line is none)
  // Every read so far is in the one pile that its verdict names.
  claim every pile in 0..@piles.sample_count() + 1 {
    @piles.contents(pile) == file_of(@reads, pile, @piles.sample_count())
  }

pub spec fn FileDealer.text(self) -> [u8] { text_of(@reads) + @blanks }

pub spec fn FileDealer.is_new(self, sample_count: Int) -> Bool {
  @reads.is_empty()
    and @text().is_empty()
    and @piles.given.is_empty()
    and not @has_ended
    and @piles.sample_count() == sample_count
}

pub fn FileDealer.new(sample_count: Size, block_bytes: BlockSize) -> FileDealer {
  claim result.is_new(sample_count)

  FileDealer { piles: Piles(sample_count, block_bytes) }
}

pub spec fn FileDealer.can_take(self, next: Stretch) -> Bool {
  @blanks.is_empty() or next.reads.is_empty()
}

// Deals the next reads, and returns the blocks that have filled. It uses the memory of those that
// have been `written` again.
pub fn FileDealer.deal(edit self, next: Stretch, take written: List<Block>) -> List<Block> {
  // Proofs can't follow a chunk from core to core, so its place is checked here and in `finish`.
  require next.start == @position and (next.end == @position or not @has_ended)
  proved require @can_take(next)
  claim @has_dealt(old self, next, result)

  @piles.recycle(written)
  full = @piles.deal(next.bytes, next.records, next.verdicts)
  prove every pile in 0..@piles.sample_count() + 1 {
    @piles.contents(pile) == file_of(@reads + next.reads, pile, @piles.sample_count())
  } by {
    dealt_is_file(next, pile, @piles.sample_count(), next.reads.size)
  }

  @first_blank_line = @first_blank_line else next.first_blank_line
  (@position, @has_ended) = (next.end, next.is_last)
  (@reads, @blanks) = (proof_only(@reads + next.reads), proof_only(@blanks + next.blanks))
  full
}

pub spec fn FileDealer.has_dealt(self, before: FileDealer, next: Stretch, full: [Block]) -> Bool {
  @text() == before.text() + next.text()
    and @reads == before.reads + next.reads
    and @position == next.end
    and @has_ended == next.is_last
    and @piles.given == before.piles.given + full
    and @piles.sample_count() == before.piles.sample_count()
}

proof fn dealt_is_file(next: Stretch, pile: Int, sample_count: Int, n: Size) {
  require n <= next.reads.size
  claim piles.dealt(next.bytes, next.records, next.verdicts, pile, sample_count, n)
    == file_of(next.reads[..n], pile, sample_count)

  if n > 0 { dealt_is_file(next, pile, sample_count, n - 1) }
}

// Returns the blocks that never filled.
pub fn FileDealer.finish(take self) -> List<Block> {
  require @has_ended
  claim @is_finished_by(result)

  FileDealer { piles: heaps, .. } = take self
  heaps.finish()
}

// The whole file has been dealt, and with these last blocks, each pile has just its reads.
pub spec fn FileDealer.is_finished_by(self, last: [Block]) -> Bool {
  blocks = @piles.given + last
  @has_ended and piles.are_in_place(blocks) and every pile in 0..@piles.sample_count() + 1 {
    piles.joined(blocks, pile) == file_of(@reads, pile, @piles.sample_count())
  }
}
