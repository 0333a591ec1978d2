// Gathers each sample's reads, and the undecided ones, into blocks for writing.
//
// All but a file's last block have the same size, which is a power of two. The system then caches
// each in one piece, and never has to send the same page to the disk twice.
import ./fastq { Record }
import ./rules
import ./sample_lookup { Verdict }

// Part of a pile's file. The piles are the samples, in the sheet's order, and then the undecided.
pub data Block { pile: Size, offset: Size, bytes: List<u8> }

pub type BlockSize = Size where it > 0

// A run took 4% longer with 32 KB, and no less with 128 KB.
const usual_block_bytes = 64 << 10
const page_bytes = 4 << 10
const memory_to_aim_for = 64 << 20

pub fn block_size_for(sample_count: Size) -> BlockSize {
  var size: BlockSize = usual_block_bytes
  while size > page_bytes and sample_count > memory_to_aim_for / size { size /= 2 }
  size
}

// `filling` has the block that each pile is in the middle of, and `spares` is memory to use again.
pub type Piles {
  block_bytes: BlockSize,
  filling: List<Block>,
  spares: List<List<u8>> = [],
  pub readonly given: ProofOnly<List<Block>> = proof_only([]),  // all that `deal` has returned
}
  claim not @filling.is_empty()
  claim every at, block in @filling { block.pile == at and block.bytes.size < @block_bytes }
  claim are_in_place(@given)
  claim every at, block in @filling { block.offset == joined(@given, at).size }

pub spec fn Piles.sample_count(self) -> Int { @filling.size - 1 }

// All that a pile has been dealt: its full blocks, and then the one that it's filling.
pub spec fn Piles.contents(self, pile: Int) -> [u8] {
  block = @filling.get(pile) else return []
  joined(@given, pile) + block.bytes
}

// The bytes of a pile's blocks, one after another.
pub spec fn joined(blocks: [Block], pile: Int) -> [u8] {
  block = blocks.last() else return []
  before = joined(blocks[..blocks.size - 1], pile)
  if block.pile == pile { before + block.bytes } else { before }
}

// Each block starts just where its pile's earlier blocks end.
pub spec fn are_in_place(blocks: [Block]) -> Bool {
  block = blocks.last() else return true
  earlier = blocks[..blocks.size - 1]
  are_in_place(earlier) and block.offset == joined(earlier, block.pile).size
}

// In whatever order such blocks are written, they make up the pile: each has just the bytes that
// belong at its offset, they leave no gap, and no two overlap.
pub proof fn blocks_make_file(blocks: [Block], pile: Int) {
  require are_in_place(blocks)

  spec file = joined(blocks, pile)
  claim every block in blocks {
    block.pile != pile or file.slice(block.offset, block.offset + block.bytes.size) == block.bytes
  }

  claim every at in 0..file.size {
    blocks.count(
      block => block.pile == pile and block.offset <= at < block.offset + block.bytes.size
    ) == 1
  }

  if not blocks.is_empty() { blocks_make_file(blocks[..blocks.size - 1], pile) }
}

pub fn Piles.new(sample_count: Size, block_bytes: BlockSize) -> Piles {
  claim result.sample_count() == sample_count and result.given.is_empty()
  claim every pile in 0..=sample_count { result.contents(pile).is_empty() }

  Piles {
    block_bytes,
    filling: List.filled_by(sample_count + 1, pile => empty_block(pile, 0, block_bytes, [])),
  }
}

fn empty_block(pile: Size, offset: Size, block_bytes: BlockSize, take bytes: List<u8>) -> Block {
  bytes.clear()
  bytes.reserve_exact(block_bytes)
  Block { pile, offset, bytes }
}

// Copies each record to the pile that its verdict names, and returns the blocks that have filled.
pub fn Piles.deal(edit self, bytes: [u8], records: [Record], verdicts: [Verdict]) -> List<Block> {
  require verdicts.size == records.size
  require every verdict in verdicts {
    if verdict is :sample(sample) | :rescued(sample) { sample < @filling.size - 1 }
  }

  claim @sample_count() == (old self).sample_count() and @given == old @given + result
  claim every pile in 0..@sample_count() + 1 {
    @contents(pile)
      == (old self).contents(pile)
        + dealt(bytes, records, verdicts, pile, @sample_count(), records.size)
  }

  var full = List<Block>()
  for at, record in records {
    invariant every pile in 0..@filling.size {
      @contents(pile)
        == (old self).contents(pile) + dealt(bytes, records, verdicts, pile, @sample_count(), at)
    }

    if verdicts.get(at + lookahead) is some(later) { @prefetch(later) }
    @add(@pile_of(verdicts[at]), bytes[record.start..record.end], edit full)
  }

  full
}

inline fn Piles.add(edit self, pile: Size, record: [u8], edit full: List<Block>) {
  require pile < @filling.size
  claim @has_added(old self, pile, record)
  claim (old full).is_prefix_of(full) and @given == old @given + full[(old full).size..]

  var rest = record
  while @filling[pile].bytes.size + rest.size >= @block_bytes {
    invariant rest.size <= record.size and rest == record[record.size - rest.size..]
    invariant @has_added(old self, pile, record[..record.size - rest.size])

    room = @block_bytes - @filling[pile].bytes.size
    full.push(@finish_block(pile, rest[..room]))
    rest = rest[room..]
  }

  @filling[pile].bytes.extend(rest)
}

fn Piles.finish_block(edit self, pile: Size, end: [u8]) -> Block {
  require pile < @filling.size
  proved require @filling[pile].bytes.size + end.size == @block_bytes
  claim @has_added(old self, pile, end) and @given == old @given + [result]

  next =
    empty_block(pile, @filling[pile].offset + @block_bytes, @block_bytes, @spares.pop() else [])
  var block = replace(edit @filling[pile], next)
  block.bytes.extend(end)
  @given = proof_only(@given + [block])
  block
}

spec fn Piles.has_added(self, before: Piles, pile: Size, bytes: [u8]) -> Bool {
  @filling.size == before.filling.size
    and @contents(pile) == before.contents(pile) + bytes
    and every other in 0..@filling.size {
      other == pile or @contents(other) == before.contents(other)
    }
}

inline fn Piles.pile_of(self, verdict: Verdict) -> Size {
  if verdict is :sample(sample) | :rescued(sample) { sample } else { @filling.size - 1 }
}

// The blocks don't fit in a core's cache, so a record's place is fetched this many records early.
const lookahead = 6

inline fn Piles.prefetch(self, verdict: Verdict) {
  bytes = @filling[@pile_of(verdict)].bytes
  for line in 0..7 { bytes.prefetch(bytes.size + 64 * line) }
}

// Takes back blocks that have been written, to use their memory again.
pub fn Piles.recycle(edit self, take written: List<Block>) {
  claim @sample_count() == (old self).sample_count() and @given == old @given
  claim every pile in 0..@sample_count() + 1 { @contents(pile) == (old self).contents(pile) }

  for block in take written { @spares.push(take block.bytes) }
}

// Those of the first n records that belong in this pile, whole and in order.
pub spec fn dealt(
  bytes: [u8],
  records: [Record],
  verdicts: [Verdict],
  pile: Int,
  sample_count: Int,
  n: Int,
) -> [u8] {
  record = records.get(n - 1) else return []
  before = dealt(bytes, records, verdicts, pile, sample_count, n - 1)
  belongs = verdicts.get(n - 1) is some(verdict) and rules.pile_for(verdict, sample_count) == pile
  if belongs { before + record.text(bytes) } else { before }
}

// Returns the blocks that never filled.
pub fn Piles.finish(take self) -> List<Block> {
  claim are_in_place(@given + result)
  claim every pile in 0..@sample_count() + 1 { joined(@given + result, pile) == @contents(pile) }

  proof last_blocks(@given, @filling, @filling.size)
  (take @filling).into_filtered(block => not block.bytes.is_empty())
}

proof fn last_blocks(given: [Block], filling: [Block], n: Size) {
  require n <= filling.size, are_in_place(given)
  require every at, block in filling { block.pile == at and block.offset == joined(given, at).size }

  spec all = given + filling[..n].filter(block => not block.bytes.is_empty())
  claim are_in_place(all)
  claim every pile, block in filling {
    joined(all, pile) == joined(given, pile) + if pile < n { block.bytes } else { [] }
  }

  if n > 0 { last_blocks(given, filling, n - 1) }
}
