// Gathers each sample's reads, and the undecided ones, into blocks for writing.
//
// All but a file's last block have the same size, which is a power of two. The system then caches
// each in one piece, and never has to send the same page to the disk twice.
import ./fastq { Record }
import ./pairing { Verdict }

// Part of a pile's file. The piles are the samples, in the sheet's order, and then the undecided.
pub data Block { pile: Size, offset: Size, bytes: List<u8> }

pub type BlockSize = Size where it > 0

// A run took 4% longer with 32 KB, and no less with 128 KB.
const usual_block_bytes = 64 << 10
const page_bytes = 4 << 10
const memory_to_aim_for = 64 << 20

pub fn block_size_for(sample_count: Size) -> BlockSize {
  var size: BlockSize = usual_block_bytes
  while size > page_bytes and sample_count > memory_to_aim_for / size { size /= 2 }
  size
}

// `filling` has the block that each pile is in the middle of, and `spares` is memory to use again.
pub type Piles { block_bytes: BlockSize, filling: List<Block>, spares: List<List<u8>> = [] }
  claim not @filling.is_empty()
  claim every at, block in @filling { block.pile == at and block.bytes.size < @block_bytes }

pub fn Piles.new(sample_count: Size, block_bytes: BlockSize) -> Piles {
  Piles {
    block_bytes,
    filling: List.filled_by(sample_count + 1, pile => empty_block(pile, 0, block_bytes, [])),
  }
}

fn empty_block(pile: Size, offset: Size, block_bytes: BlockSize, take bytes: List<u8>) -> Block {
  bytes.clear()
  bytes.reserve_exact(block_bytes)
  Block { pile, offset, bytes }
}

// Copies each record to the pile that its verdict names, and returns the blocks that have filled.
pub fn Piles.deal(edit self, bytes: [u8], records: [Record], verdicts: [Verdict]) -> List<Block> {
  require verdicts.size == records.size
  require every verdict in verdicts {
    if verdict is :sample(sample) { sample < @filling.size - 1 }
  }

  claim @filling.size == old @filling.size and every pile in 0..@filling.size {
    contents(result, @filling, pile)
      == (old @filling)[pile].bytes + dealt(bytes, records, verdicts, @owner(pile), records.size)
  }

  var full = List<Block>()
  for at, record in records {
    invariant @filling.size == old @filling.size

    if verdicts.get(at + lookahead) is some(later) { @prefetch(later) }
    @add(@pile_of(verdicts[at]), bytes[record.start..record.end], edit full)
  }

  full
}

inline fn Piles.add(edit self, pile: Size, record: [u8], edit full: List<Block>) {
  require pile < @filling.size
  claim @filling.size == old @filling.size
  claim contents(full, @filling, pile) == contents(old full, old @filling, pile) + record
  claim every other in 0..@filling.size {
    other == pile or contents(full, @filling, other) == contents(old full, old @filling, other)
  }

  var rest = record
  while @filling[pile].bytes.size + rest.size >= @block_bytes {
    invariant contents(full, @filling, pile) + rest
      == contents(old full, old @filling, pile) + record

    room = @block_bytes - @filling[pile].bytes.size
    @finish_block(pile, rest[..room], edit full)
    rest = rest[room..]
  }

  @filling[pile].bytes.extend(rest)
}

fn Piles.finish_block(edit self, pile: Size, end: [u8], edit full: List<Block>) {
  require pile < @filling.size
  claim @filling.size == old @filling.size
  claim contents(full, @filling, pile) == contents(old full, old @filling, pile) + end
  claim every other in 0..@filling.size {
    other == pile or contents(full, @filling, other) == contents(old full, old @filling, other)
  }

  next =
    empty_block(pile, @filling[pile].offset + @block_bytes, @block_bytes, @spares.pop() else [])
  var block = replace(edit @filling[pile], next)
  block.bytes.extend(end)
  full.push(block)
}

inline fn Piles.pile_of(self, verdict: Verdict) -> Size {
  if verdict is :sample(sample) { sample } else { @filling.size - 1 }
}

// The blocks don't fit in a core's cache, so a record's place is fetched this many records early.
const lookahead = 6

inline fn Piles.prefetch(self, verdict: Verdict) {
  bytes = @filling[@pile_of(verdict)].bytes
  for line in 0..7 { bytes.prefetch(bytes.size + 64 * line) }
}

// Takes back blocks that have been written, to use their memory again.
pub fn Piles.recycle(edit self, take written: List<Block>) {
  for block in take written { @spares.push(take block.bytes) }
}

// Those of the first n records that were given to this sample, or to none, whole and in order.
spec fn dealt(bytes: [u8], records: [Record], verdicts: [Verdict], owner: Int?, n: Int) -> [u8] {
  record = records.get(n - 1) else return []
  before = dealt(bytes, records, verdicts, owner, n - 1)
  belongs = if verdicts.get(n - 1) is some(:sample(sample)) {
    owner == sample
  } else {
    owner is none
  }

  if belongs { before + (bytes.slice(record.start, record.end) else []) } else { before }
}

spec fn Piles.owner(self, pile: Int) -> Int? {
  if pile < @filling.size - 1 { pile } else { none }
}

// The bytes of a pile's full blocks, and then of the one that it's filling.
spec fn contents(full: [Block], filling: [Block], pile: Int) -> [u8] {
  block = filling.get(pile) else return []
  joined(full, pile) + block.bytes
}

spec fn joined(blocks: [Block], pile: Int) -> [u8] {
  block = blocks.last() else return []
  before = joined(blocks[..blocks.size - 1], pile)
  if block.pile == pile { before + block.bytes } else { before }
}

// Returns the blocks that never filled.
pub fn Piles.finish(take self) -> List<Block> {
  (take @filling).into_filtered(block => not block.bytes.is_empty())
}
