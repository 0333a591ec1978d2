// Gathers each sample's reads, and the undecided ones, into blocks for writing.
//
// All but a file's last block have the same size, which is a power of two. The system then caches
// each in one piece, and never has to send the same page to the disk twice.
import ./fastq { Record }
import ./pairing { Verdict }

// Part of a pile's file. The piles are the samples, in the sheet's order, and then the undecided.
pub data Block { pile: Size, offset: Size, bytes: List<u8> }

pub type BlockSize = Size where it > 0

// A run took 4% longer with 32 KB, and no less with 128 KB.
const usual_block_bytes = 64 << 10
const page_bytes = 4 << 10
const memory_to_aim_for = 64 << 20

pub fn block_size_for(sample_count: Size) -> BlockSize {
  var size: BlockSize = usual_block_bytes
  while size > page_bytes and sample_count > memory_to_aim_for / size { size /= 2 }
  size
}

// `filling` has the block that each pile is in the middle of.
pub type Piles { block_bytes: BlockSize, filling: List<Block>, spares: List<List<u8>> = [] }
  claim not @filling.is_empty()
  claim every at, block in @filling { block.pile == at and block.bytes.size < @block_bytes }

pub fn Piles.new(sample_count: Size, block_bytes: BlockSize) -> Piles {
  Piles {
    block_bytes,
    filling: List.filled_by(sample_count + 1, pile => empty_block(pile, 0, block_bytes, [])),
  }
}

fn empty_block(pile: Size, offset: Size, block_bytes: BlockSize, take bytes: List<u8>) -> Block {
  bytes.clear()
  bytes.reserve_exact(block_bytes)
  Block { pile, offset, bytes }
}

// Copies each record to the pile that its verdict names, and returns the blocks that have filled.
pub fn Piles.deal(edit self, bytes: [u8], records: [Record], verdicts: [Verdict]) -> List<Block> {
  require verdicts.size == records.size
  require every verdict in verdicts {
    if verdict is :sample(sample) { sample < @filling.size - 1 }
  }

  tested claim @filling.size == old @filling.size and every pile in 0..@filling.size {
    joined(result, pile, result.size) + @filling[pile].bytes
      == (old @filling)[pile].bytes + dealt(
        bytes,
        records,
        verdicts,
        if pile < @filling.size - 1 { pile } else { none },
        records.size,
      )
  }

  var full = List<Block>()
  for at, record in records {
    if verdicts.get(at + lookahead) is some(later) { @prefetch(later) }
    pile = @pile_of(verdicts[at])
    edit block = @filling[pile]
    var rest = bytes[record.start..record.end]
    while block.bytes.size + rest.size >= @block_bytes {
      room = @block_bytes - block.bytes.size
      block.bytes.extend(rest[..room])
      rest = rest[room..]
      next = empty_block(pile, block.offset + @block_bytes, @block_bytes, @spares.pop() else [])
      full.push(replace(edit block, next))
    }

    block.bytes.extend(rest)
  }

  full
}

inline fn Piles.pile_of(self, verdict: Verdict) -> Size {
  if verdict is :sample(sample) { sample } else { @filling.size - 1 }
}

// The blocks are too many for a core's cache, so a record's place is fetched this many records
// early.
const lookahead = 6

inline fn Piles.prefetch(self, verdict: Verdict) {
  bytes = @filling[@pile_of(verdict)].bytes
  for line in 0..7 { bytes.prefetch(bytes.size + 64 * line) }
}

// Takes back blocks that have been written, to use their memory again.
pub fn Piles.recycle(edit self, take written: List<Block>) {
  for block in take written { @spares.push(take block.bytes) }
}

// Those of the first n records that were given to this sample, or to none, whole and in order.
spec fn dealt(bytes: [u8], records: [Record], verdicts: [Verdict], owner: Int?, n: Int) -> [u8] {
  record = records.get(n - 1) else return []
  before = dealt(bytes, records, verdicts, owner, n - 1)
  belongs = if verdicts.get(n - 1) is some(:sample(sample)) {
    owner == sample
  } else {
    owner is none
  }

  if belongs { before + (bytes.slice(record.start, record.end) else []) } else { before }
}

// The bytes of those of the first n blocks that belong to this pile.
spec fn joined(blocks: [Block], pile: Int, n: Int) -> [u8] {
  block = blocks.get(n - 1) else return []
  before = joined(blocks, pile, n - 1)
  if block.pile == pile { before + block.bytes } else { before }
}

// Returns the blocks that never filled.
pub fn Piles.finish(take self) -> List<Block> {
  (take @filling).into_filtered(block => not block.bytes.is_empty())
}
