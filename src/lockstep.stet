// Cuts a lane's one or two files into chunks, so that mates are in chunks of the same number.
//
// Neither file gets more than a chunk ahead of the other, however long their reads are.
import ./cutting { Cutter, Stock }
import ./fastq { Chunk, Mate }
import ./faults { Fault }
import ./feeding { Feed }
import ./input

// If one has fewer reads, it's either its file's last or is damaged.
pub data Chunks { read1: Chunk, read2: Chunk? = none }

fn Chunks.are_last(self) -> Bool { @read1.is_last and (@read2?.is_last else true) }

// The other file may go on with blank lines, so one that's finished keeps giving empty chunks.
type Strand = open(Cutter) | finished(Chunk)

pub type Lockstep { read1: Strand, read2: Strand? }

pub fn Lockstep.new(take read1: Cutter, take read2: Cutter?) -> Lockstep {
  Lockstep {
    read1: :open(read1),
    read2: if take read2 is some(mates) { :open(mates) } else { none },
  }
}

// The lockstep comes back unless both files have ended.
pub type Cut = chunks(Lockstep, Chunks) | needs_feed(Lockstep) | last(Chunks)

// `next_feed` returns none if that file's next one isn't ready.
pub fn Lockstep.next(take self, edit spares: List<List<u8>>, next_feed: fn(Mate) -> Feed?) -> Cut
    fails Fault {
  // Each chunk starts where the one before it in its file ended.
  claim if succeeds {
    match result {
      :chunks(rest, chunks) =>
        (old self).is_at(chunks) and rest.is_after(chunks) and not chunks.are_last()
      :needs_feed(rest) => rest.positions() == (old self).positions()
      :last(chunks) => (old self).is_at(chunks) and chunks.are_last()
    }
  }

  Lockstep { read1, read2 } = take self
  var both = Lockstep { read1: read1.fill(:read1, edit spares, next_feed), read2: none }
  if take read2 is some(mates) { both.read2 = mates.fill(:read2, edit spares, next_feed) }

  (first, second) = (both.read1.stock(), both.read2?.stock() else Stock.spent)
  (some(share), some(mates_share)) =
    (share_of(first, second), share_of(second, first)) else return :needs_feed(both)

  var chunks = Chunks { read1: both.read1.cut(share) }
  if edit both.read2 is some(mates) { chunks.read2 = mates.cut(mates_share) }
  if chunks.are_last() { :last(chunks) } else { :chunks(both, chunks) }
}

spec fn Strand.position(self) -> Int {
  match self {
    :open(cutter) => cutter.in_chunks.size
    :finished(empty) => empty.bytes_before
  }
}

spec fn Lockstep.positions(self) -> (Int, Int?) { (@read1.position(), @read2?.position()) }

spec fn Lockstep.is_at(self, chunks: Chunks) -> Bool {
  @read1.position() == chunks.read1.bytes_before
    and @read2?.position() == chunks.read2?.bytes_before
}

spec fn Lockstep.is_after(self, chunks: Chunks) -> Bool {
  @read1.position() == chunks.read1.bytes_through()
    and @read2?.position() == chunks.read2?.bytes_through()
}

pub fn Lockstep.is_waiting_for(self, mate: Mate) -> Bool {
  match mate {
    :read1 => @read1 is :open(cutter) and cutter.supply is :waiting
    :read2 => @read2 is some(:open(cutter)) and cutter.supply is :waiting
  }
}

type Share = records(Size) | rest

// Says how much of a file goes in its next chunk, or returns none to wait for a feed.
fn share_of(own: Stock, other: Stock) -> Share? {
  match (own, other) {
    (:blanks(count), _) => :records(count)
    (_, :blanks(_)) => :records(0)
    (:spent, :spent | :reads(_)) => :rest
    (:reads(count), :spent) => :records(count)
    (:reads(a), :reads(b) | :waiting(b)) | (:waiting(a), :reads(b)) => if min(a, b) > 0 {
      :records(min(a, b))
    } else {
      none
    }
    (:waiting(_), :waiting(_) | :spent) | (:spent, :waiting(_)) => none
  }
}

fn Strand.fill(
  take self,
  mate: Mate,
  edit spares: List<List<u8>>,
  next_feed: fn(Mate) -> Feed?,
) -> Strand fails Fault {
  claim if succeeds { result.position() == (old self).position() }

  cutter = match take self {
    :open(open) => open
    :finished(empty) => return :finished(empty)
  }

  var spare = spares.pop() else []
  filled = cutter.fill(edit spare, () => next_feed(mate)) catch e {
    fail match e {
      input.Unreadable(reason) => Fault.unreadable(mate, reason)
      fastq.Damaged(damage) => Fault.damaged(mate, damage)
    }
  }

  if not spare.is_empty() { spares.push(spare) }
  :open(filled)
}

fn Strand.stock(self) -> Stock {
  if self is :open(cutter) { cutter.stock() } else { :spent }
}

fn Strand.cut(edit self, share: Share) -> Chunk {
  proved require if share is :rest and self is :open(cutter) { cutter.supply is :ended }
  claim result.bytes_before == (old self).position() and @position() == result.bytes_through()

  if share is :records(count) and edit self is :open(cutter) { return cutter.cut(count) }
  last = match take replace(edit self, :finished(Chunk.of([]))) {
    :open(cutter) => cutter.finish()
    :finished(empty) => empty
  }

  self = :finished(last.empty_after())
  last
}
