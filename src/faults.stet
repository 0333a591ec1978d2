// What can be wrong with a lane's files, and which of them is at fault.
import ./fastq { Damaged, Mate }
import ./input { Unreadable }

// Pairs are numbered from 1.
pub type Fault =
  | damaged(Mate, Damaged)
  | unreadable(Mate, Unreadable)
  | not_mates(pair: Int, header: Text, mates_header: Text)
  | ended(Mate, pair: Int)  // This file has no read for that pair.
