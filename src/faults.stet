// What can be wrong with a lane's files, and which of them is at fault.
import ./fastq { Damaged, Mate }
import ./input { Unreadable }

pub type Fault = damaged(Mate, Damaged) | unreadable(Mate, Unreadable)
