// Decides what each core does next.
//
// Cutting the input into chunks, and dealing them to the piles, each have to be done in order. So a
// core takes the cutter or the dealer out of the schedule, and puts it back as soon as it can. It
// does the rest of its job, which is judging the chunk or writing the blocks, beside other cores.
//
// The disk is slower than all of that, and the system wouldn't start on it until the final sync. So
// one more job is to sync what has been written so far.
import tasks
import ./batch { Batch }
import ./fastq
import ./findings { Findings }
import ./input { Input }
import ./piles { Piles }

pub data Cutter { reads: Input, chunker: fastq.Chunker }
pub data Dealer { piles: Piles, findings: Findings }

// A failure waits its turn as a batch does, so that the one that's reported is the input's first.
pub type Outcome = judged(Batch) | damaged(fastq.Damaged) | unreadable(input.Unreadable)

pub type Job = cut(Cutter, number: Size) | deal(Dealer, Outcome) | sync | stop

pub const changed = tasks.Notify.new()

pub type Schedule {
  max_chunks: Size,
  bytes_per_sync: Size,
  cutter: Cutter?,
  dealer: Dealer?,
  has_ended: Bool = false,

  // Chunks are numbered from 0. `waiting` has a place for each that isn't yet with the dealer.
  first_waiting: Size = 0,
  waiting: Deque<Outcome?> = Deque(),

  is_syncing: Bool = false,
  unsynced_bytes: Size = 0,
}

// At most `max_chunks` are held between the cutter and the dealer.
pub fn Schedule.new(
  take cutter: Cutter,
  take dealer: Dealer,
  max_chunks: Size,
  bytes_per_sync: Size,
) -> Schedule {
  Schedule { max_chunks, bytes_per_sync, cutter, dealer }
}

// Returns none if there's nothing to do until the schedule has `changed`.
pub fn Schedule.next_job(edit self) -> Job? {
  if @is_done() { return :stop }
  if not @is_syncing and @unsynced_bytes >= @bytes_per_sync {
    (@is_syncing, @unsynced_bytes) = (true, 0)
    return :sync
  }

  if @waiting.first() is some(some(_)) and @dealer.take() is some(dealer) {
    some(some(outcome)) = @waiting.pop_front() else panic("the first chunk is ready")
    @first_waiting += 1
    return :deal(dealer, outcome)
  }

  if @waiting.size < @max_chunks and @cutter.take() is some(cutter) {
    @waiting.push_back(none)
    return :cut(cutter, @first_waiting + @waiting.size - 1)
  }

  none
}

pub fn Schedule.return_cutter(edit self, take cutter: Cutter) {
  @cutter = cutter
  changed.wake_all()
}

// The cutter found no chunk for its number, or failed.
pub fn Schedule.end_input(edit self, take failure: input.Unreadable?) {
  @waiting.pop_back()
  if failure is some(reason) { @waiting.push_back(:unreadable(reason)) }
  @has_ended = true
  changed.wake_all()
}

pub fn Schedule.add_outcome(edit self, number: Size, take outcome: Outcome) {
  @waiting[number - @first_waiting] = outcome
  changed.wake_all()
}

pub fn Schedule.return_dealer(edit self, take dealer: Dealer, dealt_bytes: Size) {
  @dealer = dealer
  @unsynced_bytes += dealt_bytes
  changed.wake_all()
}

pub fn Schedule.end_sync(edit self) { @is_syncing = false }

// Returns the dealer, if it has been given the whole input.
pub fn Schedule.finish(edit self) -> Dealer? {
  if @is_done() { @dealer.take() } else { none }
}

fn Schedule.is_done(self) -> Bool { @has_ended and @waiting.is_empty() }
