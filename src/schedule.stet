// Decides what each core does next.
//
// Three steps have to be done in order: splitting gzip data into segments, cutting the input into
// chunks, and dealing those to the piles. A core takes the feeder, the cutter or the dealer out of
// the schedule, and puts it back as soon as it can. It does the rest of its job beside other cores.
// That's reading the segment's tokens, judging the chunk, or writing the blocks that have filled.
//
// The disk is slower than all of that, and the system wouldn't start on it until the final sync. So
// one more job is to sync what has been written so far.
import tasks
import ./batch { Batch }
import ./fastq
import ./findings { Findings }
import ./in_order { InOrder }
import ./input { Cutter, Feed, Feeder }
import ./piles { Piles }

pub data Dealer { piles: Piles, findings: Findings }

// A failure waits its turn as a batch does, so that the one that's reported is the input's first.
pub type Outcome = judged(Batch) | damaged(fastq.Damaged) | unreadable(input.Unreadable)

pub type Job = feed(Feeder) | cut(Cutter) | deal(Dealer, Outcome) | sync | stop

pub const changed = tasks.Notify.new()

// `max_waiting` limits the segments that are ahead of the cutter, and the chunks ahead of the
// dealer.
pub data Limits { max_waiting: Size, bytes_per_sync: Size }

pub type Schedule {
  limits: Limits,
  feeder: Feeder?,
  feeds: InOrder<Feed> = InOrder(),
  cutter: Cutter?,
  cutter_needs_feed: Bool = false,
  has_ended: Bool = false,
  outcomes: InOrder<Outcome> = InOrder(),
  dealer: Dealer?,
  is_syncing: Bool = false,
  unsynced_bytes: Size = 0,
}

pub fn Schedule.new(
  take feeder: Feeder?,
  take cutter: Cutter,
  take dealer: Dealer,
  limits: Limits,
) -> Schedule {
  Schedule { limits, feeder, cutter, dealer }
}

// Returns none if there's nothing to do until the schedule has `changed`.
pub fn Schedule.next_job(edit self) -> Job? {
  if @is_done() { return :stop }
  if not @is_syncing and @unsynced_bytes >= @limits.bytes_per_sync {
    (@is_syncing, @unsynced_bytes) = (true, 0)
    return :sync
  }

  if @outcomes.is_ready() and @dealer.take() is some(dealer) {
    return :deal(dealer, @outcomes.pop() else panic("it's ready"))
  }

  can_cut = @outcomes.size() < @limits.max_waiting and (@feeds.is_ready() or not @cutter_needs_feed)
  if can_cut and @cutter.take() is some(cutter) { return :cut(cutter) }
  if @feeds.size() < @limits.max_waiting { :feed(try @feeder.take()) } else { none }
}

fn Schedule.is_done(self) -> Bool { @has_ended and @outcomes.size() == 0 }

// Takes the feeder back, unless the input has ended, and returns the number of its feed.
pub fn Schedule.reserve_feed(edit self, take feeder: Feeder?) -> Size {
  @feeder = feeder
  changed.wake_all()
  @feeds.reserve()
}

pub fn Schedule.add_feed(edit self, number: Size, take feed: Feed) {
  @feeds.fill(number, feed)
  changed.wake_all()
}

pub fn Schedule.next_feed(edit self) -> Feed? {
  changed.wake_all()
  @feeds.pop()
}

// Takes the cutter back, unless the input has ended, and returns the number of its chunk.
pub fn Schedule.reserve_outcome(edit self, take cutter: Cutter?) -> Size {
  (@has_ended, @cutter_needs_feed) = (cutter is none, false)
  @cutter = cutter
  changed.wake_all()
  @outcomes.reserve()
}

pub fn Schedule.return_idle_cutter(edit self, take cutter: Cutter) {
  (@cutter, @cutter_needs_feed) = (cutter, true)
  changed.wake_all()
}

pub fn Schedule.add_outcome(edit self, number: Size, take outcome: Outcome) {
  @outcomes.fill(number, outcome)
  changed.wake_all()
}

pub fn Schedule.return_dealer(edit self, take dealer: Dealer, dealt_bytes: Size) {
  @dealer = dealer
  @unsynced_bytes += dealt_bytes
  changed.wake_all()
}

pub fn Schedule.end_sync(edit self) { @is_syncing = false }

// Returns the dealer, if it has been given the whole input.
pub fn Schedule.finish(edit self) -> Dealer? {
  if @is_done() { @dealer.take() } else { none }
}
