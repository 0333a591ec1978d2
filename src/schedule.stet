// Decides what each core does next.
//
// Three steps have to be done in order: splitting gzip data into segments, cutting the input into
// chunks, and dealing those to the piles. A core takes the feeder, the cutter or the dealer out of
// the schedule, and puts it back as soon as it can. It does the rest of its job beside other cores.
// That's reading the segment's tokens, or writing the blocks that have filled. Any core can judge a
// chunk that has been cut.
//
// The disk is slower than all of that, and the system wouldn't start on it until the final sync. So
// one more thread does nothing but sync what has been written so far.
import tasks
import ./dealing { Dealer, Outcome }
import ./fastq { Chunk }
import ./in_order { InOrder }
import ./input { Cut, Cutter, Feed, Feeder }

pub type Job =
  | feed(Feeder)
  | cut(Cutter, spare: List<u8>)
  | judge(Size, Chunk)
  | deal(Dealer, Outcome)
  | stop

pub const changed = tasks.Notify.new()
pub const sync_is_due = tasks.Notify.new()

// These limit the segments that are ahead of the cutter, and the chunks ahead of the dealer.
// With fewer than `low_feeds` segments, the cutter is about to run out, and feeding it is urgent.
pub data Limits { max_feeds: Size, low_feeds: Size, max_chunks: Size, bytes_per_sync: Size }

pub type Schedule {
  limits: Limits,
  feeder: Feeder?,
  feeds: InOrder<Feed> = InOrder(),
  cutter: Cutter?,
  cutter_needs_feed: Bool = false,
  has_ended: Bool = false,
  buffers: List<List<u8>> = [],  // from chunks that have been dealt
  to_judge: Deque<(Size, Chunk)> = Deque(),
  outcomes: InOrder<Outcome> = InOrder(),
  dealer: Dealer?,
  unsynced_bytes: Size = 0,

  // What the cutter has given, by its number. That's none where it couldn't read the input.
  chunks: ProofOnly<List<Chunk?>> = proof_only([]),
}
  // There's one place for each chunk's outcome, in the order that they were cut.
  claim @outcomes.history.size == @chunks.size
  claim every waiting in @to_judge.items() { @chunks.get(waiting.0) == some(some(waiting.1)) }
  // An outcome only leaves by being handed out to be dealt.
  claim every method except [next_job] { @outcomes.first == old @outcomes.first }

pub fn Schedule.new(
  take feeder: Feeder?,
  take cutter: Cutter,
  take dealer: Dealer,
  limits: Limits,
) -> Schedule {
  Schedule { limits, feeder, cutter, dealer }
}

// Returns none if there's nothing to do until the schedule has `changed`. Cutting comes first,
// since expanding gzip data is the longest of the steps that go in order.
pub fn Schedule.next_job(edit self) -> Job? {
  // A chunk is judged under its own number, and the outcomes are dealt once each and in order.
  claim if result is some(:judge(number, chunk)) { @chunks.get(number) == some(some(chunk)) }
  claim if result is some(:deal(_, outcome)) {
    @outcomes.history.get(old @outcomes.first) == some(some(outcome))
      and @outcomes.first == old @outcomes.first + 1
  } else {
    @outcomes.first == old @outcomes.first
  }

  claim @chunks == old @chunks and @outcomes.history == old @outcomes.history

  if @is_done() { return :stop }
  if @can_cut() and @cutter.take() is some(cutter) { return :cut(cutter, @buffers.pop() else []) }
  if @feeds.size() < @limits.low_feeds and @feeder.take() is some(feeder) { return :feed(feeder) }
  if @outcomes.is_ready() and @dealer.take() is some(dealer) {
    return :deal(dealer, @outcomes.pop() else panic("it's ready"))
  }

  if @to_judge.pop_front() is some((number, chunk)) { return :judge(number, chunk) }
  if @feeds.size() < @limits.max_feeds { :feed(try @feeder.take()) } else { none }
}

fn Schedule.can_cut(self) -> Bool {
  @outcomes.size() < @limits.max_chunks and (@feeds.is_ready() or not @cutter_needs_feed)
}

fn Schedule.is_done(self) -> Bool { @has_ended and @outcomes.size() == 0 }

// Takes the feeder back, unless the input has ended, and returns the number of its feed.
pub fn Schedule.reserve_feed(edit self, take feeder: Feeder?) -> Size {
  @feeder = feeder
  changed.wake_all()
  @feeds.reserve()
}

pub fn Schedule.add_feed(edit self, number: Size, take feed: Feed) {
  @feeds.fill(number, feed)
  changed.wake_all()
}

pub fn Schedule.next_feed(edit self) -> Feed? {
  changed.wake_all()
  @feeds.pop()
}

pub fn Schedule.return_cutter(edit self, take cut: Cut, take spare: List<u8>) {
  claim if cut is :chunk(_, chunk) | :last(chunk) {
    @chunks == old @chunks + [some(chunk)]
      and @to_judge.items() == (old @to_judge).items() + [(old @chunks.size, chunk)]
  } else {
    @chunks == old @chunks
  }

  claim @has_ended == (cut is :last(_))

  if not spare.is_empty() { @buffers.push(spare) }
  (@has_ended, @cutter_needs_feed) = (cut is :last(_), cut is :needs_feed(_))
  match take cut {
    :needs_feed(cutter) => @cutter = cutter
    :chunk(cutter, chunk) => {
      @cutter = cutter
      @add_chunk(chunk)
    }
    :last(chunk) => @add_chunk(chunk)
  }

  changed.wake_all()
}

fn Schedule.add_chunk(edit self, take chunk: Chunk) {
  @chunks = proof_only(@chunks + [some(chunk)])
  @to_judge.push_back((@outcomes.reserve(), chunk))
}

pub fn Schedule.fail_input(edit self, take failure: Outcome) {
  require failure is not :judged(_)

  @has_ended = true
  @chunks = proof_only(@chunks + [none])
  number = @outcomes.reserve()
  @outcomes.fill(number, failure)
  changed.wake_all()
}

pub fn Schedule.add_outcome(edit self, number: Size, take outcome: Outcome) {
  claim @outcomes.history.get(number) == some(some(outcome))

  @outcomes.fill(number, outcome)
  changed.wake_all()
}

pub fn Schedule.return_dealer(edit self, take dealer: Dealer, take buffer: List<u8>) {
  @dealer = dealer
  @unsynced_bytes += buffer.size
  @buffers.push(buffer)
  if @unsynced_bytes >= @limits.bytes_per_sync or @is_done() { sync_is_due.wake_all() }
  changed.wake_all()
}

// Returns true to sync, false to stop, or none to wait until a `sync_is_due`.
pub fn Schedule.next_sync(edit self) -> Bool? {
  if @is_done() { return false }
  if @unsynced_bytes < @limits.bytes_per_sync { return none }
  @unsynced_bytes = 0
  true
}

// Returns the dealer, if it has been given the whole input.
pub fn Schedule.finish(edit self) -> Dealer? {
  claim if result is not none { @has_ended and @outcomes.first == @chunks.size }

  if @is_done() { @dealer.take() } else { none }
}
