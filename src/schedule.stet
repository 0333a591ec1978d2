// Decides what each core does next.
//
// Three steps have to be done in order: splitting gzip data into segments, cutting the input into
// chunks, and dealing those to the piles. A core takes the feeder, the cutter or the dealer out of
// the schedule, and puts it back as soon as it can. It does the rest of its job beside other cores.
// That's reading the segment's tokens, or writing the blocks that have filled. Any core can judge a
// chunk that has been cut. In a paired lane, each file has its own feeder, and from the cutter on,
// a chunk and that of its mates go together.
//
// The disk is slower than all of that, and the system wouldn't start on it until the final sync. So
// one more thread does nothing but sync what has been written so far.
import tasks
import ./dealing { Dealer, Outcome }
import ./fastq { Mate }
import ./faults { Fault }
import ./feeding { Feed, Feeder }
import ./in_order { InOrder }
import ./lockstep { Chunks, Cut, Lockstep }

pub type Job =
  | feed(Mate, Feeder)
  | cut(Lockstep, spares: List<List<u8>>)
  | judge(Size, Chunks)
  | deal(Dealer, Outcome)
  | stop

pub const changed = tasks.Notify.new()
pub const sync_is_due = tasks.Notify.new()

// These limit the feeds that are ahead of the cutter, by their weight, and the chunks ahead of the
// dealer. Below `low_weight`, the cutter is about to run out, and feeding it is urgent.
pub data Limits { max_weight: Size, low_weight: Size, max_chunks: Size, bytes_per_sync: Size }

// One file's feeder, and what it has given that the cutter hasn't taken yet. A pipe's feeds are as
// small as its writer makes them, so their number says nothing about how far ahead they are.
type Intake { feeder: Feeder?, feeds: InOrder<Feed> = InOrder(), weight: Size = 0 }

fn Intake.pop(edit self) -> Feed? {
  feed = try @feeds.pop()
  @weight -= feed.weight()
  feed
}

pub type Schedule {
  limits: Limits,
  intakes: List<Intake>,  // by mate
  cutter: Lockstep?,
  cutter_needs_feed: Bool = false,
  has_ended: Bool = false,
  buffers: List<List<u8>> = [],  // from chunks that have been dealt
  to_judge: Deque<(Size, Chunks)> = Deque(),
  outcomes: InOrder<Outcome> = InOrder(),
  dealer: Dealer?,
  unsynced_bytes: Size = 0,

  // What the cutter has given, by its number. That's none where it couldn't read the input.
  chunks: ProofOnly<List<Chunks?>> = proof_only([]),
}
  // There's one place for each chunk's outcome, in the order that they were cut.
  claim @outcomes.history.size == @chunks.size
  claim every waiting in @to_judge.items() { @chunks.get(waiting.0) == some(some(waiting.1)) }
  // An outcome only leaves by being handed out to be dealt.
  claim every method except [next_job] { @outcomes.first == old @outcomes.first }

pub fn Schedule.new(
  take feeder: Feeder?,
  take mates_feeder: Feeder?,
  take cutter: Lockstep,
  take dealer: Dealer,
  limits: Limits,
) -> Schedule {
  Schedule { limits, intakes: [Intake { feeder }, Intake { feeder: mates_feeder }], cutter, dealer }
}

// Returns none if there's nothing to do until the schedule has `changed`. Cutting comes first,
// since expanding gzip data is the longest of the steps that go in order.
pub fn Schedule.next_job(edit self) -> Job? {
  // A chunk is judged under its own number, and the outcomes are dealt once each and in order.
  claim if result is some(:judge(number, chunk)) { @chunks.get(number) == some(some(chunk)) }
  claim if result is some(:deal(_, outcome)) {
    @outcomes.history.get(old @outcomes.first) == some(some(outcome))
      and @outcomes.first == old @outcomes.first + 1
  } else {
    @outcomes.first == old @outcomes.first
  }

  claim @chunks == old @chunks and @outcomes.history == old @outcomes.history

  if @is_done() { return :stop }
  if @can_cut() and @cutter.take() is some(cutter) { return :cut(cutter, @buffers.take()) }
  if feed_job(edit @intakes, @limits.low_weight) is some(job) { return job }
  if @outcomes.is_ready() and @dealer.take() is some(dealer) {
    return :deal(dealer, @outcomes.pop() else panic("it's ready"))
  }

  if @to_judge.pop_front() is some((number, chunk)) { return :judge(number, chunk) }
  feed_job(edit @intakes, @limits.max_weight)
}

fn feed_job(edit intakes: [Intake], limit: Size) -> Job? {
  claim result is none | some(:feed(_, _))

  for mate in Mate.all {
    edit intake = intakes[Int(mate)]
    if intake.weight < limit and intake.feeder.take() is some(feeder) { return :feed(mate, feeder) }
  }

  none
}

fn Schedule.can_cut(self) -> Bool {
  cutter = @cutter else return false
  has_feed =
    Mate.all.any(mate => cutter.is_waiting_for(mate) and @intakes[Int(mate)].feeds.is_ready())
  @outcomes.size() < @limits.max_chunks and (has_feed or not @cutter_needs_feed)
}

fn Schedule.is_done(self) -> Bool { @has_ended and @outcomes.size() == 0 }

// Takes the feeder back, unless the input has ended, and returns the number of its feed.
pub fn Schedule.reserve_feed(edit self, mate: Mate, weight: Size, take feeder: Feeder?) -> Size {
  edit intake = @intakes[Int(mate)]
  intake.feeder = feeder
  intake.weight += weight
  changed.wake_all()
  intake.feeds.reserve()
}

pub fn Schedule.add_feed(edit self, mate: Mate, number: Size, take feed: Feed) {
  @intakes[Int(mate)].feeds.fill(number, feed)
  changed.wake_all()
}

pub fn Schedule.next_feed(edit self, mate: Mate) -> Feed? {
  changed.wake_all()
  @intakes[Int(mate)].pop()
}

pub fn Schedule.return_cutter(edit self, take cut: Cut, take spares: List<List<u8>>) {
  claim if cut is :chunks(_, chunk) | :last(chunk) {
    @chunks == old @chunks + [some(chunk)]
      and @to_judge.items() == (old @to_judge).items() + [(old @chunks.size, chunk)]
  } else {
    @chunks == old @chunks
  }

  claim @has_ended == (cut is :last(_))

  @buffers.append(spares)
  @buffers.truncate(Mate.all.size * @limits.max_chunks)  // Not every chunk takes a spare.
  (@has_ended, @cutter_needs_feed) = (cut is :last(_), cut is :needs_feed(_))
  match take cut {
    :needs_feed(cutter) => @cutter = cutter
    :chunks(cutter, chunk) => {
      @cutter = cutter
      @add_chunk(chunk)
    }
    :last(chunk) => @add_chunk(chunk)
  }

  changed.wake_all()
}

fn Schedule.add_chunk(edit self, take chunk: Chunks) {
  @chunks = proof_only(@chunks + [some(chunk)])
  @to_judge.push_back((@outcomes.reserve(), chunk))
}

pub fn Schedule.fail_input(edit self, take fault: Fault) {
  @has_ended = true
  @chunks = proof_only(@chunks + [none])
  number = @outcomes.reserve()
  @outcomes.fill(number, :failed(fault))
  changed.wake_all()
}

pub fn Schedule.add_outcome(edit self, number: Size, take outcome: Outcome) {
  claim @outcomes.history.get(number) == some(some(outcome))

  @outcomes.fill(number, outcome)
  changed.wake_all()
}

pub fn Schedule.return_dealer(edit self, take dealer: Dealer, take buffers: List<List<u8>>) {
  @dealer = dealer
  @unsynced_bytes += buffers.sum(buffer => buffer.size)
  @buffers.append(buffers)
  if @unsynced_bytes >= @limits.bytes_per_sync or @is_done() { sync_is_due.wake_all() }
  changed.wake_all()
}

// Returns true to sync, false to stop, or none to wait until a `sync_is_due`.
pub fn Schedule.next_sync(edit self) -> Bool? {
  if @is_done() { return false }
  if @unsynced_bytes < @limits.bytes_per_sync { return none }
  @unsynced_bytes = 0
  true
}

// Returns the dealer, if it has been given the whole input.
pub fn Schedule.finish(edit self) -> Dealer? {
  claim if result is not none { @has_ended and @outcomes.first == @chunks.size }

  if @is_done() { @dealer.take() } else { none }
}
