// Streams the reads through all the cores, and adds each pile to its file in the input's order.
import cores
import ./batch
import ./classifier { Classifier }
import ./cutting { Cutter, Reading }
import ./dealing { Blocks, Dealer, Outcome }
import ./fastq { Mate }
import ./faults { Fault }
import ./feeding { Feeder }
import ./findings { Findings }
import ./lanes { Lane }
import ./lockstep { Chunks, Lockstep }
import ./output { PileFiles }
import ./piles
import ./places { Places }
import ./schedule { Schedule }
import ./sheet { Sheet }
import ./splitter

// The steps that go in order can't keep more cores than this busy.
const max_workers = 8

type Workers = Int where 1 <= it <= max_workers

// This is several of a usual packer's blocks.
const usual_segment_bytes = 256 << 10

pub data Sizes {
  segment_bytes: splitter.SegmentSize,
  chunk_bytes: fastq.ChunkSize,
  block_bytes: piles.BlockSize,
  max_open_files: Size,
  bytes_per_sync: fastq.ChunkSize,
  workers: Workers,
}

pub fn sizes_for(plate: Sheet, file_count: Size) -> Sizes {
  Sizes {
    segment_bytes: usual_segment_bytes,
    chunk_bytes: 320 << 10,  // This fits in a core's cache, with room to spare.
    block_bytes: piles.block_size_for(file_count * plate.samples.size),
    max_open_files: output.spare_files(),
    bytes_per_sync: 32 << 20,
    workers: min(cores.count(), max_workers),
  }
}

// Returns how many threads take jobs, and how far each step may get ahead of the next.
fn plan_work(sizes: Sizes, has_two_pipes: Bool) -> (Workers, schedule.Limits) {
  // This is the read-ahead that README.md promises to a program that writes both pipes: 4 MB of
  // plain reads, or 1 MB of gzip data.
  claim if has_two_pipes and sizes.segment_bytes == usual_segment_bytes {
    result.1.max_weight >= 4 << 20 and result.1.max_weight >= feeding.gzip_weight * (1 << 20)
  }

  // While one thread waits for one pipe, another has to read the other.
  workers = if has_two_pipes { max(sizes.workers, 2) } else { sizes.workers }

  // There's a segment ahead for each worker, and two to spare. Two workers just meet the promise.
  segment_weight = feeding.gzip_weight * sizes.segment_bytes
  limits = schedule.Limits {
    max_weight: (workers + 2) * segment_weight,
    low_weight: (workers / 2 + 1) * segment_weight,
    max_chunks: 2 * workers,
    bytes_per_sync: sizes.bytes_per_sync,
  }

  (workers, limits)
}

locked port Jobs = Schedule {
  next_job,
  reserve_feed,
  add_feed,
  next_feed,
  return_cutter,
  fail_input,
  add_outcome,
  return_dealer,
  next_sync,
  finish,
}

pub fn sort_reads(
  plate: Sheet,
  classifier: Classifier,
  inside: Places?,
  lane: Lane,
  folder: Path,
  sizes: Sizes,
) -> Findings {
  // A run only succeeds if the dealer has finished, and its last blocks are written.
  claim if succeeds {
    any Dealer.finish(_) returned finished {
      identical(finished.1, result) and are_written(finished.0)
    }
  }

  claim before work(sorter, tags, _) { sorter == classifier and tags == inside }
  claim before PileFiles.create(_, file_names, is_paired, _) {
    file_names == plate.samples.map(sample => sample.name) + [sheet.undecided_name]
      and is_paired == (lane.read2 is not none)
  }

  var names = plate.samples.map(sample => sample.name)
  names.push(sheet.undecided_name)
  files = PileFiles.create(folder, names, lane.is_paired(), sizes.max_open_files)

  (cutter, feeder) = start(lane, :read1, sizes)
  var mates_cutter: Cutter? = none, mates_feeder: Feeder? = none
  if lane.is_paired() { (mates_cutter, mates_feeder) = start(lane, :read2, sizes) }

  dealer = Dealer(classifier, lane.is_paired(), sizes.block_bytes)
  (workers, limits) = plan_work(sizes, lane.has_two_pipes())
  with Jobs = Schedule(feeder, mates_feeder, Lockstep(cutter, mates_cutter), dealer, limits) {
    cores.each(workers + 1, thread => {
      claim if succeeds { work never failed }

      if thread < workers { work(classifier, inside, files) } else { keep_syncing(files) }
    })

    dealt = Jobs.finish() else panic("only a failure stops the cores early")
    (last_blocks, found) = dealt.finish()
    write_all(files, last_blocks)
    files.close()
    found
  }
}

fn start(lane: Lane, mate: Mate, sizes: Sizes) -> (Cutter, Feeder?) {
  reading = Reading {
    chunk_bytes: sizes.chunk_bytes,
    segment_bytes: sizes.segment_bytes,
    may_stall: lane.has_two_pipes(),
  }

  cutting.begin(lane.file(mate), reading) catch e { fail Fault.unreadable(mate, e) }
}

spec fn are_written(blocks: Blocks) -> Bool {
  (every block in blocks.read1 { PileFiles.write(mate: Mate.read1, block: block) returned _ })
    and every block in blocks.read2 { PileFiles.write(mate: Mate.read2, block: block) returned _ }
}

fn work(classifier: Classifier, inside: Places?, files: PileFiles) {
  claim if succeeds { deal_and_write never failed }

  var written = Blocks {}
  while schedule.changed.wait_for_item(() => Jobs.next_job()) is :ok(job) {
    match take job {
      :feed(mate, feeder) => split_and_read_ahead(mate, feeder)
      :cut(cutter, spares) => cut(cutter, spares)
      :judge(number, chunks) => judge(classifier, inside, number, chunks)
      :deal(dealer, outcome) => deal_and_write(dealer, outcome, files, edit written)
      :stop => return
    }
  }
}

fn keep_syncing(files: PileFiles) {
  while schedule.sync_is_due.wait_for_item(() => Jobs.next_sync()) is :ok(true) { files.sync() }
}

fn split_and_read_ahead(mate: Mate, take feeder: Feeder) {
  var feed = feeder.next()
  has_more = feed is :segment(_) | :text(_)
  number = Jobs.reserve_feed(mate, feed.weight(), if has_more { feeder } else { none })
  if edit feed is :segment(segment) { segment.read_ahead() }
  Jobs.add_feed(mate, number, feed)
}

fn cut(take cutter: Lockstep, take spares: List<List<u8>>) {
  next = cutter.next(edit spares, mate => Jobs.next_feed(mate)) catch fault {
    return Jobs.fail_input(fault)
  }

  Jobs.return_cutter(next, spares)
}

fn judge(classifier: Classifier, inside: Places?, number: Size, take chunks: Chunks) {
  // An outcome is filed under the number of the chunk that it came from.
  claim before Jobs.add_outcome(filed_as, filed) {
    filed_as == number
      and if filed is :judged(sorted) { sorted.is_from(chunks, classifier, inside) }
  }

  claim Jobs.add_outcome.calls.size == 1

  judged = batch.judge(classifier, inside, chunks) catch fault {
    return Jobs.add_outcome(number, :failed(fault))
  }

  Jobs.add_outcome(number, :judged(judged))
}

// `written` keeps the blocks until this thread next has the dealer, which uses their memory again.
fn deal_and_write(
  take dealer: Dealer,
  take outcome: Outcome,
  files: PileFiles,
  edit written: Blocks,
) {
  // It writes all the blocks that this chunk has filled, and no others.
  claim if succeeds {
    any Dealer.deal(_, _, _) returned full { are_written(full) }
  }

  claim before PileFiles.write(_, mate, block) {
    any Dealer.deal(_, _, _) returned full {
      (if mate is :read1 { full.read1 } else { full.read2 }).has(block)
    }
  }

  judged = dealer.accept(outcome)
  written = dealer.deal(judged, replace(edit written, Blocks {}))
  Jobs.return_dealer(dealer, judged.into_buffers())
  write_all(files, written)
}

fn write_all(files: PileFiles, blocks: Blocks) {
  claim if succeeds { are_written(blocks) }

  for block in blocks.read1 { files.write(:read1, block) }
  for block in blocks.read2 { files.write(:read2, block) }
}
