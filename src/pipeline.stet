// Streams the reads through all the cores, and adds each pile to its file in the input's order.
import cores
import ./batch
import ./classifier { Classifier }
import ./fastq
import ./findings { Findings }
import ./input { Input }
import ./output { PileFiles }
import ./piles { Piles }
import ./schedule { Cutter, Dealer, Outcome, Schedule }
import ./sheet { Sheet }

// The steps that go in order can't keep more cores than this busy.
const max_workers = 8

type Workers = Int where 1 <= it <= max_workers

pub data Sizes {
  chunk_bytes: fastq.ChunkSize,
  block_bytes: piles.BlockSize,
  max_open_files: Size,
  bytes_per_sync: fastq.ChunkSize,
  workers: Workers,
}

pub fn sizes_for(plate: Sheet) -> Sizes {
  Sizes {
    chunk_bytes: 256 << 10,  // This stays in a core's cache from being read to being dealt.
    block_bytes: piles.block_size_for(plate.samples.size),
    max_open_files: output.spare_files(),
    bytes_per_sync: 32 << 20,
    workers: min(cores.count(), max_workers),
  }
}

locked port Jobs = Schedule {
  next_job,
  return_cutter,
  end_input,
  add_outcome,
  return_dealer,
  end_sync,
  finish,
}

pub fn sort_reads(
  plate: Sheet,
  classifier: Classifier,
  take reads: Input,
  folder: Path,
  sizes: Sizes,
) -> Findings {
  var names = plate.samples.map(sample => sample.name)
  names.push(sheet.undecided_name)
  files = PileFiles.create(folder, names, sizes.max_open_files)

  sample_count = plate.samples.size
  chunker = fastq.Chunker(sizes.chunk_bytes, reads.history_bytes())
  first_cutter = Cutter { reads, chunker }
  first_dealer = Dealer {
    piles: Piles(sample_count, sizes.block_bytes),
    findings: Findings(sample_count),
  }

  with Jobs = Schedule(first_cutter, first_dealer, sizes.workers + 1, sizes.bytes_per_sync) {
    // One of the threads is usually waiting for the disk.
    cores.each(sizes.workers + 1, _ => work(classifier, files))
    dealer = Jobs.finish() else panic("only a failure stops the cores early")
    for block in (take dealer.piles).finish() { files.write(block) }
    files.close()
    take dealer.findings
  }
}

fn work(classifier: Classifier, files: PileFiles) {
  while schedule.changed.wait_for_item(() => Jobs.next_job()) is :ok(job) {
    match take job {
      :cut(cutter, number) => cut_and_judge(cutter, number, classifier)
      :deal(dealer, :judged(judged)) => deal_and_write(dealer, judged, files)
      :deal(_, :damaged(damage)) => fail damage
      :deal(_, :unreadable(reason)) => fail reason
      :sync => {
        files.sync()
        Jobs.end_sync()
      }
      :stop => return
    }
  }
}

fn cut_and_judge(take cutter: Cutter, number: Size, classifier: Classifier) {
  next = cutter.chunker.next((edit bytes, size) => cutter.reads.fill(edit bytes, size)) catch e {
    return Jobs.end_input(e)
  }

  chunk = next else return Jobs.end_input(none)
  Jobs.return_cutter(cutter)
  Jobs.add_outcome(number, Outcome.judged(batch.judge(classifier, chunk)) catch e { :damaged(e) })
}

fn deal_and_write(take dealer: Dealer, take judged: batch.Batch, files: PileFiles) {
  dealer.findings.add(judged)
  full = dealer.piles.deal(judged.bytes, judged.records, judged.verdicts)
  Jobs.return_dealer(dealer, judged.bytes.size)
  for block in full { files.write(block) }
}
