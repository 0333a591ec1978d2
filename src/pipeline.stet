// Streams the reads through all the cores, and adds each pile to its file in the input's order.
import cores
import ./batch
import ./classifier { Classifier }
import ./fastq
import ./findings { Findings }
import ./input { Input }
import ./output { PileFiles }
import ./piles { Piles }
import ./sheet { Sheet }

pub data Sizes { chunk_bytes: fastq.ChunkSize, block_bytes: piles.BlockSize, max_open_files: Size }

pub fn sizes_for(plate: Sheet) -> Sizes {
  Sizes {
    chunk_bytes: 256 << 10,  // This stays in a core's cache from being read to being dealt.
    block_bytes: piles.block_size_for(plate.samples.size),
    max_open_files: output.spare_files(),
  }
}

type Chunks { reads: Input, chunker: fastq.Chunker }

fn Chunks.next(edit self) -> fastq.Chunk? { @chunker.next(() => @reads.next()) }

type Dealer { piles: Piles, findings: Findings }

pub fn sort_reads(
  plate: Sheet,
  classifier: Classifier,
  take reads: Input,
  folder: Path,
  sizes: Sizes,
) -> Findings {
  var names = plate.samples.map(sample => sample.name)
  names.push(sheet.undecided_name)
  files = PileFiles.create(folder, names, sizes.max_open_files)

  sample_count = plate.samples.size
  (dealt, _) = cores.fold_stream(
    Chunks { reads, chunker: fastq.Chunker(sizes.chunk_bytes) },
    Chunks.next,
    :in_order,
    Dealer { piles: Piles(sample_count, sizes.block_bytes), findings: Findings(sample_count) },
    chunk => batch.judge(classifier, chunk),
    (edit dealer, take judged) => {
      dealer.findings.add(judged)
      full = dealer.piles.deal(judged.bytes, judged.records, judged.verdicts)
      for block in full { files.write(block) }
    },
  )

  for block in (take dealt.piles).finish() { files.write(block) }
  files.close()
  take dealt.findings
}
