// Streams the reads through all the cores, and adds each pile to its file in the input's order.
import cores
import ./batch
import ./classifier { Classifier }
import ./fastq
import ./findings { Findings }
import ./input { Input }
import ./output
import ./sheet { Sheet }

// A chunk is read and sorted on one core, and is small enough to stay in its cache. A round of them
// is then written together, so that each of hundreds of files gets one large write.
pub data Sizes { chunk_bytes: fastq.ChunkSize = 1 << 20, chunks_per_round: Size = 64 }
  where chunks_per_round > 0

type Chunks { reads: Input, chunker: fastq.Chunker, left_in_round: Size = 0 }

fn Chunks.next(edit self) -> fastq.Chunk? {
  if @left_in_round == 0 { return none }
  @left_in_round -= 1
  @chunker.next(() => @reads.next())
}

type Round { findings: Findings, piles_by_chunk: List<List<List<u8>>> = [] }

fn Round.add(edit self, take sorted: batch.Batch) {
  @findings.add(sorted)
  @piles_by_chunk.push(take sorted.piles)
}

pub fn sort_reads(
  plate: Sheet,
  classifier: Classifier,
  take reads: Input,
  folder: Path,
  sizes: Sizes = Sizes {},
) -> Findings {
  var names = plate.samples.map(sample => sample.name)
  names.push(sheet.undecided_name)
  for name in names { output.create_pile(folder, name) }

  var chunks = Chunks { reads, chunker: fastq.Chunker(sizes.chunk_bytes) }
  var so_far = Findings(plate.samples.size)
  loop {
    chunks.left_in_round = sizes.chunks_per_round
    (round, rest) = cores.fold_stream(
      chunks,
      Chunks.next,
      :in_order,
      Round { findings: so_far },
      chunk => batch.sort_chunk(classifier, chunk),
      Round.add,
    )

    write_round(folder, names, round.piles_by_chunk)
    if round.piles_by_chunk.size < sizes.chunks_per_round { return take round.findings }
    (chunks, so_far) = (rest, take round.findings)
  }
}

// Each file is written by one core, so its reads keep their order.
fn write_round(folder: Path, names: [Text], piles_by_chunk: [List<List<u8>>]) {
  _ = cores.map(List.filled_by(names.size, pile => pile), pile => {
    var reads = List<u8>()
    reads.reserve_exact(piles_by_chunk.sum(piles => piles[pile].size))
    for piles in piles_by_chunk { reads.extend(piles[pile]) }
    if not reads.is_empty() { output.add_reads(folder, names[pile], reads) }
  })
}
