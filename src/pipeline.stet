// Streams the reads through all the cores, and adds each pile to its file in the input's order.
import cores
import io
import ./batch
import ./classifier { Classifier }
import ./fastq
import ./findings { Findings }
import ./output
import ./sheet { Sheet }

// Large enough that each of hundreds of files gets a worthwhile write from every chunk.
pub const chunk_bytes = 8 << 20

pub data Unreadable { message: Text }

type Input { reader: io.Reader, chunker: fastq.Chunker }

fn Input.next(edit self) -> fastq.Chunk? {
  @chunker.next(() => @reader.next()) catch e { fail Unreadable { message: e.unquoted() } }
}

pub fn sort_reads(
  plate: Sheet,
  classifier: Classifier,
  take reader: io.Reader,
  folder: Path,
  target_bytes: Size = chunk_bytes,
) -> Findings {
  var names = plate.samples.map(sample => sample.name)
  names.push(sheet.undecided_name)
  for name in names { output.create_pile(folder, name) }

  (findings, _) = cores.fold_stream(
    Input { reader, chunker: fastq.Chunker(target_bytes) },
    Input.next,
    :in_order,
    Findings(plate.samples.size),
    chunk => batch.sort_chunk(classifier, chunk),
    (edit so_far, take sorted) => {
      for at, pile in sorted.piles {
        if not pile.is_empty() { output.add_reads(folder, names[at], pile) }
      }

      so_far.add(sorted)
    },
  )

  findings
}
