import ./fixtures { reads_with, sheet_with }
import ./piles
import ./sharing { Tolerance }

fn Batch.stray_tags(self, kinds: [strays.Kind]) -> List<Text> {
  @strays.keys_where(kind => kinds.has(kind)).map(key => key.bytes.utf8_lossy())
}

test "each read goes to one pile, and is counted once" {
  plate = sheet_with("AAAA+CCC AATT+GGG")
  reads =
    ["AATT+GGG", "AAAA+GGG", "AAAA+CCN", "AAAT+CCC", "GGGG+CCC", "7", "CATT+GGG"].map(reads_with)
  sorted = judge(Classifier(plate, Tolerance { first: 1, second: 1 }), none, Chunks {
    read1: fastq.Chunk.of(reads.join("")),
  })

  var heaps = piles.Piles(2, 4096)
  expect heaps.deal(sorted.read1.bytes, sorted.read1.records, sorted.read1.verdicts) == []
  expect heaps.finish().map(block => block.bytes.utf8_lossy())
    == [reads[2], reads[0] + reads[6], reads[1] + reads[3] + reads[4] + reads[5]]
  expect sorted.swapped_barcodes == [(0, 1)]
    and sorted.stray_tags([:unknown]) == ["AAAT+CCC", "GGGG+CCC"]
  expect sorted.stray_tags([:swap]) == ["AAAA+GGG"]
  expect sorted.counts
    == Counts { by_sample: [1, 2], rescued: [0, 0], swapped: 1, tied: 1, unknown: 1, untagged: 1 }
}

test "a pair has one verdict, from read 1's header, and is counted once" {
  plate = sheet_with("AAAA+CCC AATT+GGG")
  chunks = Chunks {
    read1: Chunk.of("@p :AATT+GGG\nA\n+\nI\n@q\nA\n+\nI\n"),
    read2: Chunk.of("@p\nCC\n+\nII\n@q :AAAA+CCC\nCC\n+\nII\n"),
  }

  sorted = judge(Classifier(plate, Tolerance { first: 0, second: 0 }), none, chunks)
  expect sorted.read1.verdicts == [:sample(1), :unknown]
  expect sorted.read2?.verdicts == sorted.read1.verdicts
  expect sorted.counts == Counts { by_sample: [0, 1], rescued: [0, 0], untagged: 1 }
}

test "a rescued read is counted for its sample, and not among the unknown tags" {
  plate = sheet_with("AAAA+CCC AATT+GGG")
  reads = ["AATT+TTT", "AATT+GGG", "AAAN+", "AAAA+GGG", "GGGG+CCC", "AATT"].map(reads_with)
  sorted = judge(Classifier(plate, Tolerance { first: 1, second: 1 }, :first), none, Chunks {
    read1: fastq.Chunk.of(reads.join("")),
  })

  expect sorted.swapped_barcodes == [(0, 1)] and sorted.stray_tags([:unknown]) == ["GGGG+CCC"]
  expect sorted.stray_tags([:unknown, :rescued]) == ["AATT+TTT", "AAAN+NNN", "GGGG+CCC"]
  expect sorted.counts
    == Counts { by_sample: [1, 2], rescued: [1, 1], swapped: 1, unknown: 1, untagged: 1 }
}
