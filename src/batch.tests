import ./piles
import ./sharing { Tolerance }
import ./sheet

fn read_with(tags: Str) -> Text { "@r:{tags}\nACGT\n+\nIIII\n" }

test "each read goes to one pile, and is counted once" {
  plate = sheet.parse("sample,barcode1,barcode2\na,AAAA,CCC\nb,AATT,GGG")
  reads =
    ["AATT+GGG", "AAAA+GGG", "AAAA+CCN", "AAAT+CCC", "GGGG+CCC", "7", "CATT+GGG"].map(read_with)
  sorted = judge(
    Classifier(plate, Tolerance { first: 1, second: 1 }),
    none,
    fastq.Chunk.of(reads.join("")),
  )

  var heaps = piles.Piles(2, 4096)
  expect heaps.deal(sorted.read1.bytes, sorted.read1.records, sorted.read1.verdicts) == []
  expect heaps.finish().map(block => block.bytes.utf8_lossy())
    == [reads[2], reads[0] + reads[6], reads[1] + reads[3] + reads[4] + reads[5]]
  expect sorted.swaps == [(0, 1)] and sorted.unknown_tags == "AAAT+CCCGGGG+CCC".bytes
  expect sorted.counts == Counts { by_sample: [1, 2], swapped: 1, tied: 1, unknown: 1, untagged: 1 }
}
