import ./batch
import ./fastq
import ./sharing { Tolerance }

// The reverse of b's second barcode is one letter from a's, and c and d have the same pair.
const rows = "a,AAACC,ACCCG\nb,CGCTA,TCCCA\nc,GTGAG,GGATT\nd,GTGAG,GGATT"

fn suspects(reads: [(Str, Int)]) -> List<Suspect> {
  plate = sheet.parse("sample,barcode1,barcode2\n{rows}")
  classifier = Classifier(plate, Tolerance { first: 1, second: 1 })
  text = reads.map(((tags, count)) => "@r:{tags}\n\n+\n\n".repeat(count)).join("")
  var run = Findings(plate)
  run.add(batch.judge(classifier, fastq.Chunk.of(text)))
  find_suspects(plate, classifier, run)
}

fn only(sample: Size, first: Flip, second: Flip, reads: Int) -> List<Suspect> {
  [Suspect { sample, first, second, reads }]
}

test "either barcode may be reversed, or reverse-complemented" {
  expect suspects([("AAACC+CGGGT", 10)]) == only(0, :as_entered, :reverse_complement, 10)
  expect suspects([("CCAAA+ACCCG", 10)]) == only(0, :reversed, :as_entered, 10)
  expect suspects([("GGTTT+CGGGT", 12), ("CCAAA+ACCCG", 11)])
    == only(0, :reverse_complement, :reverse_complement, 12)
}

test "it takes ten reads, and more than the sample got" {
  expect suspects([("AAACC+CGGGT", 9)]) == []
  expect suspects([("AAACC+CGGGT", 20), ("AAACC+ACCCG", 20)]) == []
  expect suspects([("AAACC+CGGGT", 21), ("AAACC+ACCCG", 20)]).size == 1
}

test "a backward barcode that looks like a swap is found, but ordinary swaps aren't mistaken for one" {
  expect suspects([("CGCTA+ACCCT", 10)]) == only(1, :as_entered, :reversed, 10)
  expect suspects([("CGCTA+ACCCG", 10), ("AAACC+ACCCG", 5000)]) == []
}

test "samples that tie with each other aren't called backward" {
  expect suspects([("GTGAG+GGATT", 50)]) == []
}

test "a backward barcode is found even if one letter is unreadable in every read" {
  expect suspects([("AANCC+CGGGT", 50)]) == only(0, :as_entered, :reverse_complement, 50)
}
