import sim
import tasks
import ./fastq { Chunk, Chunker }
import ./fixtures { record, sheet_with }
import ./lockstep { Chunks }
import ./sharing { Tolerance }

const one_read = record("r:A+C", "")

// An input of two records has a chunk for each, and an empty last one.
fn three_chunks() -> List<Chunk> {
  var chunker = Chunker(one_read.size, 0), spare = List<u8>(), chunks = List<Chunk>()
  for _ in 0..2 {
    _ = chunker.fill(edit spare, (edit buffer, start, limit) => {
      buffer[start..limit].copy_from(one_read)
      limit
    })

    chunks.push(chunker.cut(1))
  }

  chunks + [chunker.finish()]
}

// Deals some of those chunks, and returns how many reads were counted.
fn deal_in(order: [Size]) -> Int {
  plate = sheet_with("A+C")
  sorter = Classifier(plate, Tolerance { first: 0, second: 0 })
  var dealer = Dealer(sorter, false, 16)
  for at in order {
    _ = dealer.deal(
      dealer.accept(:judged(batch.judge(sorter, none, Chunks { read1: three_chunks()[at] }))),
      Blocks {},
    )
  }

  dealer.finish().1.counts.total()
}

fn reads_counted(order: [Size]) -> Int? {
  tasks.isolated(() => deal_in(order) catch _ { -1 }) catch _ { return none }
}

test "a run stops if a chunk is lost, repeated or out of order" {
  sim.allow_panics(5)
  expect reads_counted([0, 1, 2]) == 2
  expect reads_counted([0, 2]) is none
  expect reads_counted([0, 1]) is none
  expect reads_counted([0, 0, 1, 2]) is none
  expect reads_counted([1, 0, 2]) is none
  expect reads_counted([0, 1, 2, 2]) is none
}
