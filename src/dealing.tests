import sim
import tasks
import ./classifier { Classifier }
import ./fastq { Chunk }
import ./sharing { Tolerance }
import ./sheet

const record = "@r:A+C\n\n+\n\n"

// Deals some of an input's three chunks, and returns how many reads were counted.
fn deal_in(order: [Size]) -> Int {
  plate = sheet.parse("sample,barcode1,barcode2\na,A,C")
  sorter = Classifier(plate, Tolerance { first: 0, second: 0 })
  var dealer = Dealer(plate, 16)
  for at in order {
    chunk = Chunk { ..Chunk.of(record), bytes_before: at * record.size, is_last: at == 2 }
    _ = dealer.deal(dealer.accept(:judged(batch.judge(sorter, chunk))), [])
  }

  dealer.finish().1.counts.total()
}

fn reads_counted(order: [Size]) -> Int? {
  tasks.isolated(() => deal_in(order) catch _ { -1 }) catch _ { return none }
}

test "a run stops if a chunk is lost, repeated or out of order" {
  sim.allow_panics(5)
  expect reads_counted([0, 1, 2]) == 3
  expect reads_counted([0, 2]) is none
  expect reads_counted([0, 1]) is none
  expect reads_counted([0, 0, 1, 2]) is none
  expect reads_counted([1, 0, 2]) is none
  expect reads_counted([0, 1, 2, 3]) is none
}
