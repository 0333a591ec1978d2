type Few = Int where 1 <= it <= 3
type Short = Int where 1 <= it <= 9

// Each read is a pile's number and a size. Pile 3 is the undecided one.
test "a pile's blocks follow one another, and all but the last are full" (
  chunks: List<List<(Few, Short)>>,
  block_bytes: Short,
) {
  var heaps = Piles(3, block_bytes), blocks = List<Block>(), expected = List.filled(4, List<u8>())
  var counter: u8 = 0
  for reads in chunks {
    var bytes = List<u8>(), records = List<Record>()
    for (pile, size) in reads {
      start = bytes.size
      for _ in 0..size {
        counter +%= 1
        bytes.push(counter)
      }

      records.push(Record { start, end: bytes.size, has_tags: true })
      expected[pile].extend(bytes[start..])
    }

    verdicts: List<Verdict> = reads.map(((pile, _)) => if pile < 3 { :sample(pile) } else { :tie })
    blocks.append(heaps.deal(bytes, records, verdicts))
  }

  expect blocks.all(block => block.bytes.size == block_bytes)
  var files = List.filled(4, List<u8>())
  for block in blocks + heaps.finish() {
    expect block.offset == files[block.pile].size
    files[block.pile].extend(block.bytes)
  }

  expect files == expected
}

test block_size_for {
  1       => 65_536
  1024    => 65_536
  1025    => 32_768
  100_000 => 4096
}
