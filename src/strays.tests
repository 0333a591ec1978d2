type Few = u8 where it <= 3

fn strays_of(reads: [(Kind, Few)], format: KeyFormat) -> Strays {
  var strays = Strays(format)
  for (kind, letter) in reads {
    strays.add(kind, Tagged { first: ["ACGT"[letter]], second: ['A'], has_tags: [true] }, 0)
  }

  strays
}

test "wherever the chunks end, each tally is that of its own kinds, from the run's start" (
  chunks: List<List<(Kind, Few)>>,
  capacity: Few,
) {
  format = KeyFormat { first_length: 1, second_length: 1 }
  var tallies = StrayTallies(format, capacity)
  for reads in chunks { tallies.add(strays_of(reads, format)) }

  whole = strays_of(chunks.flat_map(reads => copy reads), format)
  expect tallies.swap_tags == whole.tally_of([:swap], capacity)
  expect tallies.unknown_tags == whole.tally_of([:unknown], capacity)
  expect tallies.unknown_before_rescue() == whole.tally_of([:unknown, :rescued], capacity)
}

fn Strays.tally_of(self, kinds: [Kind], capacity: Capacity) -> Tally {
  var plain = Tally(capacity, @format.key_size())
  plain.add_all(@keys_where(kind => kinds.has(kind)))
  plain
}
