type Few = u8 where it <= 5

test "a count is never too high, and is low by no more than it says" (
  seen: List<Few>,
  capacity: Few,
) {
  var tally = Tally(capacity)
  for tag in seen { tally.add([tag]) }

  expect tally.counts.size <= capacity
  expect tally.max_shortfall * (capacity + 1) <= seen.size
  if Set.of(seen).size <= capacity { expect tally.max_shortfall == 0 }
  for tag in 0..=5 {
    truth = seen.count(each => each == tag)
    expect truth - tally.max_shortfall <= tally.count([u8(tag)]) <= truth
  }
}

test "the most frequent come first, and equals are in alphabetical order" {
  var tally = Tally(9)
  for tag in "T G C G A C T T".words() { tally.add(tag) }
  expect tally.most_frequent(3).map(((tag, count)) => "{tag.utf8_lossy()}{count}")
    == ["T3", "C2", "G2"]
}
