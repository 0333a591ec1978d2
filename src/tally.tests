type Few = u8 where it <= 5

fn hashed(bytes: [u8]) -> HashedKey { HashedKey { bytes, hash: hash_of(bytes) } }

test "a count is never too high, and is low by no more than it says" (
  seen: List<Few>,
  capacity: Few,
) {
  var tally = Tally(capacity, 1)
  keys = seen.map(tag => u8(tag))
  tally.add_all(keys.chunks(1).map(hashed))

  expect tally.counts.size <= capacity
  expect tally.max_shortfall * (capacity + 1) <= seen.size
  if Set.of(seen).size <= capacity { expect tally.max_shortfall == 0 }
  for tag in 0..=5 {
    truth = seen.count(each => each == tag)
    expect truth - tally.max_shortfall <= tally.count([u8(tag)]) <= truth
  }
}

test "the most frequent come first, and equals are in alphabetical order" {
  var tally = Tally(9, 1)
  for tag in "T G C G A C T T".words() { tally.add_all([hashed(tag)]) }
  expect tally.most_frequent(3).map(((tag, count)) => "{tag.utf8_lossy()}{count}")
    == ["T3", "C2", "G2"]
}

test "the counts are those of the same method with a Map" (seen: List<(Few, Few)>, capacity: Few) {
  var tally = Tally(capacity, 2), plain = Map<List<u8>, Int>()
  for (a, b) in seen {
    tags: List<u8> = [a, b % 2]
    tally.add_all([hashed(tags)])
    if plain.has(tags) or plain.size < capacity {
      plain.increment(tags)
    } else {
      for _, edit count in plain { count -= 1 }
      plain.retain((_, count) => count > 0)
    }
  }

  ranked = plain.map((tags, count) => (copy tags, count)).sorted_by(each => (-each.1, each.0[..]))
  expect tally.most_frequent(3) == ranked.first_items(3)
  for tags, count in plain { expect tally.count(tags) == count }
}
