// Counts the frequent tags in bounded memory, by Misra and Gries's method. A large run has many
// millions of different unknown tags, nearly all of which are seen just once.

pub type Tally {
  capacity: Size,
  counts: Map<List<u8>, Int> = Map(),

  // No count is too high, or too low by more than this. It's 0 until the tally overflows.
  pub readonly max_shortfall: Int = 0,
}

pub fn Tally.new(capacity: Size) -> Tally { Tally { capacity } }

pub fn Tally.add(edit self, tags: [u8]) {
  if edit @counts.get(tags) is some(count) {
    count += 1
  } else if @counts.size < @capacity {
    @counts[tags] = 1
  } else {
    // Forget this sighting, and one of every other. The adds that they came from pay for the pass.
    for _, edit count in @counts { count -= 1 }
    @counts.retain((_, count) => count > 0)
    @max_shortfall += 1
  }
}

pub fn Tally.count(self, tags: [u8]) -> Int { @counts.get(tags) else 0 }

pub fn Tally.most_frequent(self, limit: Size) -> List<(List<u8>, Int)> {
  var entries = @counts.map((tags, count) => (copy tags, count))
  entries.sort_by(entry => (-entry.1, entry.0[..]))
  entries.truncate(limit)
  entries
}
