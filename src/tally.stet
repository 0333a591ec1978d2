// Counts the frequent tags in bounded memory, by Misra and Gries's method. A large run has many
// millions of different unknown tags, nearly all of which are seen just once.
import crc

pub type Capacity = Int where 0 <= it < 1 << 30
pub type TagsSize = Size where it > 0

// This is a hash table whose keys lie side by side, since a Map takes three times the memory.
pub type Tally {
  capacity: Capacity,
  tags_size: TagsSize,
  keys: List<u8> = [],
  pub readonly counts: List<Int> = [],
  slots: List<u32>,  // an entry's place plus 1, or 0 if the slot is free

  // No count is too high, or too low by more than this. It's 0 until the tally overflows.
  pub readonly max_shortfall: Int = 0,
}

pub fn Tally.new(capacity: Capacity, tags_size: TagsSize) -> Tally {
  var tally = Tally { capacity, tags_size, slots: List.filled(capacity + capacity / 2 + 1, u32(0)) }
  tally.keys.reserve_exact(capacity * tags_size)
  tally.counts.reserve_exact(capacity)
  tally
}

// The tags that `counts[place]` is for.
pub fn Tally.key(self, place: Size) -> [u8] { @keys.chunk(place, @tags_size) }

// Returns the slot that has these tags, or the free one where they belong.
fn Tally.slot_of(self, tags: [u8]) -> Size {
  var slot = Int(crc.crc32c(0, tags)) % @slots.size
  while @slots[slot] != 0 and @key(@slots[slot] - 1) != tags { slot = (slot + 1) % @slots.size }
  slot
}

pub fn Tally.add(edit self, tags: [u8]) {
  require tags.size == @tags_size

  slot = @slot_of(tags)
  if @slots[slot] != 0 {
    @counts[@slots[slot] - 1] += 1
  } else if @counts.size < @capacity {
    @keys.extend(tags)
    @counts.push(1)
    @slots[slot] = u32(@counts.size)
  } else {
    // Forget this sighting, and one of every other. The adds that they came from pay for the pass.
    @forget_one_of_each()
    @max_shortfall += 1
  }
}

fn Tally.forget_one_of_each(edit self) {
  @slots.fill(0)
  var kept: Size = 0
  for place in 0..@counts.size {
    if @counts[place] == 1 { continue }
    @keys.copy_items(place * @tags_size, kept * @tags_size, @tags_size)
    @counts[kept] = @counts[place] - 1
    slot = @slot_of(@key(kept))
    kept += 1
    @slots[slot] = u32(kept)
  }

  @keys.truncate(kept * @tags_size)
  @counts.truncate(kept)
}

pub fn Tally.count(self, tags: [u8]) -> Int {
  entry = @slots[@slot_of(tags)]
  if entry == 0 { 0 } else { @counts[entry - 1] }
}

// The most frequent come first, and equals are in alphabetical order.
pub fn Tally.most_frequent(self, limit: Size) -> List<(List<u8>, Int)> {
  var best = List<(List<u8>, Int)>()
  for place, count in @counts {
    tags = @key(place)
    rank =
      best.partition_point(((other, seen)) => seen > count or (seen == count and other.less(tags)))
    if rank < limit {
      best.insert(rank, (copy tags, count))
      best.truncate(limit)
    }
  }

  best
}
