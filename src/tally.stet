// Counts the frequent tags in bounded memory, by Misra and Gries's method. A large run has many
// millions of different unknown tags, nearly all of which are seen just once.
import crc

pub type Capacity = Int where 0 <= it < 1 << 30
pub type KeySize = Size where it > 0

// `entry` is a key's place plus 1, or 0 if the slot is free.
data Slot { entry: u32 = 0, hash: u32 = 0 }

// This is a hash table whose keys lie side by side, since a Map takes three times the memory.
pub type Tally {
  capacity: Capacity,
  key_size: KeySize,
  keys: List<u8> = [],
  pub readonly counts: List<Int> = [],
  slots: List<Slot>,

  // No count is too high, or too low by more than this. It's 0 until the tally overflows.
  pub readonly max_shortfall: Int = 0,
}

pub fn Tally.new(capacity: Capacity, key_size: KeySize) -> Tally {
  var tally = Tally { capacity, key_size, slots: List.filled(capacity + capacity / 2 + 1, Slot {}) }

  tally.keys.reserve_exact(capacity * key_size)
  tally.counts.reserve_exact(capacity)
  tally
}

// The key that `counts[place]` is for.
pub fn Tally.key(self, place: Size) -> [u8] { @keys.chunk(place, @key_size) }

// Returns the slot that has this key, or the free one where it belongs.
fn Tally.slot_of(self, key: [u8], hash: u32) -> Size {
  var at = @home_of(hash)
  while @slots[at].entry != 0 {
    if @slots[at].hash == hash and @key(@slots[at].entry - 1) == key { break }
    at = if at + 1 < @slots.size { at + 1 } else { 0 }
  }

  at
}

fn Tally.home_of(self, hash: u32) -> Size { (Int(hash) * @slots.size) >> 32 }

pub fn hash_of(key: [u8]) -> u32 { crc.crc32c(0, key) }

// A tally is filled by one core at a time, so its keys are hashed beforehand, by any core.
pub data HashedKey { bytes: [u8], hash: u32 }

// Adds each key in turn, and fetches the slots of later ones meanwhile.
pub fn Tally.add_all(edit self, keys: [HashedKey]) {
  for at, key in keys {
    if keys.get(at + 8) is some(later) { @slots.prefetch(@home_of(later.hash)) }
    @add(key.bytes, key.hash)
  }
}

fn Tally.add(edit self, key: [u8], hash: u32) {
  require key.size == @key_size

  slot = @slot_of(key, hash)
  if @slots[slot].entry != 0 {
    @counts[@slots[slot].entry - 1] += 1
  } else if @counts.size < @capacity {
    @keys.extend(key)
    @counts.push(1)
    @slots[slot] = Slot { entry: u32(@counts.size), hash }
  } else {
    // Forget this sighting, and one of every other. The adds that they came from pay for the pass.
    @forget_one_of_each()
    @max_shortfall += 1
  }
}

fn Tally.forget_one_of_each(edit self) {
  @slots.fill(Slot {})
  var kept: Size = 0
  for place in 0..@counts.size {
    if @counts[place] == 1 { continue }
    @keys.copy_items(place * @key_size, kept * @key_size, @key_size)
    @counts[kept] = @counts[place] - 1
    hash = hash_of(@key(kept))
    slot = @slot_of(@key(kept), hash)
    kept += 1
    @slots[slot] = Slot { entry: u32(kept), hash }
  }

  @keys.truncate(kept * @key_size)
  @counts.truncate(kept)
}

pub fn Tally.count(self, key: [u8]) -> Int {
  entry = @slots[@slot_of(key, hash_of(key))].entry
  if entry == 0 { 0 } else { @counts[entry - 1] }
}

// The most frequent come first, and equals are in alphabetical order.
pub fn Tally.most_frequent(self, limit: Size) -> List<(List<u8>, Int)> {
  var best = List<(List<u8>, Int)>()
  for place, count in @counts {
    key = @key(place)
    rank =
      best.partition_point(((other, seen)) => seen > count or (seen == count and other.less(key)))
    if rank < limit {
      best.insert(rank, (copy key, count))
      best.truncate(limit)
    }
  }

  best
}
