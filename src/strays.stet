// The tags of strays, which are the reads whose two tags don't lead to a sample.
import ./tag_keys { KeyFormat }
import ./tagging { Tagged }
import ./tally { Capacity, HashedKey, Tally }

// The report lists tied tags among the unknown ones, so a tie is `unknown` here.
pub type Kind = swap | unknown | rescued

data Stray { kind: Kind, hash: u32 }

// One chunk's strays, in order, and their keys side by side.
pub type Strays { format: KeyFormat, reads: List<Stray> = [], keys: List<u8> = [] }

pub fn Strays.new(format: KeyFormat) -> Strays { Strays { format } }

// Adds the read at this place in its chunk.
pub fn Strays.add(edit self, kind: Kind, tags: Tagged, at: Size) {
  first = tags.first.chunk(at, @format.first_length)
  second = tags.second.chunk(at, @format.second_length)
  @format.add_key(edit @keys, first, second)
  @reads.push(Stray { kind, hash: tally.hash_of(@key(@reads.size)) })
}

fn Strays.key(self, at: Size) -> [u8] { @keys.chunk(at, @format.key_size()) }

pub fn Strays.keys_where(self, is_wanted: fn(Kind) -> Bool) -> List<HashedKey> {
  var keys = List<HashedKey>()
  keys.reserve(@reads.size)
  for at, stray in @reads {
    if is_wanted(stray.kind) { keys.push(HashedKey { bytes: @key(at), hash: stray.hash }) }
  }

  keys
}

// How often each key has been seen in a whole run. A full tally forgets some of what it has seen,
// so its counts depend on all that it's given, and none of these can be worked out from the others.
pub type StrayTallies {
  pub readonly swap_tags: Tally,
  pub readonly unknown_tags: Tally,

  // Until a read is rescued, `unknown_tags` stands in for this. Filling both from the start takes
  // up to a tenth longer on a lane whose tags are all unknown.
  unknown_or_rescued_tags: Tally? = none,
}

pub fn StrayTallies.new(format: KeyFormat, capacity: Capacity) -> StrayTallies {
  key_size = format.key_size()
  StrayTallies { swap_tags: Tally(capacity, key_size), unknown_tags: Tally(capacity, key_size) }
}

// Keys are added one at a time and in order, so a tally doesn't depend on where chunks end.
pub fn StrayTallies.add(edit self, strays: Strays) {
  if @unknown_or_rescued_tags is none and strays.reads.any(stray => stray.kind is :rescued) {
    @unknown_or_rescued_tags = copy @unknown_tags
  }

  @swap_tags.add_all(strays.keys_where(kind => kind is :swap))
  @unknown_tags.add_all(strays.keys_where(kind => kind is :unknown))
  if edit @unknown_or_rescued_tags is some(both) {
    both.add_all(strays.keys_where(kind => kind is :unknown | :rescued))
  }
}

// What `unknown_tags` would be if nothing had been rescued.
pub fn StrayTallies.unknown_before_rescue(self) -> read Tally {
  if @unknown_or_rescued_tags is some(both) { both } else { @unknown_tags }
}
