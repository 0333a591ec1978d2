// The rule that turns the matches of a read's two tags into a verdict on the read.
import ./matching { Match }

// A first and a second barcode, by their places in their panels.
pub type Pair = (Size, Size)

// `sample` holds the sample's place in the sheet. All the other reads are undecided.
pub type Verdict = sample(Size) | swap(Pair) | tie | unknown

type Owner = one(Size) | several

// Each sample's pair of barcodes, in the sheet's order, and an index to look a pair up in.
pub type Pairing { pub readonly pairs: List<Pair>, owners: Map<Pair, Owner> }
  claim is_index_of(@owners, @pairs)

spec fn is_index_of(owners: Map<Pair, Owner>, pairs: [Pair]) -> Bool {
  every pair: Pair {
    match owners.get(pair) {
      none => pairs.count(each => each == pair) == 0
      some(:one(sample)) =>
        pairs.count(each => each == pair) == 1 and sample < pairs.size and pairs[sample] == pair
      some(:several) => pairs.count(each => each == pair) > 1
    }
  }
}

pub fn Pairing.new(pairs: [Pair]) -> Pairing {
  claim result.pairs == pairs

  var owners = Map<Pair, Owner>()
  for sample, pair in pairs {
    invariant is_index_of(owners, pairs[..sample])

    owners[pair] = if owners.has(pair) { :several } else { :one(sample) }
  }

  Pairing { pairs, owners }
}

pub fn Pairing.decide(self, first: Match, second: Match) -> Verdict {
  // A read goes to a sample only if both tags found its barcodes, and no other sample has both.
  claim if result is :sample(sample) {
    sample < @pairs.size
      and first == :found(@pairs[sample].0)
      and second == :found(@pairs[sample].1)
      and @pairs.count(each => each == @pairs[sample]) == 1
  }

  // Two valid barcodes always reach their sample, and are a swap if no sample has both.
  claim if first is :found(a) and second is :found(b) {
    (result is :sample(_)) == (@pairs.count(each => each == (a, b)) == 1)
      and (result == :swap((a, b))) == not @pairs.has((a, b))
  } else {
    result is :tie | :unknown
  }

  if first is :unknown or second is :unknown { return :unknown }
  (:found(a), :found(b)) = (first, second) else return :tie
  match @owners.get((a, b)) {
    some(:one(sample)) => :sample(sample)
    some(:several) => :tie
    none => :swap((a, b))
  }
}
