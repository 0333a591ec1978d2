// The rule that turns the matches of a read's two tags into a verdict on the read.
import ./matching { Match }
import ./sheet { Side }

// A first and a second barcode, by their places in their panels.
pub type Pair = (Size, Size)

pub fn barcode_of(pair: Pair, side: Side) -> Size {
  if side is :first { pair.0 } else { pair.1 }
}

// `sample` and `rescued` hold the sample's place in the sheet. All the other reads are undecided.
pub type Verdict = sample(Size) | rescued(Size) | swap(Pair) | tie | unknown

type Owner = one(Size) | several

// Each sample's pair of barcodes, in the sheet's order, and an index to look a pair up in.
pub type Pairing {
  pub readonly pairs: List<Pair>,
  owners: Map<Pair, Owner>,
  pub readonly rescue: Side?,   // the column whose tag is enough, if the other is unknown
  sole_users: Map<Size, Size>,  // for each of its barcodes that just one sample has, that sample
}
  claim is_index_of(@owners, @pairs)
  claim if @rescue is some(side) { are_sole_users(@sole_users, @pairs, side, @pairs.size) }

spec fn is_index_of(owners: Map<Pair, Owner>, pairs: [Pair]) -> Bool {
  every pair: Pair {
    match owners.get(pair) {
      none => pairs.count(each => each == pair) == 0
      some(:one(sample)) =>
        pairs.count(each => each == pair) == 1 and sample < pairs.size and pairs[sample] == pair
      some(:several) => pairs.count(each => each == pair) > 1
    }
  }
}

pub spec fn is_sole_user(pairs: [Pair], side: Side, barcode: Int, sample: Int) -> Bool {
  0 <= sample < pairs.size
    and every at, pair in pairs { (barcode_of(pair, side) == barcode) == (at == sample) }
}

// Whether the map has just the sole users among the first n samples.
spec fn are_sole_users(users: Map<Size, Size>, pairs: [Pair], side: Side, n: Int) -> Bool {
  every barcode: Size {
    every sample: Size {
      (users.get(barcode) == sample) == (sample < n and is_sole_user(pairs, side, barcode, sample))
    }
  }
}

fn find_sole_users(pairs: [Pair], side: Side) -> Map<Size, Size> {
  claim are_sole_users(result, pairs, side, pairs.size)

  var users = Map<Size, Size>()
  for sample, pair in pairs {
    barcode = barcode_of(pair, side)
    if pairs.count(each => barcode_of(each, side) == barcode) == 1 { users[barcode] = sample }
  }

  users
}

pub fn Pairing.new(pairs: [Pair], rescue: Side? = none) -> Pairing {
  claim result.pairs == pairs and result.rescue == rescue

  var owners = Map<Pair, Owner>()
  for sample, pair in pairs {
    invariant is_index_of(owners, pairs[..sample])

    owners[pair] = if owners.has(pair) { :several } else { :one(sample) }
  }

  sole_users = if rescue is some(side) { find_sole_users(pairs, side) } else { Map<Size, Size>() }
  Pairing { pairs, owners, rescue, sole_users }
}

pub fn Pairing.decide(self, first: Match, second: Match) -> Verdict {
  // Short of a rescue, a read goes to a sample only if both tags found its barcodes, and no other
  // sample has both.
  claim if result is :sample(sample) {
    sample < @pairs.size
      and first == :found(@pairs[sample].0)
      and second == :found(@pairs[sample].1)
      and @pairs.count(each => each == @pairs[sample]) == 1
  }

  // Two valid barcodes always reach their sample, and are a swap if no sample has both.
  claim if first is :found(a) and second is :found(b) {
    (result is :sample(_)) == (@pairs.count(each => each == (a, b)) == 1)
      and (result == :swap((a, b))) == not @pairs.has((a, b))
  } else {
    result is :tie | :unknown or (result is :rescued(_) and @rescue is not none)
  }

  claim every sample: Size {
    (result == :rescued(sample)) == @rescues(first, second, sample)
  }

  if first is :unknown or second is :unknown { return @decide_by_one(first, second) }
  (:found(a), :found(b)) = (first, second) else return :tie
  match @owners.get((a, b)) {
    some(:one(sample)) => :sample(sample)
    some(:several) => :tie
    none => :swap((a, b))
  }
}

// The chosen tag found a barcode that only this sample has, and the other tag is unknown. If it
// were valid or tied, the read would be a sample's already, or a swap or a tie, which no sample
// gets.
pub spec fn Pairing.rescues(self, first: Match, second: Match, sample: Int) -> Bool {
  match (@rescue, first, second) {
    (some(:first), :found(a), :unknown) => is_sole_user(@pairs, :first, a, sample)
    (some(:second), :unknown, :found(b)) => is_sole_user(@pairs, :second, b, sample)
    else => false
  }
}

fn Pairing.decide_by_one(self, first: Match, second: Match) -> Verdict {
  side = @rescue else return :unknown
  :found(barcode) = (if side is :first { first } else { second }) else return :unknown
  :rescued(@sole_users.get(barcode) else return :unknown)
}
