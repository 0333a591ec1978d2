// The rule that turns the matches of a read's two tags into a verdict on the read.
import ./matching { Match }
import ./sheet { Side }

// A first and a second barcode, by their places in their panels.
pub type BarcodePair = (Size, Size)

pub fn barcode_of(pair: BarcodePair, side: Side) -> Size {
  if side is :first { pair.0 } else { pair.1 }
}

// `sample` and `rescued` hold the sample's place in the sheet. All the other reads are undecided.
pub type Verdict = sample(Size) | rescued(Size) | swap(BarcodePair) | tie | unknown

type Owner = one(Size) | several

// Each sample's pair of barcodes, in the sheet's order, and an index to look a pair up in.
pub type SampleLookup {
  pub readonly barcode_pairs: List<BarcodePair>,
  owners: Map<BarcodePair, Owner>,
  pub readonly rescue: Side?,   // the column whose tag is enough, if the other is unknown
  sole_users: Map<Size, Size>,  // for each of its barcodes that just one sample has, that sample
}
  claim is_index_of(@owners, @barcode_pairs)
  claim if @rescue is some(side) {
    are_sole_users(@sole_users, @barcode_pairs, side, @barcode_pairs.size)
  }

spec fn is_index_of(owners: Map<BarcodePair, Owner>, pairs: [BarcodePair]) -> Bool {
  every pair: BarcodePair {
    match owners.get(pair) {
      none => pairs.count(each => each == pair) == 0
      some(:one(sample)) =>
        pairs.count(each => each == pair) == 1 and sample < pairs.size and pairs[sample] == pair
      some(:several) => pairs.count(each => each == pair) > 1
    }
  }
}

pub spec fn is_sole_user(pairs: [BarcodePair], side: Side, barcode: Int, sample: Int) -> Bool {
  0 <= sample < pairs.size
    and every at, pair in pairs { (barcode_of(pair, side) == barcode) == (at == sample) }
}

// Whether the map has just the sole users among the first n samples.
spec fn are_sole_users(users: Map<Size, Size>, pairs: [BarcodePair], side: Side, n: Int) -> Bool {
  every barcode: Size {
    every sample: Size {
      (users.get(barcode) == sample) == (sample < n and is_sole_user(pairs, side, barcode, sample))
    }
  }
}

fn find_sole_users(pairs: [BarcodePair], side: Side) -> Map<Size, Size> {
  claim are_sole_users(result, pairs, side, pairs.size)

  var users = Map<Size, Size>()
  for sample, pair in pairs {
    barcode = barcode_of(pair, side)
    if pairs.count(each => barcode_of(each, side) == barcode) == 1 { users[barcode] = sample }
  }

  users
}

pub fn SampleLookup.new(pairs: [BarcodePair], rescue: Side? = none) -> SampleLookup {
  claim result.barcode_pairs == pairs and result.rescue == rescue

  var owners = Map<BarcodePair, Owner>()
  for sample, pair in pairs {
    invariant is_index_of(owners, pairs[..sample])

    owners[pair] = if owners.has(pair) { :several } else { :one(sample) }
  }

  sole_users = if rescue is some(side) { find_sole_users(pairs, side) } else { Map<Size, Size>() }
  SampleLookup { barcode_pairs: pairs, owners, rescue, sole_users }
}

pub fn SampleLookup.decide(self, first: Match, second: Match) -> Verdict {
  // Short of a rescue, a read goes to a sample only if both tags found its barcodes, and no other
  // sample has both.
  claim if result is :sample(sample) {
    sample < @barcode_pairs.size
      and first == :found(@barcode_pairs[sample].0)
      and second == :found(@barcode_pairs[sample].1)
      and @barcode_pairs.count(each => each == @barcode_pairs[sample]) == 1
  }

  // Two valid barcodes always reach their sample, and are a swap if no sample has both.
  claim if first is :found(a) and second is :found(b) {
    (result is :sample(_)) == (@barcode_pairs.count(each => each == (a, b)) == 1)
      and (result == :swap((a, b))) == not @barcode_pairs.has((a, b))
  } else {
    result is :tie | :unknown or (result is :rescued(_) and @rescue is not none)
  }

  claim every sample: Size {
    (result == :rescued(sample)) == @rescues(first, second, sample)
  }

  if first is :unknown or second is :unknown { return @decide_by_one(first, second) }
  (:found(a), :found(b)) = (first, second) else return :tie
  match @owners.get((a, b)) {
    some(:one(sample)) => :sample(sample)
    some(:several) => :tie
    none => :swap((a, b))
  }
}

// The chosen tag found a barcode that only this sample has, and the other tag is unknown. If it
// were valid or tied, the read would be a sample's already, or a swap or a tie, which no sample
// gets.
pub spec fn SampleLookup.rescues(self, first: Match, second: Match, sample: Int) -> Bool {
  match (@rescue, first, second) {
    (some(:first), :found(a), :unknown) => is_sole_user(@barcode_pairs, :first, a, sample)
    (some(:second), :unknown, :found(b)) => is_sole_user(@barcode_pairs, :second, b, sample)
    else => false
  }
}

fn SampleLookup.decide_by_one(self, first: Match, second: Match) -> Verdict {
  side = @rescue else return :unknown
  :found(barcode) = (if side is :first { first } else { second }) else return :unknown
  :rescued(@sole_users.get(barcode) else return :unknown)
}
