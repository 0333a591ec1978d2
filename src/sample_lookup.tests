// The first two samples share a barcode, and the last two share both.
fn verdict(first: Match, second: Match) -> Verdict {
  pairs: List<BarcodePair> = [(0, 0), (0, 1), (1, 2), (2, 3), (2, 3)]
  SampleLookup(pairs).decide(first, second)
}

test verdict {
  :found(0), :found(0) => :sample(0)
  :found(0), :found(1) => :sample(1)
  :found(1), :found(2) => :sample(2)
  :found(1), :found(0) => :swap((1, 0))
  :found(2), :found(3) => :tie
  :tie, :found(2)      => :tie
  :found(1), :tie      => :tie
  :found(1), :unknown  => :unknown
  :unknown, :tie       => :unknown
}

// The first two samples share a first barcode, and the next two a second one.
fn rescuing(side: Side, first: Match, second: Match) -> Verdict {
  pairs: List<BarcodePair> = [(0, 0), (0, 1), (1, 2), (2, 2), (3, 3), (3, 3)]
  SampleLookup(pairs, side).decide(first, second)
}

test rescuing {
  :first, :found(1), :unknown  => :rescued(2)
  :second, :unknown, :found(1) => :rescued(1)
  :first, :unknown, :found(1)  => :unknown
  :second, :found(1), :unknown => :unknown
  :first, :found(0), :unknown  => :unknown
  :second, :unknown, :found(2) => :unknown
  :first, :found(3), :unknown  => :unknown
  :first, :tie, :unknown       => :unknown
  :first, :found(1), :found(2) => :sample(2)
  :first, :found(1), :found(0) => :swap((1, 0))
  :first, :found(1), :tie      => :tie
  :second, :tie, :found(1)     => :tie
}
