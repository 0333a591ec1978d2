import ./fixtures { sheet_with }

fn match_in_three(tag: Str, tolerance: u8) -> Match {
  plate = sheet_with("AAAA+A AACC+A GGGG+A")
  match_tag(Panel(plate, :first), tag, tolerance)
}

test match_in_three {
  "AAAA", 0 => :found(0)
  "GGGT", 0 => :unknown
  "GGGT", 1 => :found(2)
  "AACC", 2 => :found(1)
  "AAAC", 0 => :unknown
  "AAAC", 1 => :tie
  "GGGN", 0 => :unknown
  "GGGN", 1 => :found(2)
  "AANN", 2 => :tie
  "NNNN", 3 => :unknown
}
