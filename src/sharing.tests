import ./fixtures { sheet_with }

fn clash_of(a: (Barcode, Barcode), b: (Barcode, Barcode)) -> Clash? {
  clash(
    Sample { name: "a", first: a.0, second: a.1 },
    Sample { name: "b", first: b.0, second: b.1 },
    Tolerance { first: 1, second: 0 },
  )
}

test clash_of {
  ("AAAA", "CC"), ("AAAA", "CC") => :same_pair
  ("AAAA", "CC"), ("AAAA", "CG") => none
  ("AAAA", "CC"), ("AATT", "GG") => :too_close(:first)
  ("AAAA", "CC"), ("ATTT", "CC") => none
}

test "each sample goes in the first run that can take it" {
  plate = sheet_with("AAA+CCC AAT+GGG GGG+GGG AAC+TTT")
  expect plan_runs(plate, Tolerance { first: 1, second: 1 }) == [0, 1, 0, 2]
  expect plan_runs(plate, Tolerance { first: 0, second: 0 }) == [0, 0, 0, 0]
}

test "every clash is counted, though only some are kept" {
  found = find_clashes(sheet_with("AAA+CCC ".repeat(20)), Tolerance { first: 0, second: 0 })
  expect found.count == 190 and found.examples.size == max_examples
}

fn open_to_swaps(barcodes: Str) -> Size { count_open_to_swaps(sheet_with(barcodes)) }

test open_to_swaps {
  "A+G"             => 0
  "A+G G+A"         => 0
  "A+G A+T A+C"     => 0
  "A+G A+G A+T"     => 0
  "A+G A+G C+G"     => 0
  "A+T A+G C+T"     => 1
  "A+G C+T A+T A+T" => 2
  "A+G C+T A+T C+G" => 4
}
