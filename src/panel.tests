import ./fixtures { sheet_with }

// Only the first column matters here.
fn sheet_of(barcodes: Str) -> Sheet {
  sheet_with(barcodes.words().map(each => "{each}+A").join(" "))
}

fn panel_of(barcodes: Str) -> Panel { Panel(sheet_of(barcodes), :first) }

fn tolerance_of(barcodes: Str) -> u8 { panel_of(barcodes).safe_tolerance() }

test tolerance_of {
  "AAAAAA AAAAAC"               => 0
  "AAAAAA AAAACC"               => 0
  "AAAAAA AAACCC"               => 1
  "AAAAAA AACCCC"               => 1
  "AAAAAA ACCCCC"               => 2
  "GGGGGG AAAAAA TTTTTT AAAAAT" => 0
  "AAAAAA CCCCCC AAAAAA"        => 2
  "AAAAAAAA"                    => 3
  "A"                           => 0
}

fn default_of(barcodes: Str) -> u8 { default_tolerance_of(sheet_of(barcodes), :first) }

test default_of {
  "AAAAAA AAAACC" => 0
  "AAAAAA AAACCC" => 1
  "AAAAAA CCCCCC" => 1
  "AAAAAAAA"      => 1
  "AAA"           => 1
  "AA"            => 0
}

test "the closest pair is named" {
  expect panel_of("GGGG AAAA TTTT AATC").closest() == Closest { a: 1, b: 3, distance: 2 }
  expect panel_of("GGGG GGGG").closest() is none
}
