fn panel_of(barcodes: Str) -> Panel {
  var text = "sample,barcode1,barcode2\n"
  for i, each in barcodes.words().list() { text.add("s{i},{each},A\n") }
  Panel(sheet.parse(text) catch e { panic("{e.message}") }, :first)
}

fn tolerance_of(barcodes: Str) -> u8 { panel_of(barcodes).safe_tolerance() }

test tolerance_of {
  "AAAAAA AAAAAC"               => 0
  "AAAAAA AAAACC"               => 0
  "AAAAAA AAACCC"               => 1
  "AAAAAA AACCCC"               => 1
  "AAAAAA ACCCCC"               => 2
  "GGGGGG AAAAAA TTTTTT AAAAAT" => 0
  "AAAAAA CCCCCC AAAAAA"        => 2
  "AAAAAAAA"                    => 3
  "A"                           => 0
}

test "the closest pair is named" {
  expect panel_of("GGGG AAAA TTTT AATC").closest() == Closest { a: 1, b: 3, distance: 2 }
  expect panel_of("GGGG GGGG").closest() is none
}
