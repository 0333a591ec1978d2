import random

fn refusal(rows: Str) -> Text {
  _ = parse("sample,barcode1,barcode2\n{rows}") catch e { return e.message }
  "accepted"
}

test "a sheet from a spreadsheet" {
  sheet = parse("\u{feff}Barcode2,Well, Sample ,barcode1\r\nttg,A1,水稻 1, ACGT \r\n,,,\r\n")
  expect sheet.samples == [Sample { name: "水稻 1", first: "ACGT", second: "TTG" }]
  expect sheet.length(:first) == 4 and sheet.length(:second) == 3
}

test refusal {
  "a,AC,GT\nb,AC,GT"  => "accepted"
  ""                  => "there are no samples"
  ",AC,GT"            => "line 2: the sample has no name"
  "../a,AC,GT"        => "line 2: a sample's name can't have a slash or a control character"
  "\"a\nb\",AC,GT"    => "line 2: a sample's name can't have a slash or a control character"
  "Undecided,AC,GT"   => "line 2: the name undecided is kept for the undecided pile"
  "a,AC,GT\nA,CC,GG"  => "line 3: there's already a sample named A"
  "a,AN,GT"           => "line 2: barcode1 has to be 1 to 254 of A, C, G and T"
  "a,AC,"             => "line 2: barcode2 has to be 1 to 254 of A, C, G and T"
  "a,AC,GT\nb,AC,GTT" => "line 3: the barcodes aren't the same lengths as a's"
}

test "the longest barcode" {
  expect refusal("a,{"A".repeat(254)},C") == "accepted"
  expect refusal("a,{"A".repeat(255)},C") != "accepted"
}

test "a sheet needs its header, and whole rows" {
  expect parse("a,AC,GT\nb,CC,GG") fails InvalidSheet { message: "there's no column named sample" }
  expect refusal("a,AC") == "a row has a different number of cells than the header, on line 2"
  expect refusal("a,AC,GT,") == refusal("a,AC")
  expect parse("sample,barcode1,barcode2,Barcode1\na,AC,GT,CC") fails InvalidSheet {
    message: "there's more than one column named barcode1",
  }
}

test "other columns may share a name, and an empty row may come first or be short" {
  text = each(
    "sample,notes,barcode1,barcode2,Notes\na,,AC,GT,",
    ",,\nsample,barcode1,barcode2\na,AC,GT",
    "sample,barcode1,barcode2\na,AC,GT\n \n",
  )
  expect parse(text).samples == [Sample { name: "a", first: "AC", second: "GT" }]
}

test "other columns and empty rows make no difference, wherever they are" (seed: u32) {
  var rng = random.new(seed)
  var columns: List<[Str; 3]> = [
    ["sample", "a", "b"],
    ["barcode1", "AC", "CC"],
    ["barcode2", "GT", "TT"],
  ]
  others = ["", " ", "notes", "Notes", "\"1,\n2\""]
  for _ in 0..rng.below(4) {
    columns.push([others[rng.below(5)], others[rng.below(5)], others[rng.below(5)]])
  }

  rng.shuffle(edit columns)
  var lines = List.filled_by(3, row => columns.map(cells => cells[row]).join(","))
  for _ in 0..rng.below(4) {
    empty = List.filled_by(rng.below(8), _ => others[rng.below(2)]).join(",")
    lines.insert(rng.below(lines.size + 1), empty)
  }

  expect parse(lines.join("\n")) == parse("sample,barcode1,barcode2\na,AC,GT\nb,CC,TT")
}
