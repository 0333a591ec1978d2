// What `barsort check` prints.
import ./panel { Panel }
import ./sheet { Sheet, Side }

pub fn tolerances(sheet: Sheet) -> Text {
  var text = "{sheet.samples.size.with_noun("sample", "samples")}\n"
  for side in Side.all {
    column = Panel(sheet, side)
    text.add("{side.column}: {column.barcodes.size} different, ")
    text.add("safe with up to {misread(column.safe_tolerance())}\n")
    if column.closest() is some(pair) {
      (a, b) = (column.barcodes[pair.a], column.barcodes[pair.b])
      text.add("  closest: {a} ({sheet.users_of(side, a)}) and {b} ({sheet.users_of(side, b)}), ")
      text.add("{pair.distance.with_noun("letter", "letters")} apart\n")
    }
  }

  text
}

pub fn misread(count: Int) -> Text { count.with_noun("misread letter", "misread letters") }
