// What `barsort check` prints, and the warnings about a sheet.
import ./barcode
import ./panel { Closest, Panel }
import ./rules
import ./sharing
import ./sheet { Sheet, Side }

pub fn tolerances(sheet: Sheet) -> Text {
  var text = "{sheet.samples.size.with_noun("sample", "samples")}\n"
  for side in Side.all {
    column = Panel(sheet, side)
    text.add("{side.column}: {column.barcodes.size} different, ")
    text.add("safe with up to {misread(column.safe_tolerance())}\n")
    if column.closest() is some(pair) {
      text.add("  closest: {name_pair(sheet, side, column, pair)}, {apart(pair.distance)}\n")
    }
  }

  text + swap_warning(sheet)
}

// This is empty unless two of the column's barcodes are too close for any misread letter.
pub fn closeness_warning(sheet: Sheet, side: Side, column: Panel) -> Text {
  pair = column.closest() else return ""
  if pair.distance > 2 { return "" }
  names = name_pair(sheet, side, column, pair)
  "Warning: {side.column} {names} are only {apart(pair.distance)}\n"
}

fn name_pair(sheet: Sheet, side: Side, column: Panel, pair: Closest) -> Text {
  (a, b) = (column.barcodes[pair.a], column.barcodes[pair.b])
  "{a} ({sheet.users_of(side, a)}) and {b} ({sheet.users_of(side, b)})"
}

// This is empty if every swap can be seen.
pub fn swap_warning(sheet: Sheet) -> Text {
  count = sharing.count_open_to_swaps(sheet)
  if count == 0 { return "" }
  reached = "{count.with_commas()} of {sheet.samples.size.with_commas()} samples"
  "Warning: swaps can reach {reached} unseen, as both their barcodes are shared\n"
}

// There's a warning if a read with a's first barcode and b's second could land in a third sample.
pub proof fn unseen_swap_is_warned_of(
  sheet: Sheet,
  tolerance: sharing.Tolerance,
  first: [u8],
  second: [u8],
  a: Size,
  b: Size,
  third: Size,
) {
  require a < sheet.samples.size, b < sheet.samples.size, third != a, third != b
  require rules.is_read_as(sheet, :first, first, tolerance.first, sheet.samples[a])
  require rules.is_read_as(sheet, :second, second, tolerance.second, sheet.samples[b])
  require rules.belongs_to(sheet, tolerance, first, second, third)
  claim not swap_warning(sheet).is_empty()
}

// Says whether the samples can share a run, and if they can't, why not and how to split them.
pub fn verdict(sheet: Sheet, mismatches: u8, clashes: sharing.Clashes) -> Text {
  if clashes.count == 0 {
    return "All the samples can share a run, with {misread(mismatches)} in each tag.\n"
  }

  var text = "With {misread(mismatches)} in each tag, these can't share a run:\n"
  for pair in clashes.examples { text.add("  {describe(sheet, pair)}\n") }
  if clashes.count > clashes.examples.size {
    text.add("  and {(clashes.count - clashes.examples.size).with_commas()} more\n")
  }

  text.add("\nOne safe way to split the samples:\n")
  var names = Map<Size, List<Text>>()
  for at, run in sharing.plan_runs(sheet, sharing.Tolerance {
    first: mismatches,
    second: mismatches,
  }) {
    names.get_or_insert(run, []).push(sheet.samples[at].name)
  }

  for run, members in names { text.add("  run {run + 1}: {members.join(", ")}\n") }
  text
}

pub fn describe(sheet: Sheet, pair: sharing.ClashingPair) -> Text {
  (a, b) = (sheet.samples[pair.a], sheet.samples[pair.b])
  reason = match pair.clash {
    :same_pair => "both are {a.first}+{a.second}"
    :too_close(side) => {
      (one, other) = (a.barcode(side), b.barcode(side))
      "{side.column} {one} and {other} are {apart(barcode.distance(one, other))}"
    }
  }

  "{a.name} and {b.name}: {reason}"
}

fn apart(count: Int) -> Text { "{count.with_noun("letter", "letters")} apart" }

pub fn misread(count: Int) -> Text { count.with_noun("misread letter", "misread letters") }
