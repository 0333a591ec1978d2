// The sample sheet: a CSV file with the columns sample, barcode1 and barcode2.
import csv
import ./barcode { Barcode }

// Which of a sample's two barcodes is meant.
pub table Side | column: Str {
  first        | "barcode1"
  second       | "barcode2"
}

pub data Sample { name: Text, first: Barcode, second: Barcode }

pub fn Sample.barcode(self, side: Side) -> read Barcode {
  if side is :first { @first } else { @second }
}

pub type Sheet { pub readonly samples: List<Sample> } where not samples.is_empty()
  claim every sample in @samples { has_same_lengths(sample, @samples[0]) }

pub fn has_same_lengths(a: Sample, b: Sample) -> Bool {
  a.first.size == b.first.size and a.second.size == b.second.size
}

pub fn Sheet.length(self, side: Side) -> barcode.Length { @samples[0].barcode(side).size }

// Names the samples that have this barcode, as in "rice" or "rice and 23 more".
pub fn Sheet.users_of(self, side: Side, letters: Str) -> Text {
  users = @samples.filter(sample => sample.barcode(side) == letters)
  first = users.first() else panic("the barcode comes from this sheet")
  if users.size == 1 { first.name } else { "{first.name} and {users.size - 1} more" }
}

// The undecided pile's file is beside the samples', so no sample may take its name.
pub const undecided_name = "undecided"

pub data InvalidSheet { message: Text }

pub fn parse(text: Str) -> Sheet fails InvalidSheet {
  samples = parse_samples(text) catch csv.ParseError(e) { fail InvalidSheet { message: "{e}" } }
  if samples.is_empty() { fail InvalidSheet { message: "there are no samples" } }
  Sheet { samples }
}

fn parse_samples(text: Str) -> List<Sample> {
  var rows = csv.named_reader(text, ',')
  rows.rename_columns(name => name.trim().lower_ascii())

  var samples = List<Sample>(), names = Set<Text>()
  while rows.next() {
    // A spreadsheet writes an empty row as a line of commas.
    if rows.row.all(cell => cell.is_blank()) { continue }

    sample = Sample {
      name: parse_name(rows),
      first: parse_barcode(rows, :first),
      second: parse_barcode(rows, :second),
    }

    // Names become files, and some disks ignore case.
    key = sample.name.lower_ascii()
    if names.has(key) {
      fail invalid(rows, "there's already a sample named {sample.name}")
    }

    names.add(key)

    if samples.first() is some(earlier) and not has_same_lengths(sample, earlier) {
      fail invalid(rows, "the barcodes aren't the same lengths as {earlier.name}'s")
    }

    samples.push(sample)
  }

  samples
}

fn parse_name(rows: csv.Reader) -> Text {
  name = cell(rows, "sample")
  if name.is_empty() { fail invalid(rows, "the sample has no name") }
  if name.chars.any(c => c is '/' | '\\' or c.is_unsafe_to_print() or Int(c) < 32) {
    fail invalid(rows, "a sample's name can't have a slash or a control character")
  }

  if name.equals_no_case_ascii(undecided_name) {
    fail invalid(rows, "the name {undecided_name} is kept for the undecided pile")
  }

  name
}

fn parse_barcode(rows: csv.Reader, side: Side) -> Barcode {
  Barcode.of(cell(rows, side.column).upper_ascii())
    else fail invalid(rows, "{side.column} has to be 1 to {barcode.max_length} of A, C, G and T")
}

fn cell(rows: csv.Reader, column: Str) -> Text {
  text = rows.get(column) else fail InvalidSheet { message: "there's no column named {column}" }
  text.trim()
}

fn invalid(rows: csv.Reader, problem: Str) -> InvalidSheet {
  InvalidSheet { message: "line {rows.line}: {problem}" }
}
