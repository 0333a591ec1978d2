// The sample sheet: a CSV file with the columns sample, barcode1 and barcode2.
import csv
import ./barcode { Barcode }

// Which of a sample's two barcodes is meant.
pub table Side | column: Str {
  first        | "barcode1"
  second       | "barcode2"
}

pub Side is Shown {
  fn text(self) -> Text { @column }
}

pub Side is FromText {
  misfit = "must be barcode1 or barcode2"

  fn read(text: Str) -> Side? { Side.all.first_where(side => side.column == text) }
}

pub data Sample { name: Text, first: Barcode, second: Barcode }

pub fn Sample.barcode(self, side: Side) -> read Barcode {
  if side is :first { @first } else { @second }
}

pub type Sheet { pub readonly samples: List<Sample> } where not samples.is_empty()
  claim every sample in @samples { has_same_lengths(sample, @samples[0]) }

pub fn has_same_lengths(a: Sample, b: Sample) -> Bool {
  a.first.size == b.first.size and a.second.size == b.second.size
}

pub fn Sheet.length(self, side: Side) -> barcode.Length { @samples[0].barcode(side).size }

// Names the samples that have this barcode, as in "rice" or "rice and 23 more".
pub fn Sheet.users_of(self, side: Side, letters: Str) -> Text {
  users = @samples.filter(sample => sample.barcode(side) == letters)
  first = users.first() else panic("the barcode comes from this sheet")
  if users.size == 1 { first.name } else { "{first.name} and {users.size - 1} more" }
}

// The undecided pile's file is beside the samples', so no sample may take its name.
pub const undecided_name = "undecided"

pub data InvalidSheet { message: Text }

pub fn parse(text: Str) -> Sheet fails InvalidSheet {
  samples = parse_samples(text) catch csv.ParseError(e) { fail InvalidSheet { message: "{e}" } }
  if samples.is_empty() { fail InvalidSheet { message: "there are no samples" } }
  Sheet { samples }
}

fn parse_samples(text: Str) -> List<Sample> {
  // A named reader would hold the other columns and the empty rows to its rules too.
  var rows = csv.reader(text, ',')
  if not next_filled_row(edit rows) { return [] }
  header = rows.row.map(name => name.trim().lower_ascii())

  var samples = List<Sample>(), names = Set<Text>()
  while next_filled_row(edit rows) {
    if rows.row.size != header.size {
      fail csv.ParseError { line: rows.line, kind: :wrong_cell_count }
    }

    sample = Sample {
      name: parse_name(rows, header),
      first: parse_barcode(rows, header, :first),
      second: parse_barcode(rows, header, :second),
    }

    // Names become files, and some disks ignore case.
    key = sample.name.lower_ascii()
    if names.has(key) {
      fail invalid(rows, "there's already a sample named {sample.name}")
    }

    names.add(key)

    if samples.first() is some(earlier) and not has_same_lengths(sample, earlier) {
      fail invalid(rows, "the barcodes aren't the same lengths as {earlier.name}'s")
    }

    samples.push(sample)
  }

  samples
}

// A spreadsheet writes an empty row as a line of commas.
fn next_filled_row(edit rows: csv.Reader) -> Bool {
  while rows.next() {
    if not rows.row.all(cell => cell.is_blank()) { return true }
  }

  false
}

fn parse_name(rows: csv.Reader, header: [Text]) -> Text {
  name = cell(rows, header, "sample")
  if name.is_empty() { fail invalid(rows, "the sample has no name") }
  if name.chars.any(c => c is '/' | '\\' or c.is_unsafe_to_print() or Int(c) < 32) {
    fail invalid(rows, "a sample's name can't have a slash or a control character")
  }

  if name.equals_no_case_ascii(undecided_name) {
    fail invalid(rows, "the name {undecided_name} is kept for the undecided pile")
  }

  name
}

fn parse_barcode(rows: csv.Reader, header: [Text], side: Side) -> Barcode {
  Barcode.of(cell(rows, header, side.column).upper_ascii())
    else fail invalid(rows, "{side.column} has to be 1 to {barcode.max_length} of A, C, G and T")
}

fn cell(rows: csv.Reader, header: [Text], column: Str) -> Text {
  at = header.find_where(name => name == column)
    else fail InvalidSheet { message: "there's no column named {column}" }
  if header.count(name => name == column) > 1 {
    fail InvalidSheet { message: "there's more than one column named {column}" }
  }

  rows.row[at].trim()
}

fn invalid(rows: csv.Reader, problem: Str) -> InvalidSheet {
  InvalidSheet { message: "line {rows.line}: {problem}" }
}
