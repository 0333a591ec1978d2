// What `barsort sort` prints, and saves beside the reads.
import unicode
import ./batch { Counts }
import ./classifier { Classifier }
import ./sheet { Sheet }

pub fn render(plate: Sheet, classifier: Classifier, counts: Counts) -> Text {
  tolerance = classifier.tolerance
  sections = [
    "Misread letters allowed: {tolerance.first} in barcode1, {tolerance.second} in barcode2\n",
    summary(counts),
    samples(plate, counts),
  ]

  sections.join("\n")
}

fn summary(counts: Counts) -> Text {
  total = counts.total()
  rows = [
    counted("Reads", total, total),
    counted("  in a sample", total - counts.undecided(), total),
    counted("  undecided", counts.undecided(), total),
    counted("    swapped", counts.swapped, total),
    counted("    tied", counts.tied, total),
    counted("    unknown tag", counts.unknown, total),
    counted("    no tags in header", counts.untagged, total),
  ]

  counted_table(rows)
}

fn samples(plate: Sheet, counts: Counts) -> Text {
  total = counts.total()
  rows = List.filled_by(
    plate.samples.size,
    at => counted("  {plate.samples[at].name}", counts.by_sample[at], total),
  )
  "Samples\n{counted_table(rows)}"
}

fn counted(label: Str, count: Int, total: Int) -> List<Text> {
  share = if total == 0 { "-" } else { "{(100.0 * F64(count) / F64(total)).to_fixed(2)}%" }
  [label, count.with_commas(), share]
}

fn counted_table(rows: [List<Text>]) -> Text { unicode.format_table(rows, [:left, :right, :right]) }
