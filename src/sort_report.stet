// What `barsort sort` prints, and saves beside the reads.
import unicode
import ./backward
import ./batch { Counts }
import ./check_report
import ./classifier { Classifier }
import ./findings { Findings }
import ./sheet { Sheet, Side }

// How many of the most frequent swaps and unknown tags are listed.
const listed = 20

// What kind of lane was sorted, which decides the names of some rows.
pub data Kind { is_paired: Bool, has_tags_inside: Bool }

pub fn render(plate: Sheet, classifier: Classifier, findings: Findings, kind: Kind) -> Text {
  sections = [
    heading(plate, classifier),
    summary(findings.counts, kind, classifier.lookup.rescue is not none),
    backward_barcodes(plate, classifier, findings),
    swaps(plate, classifier, findings),
    unknown_tags(plate, classifier, findings),
    samples(plate, findings.counts),
  ]

  sections.filter(section => not section.is_empty()).join("\n")
}

fn heading(plate: Sheet, classifier: Classifier) -> Text {
  tolerance = classifier.tolerance
  lines = [
    "Misread letters allowed: {tolerance.first} in barcode1, {tolerance.second} in barcode2\n",
    check_report.closeness_warning(plate, :first, classifier.first),
    check_report.closeness_warning(plate, :second, classifier.second),
    check_report.swap_warning(plate),
  ]

  lines.join("")
}

fn summary(counts: Counts, kind: Kind, rescues: Bool) -> Text {
  untagged = if kind.has_tags_inside { "too short for tags" } else { "no tags in header" }
  total = counts.total()
  var rows: List<List<Text>> = [
    counted(if kind.is_paired { "Read pairs" } else { "Reads" }, total, total),
    counted("  in a sample", total - counts.undecided(), total),
  ]

  if rescues {
    rows.push(counted("    rescued", counts.rescued.sum(), total))
  }

  rows += [
    counted("  undecided", counts.undecided(), total),
    counted("    swapped", counts.swapped, total),
    counted("    tied", counts.tied, total),
    counted("    unknown tag", counts.unknown, total),
    counted("    {untagged}", counts.untagged, total),
  ]

  counted_table(rows)
}

fn backward_barcodes(plate: Sheet, classifier: Classifier, findings: Findings) -> Text {
  total = findings.counts.total()
  rows = backward.find_suspects(plate, classifier, findings).map(suspect => {
    sample = plate.samples[suspect.sample]
    var advice = List<Text>()
    for (side, flip) in [(Side.first, suspect.first), (Side.second, suspect.second)] {
      if flip is :as_entered { continue }
      advice.push("{side.column} may be {flip.apply(sample.barcode(side))} ({flip.words})")
    }

    counted("  {sample.name}", suspect.reads, total) + [advice.join(", ")]
  })

  if rows.is_empty() { "" } else { "Probably entered backward\n{counted_table(rows)}" }
}

fn swaps(plate: Sheet, classifier: Classifier, findings: Findings) -> Text {
  if findings.swaps_by_barcodes.is_empty() { return "" }
  total = findings.counts.total()
  frequent = findings.swaps_by_barcodes.entry_list().sorted_by(entry => (-entry.value, entry.key))
  rows = frequent.first_items(listed).map(entry => {
    first = classifier.first.barcodes[entry.key.0]
    second = classifier.second.barcodes[entry.key.1]
    users = "{plate.users_of(:first, first)} + {plate.users_of(:second, second)}"
    counted("  {first}+{second}", entry.value, total) + [users]
  })

  "Swapped barcode pairs ({rows.size} of {frequent.size.with_commas()})\n{counted_table(rows)}"
}

fn unknown_tags(plate: Sheet, classifier: Classifier, findings: Findings) -> Text {
  total = findings.counts.total()
  rows = findings.tallies.unknown_tags.most_frequent(listed).map(((key, count)) => {
    meanings = Side.all.map(side => meaning(plate, classifier, key, side))
    counted("  {key.utf8_lossy()}", count, total) + [meanings.join(" + ")]
  })

  if rows.is_empty() { return "" }
  shortfall = findings.tallies.unknown_tags.max_shortfall
  caveat = if shortfall == 0 {
    ""
  } else {
    " (a count may be up to {shortfall.with_commas()} too low)"
  }

  "Frequent unknown tags{caveat}\n{counted_table(rows)}"
}

// Says whose barcode one of a key's tags is, if anyone's.
fn meaning(plate: Sheet, classifier: Classifier, key: [u8], side: Side) -> Text {
  tag = classifier.key_format().tag_in(key, side)
  match classifier.match_one(side, tag) {
    :found(place) => plate.users_of(side, classifier.panel(side).barcodes[place])
    :tie => "(tie)"
    :unknown => "(unknown)"
  }
}

fn samples(plate: Sheet, counts: Counts) -> Text {
  total = counts.total()
  rows = List.filled_by(
    plate.samples.size,
    at => counted("  {plate.samples[at].name}", counts.by_sample[at], total),
  )
  "Samples\n{counted_table(rows)}"
}

fn counted(label: Str, count: Int, total: Int) -> List<Text> {
  require total > 0

  [label, count.with_commas(), "{(100.0 * F64(count) / F64(total)).to_fixed(2)}%"]
}

fn counted_table(rows: [List<Text>]) -> Text { unicode.format_table(rows, [:left, :right, :right]) }
