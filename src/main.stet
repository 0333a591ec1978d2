// The barsort command: its options, messages and exit codes.
import cli
import io
import system
import ./check_report
import ./classifier { Classifier }
import ./cutting
import ./fastq
import ./faults { Fault }
import ./input { Origin }
import ./lanes { Lane }
import ./output
import ./panel
import ./pipeline
import ./places { Places, Position }
import ./rules
import ./sharing { Tolerance }
import ./sheet { Sheet, Side }
import ./sort_report

// Sorts sequencing reads into samples by their two barcodes.
type Command =
  | check(sheet: cli.File, CheckOptions)  // say which samples can safely share a run
  | sort(sheet: cli.File, reads: cli.FileOrDash, SortOptions)  // write the reads by sample

data CheckOptions {
  // the misread letters to allow for in each tag. "Safe" only covers the
  // listed samples
  mismatches: u8 = 1,
}

data SortOptions {
  out: cli.File,           // the results go in DIR/sorted
  mates: cli.FileOrDash?,  // read 2 of each pair, in the same order as the reads

  // where barcode1's tag starts, if the tags are letters of the reads.
  // READ is 1 or 2, and positions count from 1
  tag1: Position?,
  tag2: Position?,  // the same for barcode2. Give both or neither

  // the misread letters to allow in each tag (by default 1 if that's safe,
  // and else 0). "Safe" only covers the listed samples, so allowing more
  // may let in the reads of unlisted ones
  mismatches: u8?,

  // barcode1 or barcode2. If a read's other tag is unknown, this one is
  // enough, provided that only one sample has its barcode. An unlisted
  // sample with the same barcode would have its reads taken too
  rescue: Side?,
  force: Bool,  // sort even if some samples clash, and leave their ties undecided
}

Command is cli.Cli
CheckOptions is cli.Cli { mismatches as "-m --mismatches N" }

SortOptions is cli.Cli {
  out as "-o --out DIR",
  mates as "--mates FILE",
  tag1 as "--tag1 READ:POSITION",
  tag2 as "--tag2 READ:POSITION",
  mismatches as "-m --mismatches N",
  rescue as "--rescue COLUMN"
}

// Only the cutter can say that the input has ended, which it does once any gzip data has been
// checked.
claim never uses fastq.Chunker.finish except [cutting.Cutter.finish]

const exit_unsafe: u8 = 1
const exit_bad_input: u8 = 2
const exit_cannot_write: u8 = 3

// Ends the command with a message on standard error.
data Stop { exit_code: u8, message: Text }

fn bad_input(message: Str) -> Stop { Stop { exit_code: exit_bad_input, message } }

fn cannot_write(e: io.Error) -> Stop {
  Stop { exit_code: exit_cannot_write, message: e.unquoted() }
}

fn load_sheet(file: cli.File) -> Sheet {
  text = io.read_text(file.path()) catch e { fail bad_input(e.unquoted()) }
  sheet.parse(text) catch e { fail bad_input("{file.text()}: {e.message}") }
}

fn print(text: Str) {
  io.write_stdout(text) catch e { fail cannot_write(e) }
}

// Uses the tolerance that was asked for, or else each column's default.
fn tolerance_for(plate: Sheet, asked: u8?) -> Tolerance {
  claim if succeeds { is_tolerance_for(plate, asked, result) }
  claim fails == (asked is some(n) and 2 * n >= min(plate.length(:first), plate.length(:second)))

  mismatches = asked else return Tolerance {
    first: panel.default_tolerance_of(plate, :first),
    second: panel.default_tolerance_of(plate, :second),
  }

  for side in Side.all {
    if 2 * Int(mismatches) >= plate.length(side) {
      fail bad_input("--mismatches has to be less than half of {side.column}'s length")
    }
  }

  Tolerance { first: mismatches, second: mismatches }
}

spec fn is_tolerance_for(plate: Sheet, asked: u8?, tolerance: Tolerance) -> Bool {
  if asked is some(n) { return tolerance.first == n and tolerance.second == n }
  tolerance.first == rules.default_tolerance(plate, :first)
    and tolerance.second == rules.default_tolerance(plate, :second)
}

fn check(file: cli.File, options: CheckOptions) -> u8 {
  // The exit code is 0 exactly when no two samples clash.
  spec asked = Tolerance { first: options.mismatches, second: options.mismatches }
  claim if succeeds {
    any load_sheet(_) returned loaded { (result == 0) == sharing.can_all_share(loaded, asked) }
  }

  plate = load_sheet(file)
  mismatches = options.mismatches
  clashes = sharing.find_clashes(plate, tolerance_for(plate, mismatches))
  print("{check_report.tolerances(plate)}\n{check_report.verdict(plate, mismatches, clashes)}")
  if clashes.count == 0 { 0 } else { exit_unsafe }
}

fn choose_tolerance(plate: Sheet, asked: u8?, force: Bool) -> Tolerance {
  claim if succeeds { is_tolerance_for(plate, asked, result) }
  claim if succeeds and not force { sharing.can_all_share(plate, result) }

  tolerance = tolerance_for(plate, asked)
  clashes = sharing.find_clashes(plate, tolerance)
  if clashes.count > 0 and not force {
    clash = check_report.describe(plate, clashes.examples[0])
    message = "{clash}, so they can't share a run. To sort anyway, add --force"
    fail Stop { exit_code: exit_unsafe, message }
  }

  tolerance
}

// Returns none if the tags are in the headers.
fn choose_places(plate: Sheet, options: SortOptions) -> Places? {
  claim if succeeds { are_places_for(plate, options, result) }

  if options.tag1 is none and options.tag2 is none { return none }
  (some(first), some(second)) =
    (options.tag1, options.tag2) else fail bad_input("give both --tag1 and --tag2, or neither")

  if options.mates is none and (first.mate is :read2 or second.mate is :read2) {
    fail bad_input("a tag can only be in read 2 if you give --mates")
  }

  lengths = (plate.length(:first), plate.length(:second))
  Places.of(first.with_length(lengths.0), second.with_length(lengths.1)) else {
    sizes = "{lengths.0} and {lengths.1} letters"
    fail bad_input("--tag1 {first} and --tag2 {second} overlap, as the tags have {sizes}")
  }
}

spec fn are_places_for(plate: Sheet, options: SortOptions, inside: Places?) -> Bool {
  tags = inside else return options.tag1 is none and options.tag2 is none
  options.tag1 == Position { mate: tags.first.mate, start: tags.first.start }
    and options.tag2 == Position { mate: tags.second.mate, start: tags.second.start }
    and tags.first.length == plate.length(:first)
    and tags.second.length == plate.length(:second)
}

fn sort(sheet_file: cli.File, reads: cli.FileOrDash, options: SortOptions) -> u8 {
  // Reads are judged by the sheet that was loaded, and by the tolerance that was asked for or else
  // the default. They're only rescued as the user asks. Unless the user insists, they're only
  // sorted if no two samples clash.
  claim before pipeline.sort_reads(sheet_used, sorter, _, _, _, _) {
    (any load_sheet(_) returned loaded { loaded == sheet_used })
      and sorter.sheet == sheet_used
      and is_tolerance_for(sheet_used, options.mismatches, sorter.tolerance)
      and sorter.lookup.rescue == options.rescue
      and (options.force or sharing.can_all_share(sheet_used, sorter.tolerance))
  }

  // Unless the user asks for more, no read reaches a sample with two misread letters in a tag.
  claim before pipeline.sort_reads(_, sorter, _, _, _, _) {
    rules.only_takes_reads_within(
      sorter.sheet,
      sorter.tolerance,
      options.rescue,
      options.mismatches else 1,
    )
  }

  // Mates are sorted if they were given, and the tags are looked for where the options say.
  claim before pipeline.sort_reads(sheet_used, _, tags, files, _, _) {
    (files.read2 is none) == (options.mates is none) and are_places_for(sheet_used, options, tags)
  }

  // The results only get their name once the sort has succeeded, and they're on the disk.
  claim before io.rename_new(from, _, _) {
    pipeline.sort_reads returned _
      and after pipeline.sort_reads returned _ { io.sync_tree(from) returned _ }
  }

  // A run in which no read has tags never leaves results.
  claim before io.rename_new(_, _, _) {
    any pipeline.sort_reads(_, _, _, _, _, _) returned found {
      found.counts.untagged < found.counts.total()
    }
  }

  claim if succeeds { io.rename_new returned _ }

  plate = load_sheet(sheet_file)
  inside = choose_places(plate, options)
  tolerance = choose_tolerance(plate, options.mismatches, options.force)
  classifier = Classifier(plate, tolerance, options.rescue)
  lane = lanes.open(reads, options.mates) catch e { fail bad_input(e.message) }
  inputs = [origin_of(sheet_file)] + lane.origins()
  job = Job { plate, classifier, inside, lane }
  print(save_results(job, options.out.path(), inputs))
  0
}

// What sort's arguments have settled.
data Job { plate: Sheet, classifier: Classifier, inside: Places?, lane: Lane }

fn origin_of(file: cli.File) -> Origin {
  stat = io.stat(file.path()) catch e { fail bad_input(e.unquoted()) }
  Origin { path: file.path(), stat }
}

// Returns the report, or fails with what to tell the user.
fn save_results(job: Job, out: Path, inputs: [Origin]) -> Text fails Stop {
  output.save_folder(out, inputs, folder => job.fill(folder)) catch e {
    fail match e {
      Stop(stop) => stop
      Fault(fault) => bad_input(job.lane.describe(fault))
      output.InputInTheWay(file) =>
        bad_input("{file.path} is an input, and sort would remove it. Move it first")
      io.Error(failure) => cannot_write(failure)
    }
  }
}

// Writes the sorted reads and the report in the folder, and returns the report.
fn Job.fill(self, folder: Path) -> Text {
  sizes = pipeline.sizes_for(@plate, @lane.mates().size)
  findings = pipeline.sort_reads(@plate, @classifier, @inside, @lane, folder, sizes) catch e {
    @lane.check_unchanged()  // A file that's changing may look damaged.
    fail e
  }

  @lane.check_unchanged()
  some_read_has_tags = findings.counts.untagged < findings.counts.total()
  if not some_read_has_tags {
    fail bad_input(@lane.describe_missing_tags(@inside, findings.counts))
  }

  kind = sort_report.Kind { is_paired: @lane.is_paired(), has_tags_inside: @inside is not none }
  report = sort_report.render(@plate, @classifier, findings, kind)
  io.save("{folder}/report.txt", report)
  report
}

fn run(command: Command) -> u8 {
  match command {
    :check(file, options) => check(file, options)
    :sort(file, reads, options) => sort(file, reads, options)
  }
}

fn main() -> u8 {
  command = cli.read<Command>("barsort") catch e { return cli.report(e) }
  run(command) catch stop {
    io.report(stop.exit_code, "barsort: {system.unquoted_line(stop.message)}")
  }
}
