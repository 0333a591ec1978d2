// Helpers for the tests in end_to_end/, which run the real main on a simulated machine.
import server/scenarios { CommandResult, main_host, read_file, run_command, write_file }
import ./fixtures { record, repeated_reads }

pub const plants = """
  sample,barcode1,barcode2
  rice,AACCGG,ACACAC
  maize,CCAATT,GTTGCA
  wheat,GTGTAC,TGCATG
  """

pub const rice_alone = "sample,barcode1,barcode2\nrice,ATCACGTT,AGGCTATA\n"
pub const rice_and_maize = "{rice_alone}maize,CGATGTAC,GCCTCTAT\n"

pub fn with_sheet(text: Str, scene: fn()) {
  scenarios.run(main, autostart: false, files: [("sheet.csv", text)], scene)
}

pub fn refused(exit_code: Int, message: Str) -> CommandResult {
  CommandResult { exit_code, stderr: "barsort: {message}\n" }
}

pub fn files_saved() -> Int {
  main_host().edit_disk(disk => disk.files.count((path, _) => path.contains("run/")))
}

// Sorts so many reads with each pair of tags, and returns the report.
pub fn report_on(reads: [(Str, Int)], options: Str) -> Text {
  write_file("in.fq", repeated_reads(reads))
  outcome = run_command("sort sheet.csv in.fq {options}")
  expect outcome.exit_code == 0
  outcome.stdout
}

// Reads with rice's tags, for one file of a paired lane. Mates have the same number.
pub fn rice_reads(mate: Int, numbers: [Int]) -> Text {
  numbers.map(n => record("p{n} {mate}:N:0:ATCACGTT+AGGCTATA")).join("")
}

pub fn both_files(name: Str) -> (Text?, Text?) {
  (read_file("{name}_R1.fastq"), read_file("{name}_R2.fastq"))
}

// The two files that have these pairs, which are numbered from 1.
pub fn pairs_of(reads: [Text], mates: [Text], numbers: [Int]) -> (Text?, Text?) {
  (numbers.map(n => reads[n - 1]).join(""), numbers.map(n => mates[n - 1]).join(""))
}
