// A lane's one or two files of reads: opening them, and naming them when something is wrong.
import cli
import ./batch { Counts }
import ./fastq { Mate }
import ./faults { Fault }
import ./input { Input, Origin }
import ./places { Places }

// Only a paired lane has `read2`.
pub data Lane { read1: Input, read2: Input? }

pub data InvalidLane { message: Text }

pub fn open(reads: cli.FileOrDash, mates: cli.FileOrDash?) -> Lane fails InvalidLane {
  claim if succeeds { (result.read2 is none) == (mates is none) }

  read1 = open_file(reads)
  second = mates else return Lane { read1, read2: none }
  twice = InvalidLane { message: "{reads.text()} and {second.text()} are the same input" }
  if reads.path() is none and second.path() is none { fail twice }
  read2 = open_file(second)
  is_same = read1.is_same_as(read2) catch e { fail InvalidLane { message: e.unquoted() } }
  if is_same { fail twice }
  Lane { read1, read2 }
}

fn open_file(file: cli.FileOrDash) -> Input fails InvalidLane {
  input.open(file.text(), file.path()) catch e {
    fail InvalidLane { message: "{file.text()}: {e.reason}" }
  }
}

pub fn Lane.is_paired(self) -> Bool { @read2 is not none }

pub fn Lane.has_two_pipes(self) -> Bool { @read1.is_stream() and @read2?.is_stream() == true }

// There's one for each file.
pub fn Lane.mates(self) -> List<Mate> {
  if @is_paired() { [:read1, :read2] } else { [:read1] }
}

pub fn Lane.file(self, mate: Mate) -> read Input {
  if mate is :read1 { @read1 } else { @read2 else panic("only a paired lane has a read 2") }
}

pub fn Lane.origins(self) -> List<Origin> { @mates().map(mate => @file(mate).origin) }

// Call this once the files have been read.
pub fn Lane.check_unchanged(self) fails Fault {
  for mate in @mates() {
    @file(mate).check_unchanged() catch e { fail Fault.unreadable(mate, e) }
  }
}

pub fn Lane.describe(self, fault: Fault) -> Text {
  match fault {
    :unreadable(mate, failure) => "{@file(mate).name}: {failure.reason}"
    :damaged(mate, damage) => "{@file(mate).name}: line {damage.line}: {damage.problem.message}"
    :not_mates(pair, first, second) =>
      out_of_step(pair, "{@read1.name} has \"{first}\", but {@file(:read2).name} has \"{second}\"")
    :ended(mate, pair) => out_of_step(pair, "{@file(mate).name} has ended")
  }
}

fn out_of_step(pair: Int, reason: Str) -> Text {
  "the files are out of step at pair {pair}: {reason}"
}

// Says why no tags were found, either `inside` the reads or else in their headers.
pub fn Lane.describe_missing_tags(self, inside: Places?, counts: Counts) -> Text {
  if counts.total() == 0 { return "{@names_of(@mates())}: there are no reads" }
  tags = inside else {
    advice = "A header should look like @read1 1:N:0:ATCACGTT+AGGCTATA"
    return "{@read1.name}: the reads have no tags. {advice}"
  }

  (first, second) = (tags.first.position(), tags.second.position())
  names = @names_of(@mates().filter(mate => mate == first.mate or mate == second.mate))
  reason = "They're all too short for the positions in --tag1 {first} and --tag2 {second}"
  "{names}: the reads have no tags. {reason}"
}

fn Lane.names_of(self, which: [Mate]) -> Text { which.map(mate => @file(mate).name).join(" and ") }
