// Reads that are missing, untagged, damaged, given twice or changed during a run.
import sim
import server/scenarios { CommandResult, read_file, run_command, write_file }
import ../fixtures { reads_with, record }
import ../gzip_helpers { gzipped }
import ../main { files_saved, plants, refused, rice_alone, rice_and_maize, rice_reads, with_sheet }

const no_reads = "there are no reads"
const no_tags = "the reads have no tags. A header should look like @read1 1:N:0:ATCACGTT+AGGCTATA"

fn file_of(reads: [Text], is_gzipped: Bool) -> List<u8> {
  reads.flat_map(one => if is_gzipped { gzipped(one) } else { copy one.bytes })
}

fn maize_and_rice(folder: Str) -> Text? {
  (try read_file("{folder}/maize.fastq")) + try read_file("{folder}/rice.fastq")
}

test "an empty pipe isn't a success" with scenarios {
  with_sheet(rice_and_maize, () => {
    expect run_command("sort sheet.csv - --out run", input: "") == refused(2, "-: {no_reads}")
    expect read_file("run/sorted/rice.fastq") is none
  })
}

test "a lane with no tags is refused, but one read with unknown tags is enough" with scenarios {
  with_sheet(rice_and_maize, () => {
    untagged = [1, 2].map(n => record("V300012345L1C001R001000000{n}/1")).join("")
    write_file("in.fq", untagged)
    expect run_command("sort sheet.csv in.fq --out run --force") == refused(2, "in.fq: {no_tags}")
    expect read_file("run/sorted/undecided.fastq") is none

    write_file("mixed.fq", untagged + reads_with("GGGGGGGG+GGGGGGGG"))
    expect run_command("sort sheet.csv mixed.fq --out run") == CommandResult {
      stdout: """
        Misread letters allowed: 1 in barcode1, 1 in barcode2

        Reads                  3  100.00%
          in a sample          0    0.00%
          undecided            3  100.00%
            swapped            0    0.00%
            tied               0    0.00%
            unknown tag        1   33.33%
            no tags in header  2   66.67%

        Frequent unknown tags
          GGGGGGGG+GGGGGGGG  1  33.33%  (unknown) + (unknown)

        Samples
          rice   0  0.00%
          maize  0  0.00%

        """,
    }
  })
}

table Header    | text: Str                             | has_tags: Bool {
  name_only     | "V300012345L1C001R001/1"              | false
  sample_number | "r 1:N:0:5"                           | false
  one_tag       | "r 1:N:0:ATCACGTT"                    | false
  empty_tags    | "A00123:456:HXYZ2DSX5:1:1101 1:N:0:+" | false
  one_empty_tag | "r 1:N:0:ATCACGTT+"                   | true
  known         | "r 1:N:0:ATCACGTT+AGGCTATA"           | true
  swapped       | "r 1:N:0:ATCACGTT+GCCTCTAT"           | true
  unreadable    | "r 1:N:0:NNNNNNNN+NNNNNNNN"           | true
}

type Headers = List<Header> where it.size <= 3
type Ending = whole | blank_lines | cut_short

test "a run leaves results exactly when nothing is damaged and some read has tags" (
  headers: Headers,
  ending: Ending,
  is_gzipped: Bool,
  is_piped: Bool,
  is_forced: Bool,
) with scenarios {
  with_sheet(rice_and_maize, () => {
    reads = headers.map(header => record(header.text))
    last: Text = match ending {
      :whole => ""
      :blank_lines => "\n \n"
      :cut_short => "@r\nAC\n"
    }

    input = file_of(reads + [last], is_gzipped)
    write_file("in", input)
    (name, options) =
      (if is_piped { "-" } else { "in" }, if is_forced { " -m 3 --force" } else { "" })
    outcome = run_command("sort sheet.csv {name} -o run{options}", input: input)

    problem: Text? = if ending is :cut_short {
      "line {4 * reads.size + 1}: the input ends in the middle of this read"
    } else if headers.any(header => header.has_tags) {
      none
    } else if headers.is_empty() {
      no_reads
    } else {
      no_tags
    }

    saved = files_saved()
    if problem is some(message) {
      expect outcome == refused(2, "{name}: {message}") and saved == 0
    } else {
      expect outcome.exit_code == 0 and saved == 4
    }
  })
}

test "gzipped reads are unpacked, and refused if they're cut short" with scenarios {
  with_sheet(plants, () => {
    good = reads_with("AACCGG+ACACAC")
    joined = gzipped(good) + gzipped(good)
    expect run_command("sort sheet.csv - -o run", input: joined[..joined.size - 1])
      == refused(2, "-: the gzip data is truncated")
    expect run_command("sort sheet.csv - -o run", input: joined).exit_code == 0
    expect read_file("run/sorted/rice.fastq") == good + good
  })
}

test "either file is held to the rules on reads, and is named if it breaks one" with scenarios {
  with_sheet(rice_and_maize, () => {
    (good, left) = (rice_reads(1, [1, 2]), "run/sorted.unfinished/in")
    packed = gzipped(good)
    write_file("good", good)
    write_file("cut", good.first_bytes(good.size - 8))
    write_file("sum", packed[..packed.size - 8] + [0, 0, 0, 0] + packed.last_items(4))
    write_file(left, good)
    (name, problem) = each(
      ("missing", ": no such file or folder"),
      ("cut", ": line 5: the input ends in the middle of this read"),
      ("sum", ": the gzip data doesn't match its checksum"),
      (left, " is an input, and sort would remove it. Move it first"),
    )
    files = each("good --mates {name}", "{name} --mates good")
    expect run_command("sort sheet.csv {files} -o run") == refused(2, "{name}{problem}")
    expect read_file("run/sorted/report.txt") is none
    if name == left { expect read_file(left) == good }
  })
}

test "one input can't be its own mates, and two empty ones have no reads" with scenarios {
  with_sheet(rice_and_maize, () => {
    write_file("in", rice_reads(1, [1]))
    write_file("empty", "")
    expect run_command("sort sheet.csv in --mates ./in -o run")
      == refused(2, "in and ./in are the same input")
    expect run_command("sort sheet.csv - --mates - -o run")
      == refused(2, "- and - are the same input")
    expect run_command("sort sheet.csv empty --mates - -o run")
      == refused(2, "empty and -: {no_reads}")
  })
}

test "whenever and however the reads change, a run sorts what's there or saves nothing"
    with scenarios {
  set_time_limit(120s)
  with_sheet(plants, () => {
    (rice, maize) = (reads_with("AACCGG+ACACAC"), reads_with("CCAATT+GTTGCA"))
    is_gzipped = each(false, true)
    changes: List<List<Text>> = [[rice, rice, rice], [rice], [maize, rice]]
    (first, later) = ([rice, rice], changes[each(0..3)])
    write_file("in", file_of(first, is_gzipped))

    operation = each(1..=110)
    (outcome, was_in_time) = sim.pause_at_file_operation(
      operation,
      1m,
      () => run_command("sort sheet.csv in -o run"),
      _ => {
        scenarios.wait(1s)
        write_file("in", file_of(later, is_gzipped))

        // Once the piles are written, the run has no more to do with its input.
        maize_and_rice("run/sorted") is none
          and (maize_and_rice("run/sorted.unfinished") else "") == ""
      },
    )

    if operation == 110 { expect was_in_time is none }  // So no operation was left out.
    if outcome.exit_code == 0 {
      expect maize_and_rice("run/sorted")
        == (if was_in_time == true { later } else { first }).join("")
    } else {
      expect outcome == refused(2, "in: it changed while it was being read")
      expect was_in_time is not none and maize_and_rice("run/sorted") is none
    }
  })
}

test "whenever the mates change, a run sorts what's there or saves nothing" with scenarios {
  set_time_limit(120s)
  with_sheet(rice_alone, () => {
    first = rice_reads(2, [1, 2])
    later = first.replace("ABCD", "FFFF")
    write_file("r1.fq", rice_reads(1, [1, 2]))
    write_file("r2.fq", first)

    operation = each(1..=120)
    (outcome, was_in_time) = sim.pause_at_file_operation(
      operation,
      1m,
      () => run_command("sort sheet.csv r1.fq --mates r2.fq -o run"),
      _ => {
        scenarios.wait(1s)
        write_file("r2.fq", later)
        ["sorted", "sorted.unfinished"].all(
          folder => (read_file("run/{folder}/rice_R1.fastq") else "") == ""
        )
      },
    )

    if operation == 120 { expect was_in_time is none }  // So no operation was left out.
    if outcome.exit_code == 0 {
      expect read_file("run/sorted/rice_R2.fastq")
        == if was_in_time == true { later } else { first }
    } else {
      expect outcome == refused(2, "r2.fq: it changed while it was being read")
      expect was_in_time is not none and files_saved() == 0
    }
  })
}
