// Helpers for the tests in end_to_end/, which run the real main on a simulated machine.
import server/scenarios { CommandResult, main_host, read_file, run_command, write_file }
import ./fixtures { reads_with, record, repeated_reads }

pub const plants = """
  sample,barcode1,barcode2
  rice,AACCGG,ACACAC
  maize,CCAATT,GTTGCA
  wheat,GTGTAC,TGCATG
  """

pub const rice_alone = "sample,barcode1,barcode2\nrice,ATCACGTT,AGGCTATA\n"
pub const rice_and_maize = "{rice_alone}maize,CGATGTAC,GCCTCTAT\n"

pub fn with_sheet(text: Str, scene: fn()) {
  scenarios.run(main, autostart: false, files: [("sheet.csv", text)], scene)
}

pub fn refused(exit_code: Int, message: Str) -> CommandResult {
  CommandResult { exit_code, stderr: "barsort: {message}\n" }
}

pub fn files_saved() -> Int {
  main_host().edit_disk(disk => disk.files.count((path, _) => path.contains("run/")))
}

// Sorts so many reads with each pair of tags, and returns the report.
pub fn report_on(reads: [(Str, Int)], options: Str) -> Text {
  write_file("in.fq", repeated_reads(reads))
  outcome = run_command("sort sheet.csv in.fq {options}")
  expect outcome.exit_code == 0
  outcome.stdout
}

// Reads with rice's tags, for one file of a paired lane. Mates have the same number.
pub fn rice_reads(mate: Int, numbers: [Int]) -> Text {
  numbers.map(n => record("p{n} {mate}:N:0:ATCACGTT+AGGCTATA")).join("")
}

pub fn both_files(name: Str) -> (Text?, Text?) {
  (read_file("{name}_R1.fastq"), read_file("{name}_R2.fastq"))
}

// The two files that have these pairs, which are numbered from 1.
pub fn pairs_of(reads: [Text], mates: [Text], numbers: [Int]) -> (Text?, Text?) {
  (numbers.map(n => reads[n - 1]).join(""), numbers.map(n => mates[n - 1]).join(""))
}

test "check says how many misread letters are safe" with scenarios {
  with_sheet(plants, () => {
    expect run_command("check sheet.csv") == CommandResult {
      stdout: """
        3 samples
        barcode1: 3 different, safe with up to 2 misread letters
          closest: AACCGG (rice) and CCAATT (maize), 6 letters apart
        barcode2: 3 different, safe with up to 2 misread letters
          closest: ACACAC (rice) and GTTGCA (maize), 6 letters apart

        All the samples can share a run, with 1 misread letter in each tag.

        """,
    }
  })
}

test "check names the samples that clash, and splits them" with scenarios {
  with_sheet("{plants}\nmillet,AACCGG,ACACTT\nsoy,CCAATT,GTTGCA\n", () => {
    expect run_command("check sheet.csv") == CommandResult {
      exit_code: 1,
      stdout: """
        5 samples
        barcode1: 3 different, safe with up to 2 misread letters
          closest: AACCGG (rice and 1 more) and CCAATT (maize and 1 more), 6 letters apart
        barcode2: 4 different, safe with up to 0 misread letters
          closest: ACACAC (rice) and ACACTT (millet), 2 letters apart

        With 1 misread letter in each tag, these can't share a run:
          rice and millet: barcode2 ACACAC and ACACTT are 2 letters apart
          maize and soy: both are CCAATT+GTTGCA

        One safe way to split the samples:
          run 1: rice, maize, wheat
          run 2: millet, soy

        """,
    }

    expect run_command("check sheet.csv -m 3")
      == refused(2, "--mismatches has to be less than half of barcode1's length")
    expect run_command("check sheet.csv -m 0").stdout.ends_with("millet\n  run 2: soy\n")
  })
}

test "check warns of swaps that would land in a third sample" with scenarios {
  with_sheet("{rice_and_maize}wheat,ATCACGTT,GCCTCTAT\n", () => {
    expect run_command("check sheet.csv") == CommandResult {
      stdout: """
        3 samples
        barcode1: 2 different, safe with up to 3 misread letters
          closest: ATCACGTT (rice and 1 more) and CGATGTAC (maize), 8 letters apart
        barcode2: 2 different, safe with up to 3 misread letters
          closest: AGGCTATA (rice) and GCCTCTAT (maize and 1 more), 8 letters apart
        Warning: swaps can reach 1 of 3 samples unseen, as both their barcodes are shared

        All the samples can share a run, with 1 misread letter in each tag.

        """,
    }
  })
}

test "the help says what safe covers" with scenarios {
  with_sheet(plants, () => {
    help = run_command("{each("check", "sort")} --help").stdout
    expect help.words().list().join(" ").contains(`"Safe" only covers the listed samples`)
  })
}

test "a sheet that's missing or wrong is refused" with scenarios {
  with_sheet("sample,barcode1,barcode2\nrice,AXC,GG\n", () => {
    expect run_command("check other.csv") == refused(2, "other.csv: no such file or folder")
    expect run_command("check sheet.csv")
      == refused(2, "sheet.csv: line 2: barcode1 has to be 1 to 254 of A, C, G and T")
  })
}

test "sort writes the reads by sample, and a report" with scenarios {
  with_sheet(plants, () => {
    write_file(
      "in.fq",
      reads_with("AACCGG+ACACAC CCAATT+ACACAC CCANTA+GTTGCA TTTTTT+TTTTTT AACCGG+ACACAG 5"),
    )
    report = """
      Misread letters allowed: 2 in barcode1, 2 in barcode2

      Reads                  6  100.00%
        in a sample          3   50.00%
        undecided            3   50.00%
          swapped            1   16.67%
          tied               0    0.00%
          unknown tag        1   16.67%
          no tags in header  1   16.67%

      Swapped barcode pairs (1 of 1)
        CCAATT+ACACAC  1  16.67%  maize + rice

      Frequent unknown tags
        TTTTTT+TTTTTT  1  16.67%  (unknown) + (unknown)

      Samples
        rice   2  33.33%
        maize  1  16.67%
        wheat  0   0.00%

      """
    expect run_command("sort sheet.csv in.fq -o run -m 2") == CommandResult { stdout: report }
    expect read_file("run/sorted/report.txt") == report
    expect read_file("run/sorted/rice.fastq") == reads_with("AACCGG+ACACAC AACCGG+ACACAG")
    expect read_file("run/sorted/maize.fastq") == reads_with("CCANTA+GTTGCA")
    expect read_file("run/sorted/wheat.fastq") == ""
    expect read_file("run/sorted/undecided.fastq") == reads_with("CCAATT+ACACAC TTTTTT+TTTTTT 5")
  })
}

// No two of these numbers are the same, so none can be printed in another's place.
test "the report has each count on its own line" with scenarios {
  with_sheet("sample,barcode1,barcode2\nrice,AAAA,CCC\nsoy,AATT,GGG\n", () => {
    input = repeated_reads([
      ("AAAA+CCC", 7),
      ("AATT+GGG", 6),
      ("AAAA+GGG", 2),
      ("AAAT+CCC", 3),
      ("GGGG+CCC", 4),
      ("1", 5),
    ])
    expect run_command("sort sheet.csv - -o run -m 1 --force", input: input).stdout == """
      Misread letters allowed: 1 in barcode1, 1 in barcode2
      Warning: barcode1 AAAA (rice) and AATT (soy) are only 2 letters apart

      Reads                  27  100.00%
        in a sample          13   48.15%
        undecided            14   51.85%
          swapped             2    7.41%
          tied                3   11.11%
          unknown tag         4   14.81%
          no tags in header   5   18.52%

      Swapped barcode pairs (1 of 1)
        AAAA+GGG  2  7.41%  rice + soy

      Frequent unknown tags
        GGGG+CCC  4  14.81%  (unknown) + rice
        AAAT+CCC  3  11.11%  (tie) + rice

      Samples
        rice  7  25.93%
        soy   6  22.22%

      """
  })
}

test "by default, each column allows one misread letter if that's safe" with scenarios {
  with_sheet("sample,barcode1,barcode2\nrice,AAAAA,CCCCC\nsoy,GGGGG,CCCTT\n", () => {
    (kept, lost) = (reads_with("AAAAT+CCCCC"), reads_with("AAAAA+CCCCA AAATT+CCCCC"))
    report = run_command("sort sheet.csv - -o run", input: kept + lost).stdout
    expect report.starts_with("Misread letters allowed: 1 in barcode1, 0 in barcode2\n")
    expect report.contains("AAAAA+CCCCA  1  33.33%  rice + (unknown)\n")
    expect read_file("run/sorted/rice.fastq") == kept
    expect read_file("run/sorted/undecided.fastq") == lost
  })
}

test "a sample only gets an unlisted neighbor's reads if I allow that many misread letters"
    with scenarios {
  with_sheet("sample,barcode1,barcode2\nrice,TCCGGAGA,TATAGCCT\n", () => {
    (own, misread) = ("TCCGGAGA+TATAGCCT", "TCCGGAGT+TATNGCCT")
    (foreign, other) = ("TCCGCGAA+TATAGCCT", "TCCGGAGA+TATAGCAA")
    write_file("in.fq", reads_with("{own} {foreign} {misread} {foreign} {foreign} {other} {own}"))
    outcome = run_command("sort sheet.csv in.fq --out run")
    expect read_file("run/sorted/rice.fastq") == reads_with("{own} {misread} {own}")
    expect outcome == CommandResult {
      stdout: """
        Misread letters allowed: 1 in barcode1, 1 in barcode2

        Reads                  7  100.00%
          in a sample          3   42.86%
          undecided            4   57.14%
            swapped            0    0.00%
            tied               0    0.00%
            unknown tag        4   57.14%
            no tags in header  0    0.00%

        Frequent unknown tags
          TCCGCGAA+TATAGCCT  3  42.86%  (unknown) + rice
          TCCGGAGA+TATAGCAA  1  14.29%  rice + (unknown)

        Samples
          rice  3  42.86%

        """,
    }

    expect run_command("sort sheet.csv in.fq --out wide --mismatches 3") == CommandResult {
      stdout: """
        Misread letters allowed: 3 in barcode1, 3 in barcode2

        Reads                  7  100.00%
          in a sample          7  100.00%
          undecided            0    0.00%
            swapped            0    0.00%
            tied               0    0.00%
            unknown tag        0    0.00%
            no tags in header  0    0.00%

        Samples
          rice  7  100.00%

        """,
    }
  })
}

test "sort goes ahead with close barcodes, and warns of them whatever the options" with scenarios {
  with_sheet("sample,barcode1,barcode2\na,AAAAAAAA,CCCCCCCC\nb,AAAAAAAT,CCCCCCCC\n", () => {
    write_file("in.fq", reads_with("AAAAAAAA+CCCCCCCG AAAAAAAT+CCCCCCCC AAAAAAAT+CCCCCCGG"))
    warning = "Warning: barcode1 AAAAAAAA (a) and AAAAAAAT (b) are only 1 letter apart"
    expect run_command("sort sheet.csv in.fq --out run") == CommandResult {
      stdout: """
        Misread letters allowed: 0 in barcode1, 1 in barcode2
        {warning}

        Reads                  3  100.00%
          in a sample          2   66.67%
          undecided            1   33.33%
            swapped            0    0.00%
            tied               0    0.00%
            unknown tag        1   33.33%
            no tags in header  0    0.00%

        Frequent unknown tags
          AAAAAAAT+CCCCCCGG  1  33.33%  b + (unknown)

        Samples
          a  1  33.33%
          b  1  33.33%

        """,
    }

    other = run_command("sort sheet.csv in.fq --out other {each("-m 0", "-m 3 --force")}")
    expect other.exit_code == 0 and other.stdout.contains(" in barcode2\n{warning}\n\nReads")
  })
}

test "sort's warnings are on barcode1, barcode2 and swaps, in that order" with scenarios {
  rows = """
    sample,barcode1,barcode2
    a,AAAAAAAA,CCCCCCCC
    b,AAAAAATT,CCCCCCCG
    c,AAAAAAAA,CCCCCCCG
    d,AAAAAATT,CCCCCCCC
    e,GTGTGTGT,CCCCCCCC
    """
  with_sheet(rows, () => {
    input = reads_with("AAAAAAAA+CCCCCCCG GTGTGTGT+CCCCCCCG GTGTGTGT+CCCCCCCC AAAAAATT+CCCCCCCC")
    expect run_command("sort sheet.csv - --out run --mismatches 0", input: input) == CommandResult {
      stdout: """
        Misread letters allowed: 0 in barcode1, 0 in barcode2
        Warning: barcode1 AAAAAAAA (a and 1 more) and AAAAAATT (b and 1 more) are only 2 letters apart
        Warning: barcode2 CCCCCCCC (a and 2 more) and CCCCCCCG (b and 1 more) are only 1 letter apart
        Warning: swaps can reach 4 of 5 samples unseen, as both their barcodes are shared

        Reads                  4  100.00%
          in a sample          3   75.00%
          undecided            1   25.00%
            swapped            1   25.00%
            tied               0    0.00%
            unknown tag        0    0.00%
            no tags in header  0    0.00%

        Swapped barcode pairs (1 of 1)
          GTGTGTGT+CCCCCCCG  1  25.00%  e + b and 1 more

        Samples
          a  0   0.00%
          b  0   0.00%
          c  1  25.00%
          d  1  25.00%
          e  1  25.00%

        """,
    }
  })
}

test "samples that clash are only sorted by force, and a tie goes to neither" with scenarios {
  with_sheet("sample,barcode1,barcode2\nrice,AAAA,CCC\nsoy,AATT,CCC\n", () => {
    input = reads_with("AAAT+CCC AANA+CCC AANN+CCC")
    expect run_command("sort sheet.csv - -o run -m 1", input: input) == refused(
      1,
      "rice and soy: barcode1 AAAA and AATT are 2 letters apart, so they can't share a run. To sort anyway, add --force",
    )
    expect run_command("sort sheet.csv - -o run -m 2 --force", input: input)
      == refused(2, "--mismatches has to be less than half of barcode1's length")

    expect run_command("sort sheet.csv - -o run -m 1 --force", input: input).exit_code == 0
    expect read_file("run/sorted/rice.fastq") == reads_with("AANA+CCC")
    expect read_file("run/sorted/soy.fastq") == ""
    expect read_file("run/sorted/report.txt")
        ?.contains("AAAT+CCC  1  33.33%  (tie) + rice and 1 more")
      == true
    expect read_file("run/sorted/undecided.fastq") == reads_with("AAAT+CCC AANN+CCC")
  })
}

test "one good tag rescues a read, however badly the other was read" with scenarios {
  with_sheet(rice_and_maize, () => {
    rice = reads_with("ATCACGTT+AGGCTATA ATCACGTT+GGGGGGGG")
    dark = reads_with("CGATGTAN+NNNNNNNN")
    more_rice = reads_with("ATCACGTT+ atcacgta+AGGCTAGG")
    lost = reads_with("ATCACGNN+AGGCTATA ATCACGNN+AGGCTATA GGGGGGGG+GGGGGGGG") + record("r9")
    maize = reads_with("CGATGTAC+GCCTCTAT")
    write_file("in.fq", rice + dark + more_rice + lost + maize)
    expect run_command("sort sheet.csv in.fq --rescue barcode1 --out run") == CommandResult {
      stdout: """
        Misread letters allowed: 1 in barcode1, 1 in barcode2

        Reads                  10  100.00%
          in a sample           6   60.00%
            rescued             4   40.00%
          undecided             4   40.00%
            swapped             0    0.00%
            tied                0    0.00%
            unknown tag         3   30.00%
            no tags in header   1   10.00%

        Frequent unknown tags
          ATCACGNN+AGGCTATA  2  20.00%  (unknown) + rice
          GGGGGGGG+GGGGGGGG  1  10.00%  (unknown) + (unknown)

        Samples
          rice   4  40.00%
          maize  2  20.00%

        """,
    }

    expect read_file("run/sorted/rice.fastq") == rice + more_rice
    expect read_file("run/sorted/maize.fastq") == dark + maize
    expect read_file("run/sorted/undecided.fastq") == lost
  })
}

test "a barcode that samples share rescues nothing" with scenarios {
  with_sheet("{rice_and_maize}wheat,ATCACGTT,TAATCTGC\n", () => {
    dark = "ATCACGTT+GGGGGGGG ".repeat(3) + "CGATGTAC+GGGGGGGG ".repeat(2)
    write_file("in.fq", reads_with("ATCACGTT+AGGCTATA {dark} NNNNNNNN+TAATCTGC ATCACGTT+TAATCTGC"))
    expect run_command("sort sheet.csv in.fq --rescue barcode1 --out run") == CommandResult {
      stdout: """
        Misread letters allowed: 1 in barcode1, 1 in barcode2

        Reads                  8  100.00%
          in a sample          4   50.00%
            rescued            2   25.00%
          undecided            4   50.00%
            swapped            0    0.00%
            tied               0    0.00%
            unknown tag        4   50.00%
            no tags in header  0    0.00%

        Frequent unknown tags
          ATCACGTT+GGGGGGGG  3  37.50%  rice and 1 more + (unknown)
          NNNNNNNN+TAATCTGC  1  12.50%  (unknown) + wheat

        Samples
          rice   1  12.50%
          maize  2  25.00%
          wheat  1  12.50%

        """,
    }

    expect run_command("sort sheet.csv in.fq --rescue barcode2 --out second") == CommandResult {
      stdout: """
        Misread letters allowed: 1 in barcode1, 1 in barcode2

        Reads                  8  100.00%
          in a sample          3   37.50%
            rescued            1   12.50%
          undecided            5   62.50%
            swapped            0    0.00%
            tied               0    0.00%
            unknown tag        5   62.50%
            no tags in header  0    0.00%

        Frequent unknown tags
          ATCACGTT+GGGGGGGG  3  37.50%  rice and 1 more + (unknown)
          CGATGTAC+GGGGGGGG  2  25.00%  maize + (unknown)

        Samples
          rice   1  12.50%
          maize  0   0.00%
          wheat  2  25.00%

        """,
    }
  })
}

test "a rescue keeps to the tolerance, and has its row even if there are none" with scenarios {
  with_sheet(rice_and_maize, () => {
    write_file("in.fq", reads_with("ATCACGTT+AGGCTATA CGATGTAN+GGGGGGGG"))
    expect run_command("sort sheet.csv in.fq -m 0 --rescue barcode1 --out run") == CommandResult {
      stdout: """
        Misread letters allowed: 0 in barcode1, 0 in barcode2

        Reads                  2  100.00%
          in a sample          1   50.00%
            rescued            0    0.00%
          undecided            1   50.00%
            swapped            0    0.00%
            tied               0    0.00%
            unknown tag        1   50.00%
            no tags in header  0    0.00%

        Frequent unknown tags
          CGATGTAN+GGGGGGGG  1  50.00%  (unknown) + (unknown)

        Samples
          rice   1  50.00%
          maize  0   0.00%

        """,
    }
  })
}

test "a rescued pair stays together, and loses both tags" with scenarios {
  with_sheet(rice_and_maize, () => {
    tags = ["ATCACGTTAGGCTATA", "CGATGTACGGGGGGGG", "ATCACGTTAGGCTAT", "GGGGGGGGGCCTCTAT"]
    reads = List.filled_by(4, at => record("p{at + 1}/1", "ACGTAC"))
    mates = List.filled_by(4, at => record("p{at + 1}/2", "TTGG{tags[at]}"))
    cut = List.filled_by(4, at => record("p{at + 1}/2", "TTGG"))
    write_file("r1.fq", reads.join(""))
    write_file("r2.fq", mates.join(""))
    command = "sort sheet.csv r1.fq --mates r2.fq --tag1 2:5 --tag2 2:13"
    expect run_command("{command} --rescue barcode1 --out run") == CommandResult {
      stdout: """
        Misread letters allowed: 1 in barcode1, 1 in barcode2

        Read pairs              4  100.00%
          in a sample           2   50.00%
            rescued             1   25.00%
          undecided             2   50.00%
            swapped             0    0.00%
            tied                0    0.00%
            unknown tag         1   25.00%
            too short for tags  1   25.00%

        Frequent unknown tags
          GGGGGGGG+GCCTCTAT  1  25.00%  (unknown) + maize

        Samples
          rice   1  25.00%
          maize  1  25.00%

        """,
    }

    expect both_files("run/sorted/rice") == pairs_of(reads, cut, [1])
    expect both_files("run/sorted/maize") == pairs_of(reads, cut, [2])
    expect both_files("run/sorted/undecided") == pairs_of(reads, mates, [3, 4])
  })
}

test "only barcode1 or barcode2 can be named for a rescue" with scenarios {
  with_sheet(rice_and_maize, () => {
    write_file("in.fq", rice_reads(1, [1]))
    column = each("barcode3", "first", "1", "Barcode1", "")
    outcome = run_command("sort sheet.csv in.fq --out run --rescue={column}")
    expect outcome.exit_code == 2 and outcome.stdout == "" and files_saved() == 0
    expect outcome.stderr.contains("--rescue") and outcome.stderr.contains("barcode1 or barcode2")
  })
}

test "swaps and ties aren't rescued, and samples that clash are still refused" with scenarios {
  with_sheet("sample,barcode1,barcode2\nrice,AAAA,CCC\nsoy,AATT,GGG\n", () => {
    lost = reads_with("AAAA+GGG AATT+CCN AAAT+CCC AAAT+TTT")
    write_file("in.fq", lost)
    command = "sort sheet.csv in.fq -o run -m 1 --rescue {each("barcode1", "barcode2")}"
    expect run_command(command).exit_code == 1
    expect run_command("{command} --force").stdout.contains("""
          rescued            0    0.00%
        undecided            4  100.00%
          swapped            2   50.00%
          tied               1   25.00%
      """)
    expect read_file("run/sorted/undecided.fastq") == lost
  })
}

test "samples that check would split are sorted by force, with a rescue but no tie given out"
    with scenarios {
  with_sheet("{rice_and_maize}wheat,ATCACGAA,CTTCGCCT\nsoy,CGATGTAC,GCCTCTAT\n", () => {
    expect run_command("check sheet.csv") == CommandResult {
      exit_code: 1,
      stdout: """
        4 samples
        barcode1: 3 different, safe with up to 0 misread letters
          closest: ATCACGTT (rice) and ATCACGAA (wheat), 2 letters apart
        barcode2: 3 different, safe with up to 3 misread letters
          closest: AGGCTATA (rice) and CTTCGCCT (wheat), 7 letters apart

        With 1 misread letter in each tag, these can't share a run:
          rice and wheat: barcode1 ATCACGTT and ATCACGAA are 2 letters apart
          maize and soy: both are CGATGTAC+GCCTCTAT

        One safe way to split the samples:
          run 1: rice, maize
          run 2: wheat, soy

        """,
    }

    reads = [
      ("ATCACGTT+AGGCTATA", 2),
      ("ATCACGTA+AGGCTATA", 3),
      ("CGATGTAC+GCCTCTAT", 2),
      ("ATCACGAN+CTTCGCCT", 1),
      ("GGGGGGGG+CTTCGCCT", 1),
      ("ATCACGTT+CTTCGCCT", 1),
    ]
    expect report_on(reads, "--mismatches 1 --force --rescue barcode2 --out run") == """
      Misread letters allowed: 1 in barcode1, 1 in barcode2
      Warning: barcode1 ATCACGTT (rice) and ATCACGAA (wheat) are only 2 letters apart

      Reads                  10  100.00%
        in a sample           4   40.00%
          rescued             1   10.00%
        undecided             6   60.00%
          swapped             1   10.00%
          tied                5   50.00%
          unknown tag         0    0.00%
          no tags in header   0    0.00%

      Swapped barcode pairs (1 of 1)
        ATCACGTT+CTTCGCCT  1  10.00%  rice + wheat

      Frequent unknown tags
        ATCACGTA+AGGCTATA  3  30.00%  (tie) + rice
        CGATGTAC+GCCTCTAT  2  20.00%  maize and 1 more + maize and 1 more

      Samples
        rice   2  20.00%
        maize  0   0.00%
        wheat  2  20.00%
        soy    0   0.00%

      """

    unforced = run_command("sort sheet.csv in.fq --out other")
    expect unforced.exit_code == 1 and unforced.stdout == "" and unforced.stderr.contains("--force")
  })
}
