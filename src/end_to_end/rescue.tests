// Reads with one good tag, and --rescue.
import server/scenarios { CommandResult, read_file, run_command, write_file }
import ../fixtures { reads_with, record }
import ../main {
  both_files, files_saved, pairs_of, report_on, rice_and_maize, rice_reads, with_sheet,
}

test "one good tag rescues a read, however badly the other was read" with scenarios {
  with_sheet(rice_and_maize, () => {
    rice = reads_with("ATCACGTT+AGGCTATA ATCACGTT+GGGGGGGG")
    dark = reads_with("CGATGTAN+NNNNNNNN")
    more_rice = reads_with("ATCACGTT+ atcacgta+AGGCTAGG")
    lost = reads_with("ATCACGNN+AGGCTATA ATCACGNN+AGGCTATA GGGGGGGG+GGGGGGGG") + record("r9")
    maize = reads_with("CGATGTAC+GCCTCTAT")
    write_file("in.fq", rice + dark + more_rice + lost + maize)
    expect run_command("sort sheet.csv in.fq --rescue barcode1 --out run") == CommandResult {
      stdout: """
        Misread letters allowed: 1 in barcode1, 1 in barcode2

        Reads                  10  100.00%
          in a sample           6   60.00%
            rescued             4   40.00%
          undecided             4   40.00%
            swapped             0    0.00%
            tied                0    0.00%
            unknown tag         3   30.00%
            no tags in header   1   10.00%

        Frequent unknown tags
          ATCACGNN+AGGCTATA  2  20.00%  (unknown) + rice
          GGGGGGGG+GGGGGGGG  1  10.00%  (unknown) + (unknown)

        Samples
          rice   4  40.00%
          maize  2  20.00%

        """,
    }

    expect read_file("run/sorted/rice.fastq") == rice + more_rice
    expect read_file("run/sorted/maize.fastq") == dark + maize
    expect read_file("run/sorted/undecided.fastq") == lost
  })
}

test "a barcode that samples share rescues nothing" with scenarios {
  with_sheet("{rice_and_maize}wheat,ATCACGTT,TAATCTGC\n", () => {
    dark = "ATCACGTT+GGGGGGGG ".repeat(3) + "CGATGTAC+GGGGGGGG ".repeat(2)
    write_file("in.fq", reads_with("ATCACGTT+AGGCTATA {dark} NNNNNNNN+TAATCTGC ATCACGTT+TAATCTGC"))
    expect run_command("sort sheet.csv in.fq --rescue barcode1 --out run") == CommandResult {
      stdout: """
        Misread letters allowed: 1 in barcode1, 1 in barcode2

        Reads                  8  100.00%
          in a sample          4   50.00%
            rescued            2   25.00%
          undecided            4   50.00%
            swapped            0    0.00%
            tied               0    0.00%
            unknown tag        4   50.00%
            no tags in header  0    0.00%

        Frequent unknown tags
          ATCACGTT+GGGGGGGG  3  37.50%  rice and 1 more + (unknown)
          NNNNNNNN+TAATCTGC  1  12.50%  (unknown) + wheat

        Samples
          rice   1  12.50%
          maize  2  25.00%
          wheat  1  12.50%

        """,
    }

    expect run_command("sort sheet.csv in.fq --rescue barcode2 --out second") == CommandResult {
      stdout: """
        Misread letters allowed: 1 in barcode1, 1 in barcode2

        Reads                  8  100.00%
          in a sample          3   37.50%
            rescued            1   12.50%
          undecided            5   62.50%
            swapped            0    0.00%
            tied               0    0.00%
            unknown tag        5   62.50%
            no tags in header  0    0.00%

        Frequent unknown tags
          ATCACGTT+GGGGGGGG  3  37.50%  rice and 1 more + (unknown)
          CGATGTAC+GGGGGGGG  2  25.00%  maize + (unknown)

        Samples
          rice   1  12.50%
          maize  0   0.00%
          wheat  2  25.00%

        """,
    }
  })
}

test "a rescue keeps to the tolerance, and has its row even if there are none" with scenarios {
  with_sheet(rice_and_maize, () => {
    write_file("in.fq", reads_with("ATCACGTT+AGGCTATA CGATGTAN+GGGGGGGG"))
    expect run_command("sort sheet.csv in.fq -m 0 --rescue barcode1 --out run") == CommandResult {
      stdout: """
        Misread letters allowed: 0 in barcode1, 0 in barcode2

        Reads                  2  100.00%
          in a sample          1   50.00%
            rescued            0    0.00%
          undecided            1   50.00%
            swapped            0    0.00%
            tied               0    0.00%
            unknown tag        1   50.00%
            no tags in header  0    0.00%

        Frequent unknown tags
          CGATGTAN+GGGGGGGG  1  50.00%  (unknown) + (unknown)

        Samples
          rice   1  50.00%
          maize  0   0.00%

        """,
    }
  })
}

test "a rescued pair stays together, and loses both tags" with scenarios {
  with_sheet(rice_and_maize, () => {
    tags = ["ATCACGTTAGGCTATA", "CGATGTACGGGGGGGG", "ATCACGTTAGGCTAT", "GGGGGGGGGCCTCTAT"]
    reads = List.filled_by(4, at => record("p{at + 1}/1", "ACGTAC"))
    mates = List.filled_by(4, at => record("p{at + 1}/2", "TTGG{tags[at]}"))
    cut = List.filled_by(4, at => record("p{at + 1}/2", "TTGG"))
    write_file("r1.fq", reads.join(""))
    write_file("r2.fq", mates.join(""))
    command = "sort sheet.csv r1.fq --mates r2.fq --tag1 2:5 --tag2 2:13"
    expect run_command("{command} --rescue barcode1 --out run") == CommandResult {
      stdout: """
        Misread letters allowed: 1 in barcode1, 1 in barcode2

        Read pairs              4  100.00%
          in a sample           2   50.00%
            rescued             1   25.00%
          undecided             2   50.00%
            swapped             0    0.00%
            tied                0    0.00%
            unknown tag         1   25.00%
            too short for tags  1   25.00%

        Frequent unknown tags
          GGGGGGGG+GCCTCTAT  1  25.00%  (unknown) + maize

        Samples
          rice   1  25.00%
          maize  1  25.00%

        """,
    }

    expect both_files("run/sorted/rice") == pairs_of(reads, cut, [1])
    expect both_files("run/sorted/maize") == pairs_of(reads, cut, [2])
    expect both_files("run/sorted/undecided") == pairs_of(reads, mates, [3, 4])
  })
}

test "swaps and ties aren't rescued, and samples that clash are still refused" with scenarios {
  with_sheet("sample,barcode1,barcode2\nrice,AAAA,CCC\nsoy,AATT,GGG\n", () => {
    lost = reads_with("AAAA+GGG AATT+CCN AAAT+CCC AAAT+TTT")
    write_file("in.fq", lost)
    command = "sort sheet.csv in.fq -o run -m 1 --rescue {each("barcode1", "barcode2")}"
    expect run_command(command).exit_code == 1
    expect run_command("{command} --force").stdout.contains("""
          rescued            0    0.00%
        undecided            4  100.00%
          swapped            2   50.00%
          tied               1   25.00%
      """)
    expect read_file("run/sorted/undecided.fastq") == lost
  })
}

test "samples that check would split are sorted by force, with a rescue but no tie given out"
    with scenarios {
  with_sheet("{rice_and_maize}wheat,ATCACGAA,CTTCGCCT\nsoy,CGATGTAC,GCCTCTAT\n", () => {
    expect run_command("check sheet.csv") == CommandResult {
      exit_code: 1,
      stdout: """
        4 samples
        barcode1: 3 different, safe with up to 0 misread letters
          closest: ATCACGTT (rice) and ATCACGAA (wheat), 2 letters apart
        barcode2: 3 different, safe with up to 3 misread letters
          closest: AGGCTATA (rice) and CTTCGCCT (wheat), 7 letters apart

        With 1 misread letter in each tag, these can't share a run:
          rice and wheat: barcode1 ATCACGTT and ATCACGAA are 2 letters apart
          maize and soy: both are CGATGTAC+GCCTCTAT

        One safe way to split the samples:
          run 1: rice, maize
          run 2: wheat, soy

        """,
    }

    reads = [
      ("ATCACGTT+AGGCTATA", 2),
      ("ATCACGTA+AGGCTATA", 3),
      ("CGATGTAC+GCCTCTAT", 2),
      ("ATCACGAN+CTTCGCCT", 1),
      ("GGGGGGGG+CTTCGCCT", 1),
      ("ATCACGTT+CTTCGCCT", 1),
    ]
    expect report_on(reads, "--mismatches 1 --force --rescue barcode2 --out run") == """
      Misread letters allowed: 1 in barcode1, 1 in barcode2
      Warning: barcode1 ATCACGTT (rice) and ATCACGAA (wheat) are only 2 letters apart

      Reads                  10  100.00%
        in a sample           4   40.00%
          rescued             1   10.00%
        undecided             6   60.00%
          swapped             1   10.00%
          tied                5   50.00%
          unknown tag         0    0.00%
          no tags in header   0    0.00%

      Swapped barcode pairs (1 of 1)
        ATCACGTT+CTTCGCCT  1  10.00%  rice + wheat

      Frequent unknown tags
        ATCACGTA+AGGCTATA  3  30.00%  (tie) + rice
        CGATGTAC+GCCTCTAT  2  20.00%  maize and 1 more + maize and 1 more

      Samples
        rice   2  20.00%
        maize  0   0.00%
        wheat  2  20.00%
        soy    0   0.00%

      """

    unforced = run_command("sort sheet.csv in.fq --out other")
    expect unforced.exit_code == 1 and unforced.stdout == "" and unforced.stderr.contains("--force")
  })
}

test "only barcode1 or barcode2 can be named for a rescue" with scenarios {
  with_sheet(rice_and_maize, () => {
    write_file("in.fq", rice_reads(1, [1]))
    column = each("barcode3", "first", "1", "Barcode1", "")
    outcome = run_command("sort sheet.csv in.fq --out run --rescue={column}")
    expect outcome.exit_code == 2 and outcome.stdout == "" and files_saved() == 0
    expect outcome.stderr.contains("--rescue") and outcome.stderr.contains("barcode1 or barcode2")
  })
}
