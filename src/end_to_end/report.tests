// A plain run's files, and its report's counts and warnings.
import server/scenarios { CommandResult, read_file, run_command, write_file }
import ../fixtures { reads_with, repeated_reads }
import ../main { plants, with_sheet }

test "sort writes the reads by sample, and a report" with scenarios {
  with_sheet(plants, () => {
    write_file(
      "in.fq",
      reads_with("AACCGG+ACACAC CCAATT+ACACAC CCANTA+GTTGCA TTTTTT+TTTTTT AACCGG+ACACAG 5"),
    )
    report = """
      Misread letters allowed: 2 in barcode1, 2 in barcode2

      Reads                  6  100.00%
        in a sample          3   50.00%
        undecided            3   50.00%
          swapped            1   16.67%
          tied               0    0.00%
          unknown tag        1   16.67%
          no tags in header  1   16.67%

      Swapped barcode pairs (1 of 1)
        CCAATT+ACACAC  1  16.67%  maize + rice

      Frequent unknown tags
        TTTTTT+TTTTTT  1  16.67%  (unknown) + (unknown)

      Samples
        rice   2  33.33%
        maize  1  16.67%
        wheat  0   0.00%

      """
    expect run_command("sort sheet.csv in.fq -o run -m 2") == CommandResult { stdout: report }
    expect read_file("run/sorted/report.txt") == report
    expect read_file("run/sorted/rice.fastq") == reads_with("AACCGG+ACACAC AACCGG+ACACAG")
    expect read_file("run/sorted/maize.fastq") == reads_with("CCANTA+GTTGCA")
    expect read_file("run/sorted/wheat.fastq") == ""
    expect read_file("run/sorted/undecided.fastq") == reads_with("CCAATT+ACACAC TTTTTT+TTTTTT 5")
  })
}

// No two of these numbers are the same, so none can be printed in another's place.
test "the report has each count on its own line" with scenarios {
  with_sheet("sample,barcode1,barcode2\nrice,AAAA,CCC\nsoy,AATT,GGG\n", () => {
    input = repeated_reads([
      ("AAAA+CCC", 7),
      ("AATT+GGG", 6),
      ("AAAA+GGG", 2),
      ("AAAT+CCC", 3),
      ("GGGG+CCC", 4),
      ("1", 5),
    ])
    expect run_command("sort sheet.csv - -o run -m 1 --force", input: input).stdout == """
      Misread letters allowed: 1 in barcode1, 1 in barcode2
      Warning: barcode1 AAAA (rice) and AATT (soy) are only 2 letters apart

      Reads                  27  100.00%
        in a sample          13   48.15%
        undecided            14   51.85%
          swapped             2    7.41%
          tied                3   11.11%
          unknown tag         4   14.81%
          no tags in header   5   18.52%

      Swapped barcode pairs (1 of 1)
        AAAA+GGG  2  7.41%  rice + soy

      Frequent unknown tags
        GGGG+CCC  4  14.81%  (unknown) + rice
        AAAT+CCC  3  11.11%  (tie) + rice

      Samples
        rice  7  25.93%
        soy   6  22.22%

      """
  })
}

test "sort goes ahead with close barcodes, and warns of them whatever the options" with scenarios {
  with_sheet("sample,barcode1,barcode2\na,AAAAAAAA,CCCCCCCC\nb,AAAAAAAT,CCCCCCCC\n", () => {
    write_file("in.fq", reads_with("AAAAAAAA+CCCCCCCG AAAAAAAT+CCCCCCCC AAAAAAAT+CCCCCCGG"))
    warning = "Warning: barcode1 AAAAAAAA (a) and AAAAAAAT (b) are only 1 letter apart"
    expect run_command("sort sheet.csv in.fq --out run") == CommandResult {
      stdout: """
        Misread letters allowed: 0 in barcode1, 1 in barcode2
        {warning}

        Reads                  3  100.00%
          in a sample          2   66.67%
          undecided            1   33.33%
            swapped            0    0.00%
            tied               0    0.00%
            unknown tag        1   33.33%
            no tags in header  0    0.00%

        Frequent unknown tags
          AAAAAAAT+CCCCCCGG  1  33.33%  b + (unknown)

        Samples
          a  1  33.33%
          b  1  33.33%

        """,
    }

    other = run_command("sort sheet.csv in.fq --out other {each("-m 0", "-m 3 --force")}")
    expect other.exit_code == 0 and other.stdout.contains(" in barcode2\n{warning}\n\nReads")
  })
}

test "sort's warnings are on barcode1, barcode2 and swaps, in that order" with scenarios {
  rows = """
    sample,barcode1,barcode2
    a,AAAAAAAA,CCCCCCCC
    b,AAAAAATT,CCCCCCCG
    c,AAAAAAAA,CCCCCCCG
    d,AAAAAATT,CCCCCCCC
    e,GTGTGTGT,CCCCCCCC
    """
  with_sheet(rows, () => {
    input = reads_with("AAAAAAAA+CCCCCCCG GTGTGTGT+CCCCCCCG GTGTGTGT+CCCCCCCC AAAAAATT+CCCCCCCC")
    expect run_command("sort sheet.csv - --out run --mismatches 0", input: input) == CommandResult {
      stdout: """
        Misread letters allowed: 0 in barcode1, 0 in barcode2
        Warning: barcode1 AAAAAAAA (a and 1 more) and AAAAAATT (b and 1 more) are only 2 letters apart
        Warning: barcode2 CCCCCCCC (a and 2 more) and CCCCCCCG (b and 1 more) are only 1 letter apart
        Warning: swaps can reach 4 of 5 samples unseen, as both their barcodes are shared

        Reads                  4  100.00%
          in a sample          3   75.00%
          undecided            1   25.00%
            swapped            1   25.00%
            tied               0    0.00%
            unknown tag        0    0.00%
            no tags in header  0    0.00%

        Swapped barcode pairs (1 of 1)
          GTGTGTGT+CCCCCCCG  1  25.00%  e + b and 1 more

        Samples
          a  0   0.00%
          b  0   0.00%
          c  1  25.00%
          d  1  25.00%
          e  1  25.00%

        """,
    }
  })
}
