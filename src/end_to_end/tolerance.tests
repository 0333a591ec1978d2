// How many misread letters sort allows, and samples that clash.
import server/scenarios { CommandResult, read_file, run_command, write_file }
import ../fixtures { reads_with }
import ../main { refused, with_sheet }

test "by default, each column allows one misread letter if that's safe" with scenarios {
  with_sheet("sample,barcode1,barcode2\nrice,AAAAA,CCCCC\nsoy,GGGGG,CCCTT\n", () => {
    (kept, lost) = (reads_with("AAAAT+CCCCC"), reads_with("AAAAA+CCCCA AAATT+CCCCC"))
    report = run_command("sort sheet.csv - -o run", input: kept + lost).stdout
    expect report.starts_with("Misread letters allowed: 1 in barcode1, 0 in barcode2\n")
    expect report.contains("AAAAA+CCCCA  1  33.33%  rice + (unknown)\n")
    expect read_file("run/sorted/rice.fastq") == kept
    expect read_file("run/sorted/undecided.fastq") == lost
  })
}

test "a sample only gets an unlisted neighbor's reads if I allow that many misread letters"
    with scenarios {
  with_sheet("sample,barcode1,barcode2\nrice,TCCGGAGA,TATAGCCT\n", () => {
    (own, misread) = ("TCCGGAGA+TATAGCCT", "TCCGGAGT+TATNGCCT")
    (foreign, other) = ("TCCGCGAA+TATAGCCT", "TCCGGAGA+TATAGCAA")
    write_file("in.fq", reads_with("{own} {foreign} {misread} {foreign} {foreign} {other} {own}"))
    outcome = run_command("sort sheet.csv in.fq --out run")
    expect read_file("run/sorted/rice.fastq") == reads_with("{own} {misread} {own}")
    expect outcome == CommandResult {
      stdout: """
        Misread letters allowed: 1 in barcode1, 1 in barcode2

        Reads                  7  100.00%
          in a sample          3   42.86%
          undecided            4   57.14%
            swapped            0    0.00%
            tied               0    0.00%
            unknown tag        4   57.14%
            no tags in header  0    0.00%

        Frequent unknown tags
          TCCGCGAA+TATAGCCT  3  42.86%  (unknown) + rice
          TCCGGAGA+TATAGCAA  1  14.29%  rice + (unknown)

        Samples
          rice  3  42.86%

        """,
    }

    expect run_command("sort sheet.csv in.fq --out wide --mismatches 3") == CommandResult {
      stdout: """
        Misread letters allowed: 3 in barcode1, 3 in barcode2

        Reads                  7  100.00%
          in a sample          7  100.00%
          undecided            0    0.00%
            swapped            0    0.00%
            tied               0    0.00%
            unknown tag        0    0.00%
            no tags in header  0    0.00%

        Samples
          rice  7  100.00%

        """,
    }
  })
}

test "samples that clash are only sorted by force, and a tie goes to neither" with scenarios {
  with_sheet("sample,barcode1,barcode2\nrice,AAAA,CCC\nsoy,AATT,CCC\n", () => {
    input = reads_with("AAAT+CCC AANA+CCC AANN+CCC")
    expect run_command("sort sheet.csv - -o run -m 1", input: input) == refused(
      1,
      "rice and soy: barcode1 AAAA and AATT are 2 letters apart, so they can't share a run. To sort anyway, add --force",
    )
    expect run_command("sort sheet.csv - -o run -m 2 --force", input: input)
      == refused(2, "--mismatches has to be less than half of barcode1's length")

    expect run_command("sort sheet.csv - -o run -m 1 --force", input: input).exit_code == 0
    expect read_file("run/sorted/rice.fastq") == reads_with("AANA+CCC")
    expect read_file("run/sorted/soy.fastq") == ""
    expect read_file("run/sorted/report.txt")
        ?.contains("AAAT+CCC  1  33.33%  (tie) + rice and 1 more")
      == true
    expect read_file("run/sorted/undecided.fastq") == reads_with("AAAT+CCC AANN+CCC")
  })
}
