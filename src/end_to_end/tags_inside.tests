// Tags that are letters of the reads, with --tag1 and --tag2.
import server/scenarios { CommandResult, read_file, run_command, write_file }
import ../fixtures { record }
import ../main { both_files, files_saved, pairs_of, refused, rice_and_maize, with_sheet }

test "tags inside reads are judged in place of the headers', and cut out of a sample's reads"
    with scenarios {
  with_sheet("sample,barcode1,barcode2\nrice,ATCACGTT,AGGCTA\nmaize,CGATGTAC,GCCTCT\n", () => {
    reads = [
      record("s1 1:N:0:CGATGTAC+GCCTCT", "AGGCTACCATCACGTTACGT"),
      record("s2", "aggctaGGatcacgtt"),
      record("s3", "GCCTCATTCGATGTACA"),
      record("s4 1:N:0:ATCACGTT+AGGCTA", "AGGCTACC"),
      record("s5", "AGNNTACCATCACGTTAC"),
    ]
    write_file("in.fq", reads.join(""))
    expect run_command("sort sheet.csv in.fq --tag1 1:9 --tag2 1:1 --out run") == CommandResult {
      stdout: """
        Misread letters allowed: 1 in barcode1, 1 in barcode2

        Reads                   5  100.00%
          in a sample           3   60.00%
          undecided             2   40.00%
            swapped             0    0.00%
            tied                0    0.00%
            unknown tag         1   20.00%
            too short for tags  1   20.00%

        Frequent unknown tags
          ATCACGTT+AGNNTA  1  20.00%  rice + (unknown)

        Samples
          rice   2  40.00%
          maize  1  20.00%

        """,
    }

    expect read_file("run/sorted/rice.fastq")
      == "@s1 1:N:0:CGATGTAC+GCCTCT\nCCACGT\n+\nGHHIAB\n@s2\nGG\n+\nGH\n"
    expect read_file("run/sorted/maize.fastq") == "@s3\nTTA\n+\nGHH\n"
    expect read_file("run/sorted/undecided.fastq") == reads[3] + reads[4]

    expect run_command("sort sheet.csv in.fq --tag1 1:6 --tag2 1:1 --out other")
      == refused(2, "--tag1 1:6 and --tag2 1:1 overlap, as the tags have 8 and 6 letters")
  })
}

test "tags in read 2 are cut out, and undecided pairs can be sorted again" with scenarios {
  with_sheet(rice_and_maize, () => {
    tags = [
      "ATCACGTTAGGCTATA", "ATCACGTAAGGCTNTA", "CGATGTACGCCTCTAT", "GACCTAGGAGACTTGA",
      "CGATGTACAGGCTATA", "GACCTAGGAGACTTGA", "ATCACGTTAGGCTAT",
    ]
    name = "V300012345L1C001R001000000"
    reads = List.filled_by(7, at => record("{name}{at + 1}/1", "ACGTAC"))
    mates = List.filled_by(7, at => record("{name}{at + 1}/2", "TTGG{tags[at]}"))
    cut = List.filled_by(7, at => record("{name}{at + 1}/2", "TTGG"))
    write_file("r1.fq", reads.join(""))
    write_file("r2.fq", mates.join(""))
    options = "--tag1 2:5 --tag2 2:13"
    expect run_command("sort sheet.csv r1.fq --mates r2.fq {options} --out run") == CommandResult {
      stdout: """
        Misread letters allowed: 1 in barcode1, 1 in barcode2

        Read pairs              7  100.00%
          in a sample           3   42.86%
          undecided             4   57.14%
            swapped             1   14.29%
            tied                0    0.00%
            unknown tag         2   28.57%
            too short for tags  1   14.29%

        Swapped barcode pairs (1 of 1)
          CGATGTAC+AGGCTATA  1  14.29%  maize + rice

        Frequent unknown tags
          GACCTAGG+AGACTTGA  2  28.57%  (unknown) + (unknown)

        Samples
          rice   2  28.57%
          maize  1  14.29%

        """,
    }

    expect both_files("run/sorted/rice") == pairs_of(reads, cut, [1, 2])
    expect both_files("run/sorted/undecided") == pairs_of(reads, mates, [4, 5, 6, 7])

    write_file("mended.csv", "{rice_and_maize}soy,GACCTAGG,AGACTTGA\n")
    undecided = "run/sorted/undecided_R1.fastq --mates run/sorted/undecided_R2.fastq"
    expect run_command("sort mended.csv {undecided} {options} --out again") == CommandResult {
      stdout: """
        Misread letters allowed: 1 in barcode1, 1 in barcode2

        Read pairs              4  100.00%
          in a sample           2   50.00%
          undecided             2   50.00%
            swapped             1   25.00%
            tied                0    0.00%
            unknown tag         0    0.00%
            too short for tags  1   25.00%

        Swapped barcode pairs (1 of 1)
          CGATGTAC+AGGCTATA  1  25.00%  maize + rice

        Samples
          rice   0   0.00%
          maize  0   0.00%
          soy    2  50.00%

        """,
    }

    expect both_files("again/sorted/soy") == pairs_of(reads, cut, [4, 6])
    expect both_files("again/sorted/rice") == pairs_of(reads, cut, [])

    rice = "run/sorted/rice_R1.fastq --mates run/sorted/rice_R2.fastq"
    reason = "They're all too short for the positions in --tag1 2:5 and --tag2 2:13"
    expect run_command("sort sheet.csv {rice} {options} --out cut")
      == refused(2, "run/sorted/rice_R2.fastq: the reads have no tags. {reason}")
  })
}

test "wrong positions are refused" with scenarios {
  with_sheet(rice_and_maize, () => {
    write_file("in.fq", record("r 1:N:0:ATCACGTT+AGGCTATA", "ATCACGTTAGGCTATA"))
    (options, message) = each(
      ("--tag1 1:1", "give both --tag1 and --tag2"),
      ("--tag2 1:9", "give both --tag1 and --tag2"),
      ("--tag1 1:0 --tag2 1:9", "must be READ:POSITION"),
      ("--tag1 1:1 --tag2 9", "must be READ:POSITION"),
      ("--tag1 2:1 --tag2 1:9", "--mates"),
      ("--tag1 1:1 --tag2 2:9", "--mates"),
      ("--tag1 1:1 --tag2 1:8", "overlap"),
      ("--tag1 1:1 --tag2 1:10", "no tags. They're all too short for the positions in --tag1 1:1"),
    )
    outcome = run_command("sort sheet.csv in.fq -o run --force {options}")
    expect outcome.exit_code == 2 and outcome.stdout == "" and files_saved() == 0
    expect outcome.stderr.contains(message)
  })
}
