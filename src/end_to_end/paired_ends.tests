// Lanes with --mates.
import server/scenarios { CommandResult, run_command, write_file }
import ../fixtures { record }
import ../main {
  both_files, files_saved, pairs_of, refused, rice_and_maize, rice_reads, with_sheet,
}

test "mates are sorted together, by read 1's header" with scenarios {
  with_sheet(rice_and_maize, () => {
    headers = [
      ("p1 1:N:0:ATCACGTT+AGGCTATA", "p1 2:N:0:ATCACGTT+AGGCTATA"),
      ("p2 1:N:0:CGATGTAN+GCCTCTAT", "p2 2:N:0:CGATGTAN+GCCTCTAT"),
      ("p3 1:N:0:ATCACGTT+GCCTCTAT", "p3 2:N:0:ATCACGTT+GCCTCTAT"),
      ("p4 1:N:0:ATCACGTT+AGGCTATA", "p4/2\tmate"),
      ("p5 1:N:0:+", "p5 2:N:0:+"),
      ("p6 1:N:0:ATCACGTT+", "p6 2:N:0:ATCACGTT+"),
      ("p7/1", "p7/2 2:N:0:CGATGTAC+GCCTCTAT"),
    ]
    reads = headers.map(pair => record(pair.0))
    mates = headers.map(pair => record(pair.1, "TTGGCC"))
    write_file("r1.fq", reads.join(""))
    write_file("r2.fq", mates.join(""))
    expect run_command("sort sheet.csv r1.fq --mates r2.fq --out run") == CommandResult {
      stdout: """
        Misread letters allowed: 1 in barcode1, 1 in barcode2

        Read pairs             7  100.00%
          in a sample          3   42.86%
          undecided            4   57.14%
            swapped            1   14.29%
            tied               0    0.00%
            unknown tag        1   14.29%
            no tags in header  2   28.57%

        Swapped barcode pairs (1 of 1)
          ATCACGTT+GCCTCTAT  1  14.29%  rice + maize

        Frequent unknown tags
          ATCACGTT+NNNNNNNN  1  14.29%  rice + (unknown)

        Samples
          rice   2  28.57%
          maize  1  14.29%

        """,
    }

    expect both_files("run/sorted/rice") == pairs_of(reads, mates, [1, 4])
    expect both_files("run/sorted/maize") == pairs_of(reads, mates, [2])
    expect both_files("run/sorted/undecided") == pairs_of(reads, mates, [3, 5, 6, 7])
    expect files_saved() == 7
  })
}

test "a final /1 or /2 is left out when mates' tags are compared" with scenarios {
  with_sheet(rice_and_maize, () => {
    (rice, maize) = ("ATCACGTT+AGGCTATA", "CGATGTAC+GCCTCTAT")
    reads = [record("p1:{rice}/1"), record("p2:{maize}/1")]
    mates = [record("p1:{rice}/2"), record("p2:{maize}/2")]
    write_file("r1.fq", reads.join(""))
    write_file("r2.fq", mates.join(""))
    expect run_command("sort sheet.csv r1.fq --mates r2.fq --out run") == CommandResult {
      stdout: """
        Misread letters allowed: 1 in barcode1, 1 in barcode2

        Read pairs             2  100.00%
          in a sample          2  100.00%
          undecided            0    0.00%
            swapped            0    0.00%
            tied               0    0.00%
            unknown tag        0    0.00%
            no tags in header  0    0.00%

        Samples
          rice   1  50.00%
          maize  1  50.00%

        """,
    }

    expect both_files("run/sorted/rice") == pairs_of(reads, mates, [1])
    expect both_files("run/sorted/maize") == pairs_of(reads, mates, [2])

    (own, other) = ("p2 1:N:0:{maize}/1", "p2 2:N:0:CGATGTAC+GCCTCTAA/2")
    write_file("r1.fq", record("p1 1:N:0:{rice}/1") + record(own))
    write_file("r2.fq", record("p1 2:N:0:{rice}/2") + record(other))
    reason = "r1.fq has \"@{own}\", but r2.fq has \"@{other}\""
    expect run_command("sort sheet.csv r1.fq --mates r2.fq --out other")
      == refused(2, "the files are out of step at pair 2: {reason}")
  })
}

test "files that are out of step leave no results" with scenarios {
  with_sheet(rice_and_maize, () => {
    write_file("r1.fq", rice_reads(1, [1, 2, 3]))
    write_file("r2.fq", rice_reads(2, [1, 3, 2]))
    (start, tags) = ("the files are out of step at pair 2", "N:0:ATCACGTT+AGGCTATA")
    expect run_command("sort sheet.csv r1.fq --mates r2.fq --out run --force")
      == refused(2, "{start}: r1.fq has \"@p2 1:{tags}\", but r2.fq has \"@p3 2:{tags}\"")
    for files in ["- --mates r2.fq", "r1.fq --mates -"] {
      expect run_command("sort sheet.csv {files} --out run", input: rice_reads(1, [1]))
        == refused(2, "{start}: - has ended")
    }

    expect files_saved() == 0
  })
}

test "a damaged mate is reported before a later pair that's out of step" with scenarios {
  with_sheet(rice_and_maize, () => {
    damaged = rice_reads(2, [2]).replace("ABCD", "ABC")
    write_file("r1.fq", rice_reads(1, [1, 2, 3]))
    write_file("r2.fq", rice_reads(2, [1]) + damaged + rice_reads(2, [9]))
    expect run_command("sort sheet.csv r1.fq --mates r2.fq --out run")
      == refused(2, "r2.fq: line 8: the qualities aren't as long as the sequence")
  })
}
