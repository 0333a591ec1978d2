// What a run may leave in its output folder, and what it has to keep there.
import server/scenarios {
  CommandResult, check_all_or_nothing, check_concurrent, read_file, run_command, write_file,
}
import ../fixtures { reads_with }
import ../main { plants, refused, report_on, rice_alone, rice_and_maize, rice_reads, with_sheet }

test "damaged reads leave no results, and earlier results are kept" with scenarios {
  with_sheet(plants, () => {
    good = reads_with("AACCGG+ACACAC")
    write_file("cut.fq", "{good}@r\nAC\n")
    expect run_command("sort sheet.csv cut.fq -o run")
      == refused(2, "cut.fq: line 5: the input ends in the middle of this read")
    expect run_command("sort sheet.csv no.fq -o run") == refused(2, "no.fq: no such file or folder")
    expect read_file("run/sorted/rice.fastq") is none
    expect read_file("run/sorted.unfinished/rice.fastq") is none

    expect run_command("sort sheet.csv - -o run", input: good).exit_code == 0
    expect run_command("sort sheet.csv - -o run") == refused(3, "run/sorted: it already exists")
    expect read_file("run/sorted/rice.fastq") == good
  })
}

test "--out run/. is the same folder as run, whether or not that exists yet" with scenarios {
  with_sheet(rice_and_maize, () => {
    if each(false, true) { write_file("run/other", "") }
    reads = [("ATCACGTT+AGGCTATA", 2), ("CGATGTAC+GCCTCTAT", 1)]
    expect report_on(reads, "--out run/.") == report_on(reads, "--out plain")
    expect run_command("sort sheet.csv in.fq --out run")
      == refused(3, "run/sorted: it already exists")
  })
}

test "a killed run's leftovers don't reach the next, here with an untidy sheet and tags"
    with scenarios {
  rows = "well,Barcode2,Sample,Barcode1\nA1,aggctata,水稻,atcacgtt\n,,,\nA2,GCCTCTAT,\"maize\",CGATGTAC\n"
  with_sheet(rows, () => {
    write_file("run/sorted.unfinished/maize.fastq", "left over\n")
    maize = reads_with("CGATGTAC+GCCTCTAT")
    others = reads_with("ATCACGTTAC+AGGCTATAGG ATCACGT+agg.tata ATCACG+AGGCTATA")
    input = others + maize.trim_suffix("\n")
    expect run_command("sort sheet.csv - --out run", input: input) == CommandResult {
      stdout: """
        Misread letters allowed: 1 in barcode1, 1 in barcode2

        Reads                  4  100.00%
          in a sample          3   75.00%
          undecided            1   25.00%
            swapped            0    0.00%
            tied               0    0.00%
            unknown tag        1   25.00%
            no tags in header  0    0.00%

        Frequent unknown tags
          ATCACGNN+AGGCTATA  1  25.00%  (unknown) + 水稻

        Samples
          水稻   2  50.00%
          maize  1  25.00%

        """,
    }

    expect read_file("run/sorted/maize.fastq") == maize
    expect read_file("run/sorted.unfinished/maize.fastq") is none
  })
}

test "reads that a killed run left behind aren't removed by sorting them" with scenarios {
  with_sheet(plants, () => {
    (left, reads) = ("run/sorted.unfinished/undecided.fastq", reads_with("AACCGG+ACACAC"))
    write_file(left, reads)
    outcome = run_command("sort sheet.csv {left} -o run")
    expect read_file(left) == reads
    expect outcome == refused(2, "{left} is an input, and sort would remove it. Move it first")
  })
}

test "two runs into one folder don't mix their reads" with scenarios {
  with_sheet(plants, () => {
    write_file("a.fq", reads_with("AACCGG+ACACAC"))
    write_file("b.fq", reads_with("CCAATT+GTTGCA"))
    check_concurrent("sort sheet.csv a.fq -o run", "sort sheet.csv b.fq -o run", busy: ["busy"])
  })
}

test "whatever fails, the results are whole or absent" with scenarios {
  set_time_limit(120s)
  with_sheet(plants, () => {
    write_file("in.fq", reads_with("AACCGG+ACACAC CCAATT+ACACAC"))
    check_all_or_nothing("sort sheet.csv in.fq -o run")
  })
}

test "whatever fails, a paired lane's results are whole or absent" with scenarios {
  set_time_limit(120s)
  with_sheet(rice_alone, () => {
    write_file("r1.fq", rice_reads(1, [1, 2]))
    write_file("r2.fq", rice_reads(2, [1, 2]))
    check_all_or_nothing("sort sheet.csv r1.fq --mates r2.fq -o run")
  })
}
