// The report's section "Probably entered backward".
import server/scenarios { run_command, write_file }
import ../fixtures { reads_with }
import ../main { plants, report_on, rice_alone, rice_and_maize, with_sheet }

test "the report says how to mend a barcode that was entered backward" with scenarios {
  with_sheet(plants, () => {
    input = reads_with("CCAATT+TGCAAC ".repeat(12))
    expect run_command("sort sheet.csv - -o run", input: input).stdout.contains(
      "Probably entered backward\n  maize  12  100.00%  barcode2 may be TGCAAC (reverse complement)\n\n"
    )
  })
}

test "the flip that reads fit exactly is offered, though more are near another" with scenarios {
  with_sheet(rice_and_maize, () => {
    (exact, near) = ("TTGCACTA+AGGCTATA", "ATCACGTT+TANAGCCT")
    reads = [(exact, 5), (near, 14), (exact, 5), ("CGATGTAC+GCCTCTAT", 1)]
    expect report_on(reads, "--out run") == """
      Misread letters allowed: 1 in barcode1, 1 in barcode2

      Reads                  25  100.00%
        in a sample           1    4.00%
        undecided            24   96.00%
          swapped             0    0.00%
          tied                0    0.00%
          unknown tag        24   96.00%
          no tags in header   0    0.00%

      Probably entered backward
        rice  10  40.00%  barcode1 may be TTGCACTA (reversed)

      Frequent unknown tags
        ATCACGTT+TANAGCCT  14  56.00%  rice + (unknown)
        TTGCACTA+AGGCTATA  10  40.00%  (unknown) + rice

      Samples
        rice   0  0.00%
        maize  1  4.00%

      """
  })
}

// Rice's barcode2, reverse-complemented, is TATAGCCT, which is one letter from maize's here.
test "a swap only counts for a flip if its own tags fit" with scenarios {
  with_sheet("{rice_alone}maize,CGATGTAC,TATAGCCA\n", () => {
    (maize, two_off) = ("CGATGTAC+TANAGCCA", "ATCACGTT+TANAGCCA")
    expect not report_on([(maize, 1000), (two_off, 20)], "--out large").contains("backward")
    expect not report_on([(maize, 8), (two_off, 12)], "--out small").contains("backward")

    reads = [("CGATGTAC+TATAGCCA", 3), ("ATCACGTT+TATAGCCT", 12), (two_off, 5)]
    expect report_on(reads, "--out run").contains("""
      Probably entered backward
        rice  12  60.00%  barcode2 may be TATAGCCT (reverse complement)

      Swapped barcode pairs (1 of 1)
        ATCACGTT+TATAGCCA  17  85.00%  rice + maize
      """)
  })
}

test "undecided reads count for a flip, even if the flip itself would reach another sample"
    with scenarios {
  with_sheet("{rice_alone}maize,ATCACGTT,TATAGCCA\n", () => {
    advice = "barcode2 may be TATAGCCT (reverse complement)"
    expect report_on([("ATCACGTT+TANAGCCT", 500)], "--out large")
      .contains("Probably entered backward\n  rice  500  100.00%  {advice}\n\n")
    expect report_on([("ATCACGTT+TANAGCCT", 12), ("ATCACGTT+TATAGCCA", 4)], "--out run")
      .contains("Probably entered backward\n  rice  12  75.00%  {advice}\n\n")
  })
}

test "a backward barcode is reported whether its reads stay undecided or are rescued"
    with scenarios {
  with_sheet(plants, () => {
    write_file("in.fq", reads_with("CCAATT+TGCAAC ".repeat(12)))
    report = run_command("sort sheet.csv in.fq -o run --rescue {each("barcode1", "barcode2")}")
    expect report.stdout.contains("maize  12  100.00%  barcode2 may be TGCAAC (reverse complement)")
  })
}

test "a backward sample is reported even if a rescue gives its reads to another" with scenarios {
  with_sheet("{rice_alone}maize,AACGTGAT,ATAGAGGC\n", () => {
    reads = [("ATCACGTT+AGGCTATA", 3), ("ATCACGTT+GCCTCTAT", 12)]
    expect report_on(reads, "--rescue barcode1 --out run") == """
      Misread letters allowed: 1 in barcode1, 1 in barcode2

      Reads                  15  100.00%
        in a sample          15  100.00%
          rescued            12   80.00%
        undecided             0    0.00%
          swapped             0    0.00%
          tied                0    0.00%
          unknown tag         0    0.00%
          no tags in header   0    0.00%

      Probably entered backward
        maize  12  80.00%  barcode1 may be ATCACGTT (reverse complement), barcode2 may be GCCTCTAT (reverse complement)

      Samples
        rice   15  100.00%
        maize   0    0.00%

      """
  })
}

test "what a sample got by rescue doesn't count against its flip, or as unknown tags"
    with scenarios {
  with_sheet(rice_and_maize, () => {
    reads = [
      ("ATCACGTT+TATAGCCT", 9),
      ("ATCACGTT+TATNGCCT", 1),
      ("ATCACGTT+GGGGGGGG", 7),
      ("CGATGTAC+GCCTCTAT", 2),
      ("GGGGGGGG+GGGGGGGG", 1),
    ]
    expect report_on(reads, "--rescue barcode1 --out run") == """
      Misread letters allowed: 1 in barcode1, 1 in barcode2

      Reads                  20  100.00%
        in a sample          19   95.00%
          rescued            17   85.00%
        undecided             1    5.00%
          swapped             0    0.00%
          tied                0    0.00%
          unknown tag         1    5.00%
          no tags in header   0    0.00%

      Probably entered backward
        rice  10  50.00%  barcode2 may be TATAGCCT (reverse complement)

      Frequent unknown tags
        GGGGGGGG+GGGGGGGG  1  5.00%  (unknown) + (unknown)

      Samples
        rice   17  85.00%
        maize   2  10.00%

      """

    // What it got by both tags still does.
    as_many = [("ATCACGTT+TATAGCCT", 10), ("ATCACGTT+AGGCTATA", 10)]
    expect not report_on(as_many, "--rescue barcode1 --out other").contains("backward")
  })
}
