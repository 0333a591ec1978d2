// The check command.
import server/scenarios { CommandResult, run_command }
import ../main { plants, refused, rice_and_maize, with_sheet }

test "check says how many misread letters are safe" with scenarios {
  with_sheet(plants, () => {
    expect run_command("check sheet.csv") == CommandResult {
      stdout: """
        3 samples
        barcode1: 3 different, safe with up to 2 misread letters
          closest: AACCGG (rice) and CCAATT (maize), 6 letters apart
        barcode2: 3 different, safe with up to 2 misread letters
          closest: ACACAC (rice) and GTTGCA (maize), 6 letters apart

        All the samples can share a run, with 1 misread letter in each tag.

        """,
    }
  })
}

test "check names the samples that clash, and splits them" with scenarios {
  with_sheet("{plants}\nmillet,AACCGG,ACACTT\nsoy,CCAATT,GTTGCA\n", () => {
    expect run_command("check sheet.csv") == CommandResult {
      exit_code: 1,
      stdout: """
        5 samples
        barcode1: 3 different, safe with up to 2 misread letters
          closest: AACCGG (rice and 1 more) and CCAATT (maize and 1 more), 6 letters apart
        barcode2: 4 different, safe with up to 0 misread letters
          closest: ACACAC (rice) and ACACTT (millet), 2 letters apart

        With 1 misread letter in each tag, these can't share a run:
          rice and millet: barcode2 ACACAC and ACACTT are 2 letters apart
          maize and soy: both are CCAATT+GTTGCA

        One safe way to split the samples:
          run 1: rice, maize, wheat
          run 2: millet, soy

        """,
    }

    expect run_command("check sheet.csv -m 3")
      == refused(2, "--mismatches has to be less than half of barcode1's length")
    expect run_command("check sheet.csv -m 0").stdout.ends_with("millet\n  run 2: soy\n")
  })
}

test "check warns of swaps that would land in a third sample" with scenarios {
  with_sheet("{rice_and_maize}wheat,ATCACGTT,GCCTCTAT\n", () => {
    expect run_command("check sheet.csv") == CommandResult {
      stdout: """
        3 samples
        barcode1: 2 different, safe with up to 3 misread letters
          closest: ATCACGTT (rice and 1 more) and CGATGTAC (maize), 8 letters apart
        barcode2: 2 different, safe with up to 3 misread letters
          closest: AGGCTATA (rice) and GCCTCTAT (maize and 1 more), 8 letters apart
        Warning: swaps can reach 1 of 3 samples unseen, as both their barcodes are shared

        All the samples can share a run, with 1 misread letter in each tag.

        """,
    }
  })
}

test "the help says what safe covers" with scenarios {
  with_sheet(plants, () => {
    help = run_command("{each("check", "sort")} --help").stdout
    expect help.words().list().join(" ").contains(`"Safe" only covers the listed samples`)
  })
}

test "a sheet that's missing or wrong is refused" with scenarios {
  with_sheet("sample,barcode1,barcode2\nrice,AXC,GG\n", () => {
    expect run_command("check other.csv") == refused(2, "other.csv: no such file or folder")
    expect run_command("check sheet.csv")
      == refused(2, "sheet.csv: line 2: barcode1 has to be 1 to 254 of A, C, G and T")
  })
}
