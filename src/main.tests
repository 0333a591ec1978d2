// These tests run the real main on a simulated machine.
import server/scenarios { CommandResult, run_command }

const plants = """
  sample,barcode1,barcode2
  rice,AACCGG,ACACAC
  maize,CCAATT,GTTGCA
  wheat,GTGTAC,TGCATG
  """

fn with_sheet(text: Str, scene: fn()) {
  scenarios.run(main, autostart: false, files: [("sheet.csv", text)], scene)
}

fn refused(exit_code: Int, message: Str) -> CommandResult {
  CommandResult { exit_code, stderr: "barsort: {message}\n" }
}

test "check says how many misread letters are safe" with scenarios {
  with_sheet(plants, () => {
    expect run_command("check sheet.csv") == CommandResult {
      stdout: """
        3 samples
        barcode1: 3 different, safe with up to 2 misread letters
          closest: AACCGG (rice) and CCAATT (maize), 6 letters apart
        barcode2: 3 different, safe with up to 2 misread letters
          closest: ACACAC (rice) and GTTGCA (maize), 6 letters apart

        """,
    }
  })
}

test "a sheet that's missing or wrong is refused" with scenarios {
  with_sheet("sample,barcode1,barcode2\nrice,AXC,GG\n", () => {
    expect run_command("check other.csv") == refused(2, "other.csv: no such file or folder")
    expect run_command("check sheet.csv")
      == refused(2, "sheet.csv: line 2: barcode1 has to be 1 to 254 of A, C, G and T")
  })
}
