// The barsort command: its options, messages and exit codes.
import cli
import io
import system
import ./check_report
import ./sharing { Tolerance }
import ./sheet { Sheet }

// Sorts sequencing reads into samples by their two barcodes.
type Command =
  | check(sheet: cli.File, CheckOptions)  // say which samples can safely share a run

data CheckOptions {
  mismatches: u8 = 1,  // the misread letters to allow for in each tag
}

Command is cli.Cli
CheckOptions is cli.Cli { mismatches as "-m --mismatches N" }

const exit_unsafe: u8 = 1
const exit_bad_input: u8 = 2
const exit_cannot_write: u8 = 3

// Ends the command with a message on standard error.
data Stop { exit_code: u8, message: Text }

fn load_sheet(file: cli.File) -> Sheet {
  text = io.read_text(file.path()) catch e {
    fail Stop { exit_code: exit_bad_input, message: e.unquoted() }
  }

  sheet.parse(text) catch e {
    fail Stop { exit_code: exit_bad_input, message: "{file.text()}: {e.message}" }
  }
}

fn print(text: Str) {
  io.write_stdout(text) catch e {
    fail Stop { exit_code: exit_cannot_write, message: e.unquoted() }
  }
}

fn check(file: cli.File, options: CheckOptions) -> u8 {
  plate = load_sheet(file)
  mismatches = options.mismatches
  clashes = sharing.find_clashes(plate, Tolerance { first: mismatches, second: mismatches })
  print("{check_report.tolerances(plate)}\n{check_report.verdict(plate, mismatches, clashes)}")
  if clashes.count == 0 { 0 } else { exit_unsafe }
}

fn main() -> u8 {
  command = cli.read<Command>("barsort") catch e { return cli.report(e) }
  match command {
    :check(file, options) => check(file, options)
  } catch stop {
    io.report(stop.exit_code, "barsort: {system.unquoted_line(stop.message)}")
  }
}
