// The barsort command: its options, messages and exit codes.
import cli
import io
import system
import ./check_report
import ./sheet { Sheet }

// Sorts sequencing reads into samples by their two barcodes.
type Command =
  | check(sheet: cli.File)  // say which samples can safely share a run

Command is cli.Cli

const exit_bad_input: u8 = 2
const exit_cannot_write: u8 = 3

// Ends the command with a message on standard error.
data Stop { exit_code: u8, message: Text }

fn load_sheet(file: cli.File) -> Sheet {
  text = io.read_text(file.path()) catch e {
    fail Stop { exit_code: exit_bad_input, message: e.unquoted() }
  }

  sheet.parse(text) catch e {
    fail Stop { exit_code: exit_bad_input, message: "{file.text()}: {e.message}" }
  }
}

fn print(text: Str) {
  io.write_stdout(text) catch e {
    fail Stop { exit_code: exit_cannot_write, message: e.unquoted() }
  }
}

fn check(file: cli.File) -> u8 {
  print(check_report.tolerances(load_sheet(file)))
  0
}

fn main() -> u8 {
  command = cli.read<Command>("barsort") catch e { return cli.report(e) }
  match command {
    :check(file) => check(file)
  } catch stop {
    io.report(stop.exit_code, "barsort: {system.unquoted_line(stop.message)}")
  }
}
