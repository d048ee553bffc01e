// widen COMMAND FILE OLD NEW
//
// Reads the command line and the layouts, runs a command, and turns its failure into an exit code.
import cli
import file_details
import io
import system
import ./layout { Layout }
import ./record { Conversion }
import ./refusal { Refusal }
import ./scan

// Widens the records of a fixed-width file in place.
type Command =
  // test that every record fits
  | check(file: cli.File, old_layout: cli.File, new_layout: cli.File)

Command is cli.Cli

const refused_code: u8 = 1
const usage_code: u8 = 2
const io_error_code: u8 = 3

data BadLayout { message: Text }

fn read_layout(path: Path) -> Layout fails BadLayout {
  text = io.read_text(path) catch e { fail BadLayout { message: e.unquoted() } }
  layout.parse(text) catch e { fail BadLayout { message: "{path}: {e}" } }
}

fn read_conversion(old_layout: Path, new_layout: Path) -> Conversion fails BadLayout {
  (from, to) = (read_layout(old_layout), read_layout(new_layout))
  Conversion(from, to) catch mismatch { fail BadLayout { message: "{mismatch}" } }
}

fn records(count: Int) -> Text { count.with_noun("record", "records") }

fn check(path: Path, conversion: Conversion) {
  count = scan.check(file_details.open_regular_file(path), conversion)
  growth = i128(count) * (conversion.to.size - conversion.from.size)
  Console.print("{records(count)} can be converted, and the file will grow by {growth} bytes")
}

fn run(command: Command) {
  match command {
    :check(file, from, to) => check(file.path(), read_conversion(from.path(), to.path()))
  }
}

// Prints the message on standard error, with any control characters escaped, and returns the code.
fn report(exit_code: u8, message: Str) -> u8 {
  io.report(exit_code, "widen: {system.unquoted_line(message)}")
}

fn report_refusal(refusal: Refusal) -> u8 {
  Log.line("widen: {system.unquoted_line("{refusal}")}")
  for line in refusal.details() { Log.line("  {system.unquoted_line(line)}") }
  refused_code
}

fn main() -> u8 {
  command = cli.read<Command>("widen") catch e { return cli.report(e) }
  run(command) catch failure {
    return match failure {
      BadLayout(e) => report(usage_code, e.message)
      Refusal(refusal) => report_refusal(refusal)
      io.Error(e) => report(io_error_code, e.unquoted())
    }
  }

  0
}
