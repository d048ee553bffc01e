// widen COMMAND FILE OLD NEW
//
// Reads the command line and the layouts, runs a command, and turns its failure into an exit code.
import cli
import file_details
import io
import system
import ./amount { Width }
import ./convert { FailedRemoval }
import ./journal
import ./layout { Layout }
import ./lookup
import ./receipt
import ./record { Conversion }
import ./refusal { BadRecord, Refusal }
import ./scan

// Only `convert` changes any file.
claim never uses files except [files.read, convert.run]

// Widens the records of a fixed-width file in place.
type Command =
  // test that every record fits the new layout
  | check(file: cli.File, old_layout: cli.File, new_layout: cli.File)
  // convert the file, or resume converting it
  | convert(file: cli.File, old_layout: cli.File, new_layout: cli.File, ConvertOptions)
  // print a record in the new layout, at any stage; the first is number 1
  | lookup(file: cli.File, old_layout: cli.File, new_layout: cli.File, number: RecordNumber)
  // say how far the conversion has come
  | status(file: cli.File)

type RecordNumber = Size where it >= 1

data ConvertOptions {
  batch_bytes: Width = 16_777_216,  // how much to move at a time, and so the most to journal
  remove_journal: Bool,             // remove FILE.widen once the conversion has finished
}

Command is cli.Cli
ConvertOptions is cli.Cli

const refused_code: u8 = 1
const usage_code: u8 = 2
const io_error_code: u8 = 3

data BadLayout { message: Text }

fn read_layout(path: Path) -> Layout fails BadLayout {
  text = io.read_text(path) catch e { fail BadLayout { message: e.unquoted() } }
  layout.parse(text) catch e { fail BadLayout { message: "{path}: {e}" } }
}

fn read_conversion(old_layout: Path, new_layout: Path) -> Conversion fails BadLayout {
  (from, to) = (read_layout(old_layout), read_layout(new_layout))
  Conversion(from, to) catch mismatch { fail BadLayout { message: "{mismatch}" } }
}

fn print_line(line: Str) fails io.Error { io.write_stdout("{line}\n") }

fn records(count: Int) -> Text { count.with_noun("record", "records") }

fn bytes(count: i128) -> Text {
  if count == 1 { "1 byte" } else { "{count} bytes".with_commas() }
}

fn check(path: Path, conversion: Conversion) {
  claim before scan.check(_, _) { receipt.allows_old_layout(conversion) }

  if journal.open_to_read(path) is not none { fail Refusal.already_begun }
  file = file_details.open_regular_file(path)
  receipt.refuse_other_layout(receipt.current(file), conversion)
  scan.Report { count, comparisons } = scan.check(file, conversion)
  growth = conversion.to.sizes.file_size(count) - conversion.from.sizes.file_size(count)
  print_line("{records(count)} can be converted, and the file will grow by {bytes(growth)}")
  for comparison in comparisons { print_line("{comparison}") }
}

fn status(path: Path) -> Text {
  state = lookup.matched_state(path) else return "not begun"
  if state.stage is :reserving {
    return "unfinished: reserving space, and no record has moved"
  }

  count = state.plan.shape.count()
  converted = count - state.progress.pending
  word = if state.is_finished() { "finished" } else { "unfinished" }
  "{word}: {converted.with_commas()} of {records(count)} converted"
}

fn run(command: Command) {
  claim before convert.run(_, _, _, _) { command is :convert(_, _, _, _) }

  match command {
    :check(file, from, to) => check(file.path(), read_conversion(from.path(), to.path()))
    :convert(file, from, to, options) => {
      conversion = read_conversion(from.path(), to.path())
      count = convert.run(file.path(), conversion, options.batch_bytes, options.remove_journal)
      print_line("{records(count)} converted")
    }
    :lookup(file, from, to, number) => {
      conversion = read_conversion(from.path(), to.path())
      io.write_stdout(lookup.run(file.path(), number - 1, conversion))
    }
    :status(file) => print_line(status(file.path()))
  }
}

// Prints the message on standard error, with any control characters escaped, and returns the code.
fn report(exit_code: u8, message: Str) -> u8 {
  io.report(exit_code, "widen: {system.unquoted_line(message)}")
}

fn report_refusal(refusal: Refusal) -> u8 {
  Log.line("widen: {system.unquoted_line("{refusal}")}")
  for line in refusal.details() { Log.line("  {system.unquoted_line(line)}") }
  refused_code
}

fn main() -> u8 {
  command = cli.read<Command>("widen") catch e { return cli.report(e) }
  run(command) catch failure {
    return match failure {
      BadLayout(e) => report(usage_code, e.message)
      Refusal(refusal) => report_refusal(refusal)
      BadRecord(bad) => report(refused_code, "{bad}")
      FailedRemoval(e) => report(io_error_code, "removing the journal {e.name} failed: {e.reason}")
      io.Error(e) => report(io_error_code, e.unquoted())
    }
  }

  0
}
