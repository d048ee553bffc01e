// What several scenarios expect of a command, and of the files afterward.
import file_details
import io
import system
import server/scenarios { CommandResult, main_host, power_loss, read_file, run_command }
import ./billing { convert_bills, look_up }
import ./machine { bills_mode, current_mode, has_journal, rename }

pub const already_converted = "the file was already converted, and isn't in this old layout"
pub const in_use = "the file is in use by another conversion or another program"
pub const other_layouts = "the file's journal was made for other layouts"
pub const changed_since = "the file was converted, and has been changed or replaced since"
pub const other_file = "the file doesn't match its journal, so one of them was changed or replaced"

pub fn added_to(own_size: Int) -> Text {
  "the file has been added to; move all but its first {own_size} bytes elsewhere to go on"
}

pub fn counted(records: Int) -> Text { records.with_noun("record", "records") }

pub fn refused(message: Str) -> CommandResult {
  CommandResult { exit_code: 1, stderr: "widen: {message}\n" }
}

pub fn passed(count: Int, growth: Int, agreements: Str) -> CommandResult {
  usual = "{count} records can be converted, and the file will grow by {growth} bytes"
  CommandResult { stdout: "{usual}\n{agreements}\n" }
}

data FolderEntry { name: Text, contents: List<u8>, mode: Int, changed: system.FileTime? }

fn whole_folder(has_times: Bool) -> List<FolderEntry> {
  main_host().run_function(() => io.list_names(".").filter(name => name != "data").map(name => {
    file = io.open("./{name}")
    details = file_details.metadata_of(file)
    changed = if has_times { some(details.changed) } else { none }
    FolderEntry { name, contents: file.read_all(), mode: details.mode, changed }
  }))
}

// Runs a command that has to be refused without a change to any file. If it gets as far as
// reopening a protected file, that has other permissions for a moment, so no time is compared.
pub fn expect_harmless_refusal(command: Str, message: Str, may_reopen: Bool = false) {
  before = whole_folder(has_times: not may_reopen)
  expect run_command(command) == refused(message)
  expect whole_folder(has_times: not may_reopen) == before
}

pub fn expect_untouched(bills: Str) {
  expect read_file("bills") == bills
  expect not has_journal() and read_file("bills.widen-draft") is none
  expect current_mode() == bills_mode
  expect_no_mark()
}

pub fn expect_to_finish(expected: Str) {
  expect run_command(convert_bills).exit_code == 0
  power_loss()
  expect read_file("bills") == expected
  expect read_file("bills.widen-draft") is none
  expect current_mode() == bills_mode
  expect_no_mark()
}

pub fn expect_lookups(records: [Text]) {
  for index, stdout in records { expect look_up(index + 1) == CommandResult { stdout } }
  expect look_up(records.size + 1) == refused("the file has only {counted(records.size)}")
}

pub fn expect_letters_once() {
  expect read_file("bills") == "a b c d " and current_mode() == bills_mode
  expect_lookups(["a ", "b ", "c ", "d "])
}

pub fn expect_no_journal() {
  expect main_host().run_function(() => io.list_names(".")).all(name => not name.contains("widen"))
}

pub fn expect_journal_to_be_missed(name: Str) {
  for command in [
    "status {name}",
    "check {name} old new",
    "lookup {name} old new 1",
    "convert {name} old new",
  ] {
    expect run_command(command)
      == refused("the file's conversion is unfinished, and its journal {name}.widen is missing")
  }

  expect scenarios.read_file_bytes("{name}.widen") is none
}

pub fn expect_mark() {
  rename("bills", "moved")
  expect_journal_to_be_missed("moved")
  rename("moved", "bills")
}

pub fn expect_no_mark() {
  rename("bills", "moved")
  expect run_command("status moved") == CommandResult { stdout: "not begun\n" }
  rename("moved", "bills")
}

pub fn expect_protection() {
  expect current_mode() == 0o540
  expect_mark()
}
