// Reads and changes the simulated machine's files. The records are in the one named bills.
import file_details
import io
import server/scenarios { main_host, read_file, write_file }
import /src/journal
import /src/protection

// Everyone may write, and no default has this mode.
pub const bills_mode = 0o762

// Puts a new file in place of `bills`, with no journal.
pub fn start_afresh(bills: Str) {
  for name in ["bills", "bills.widen"] { scenarios.remove_file(name) }
  write_file("bills", bills)
  set_mode(bills_mode)
}

pub fn write_layouts(from: Str, to: Str) {
  write_file("old", from)
  write_file("new", to)
}

pub fn current_bills() -> Text { read_file("bills") else "" }

pub fn bills_contain(text: Str) -> Bool { current_bills().contains(text) }

pub fn rename(from: Str, to: Str) {
  main_host().run_function(() => io.rename("./{from}", "./{to}"))
}

// Moves another file to the name `bills`.
pub fn move_in(contents: [u8]) {
  write_file("incoming", contents)
  rename("incoming", "bills")
}

pub fn replace_with_copy(mode: Int) {
  contents = current_bills()
  scenarios.remove_file("bills")
  write_file("bills", contents)
  set_mode(mode)
}

pub fn current_mode() -> Int {
  main_host().run_function(() => file_details.metadata_of(io.open("bills")).mode)
}

pub fn set_mode(mode: Int) {
  main_host().run_function(() => {
    file_details.chmod("bills", mode)
    io.sync("bills")
  })
}

pub fn is_marked() -> Bool {
  main_host().run_function(() => protection.is_marked(io.open("bills")))
}

pub fn journal_bytes() -> List<u8>? { scenarios.read_file_bytes("bills.widen") }

pub fn has_journal() -> Bool { journal_bytes() is not none }

pub fn journal_state() -> journal.State {
  main_host().run_function(() => journal.open_to_read("bills")?.state) else panic("it has begun")
}
