// Ways to kill a command, or hold it up, at a chosen point or at every point.
import sim
import tasks
import server/scenarios { CommandResult, kill, run_command }
import ./billing { convert_bills, old_bills, with_bills }
import ./machine {
  bills_contain, current_bills, has_journal, journal_bytes, journal_state, start_afresh,
  write_layouts,
}

// Runs a command, and holds it up just before the file operation with this number, for `meanwhile`
// to run. The second result is none if the command ended first.
pub fn interrupt_at<T>(
  operation: Int,
  command: Str,
  meanwhile: concurrent fn() -> T,
) -> (CommandResult, T?) {
  sim.pause_at_file_operation(operation, 1m, () => run_command(command), _ => meanwhile())
}

// Returns false if the command ended first.
pub fn kill_at(operation: Int, command: Str) -> Bool {
  interrupt_at(operation, command, () => kill()).1 is not none
}

pub fn count_operations(command: Str) -> Int {
  before = sim.file_operations()
  _ = run_command(command)
  sim.file_operations() - before
}

// Runs a command, and kills it at the first file operation where this holds. Returns that
// operation's number.
pub fn run_until(command: Str, is_wanted: concurrent fn() -> Bool) -> Int {
  _ = scenarios.start_command(command)
  for operation in 1..1000 {
    looked = tasks.Notify.new()
    (_, was_killed) = sim.pause_at_file_operation(
      1,
      1m,
      () => looked.wait(1s),
      _ => {
        is_found = is_wanted()
        if is_found { kill() }
        looked.wake_all()
        is_found
      },
    )
    if was_killed == true { return operation }
  }

  panic("the conversion comes to that point")
}

// Does that to a conversion that starts afresh.
pub fn find_kill(bills: Str, command: Str, is_wanted: concurrent fn() -> Bool) -> Int {
  start_afresh(bills)
  run_until(command, is_wanted)
}

pub fn kill_when(bills: Str, command: Str = convert_bills, is_wanted: concurrent fn() -> Bool) {
  _ = find_kill(bills, command, is_wanted)
}

// Points in the conversion of `old_bills`, and the text that the file gains at each. The journaled
// batch is the second, which has overwritten its own old records, so only the journal has those.
pub table Point           | new_text: Str {
  reserved                | "\0"
  first_batch_written     | "Hal 000.700-"
  journaled_batch_written | "Fay 999.990+"
  third_batch_written     | "Dee 000.000-"
  last_batch_written      | "Ann 001.250+"
}

pub fn has_reached(point: Point) -> Bool { bills_contain(point.new_text) }

pub fn kill_once(point: Point, bills: Str = old_bills, command: Str = convert_bills) {
  kill_when(bills, command, () => has_reached(point))
}

// They're one batch, which is still in the journal.
pub fn kill_once_letters_are_written() { kill_when("abcd", () => bills_contain("d ")) }

// A run starts afresh, or after a kill at some point.
pub const afresh: Point? = none

pub const starts: List<Point?> = [afresh, :reserved, :journaled_batch_written]

fn start_from(start: Point?) {
  if start is some(point) { kill_once(point) } else { start_afresh(old_bills) }
}

pub fn with_each_start(scene: fn()) {
  with_bills(old_bills, () => {
    if each(starts) is some(point) { kill_once(point) }
    scene()
  })
}

// Has the test try `interrupt_at` with each of a command's file operations, and with one past the
// last, which shows that none was left out.
pub fn interrupt_anywhere<T>(
  start: Point?,
  command: Str,
  meanwhile: concurrent fn() -> T,
) -> (CommandResult, T?) {
  start_from(start)
  count = count_operations(command)
  start_from(start)
  operation = each(1..=count + 1)
  (outcome, done) = interrupt_at(operation, command, meanwhile)
  expect (done is none) == (operation > count)
  (outcome, done)
}

pub data Snapshot { bills: Text, log: List<u8> }

// Returns each pair of a file and a journal that a kill of the command can leave, in order.
pub fn snapshots_of(command: Str) -> List<Snapshot> {
  original = current_bills()
  var snapshots = List<Snapshot>()
  for operation in 1..1000 {
    start_afresh(original)
    was_killed = kill_at(operation, command)
    if journal_bytes() is some(log) {
      snapshots.push_unique(Snapshot { bills: current_bills(), log })
    }

    if not was_killed { return snapshots }
  }

  panic("the command ends")
}

pub fn numbered_amounts(width: Int) -> Text {
  List.filled_by(9000, index => (index + 1).zero_pad(width)).join("")
}

pub const convert_numbered = "convert bills old new --batch-bytes 6000"

// The file has the amounts 0001 to 9000, and its conversion was killed with 5,000 of them
// converted.
pub fn with_stopped_amounts(scene: fn()) {
  amounts = numbered_amounts(4)
  with_bills(amounts, () => {
    write_layouts("due amount 4", "due amount 6")
    kill_when(amounts, command: convert_numbered, () => {
      has_journal() and journal_state().progress.pending == 4000
    })

    scene()
  })
}
