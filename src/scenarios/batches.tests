// Records move in batches, and after any fault the same command finishes the job.
import server/scenarios { CommandResult, kill, main_host, read_file, run_command }
import /src/journal
import ./helpers/billing { convert_bills, new_bills, old_bills, with_bills }
import ./helpers/machine { has_journal, journal_state }
import ./helpers/outcomes { counted, expect_to_finish, expect_untouched, refused }
import ./helpers/stops { afresh, interrupt_anywhere, kill_once, kill_when }

// Counts the writes to the file that have held more than one record.
fn count_shared_writes() -> Int {
  new_bills.lines().sum(line => scenarios.count_writes_containing("\n{line}"))
}

test "any number of records converts in batches of any size" with scenarios {
  count = each(0, 1, 2, 7, 8)
  batch_bytes = each(1, 26, 39, 1000)
  with_bills(old_bills[..count * 9], () => {
    expect run_command("convert bills old new --batch-bytes {batch_bytes}")
      == CommandResult { stdout: "{counted(count)} converted\n" }
    expect read_file("bills") == new_bills[..count * 13]
    expect run_command("check bills old new") == refused("the file's conversion has already begun")
  })
}

test "only a batch that would overlap itself is journaled" with scenarios {
  with_bills(old_bills, () => {
    expect run_command(convert_bills).exit_code == 0
    expect scenarios.count_writes_containing("Hal  -70") == 0
    expect scenarios.count_writes_containing("Fay99999") == 1
  })
}

test "a journaled batch's new place has only its old records and zeros" with scenarios {
  with_bills(old_bills, () => {
    kill_when(old_bills, () => has_journal() and journal_state().progress.journaled > 0)
    expect read_file("bills") == "{old_bills[..54]}{"\0".repeat(24)}{new_bills[78..]}"
  })
}

test "after a kill, a power cut or a disk error, the same command finishes the job" with scenarios {
  set_time_limit(120s)
  with_bills(old_bills, () => {
    outcome = simulate(() => run_command(convert_bills))
    if outcome.exit_code == 1 { expect_untouched(old_bills) }
    if outcome.exit_code == 0 { expect read_file("bills") == new_bills }
    expect_to_finish(new_bills)
  })
}

// A failed sync or a torn write loses whole blocks, so these batches span several.
test "so does a file of many blocks, when the faults go on into the next run" with scenarios {
  set_time_limit(120s)
  with_bills(old_bills.repeat(200), () => {
    simulate(() => for _ in 0..2 { _ = run_command("convert bills old new --batch-bytes 6000") })
    expect_to_finish(new_bills.repeat(200))
  })
}

// The first run's batch may have been too large for the machine's memory.
test "a resume can be given a smaller batch" with scenarios {
  with_bills(old_bills, () => {
    kill_once(:first_batch_written)
    expect run_command("convert bills old new --batch-bytes 13").exit_code == 0
    expect read_file("bills") == new_bills
    expect scenarios.count_writes_containing("Ann 001.250+\nBo") == 0
  })
}

test "wherever a run stopped, only a journaled batch is larger than the resume asks for"
    with scenarios {
  with_bills(old_bills, () => {
    _ = interrupt_anywhere(afresh, convert_bills, () => kill())
    journaled =
      main_host().run_function(() => journal.open_to_read("bills")?.state.progress.journaled) else 0
    earlier = count_shared_writes()
    expect run_command("convert bills old new --batch-bytes 13").exit_code == 0
    expect read_file("bills") == new_bills
    expect count_shared_writes() - earlier == Int(journaled > 0)
  })
}
