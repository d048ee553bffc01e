// Runs keep out of each other's way, and out of the way of a reader that has a lock.
import io
import tasks
import server/scenarios { main_host, read_file, run_command }
import /src/amount { Width }
import ./helpers/billing {
  convert_and_remove, convert_bills, letters_converted, new_bills, old_bills, with_bills,
  with_letters, with_places,
}
import ./helpers/machine {
  bills_mode, current_mode, has_journal, is_marked, journal_bytes, move_in, start_afresh,
}
import ./helpers/outcomes { expect_harmless_refusal, expect_to_finish, in_use }
import ./helpers/stops { find_kill, interrupt_at, kill_at, kill_once }

// Returns none if the lock is refused.
fn lock_to_read(at: Size, count: Width) -> io.File? {
  main_host().run_function(() => {
    file = io.open("bills")
    if Disk.lock(file.handle, at, count, :shared) is :done { some(file) } else { none }
  })
}

fn is_locked() -> Bool { lock_to_read(0, 1) is none }

// What the first of two runs had done when its file was replaced.
type Reached = nothing | check | journal

fn reached() -> Reached {
  if has_journal() or read_file("bills") != "abcd" { return :journal }
  if is_locked() { :check } else { :nothing }
}

test "of two conversions at once, one gives way" with scenarios {
  set_time_limit(120s)
  with_bills(old_bills, () => {
    scenarios.check_concurrent(convert_bills, convert_bills, busy: ["in use"])
  })
}

test "of two resumes at once, one gives way, and the permissions come back" with scenarios {
  set_time_limit(120s)
  with_bills(old_bills, () => {
    kill_once(:journaled_batch_written)
    outcomes = simulate(only: [:slow], () => tasks.map_index(2, _ => run_command(convert_bills)))
    expect outcomes.any(outcome => outcome.exit_code == 0)
    expect outcomes.all(outcome => outcome.exit_code == 0 or outcome.stderr.contains("in use"))
    expect read_file("bills") == new_bills and current_mode() == bills_mode
  })
}

test "wherever a run stopped, nothing changes under a lock on any part of the file" with scenarios {
  set_time_limit(120s)
  (at, count) = each((0, 1), (3, 1), (4, 1), (1 << 40, 1), (0, 1 << 30))
  with_letters(() => {
    var operation = 1
    while kill_at(operation, convert_bills) {
      reader = lock_to_read(at, count) else panic("nothing is running")
      expect_harmless_refusal(convert_bills, in_use)
      _ = take reader
      expect_to_finish("a b c d ")
      start_afresh("abcd")
      operation += 1
    }
  })
}

test "whenever a reader gets a lock, its records stay as they were" with scenarios {
  set_time_limit(120s)
  with_letters(
    () => for operation in 1..1000 {
      start_afresh("abcd")
      (_, paused) =
        interrupt_at(operation, convert_bills, () => (lock_to_read(2, 1), read_file("bills")))
      (reader, seen) = paused else break
      if reader is not none { expect read_file("bills") == seen }
    }
  )
}

test "a run whose file is replaced during its check leaves the next run's journal alone"
    with scenarios {
  (bills, command) = ("Ann001250\n", "convert bills two three")
  with_places(bills, () => {
    locked = find_kill(bills, command, () => is_locked())
    drafted = find_kill(bills, command, () => read_file("bills.widen-draft") is not none)
    scenarios.remove_file("bills.widen-draft")
    (first, second) = interrupt_at(each(locked..drafted), command, () => {
      move_in("Bo 000999\n")
      run_command(command)
    })

    expect first.exit_code == 1 and second?.exit_code == 0 and read_file("bills") == "Bo 009990\n"
    expect run_command("status bills").stdout == "finished: 1 of 1 record converted\n"
  })
}

// The second run has a head start, and is then killed or goes on beside the first. If its file has
// the same records, no sample tells whose a journal is.
test "wherever a file is replaced, its run and the next one never touch each other's journal"
    with scenarios {
  set_time_limit(120s)
  (corrected, converted) = each(("efgh", "e f g h "), ("abcd", "a b c d "))
  (head_start, is_killed) = (1ms * each(20, 45, 55, 65, 80, 100, 1000), each(false, true))
  with_letters(() => {
    for operation in 1..1000 {
      start_afresh("abcd")
      (first, paused) = interrupt_at(operation, convert_and_remove, () => {
        (stage, was_needed) = (reached(), is_marked())
        log = journal_bytes()
        move_in(corrected)
        second = scenarios.start_command(convert_bills)
        if second.wait_for_exit(head_start) is none and is_killed { second.signal(:kill) }
        if was_needed { expect journal_bytes() == log }
        (second, stage)
      })

      (second, stage) = paused else break
      if second.wait_for_exit(1m) == 0 and stage is not :nothing { expect has_journal() }
      if stage is :check { expect first.exit_code == 1 }
      if stage is not :journal or is_marked() or read_file("bills") != corrected {
        expect run_command(convert_bills) == letters_converted and read_file("bills") == converted
      }
    }
  })
}
