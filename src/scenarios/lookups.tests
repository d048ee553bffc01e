// A lookup gives the right record at any moment.
import io
import sim
import tasks
import server/scenarios { CommandResult, main_host, run_command, write_file }
import ./helpers/billing {
  convert_bills, lines_of, look_up, new_bill, new_bills, old_bills, with_bills,
}
import ./helpers/machine { bills_contain, current_bills, journal_bytes, write_layouts }
import ./helpers/outcomes { expect_lookups, expect_to_finish, other_layouts, refused }
import ./helpers/stops { count_operations, kill_once, kill_when }

// Lets a running command go on until the file operation with this number, counted from now, and
// there puts these contents in the file and the journal.
fn change_at(operation: Int, bills: Str, log: [u8]?) {
  changed = tasks.Notify.new()
  _ = sim.pause_at_file_operation(
    operation,
    1m,
    () => changed.wait(1s),
    _ => {
      write_file("bills", bills)
      match log {
        some(contents) => write_file("bills.widen", contents)
        none => main_host().run_function(() => io.remove("bills.widen"))
      }

      changed.wake_all()
    },
  )
}

// The lookup is held up twice: while a reservation is undone, and while it's made again.
fn look_up_across_restart(number: Int, first_delay: Int, second_delay: Int) -> CommandResult {
  reserved = current_bills()
  log = journal_bytes() else []
  process = scenarios.start_command("lookup bills old new {number}")
  change_at(first_delay, old_bills, none)
  change_at(second_delay, reserved, log)
  exit_code = process.wait_for_exit(1m) else panic("a lookup ends")
  write_file("bills.widen", log)
  write_file("bills", reserved)
  CommandResult { exit_code, stdout: process.stdout(), stderr: process.stderr() }
}

test "a lookup gives the same record before and after the conversion" with scenarios {
  with_bills(old_bills, () => {
    expect_lookups(lines_of(new_bills))
    expect look_up(0).exit_code == 2
    expect_to_finish(new_bills)
    expect_lookups(lines_of(new_bills))
    expect run_command("lookup bills new new 1") == refused(other_layouts)
  })
}

test "a lookup reports a record that won't fit, and still reads the others" with scenarios {
  with_bills("Ann00125\nBo 0x125\n", () => {
    expect look_up(1) == new_bill(1)
    expect look_up(2) == refused(`record 2: due "0x125" isn't an amount in the old layout`)
  })
}

test "every record can be looked up after any fault" with scenarios {
  set_time_limit(120s)
  with_bills(old_bills, () => {
    _ = simulate(() => run_command(convert_bills))
    expect_lookups(lines_of(new_bills))
  })
}

test "a lookup is right when a conversion overtakes it" with scenarios {
  set_time_limit(120s)
  number = each(1, 4, 8, 9)
  with_bills(old_bills, () => {
    scenarios.check_concurrent("lookup bills old new {number}", convert_bills)
  })
}

// Any bytes pass for a text, so here nothing but the journal can show that a record has moved.
test "a lookup of plain text is right when a conversion overtakes it" with scenarios {
  set_time_limit(120s)
  number = each(2, 5)
  with_bills("abcdefgh", () => {
    write_layouts("letter text 1", "letter text 13")
    if each(false, true) { kill_when("abcdefgh", () => bills_contain("g   ")) }
    scenarios.check_concurrent("lookup bills old new {number}", convert_bills)
  })
}

test "a lookup is right when it's made in the middle of a conversion" with scenarios {
  set_time_limit(120s)
  number = each(1, 4, 8, 9)
  with_bills(old_bills, () => {
    scenarios.check_concurrent(convert_bills, "lookup bills old new {number}")
  })
}

test "a lookup that began in the journal is right when the resume overtakes it" with scenarios {
  set_time_limit(120s)
  number = each(1, 5, 7)
  with_bills(old_bills, () => {
    kill_once(:journaled_batch_written)
    scenarios.check_concurrent("lookup bills old new {number}", convert_bills)
  })
}

test "lookups are right while they and a conversion take turns at random" with scenarios {
  set_time_limit(120s)
  with_bills(old_bills, () => {
    simulate(only: [:slow], () => tasks.map_index(3, task => {
      if task == 0 {
        expect run_command(convert_bills).exit_code == 0
      } else {
        for number in [6, 3, 1] { expect look_up(number) == new_bill(number) }
      }
    }))
  })
}

// The file shrinks and grows again, and the journal goes and comes back.
test "a lookup is right while an interrupted reservation is undone and made again" with scenarios {
  set_time_limit(120s)
  lookup_command = "lookup bills old new {each(8, 9)}"
  with_bills(old_bills, () => {
    kill_once(:reserved)
    if each(true, false) {
      scenarios.check_concurrent(lookup_command, convert_bills)
    } else {
      scenarios.check_concurrent(convert_bills, lookup_command)
    }
  })
}

test "a lookup is right wherever it's held up while a reservation goes and comes back"
    with scenarios {
  set_time_limit(120s)
  with_bills(old_bills, () => {
    kill_once(:reserved)
    for first in 1..=count_operations("lookup bills old new 8") + 1 {
      // Unlike a real undo, this one leaves the mark. So if the journal stayed away for longer, the
      // lookup would rightly report it missing.
      for second in 1..15 {
        expect look_up_across_restart(8, first, second) == new_bill(8)
      }
    }
  })
}
