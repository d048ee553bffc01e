// `status` says how far a matching file has come, and never waits for a conversion.
import server/scenarios { CommandResult, read_file, run_command, write_file }
import ./helpers/billing {
  convert_and_remove, convert_bills, look_up, new_bills, old_bills, with_bills,
}
import ./helpers/machine {
  bills_mode, current_mode, has_journal, is_marked, journal_bytes, start_afresh, write_layouts,
}
import ./helpers/outcomes { changed_since, expect_to_finish, refused }
import ./helpers/stops {
  convert_numbered, interrupt_anywhere, kill_once, kill_when, numbered_amounts, snapshots_of,
  starts, with_each_start, with_stopped_amounts,
}

fn expect_true_status(outcome: CommandResult) {
  expect outcome.exit_code == 0
  if outcome.stdout.starts_with("finished") {
    expect read_file("bills") == new_bills and current_mode() == bills_mode
    expect not is_marked()
  }
}

test "status says how far the conversion has come" with scenarios {
  with_bills(old_bills, () => {
    expect run_command("status bills").stdout == "not begun\n"
    kill_when(old_bills, () => has_journal())
    expect run_command("status bills").stdout.starts_with("unfinished: reserving space")
    kill_once(:journaled_batch_written)
    expect run_command("status bills").stdout == "unfinished: 2 of 8 records converted\n"
    expect_to_finish(new_bills)
    expect run_command("status bills").stdout == "finished: 8 of 8 records converted\n"
  })
}

test "status groups both counts" with scenarios {
  with_stopped_amounts(() => {
    expect run_command("status bills").stdout == "unfinished: 5,000 of 9,000 records converted\n"

    start_afresh("0123456789".repeat(100))
    write_layouts("due amount 1", "due amount 2")
    expect run_command("convert bills old new").stdout == "1,000 records converted\n"
    expect run_command("status bills").stdout == "finished: 1,000 of 1,000 records converted\n"
  })
}

test "after any fault, status only says finished of a file that's ready for billing"
    with scenarios {
  set_time_limit(120s)
  with_each_start(() => {
    _ = simulate(() => run_command(convert_bills))
    expect_true_status(run_command("status bills"))
    expect_to_finish(new_bills)
    expect run_command("status bills").stdout.starts_with("finished")
  })
}

test "status doesn't vouch for a restored backup, a missing file or a folder" with scenarios {
  with_stopped_amounts(() => {
    expect run_command(convert_numbered).exit_code == 0
    write_file("bills", numbered_amounts(4))
    expect run_command("status bills") == refused(changed_since)

    scenarios.remove_file("bills")
    expect run_command("status bills")
      == CommandResult { exit_code: 3, stderr: "widen: ./bills: no such file or folder\n" }

    write_file("archive/bills", old_bills)
    folder = run_command("status archive")
    expect folder.exit_code == 3 and folder.stdout == "" and folder.stderr.contains("archive")
  })
}

test "status refuses a converted file for as long as it's changed" with scenarios {
  finished = CommandResult { stdout: "finished: 2 of 2 records converted\n" }
  (backup, converted) = (old_bills[..18], new_bills[..26])
  with_bills(backup, () => {
    expect run_command("convert bills old new").stdout == "2 records converted\n"
    expect run_command("status bills") == finished
    write_file("bills", each(copy backup, converted + "Cy  000.500+\n"))
    expect run_command("status bills") == refused(changed_since)
    write_file("bills", converted)
    expect run_command("status bills") == finished
  })
}

test "another conversion's journal doesn't vouch for a file that's still marked" with scenarios {
  with_bills(old_bills, () => {
    expect_to_finish(new_bills)
    ended = journal_bytes() else []
    kill_when(old_bills, () => read_file("bills") == new_bills)
    write_file("bills.widen", ended)
    expect run_command("status bills") == refused(changed_since)
  })
}

test "status refuses just the pairs of a file and a journal that a lookup does, in its words"
    with scenarios {
  set_time_limit(120s)
  with_bills(old_bills, () => {
    snapshots = snapshots_of(convert_bills)
    var files = Set.of(snapshots.map(snapshot => snapshot.bills))
    files.extend(["", new_bills + "Cy  000.500+\n", new_bills.replace("Ann", "Amy")])
    for log in Set.of(snapshots.map(snapshot => snapshot.log)) {
      for bills in files {
        write_file("bills", bills)
        write_file("bills.widen", log)

        // A lookup past the end does nothing but match the file to its journal.
        (looked_up, reported) = (look_up(9), run_command("status bills"))
        if looked_up == refused("the file has only 8 records") {
          expect reported.exit_code == 0
        } else {
          expect reported == looked_up
        }

        if reported.stdout.starts_with("finished") { expect bills == new_bills }
      }
    }
  })
}

test "status answers at once, wherever a conversion is held up" with scenarios {
  set_time_limit(120s)
  with_bills(old_bills, () => {
    (outcome, waited) = interrupt_anywhere(each(starts), convert_bills, () => {
      start = Clock.monotonic()
      expect_true_status(run_command("status bills"))
      Clock.monotonic() - start
    })

    expect outcome.exit_code == 0 and (waited else 0s) < 1s
  })
}

test "status finds no mismatch and misses no journal when a conversion overtakes it"
    with scenarios {
  set_time_limit(120s)
  progress = each(10, 30, 45, 60, 80, 100, 120, 1000)
  with_bills(old_bills, () => {
    (outcome, _) = interrupt_anywhere(each(starts), "status bills", () => {
      _ = scenarios.start_command(convert_bills).wait_for_exit(1ms * progress)
    })

    expect_true_status(outcome)
  })
}

test "status finds no mismatch when the journal is removed under it" with scenarios {
  with_bills(old_bills, () => {
    (outcome, _) = interrupt_anywhere(each(starts), "status bills", () => {
      _ = scenarios.start_command(convert_and_remove).wait_for_exit(1s)
    })

    expect_true_status(outcome)
  })
}
