// `--remove-journal` removes a journal once it isn't needed, and changes nothing else.
import file_details
import server/scenarios { CommandResult, main_host, power_loss, read_file, run_command, write_file }
import ./helpers/billing {
  convert_and_remove, convert_bills, letters_converted, needed_bytes, new_bills, new_kinds,
  new_mixed, old_bills, old_mixed, set_first_digits, thousandths, with_bills, with_kinds,
  with_letters, with_thousandths,
}
import ./helpers/machine {
  bills_contain, bills_mode, current_mode, has_journal, journal_bytes, rename, replace_with_copy,
  start_afresh, write_layouts,
}
import ./helpers/outcomes {
  changed_since, counted, expect_harmless_refusal, expect_letters_once, expect_lookups,
  expect_no_journal, expect_no_mark, expect_to_finish, expect_untouched, other_file, other_layouts,
  passed, refused,
}
import ./helpers/stops { find_kill, interrupt_at, kill_once, kill_once_letters_are_written }

fn set_folder_mode(mode: Int) {
  main_host().run_function(() => file_details.chmod(".", mode))
}

test "a monthly job clears up after itself, and the next month's starts afresh" with scenarios {
  with_kinds(old_mixed, () => {
    write_file("wider", new_kinds.replace("text   5", "text 8").replace("amount 9", "amount 12"))
    expect run_command("convert bills old new --remove-journal")
      == CommandResult { stdout: "5 records converted\n" }
    expect_untouched(new_mixed)
    expect run_command("status bills") == CommandResult { stdout: "not begun\n" }
    expect run_command("lookup bills new new 3") == CommandResult { stdout: "RM001  000004200\n" }
    expect run_command("check bills new new")
      == passed(5, 0, "trailer.bills agrees: 2\ntrailer.owed agrees: 115.510")

    expect run_command("convert bills new wider --remove-journal --batch-bytes 1")
      == CommandResult { stdout: "5 records converted\n" }
    expect bills_contain("BBo      00009.990-\n")

    write_file("bills", "HDR202702\nBCy   000500\nTRL00100000500\n")
    expect run_command("convert bills old new") == CommandResult { stdout: "3 records converted\n" }
    expect run_command("convert bills old wider --remove-journal") == refused(other_layouts)
    expect run_command("status bills").stdout == "finished: 3 of 3 records converted\n"
    expect run_command("convert bills old new --remove-journal")
      == CommandResult { stdout: "3 records converted\n" }
    expect run_command("check bills new new")
      == passed(3, 0, "trailer.bills agrees: 1\ntrailer.owed agrees: 5.000")
  })
}

test "any number of records ends the same without its journal, with no space to spare"
    with scenarios {
  count = each(0, 1, 8)
  with_bills(old_bills[..count * 9], () => {
    main_host().edit_disk(fake => { fake.free_bytes = needed_bytes })
    expect run_command(convert_and_remove)
      == CommandResult { stdout: "{counted(count)} converted\n" }
    power_loss()
    expect_untouched(new_bills[..count * 13])
    expect_no_journal()
  })
}

test "a resume may add --remove-journal or leave it out" with scenarios {
  removes = each(false, true)
  (first, second) = if removes {
    (convert_bills, convert_and_remove)
  } else {
    (convert_and_remove, convert_bills)
  }

  with_bills(old_bills, () => {
    kill_once(each(:reserved, :journaled_batch_written, :last_batch_written), command: first)
    expect run_command(second) == CommandResult { stdout: "8 records converted\n" }
    expect read_file("bills") == new_bills and current_mode() == bills_mode
    expect has_journal() == not removes
  })
}

test "a finished conversion's journal is removed, and no record moves" with scenarios {
  with_bills(old_bills, () => {
    expect_to_finish(new_bills)
    write_file("bills.widen-draft", "left over")
    writes = scenarios.count_writes_containing("Ann")
    expect run_command(convert_and_remove) == CommandResult { stdout: "8 records converted\n" }
    expect scenarios.count_writes_containing("Ann") == writes
    expect_no_journal()
  })
}

test "a refused run keeps the journal, whether or not it had finished" with scenarios {
  is_finished = each(false, true)
  with_bills(old_bills, () => {
    kill_once(:journaled_batch_written)
    if is_finished { expect_to_finish(new_bills) }
    log = journal_bytes()
    expect run_command("convert bills new new --remove-journal") == refused(other_layouts)

    replace_with_copy(bills_mode)
    write_file("bills", old_bills)
    expect run_command(convert_and_remove)
      == refused(if is_finished { changed_since } else { other_file })
    expect journal_bytes() == log and read_file("bills") == old_bills
  })
}

test "a file that only has the journal's name isn't removed" with scenarios {
  with_thousandths(thousandths, () => {
    write_file("bills.widen", "not a journal\n")
    command = "convert bills old new --remove-journal"
    expect_harmless_refusal(command, "the journal bills.widen is damaged")
  })
}

test "a run that stops at a spoiled record keeps the journal" with scenarios {
  bills = old_bills.repeat(200)
  with_bills(bills, () => {
    kill_once(:first_batch_written, bills)
    set_first_digits([800], 'x')
    expect run_command(convert_and_remove).stderr.starts_with("widen: record 801: ")
    expect run_command("status bills").stdout.starts_with("unfinished")
  })
}

// Linux has no call that looks at one file and removes another in one step, so this ends just short
// of the removal's own four operations: two that compare the journal with its name, and one each
// on the folder and the journal.
test "a journal stays if the file is added to, or another takes its name, before the removal"
    with scenarios {
  set_time_limit(120s)
  is_renamed = each(false, true)
  with_letters(() => {
    first = find_kill("abcd", convert_and_remove, () => bills_contain("a b c d "))
    removed = find_kill("abcd", convert_and_remove, () => bills_contain("a ") and not has_journal())
    for operation in first..removed - 4 {
      start_afresh("abcd")
      (outcome, _) = interrupt_at(operation, convert_and_remove, () => {
        if is_renamed { rename("bills", "moved") }
        write_file("bills", if is_renamed { "a b c d " } else { "a b c d e " })
      })

      expect outcome.exit_code == 1 and has_journal()
    }
  })
}

test "a journal that can't be removed is named, and the next run removes it" with scenarios {
  with_letters(() => {
    kill_once_letters_are_written()
    set_folder_mode(0o555)
    expect run_command(convert_and_remove) == CommandResult {
      exit_code: 3,
      stderr: "widen: removing the journal bills.widen failed: bills.widen: access is denied\n",
    }

    expect run_command("status bills").stdout == "finished: 4 of 4 records converted\n"
    set_folder_mode(0o755)
    expect run_command(convert_and_remove) == letters_converted
    expect_letters_once()
    expect_no_journal()
  })
}

test "after any fault, a job that removes its journal finishes, and converts nothing twice"
    with scenarios {
  set_time_limit(120s)
  with_letters(() => {
    if each(false, true) { expect run_command(convert_bills) == letters_converted }
    outcome = simulate(() => run_command(convert_and_remove))
    if outcome.exit_code == 0 { expect_no_journal() }
    if not has_journal() and read_file("bills") != "abcd" { expect_letters_once() }
    expect_lookups(["a ", "b ", "c ", "d "])

    expect run_command(convert_and_remove) == letters_converted
    power_loss()
    expect_letters_once()
    expect_no_journal()
    expect_no_mark()
  })
}

// The file keeps its size, and a second conversion would multiply each amount by ten.
test "after any fault in the removal, a run without the option leaves the amounts alone"
    with scenarios {
  set_time_limit(120s)
  with_bills("0012", () => {
    write_layouts("due amount 4 places=2", "due amount 4 places=3")
    _ = simulate(() => run_command(convert_and_remove))
    expect_to_finish("0120")
    expect_lookups(["0120"])
  })
}

test "a run whose line is lost after the removal can be repeated" with scenarios {
  with_letters(() => {
    process = scenarios.start_command(convert_and_remove, has_piped_output: true)
    process.close_output()
    expect process.wait_for_exit(1m) == 3 and not has_journal()
    expect run_command(convert_and_remove) == letters_converted
    expect_letters_once()
  })
}

test "a lookup or a second conversion is right while the journal is removed" with scenarios {
  set_time_limit(120s)
  (first, second): (Text, Text) = each(
    ("lookup bills old new 2", convert_and_remove),
    (convert_and_remove, "lookup bills old new 2"),
    (convert_and_remove, convert_and_remove),
  )
  with_letters(() => {
    if each(false, true) { kill_once_letters_are_written() }
    scenarios.check_concurrent(first, second, busy: ["in use"])
  })
}
