// A half-converted file is marked and read-only, and afterward it's neither.
import io
import server/scenarios { CommandResult, main_host, read_file, run_command }
import ./helpers/billing { convert_bills, is_half_converted, new_bills, old_bills, with_bills }
import ./helpers/machine {
  bills_mode, current_bills, current_mode, rename, replace_with_copy, set_mode,
}
import ./helpers/outcomes {
  expect_journal_to_be_missed, expect_mark, expect_no_mark, expect_protection, expect_to_finish,
}
import ./helpers/stops {
  convert_numbered, count_operations, kill_at, kill_once, numbered_amounts, run_until,
  with_each_start, with_stopped_amounts,
}

// The simulated disk holds a file's owner to its permissions, as Linux does if that isn't root.
fn write_in_place(at: Size, text: Str) {
  failure = main_host().run_function(() => {
    io.open_to_write("bills").write_at(at, text) catch e { return some(e) }
    none
  })

  if failure is some(e) { fail e }
}

test "a half-converted file that's renamed is refused until its journal is renamed too"
    with scenarios {
  set_time_limit(120s)
  with_stopped_amounts(() => {
    stopped = read_file("bills")
    rename("bills", "moved")
    expect_journal_to_be_missed("moved")
    expect read_file("moved") == stopped

    rename("bills.widen", "moved.widen")
    expect run_command("lookup moved old new 8000").stdout == "008000"
    expect run_command("convert moved old new").stdout == "9,000 records converted\n"
    expect read_file("moved") == numbered_amounts(6)
  })
}

test "after any fault, a half-converted file is known for one under another name" with scenarios {
  set_time_limit(120s)
  with_each_start(() => {
    outcome = simulate(() => run_command(convert_bills))
    if outcome.exit_code is 0 | 1 { expect_no_mark() }
    if is_half_converted() { expect_mark() }
    expect_to_finish(new_bills)
  })
}

test "billing can't write to a half-converted file, and its owner can still resume" with scenarios {
  set_time_limit(120s)
  with_stopped_amounts(() => {
    expect write_in_place(8499 * 4, "7777") fails io.Error { reason: :denied, .. }
    expect run_command(convert_numbered) == CommandResult { stdout: "9,000 records converted\n" }
    expect read_file("bills") == numbered_amounts(6)
  })
}

test "after any fault, a half-converted file is read-only, and gets its permissions back"
    with scenarios {
  set_time_limit(120s)
  with_each_start(() => {
    // A resume has to let the owner write for a moment, to open the file.
    forbidden = if is_half_converted() { 0o022 } else { 0o222 }
    outcome = simulate(() => run_command(convert_bills))
    if outcome.exit_code is 0 | 1 { expect current_mode() == bills_mode }
    if is_half_converted() { expect (current_mode() & forbidden) == 0 }

    expect_to_finish(new_bills)
  })
}

test "a resume protects a copy that has lost its mark, whatever its permissions" with scenarios {
  with_bills(old_bills, () => {
    kill_once(:first_batch_written)
    stopped = current_bills()
    replace_with_copy(each(0o540, 0o740))
    _ = run_until(convert_bills, () => read_file("bills") != stopped)
    expect_protection()
    expect_to_finish(new_bills)
  })
}

test "when root resumes, nobody else gets a moment to write, and the mark is the last to go"
    with scenarios {
  set_time_limit(120s)
  with_bills(old_bills, () => {
    main_host().edit_disk(fake => { fake.ignores_modes = true })
    kill_once(:journaled_batch_written)
    if each(false, true) { replace_with_copy(0o540) }

    _ = simulate(() => run_command(convert_bills))
    if is_half_converted() {
      expect current_mode() == 0o540
    } else if current_mode() != bills_mode {
      expect_mark()
    }
  })
}

test "a run that's killed again and again ends with the original permissions" with scenarios {
  with_bills(old_bills, () => {
    var operation = 1
    while kill_at(operation, convert_bills) { operation += 1 }
    expect_to_finish(new_bills)
  })
}

test "once it has finished, convert leaves the permissions alone" with scenarios {
  (mode, exit_code) = each((0o600, 0), (0o666, 0), (0o540, 3))
  with_bills(old_bills, () => {
    expect_to_finish(new_bills)
    set_mode(mode)
    for operation in 1..=count_operations(convert_bills) {
      _ = kill_at(operation, convert_bills)
      expect current_mode() == mode
    }

    expect run_command(convert_bills).exit_code == exit_code and current_mode() == mode
  })
}

test "only root can convert a file that was read-only to begin with" with scenarios {
  is_root = each(false, true)
  with_bills(old_bills, () => {
    set_mode(0o440)
    main_host().edit_disk(fake => { fake.ignores_modes = is_root })
    expect run_command(convert_bills).exit_code == if is_root { 0 } else { 3 }
    expect read_file("bills") == if is_root { new_bills } else { old_bills }
    expect current_mode() == 0o440
  })
}
