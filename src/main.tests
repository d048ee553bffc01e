// These tests, and those in src/scenarios, run the real main on a simulated machine.
import tasks
import server/scenarios { CommandResult, main_host, power_loss, read_file, run_command, write_file }
import ./scenarios/helpers/billing {
  Named, convert_and_remove, convert_bills, is_half_converted, letters_converted, look_up,
  needed_bytes, new_bills, new_kinds, new_mixed, old_bills, old_mixed, set_first_digits, with_bills,
  with_kinds, with_letters, with_places,
}
import ./scenarios/helpers/machine {
  bills_contain, bills_mode, current_bills, current_mode, has_journal, is_marked, journal_bytes,
  move_in, rename, replace_with_copy, set_mode, start_afresh, write_layouts,
}
import ./scenarios/helpers/outcomes {
  already_converted, changed_since, counted, expect_harmless_refusal, expect_journal_to_be_missed,
  expect_letters_once, expect_lookups, expect_mark, expect_no_journal, expect_no_mark,
  expect_protection, expect_to_finish, expect_untouched, in_use, other_file, other_layouts, passed,
  refused,
}
import ./scenarios/helpers/stops {
  convert_numbered, count_operations, find_kill, interrupt_at, kill_at, kill_once,
  kill_once_letters_are_written, kill_when, numbered_amounts, run_until, with_each_start,
  with_stopped_amounts,
}

pub fn with_machine(files: [(Str, [u8])], scene: fn()) {
  scenarios.run(main, autostart: false, files: files, () => scene())
}

test "a wrong command line or layout exits with 2, and a missing file with 3" with scenarios {
  with_bills(old_bills, () => {
    write_file("bad", "name text 3\ndue amount 0\n")
    expect run_command("check bills old").exit_code == 2
    expect run_command("check bills old missing").exit_code == 2
    expect run_command("check bills old bad").stderr.starts_with("widen: bad: line 2: a width")
    expect run_command("check bills new old") == CommandResult {
      exit_code: 2,
      stderr: "widen: the new layout's records are shorter than the old one's\n",
    }

    expect run_command("check missing old new")
      == CommandResult { exit_code: 3, stderr: "widen: missing: no such file or folder\n" }
  })
}

test "a file is never converted twice, even if it would pass the check again" with scenarios {
  with_letters(() => {
    for _ in 0..2 { expect_to_finish("a b c d ") }

    write_file("bills", "a b c d e ")
    expect run_command(convert_bills) == refused(changed_since)
  })
}

test "of two conversions at once, one gives way" with scenarios {
  set_time_limit(120s)
  with_bills(old_bills, () => {
    scenarios.check_concurrent(convert_bills, convert_bills, busy: ["in use"])
  })
}

test "a half-converted file that's renamed is refused until its journal is renamed too"
    with scenarios {
  set_time_limit(120s)
  with_stopped_amounts(() => {
    stopped = read_file("bills")
    rename("bills", "moved")
    expect_journal_to_be_missed("moved")
    expect read_file("moved") == stopped

    rename("bills.widen", "moved.widen")
    expect run_command("lookup moved old new 8000").stdout == "008000"
    expect run_command("convert moved old new").stdout == "9,000 records converted\n"
    expect read_file("moved") == numbered_amounts(6)
  })
}

test "after any fault, a half-converted file is known for one under another name" with scenarios {
  set_time_limit(120s)
  with_each_start(() => {
    outcome = simulate(() => run_command(convert_bills))
    if outcome.exit_code is 0 | 1 { expect_no_mark() }
    if is_half_converted() { expect_mark() }
    expect_to_finish(new_bills)
  })
}

// The simulated disk holds a file's owner to its permissions, as Linux does if that isn't root.
fn write_in_place(at: Size, text: Str) {
  failure = main_host().run_function(() => {
    io.open_to_write("bills").write_at(at, text) catch e { return some(e) }
    none
  })

  if failure is some(e) { fail e }
}

test "billing can't write to a half-converted file, and its owner can still resume" with scenarios {
  set_time_limit(120s)
  with_stopped_amounts(() => {
    expect write_in_place(8499 * 4, "7777") fails io.Error { reason: :denied, .. }
    expect run_command(convert_numbered) == CommandResult { stdout: "9,000 records converted\n" }
    expect read_file("bills") == numbered_amounts(6)
  })
}

test "after any fault, a half-converted file is read-only, and gets its permissions back"
    with scenarios {
  set_time_limit(120s)
  with_each_start(() => {
    // A resume has to let the owner write for a moment, to open the file.
    forbidden = if is_half_converted() { 0o022 } else { 0o222 }
    outcome = simulate(() => run_command(convert_bills))
    if outcome.exit_code is 0 | 1 { expect current_mode() == bills_mode }
    if is_half_converted() { expect (current_mode() & forbidden) == 0 }

    expect_to_finish(new_bills)
  })
}

test "a resume protects a copy that has lost its mark, whatever its permissions" with scenarios {
  with_bills(old_bills, () => {
    kill_once(:first_batch_written)
    stopped = current_bills()
    replace_with_copy(each(0o540, 0o740))
    _ = run_until(convert_bills, () => read_file("bills") != stopped)
    expect_protection()
    expect_to_finish(new_bills)
  })
}

test "a run that's killed again and again ends with the original permissions" with scenarios {
  with_bills(old_bills, () => {
    var operation = 1
    while kill_at(operation, convert_bills) { operation += 1 }
    expect_to_finish(new_bills)
  })
}

test "once it has finished, convert leaves the permissions alone" with scenarios {
  (mode, exit_code) = each((0o600, 0), (0o666, 0), (0o540, 3))
  with_bills(old_bills, () => {
    expect_to_finish(new_bills)
    set_mode(mode)
    for operation in 1..=count_operations(convert_bills) {
      _ = kill_at(operation, convert_bills)
      expect current_mode() == mode
    }

    expect run_command(convert_bills).exit_code == exit_code and current_mode() == mode
  })
}

test "only root can convert a file that was read-only to begin with" with scenarios {
  is_root = each(false, true)
  with_bills(old_bills, () => {
    set_mode(0o440)
    main_host().edit_disk(fake => { fake.ignores_modes = is_root })
    expect run_command(convert_bills).exit_code == if is_root { 0 } else { 3 }
    expect read_file("bills") == if is_root { new_bills } else { old_bills }
    expect current_mode() == 0o440
  })
}

test "of two resumes at once, one gives way, and the permissions come back" with scenarios {
  set_time_limit(120s)
  with_bills(old_bills, () => {
    kill_once(:journaled_batch_written)
    outcomes = simulate(only: [:slow], () => tasks.map_index(2, _ => run_command(convert_bills)))
    expect outcomes.any(outcome => outcome.exit_code == 0)
    expect outcomes.all(outcome => outcome.exit_code == 0 or outcome.stderr.contains("in use"))
    expect read_file("bills") == new_bills and current_mode() == bills_mode
  })
}

test "when root resumes, nobody else gets a moment to write, and the mark is the last to go"
    with scenarios {
  set_time_limit(120s)
  with_bills(old_bills, () => {
    main_host().edit_disk(fake => { fake.ignores_modes = true })
    kill_once(:journaled_batch_written)
    if each(false, true) { replace_with_copy(0o540) }

    _ = simulate(() => run_command(convert_bills))
    if is_half_converted() {
      expect current_mode() == 0o540
    } else if current_mode() != bills_mode {
      expect_mark()
    }
  })
}

test "a file with a receipt isn't converted again, and is looked up as it is" with scenarios {
  with_letters(() => {
    expect run_command(convert_bills) == letters_converted
    scenarios.remove_file("bills.widen")
    expect run_command(convert_bills) == letters_converted
    expect_letters_once()
    expect not has_journal()
  })
}

test "a monthly job clears up after itself, and the next month's starts afresh" with scenarios {
  with_kinds(old_mixed, () => {
    write_file("wider", new_kinds.replace("text   5", "text 8").replace("amount 9", "amount 12"))
    expect run_command("convert bills old new --remove-journal")
      == CommandResult { stdout: "5 records converted\n" }
    expect_untouched(new_mixed)
    expect run_command("status bills") == CommandResult { stdout: "not begun\n" }
    expect run_command("lookup bills new new 3") == CommandResult { stdout: "RM001  000004200\n" }
    expect run_command("check bills new new")
      == passed(5, 0, "trailer.bills agrees: 2\ntrailer.owed agrees: 115.510")

    expect run_command("convert bills new wider --remove-journal --batch-bytes 1")
      == CommandResult { stdout: "5 records converted\n" }
    expect bills_contain("BBo      00009.990-\n")

    write_file("bills", "HDR202702\nBCy   000500\nTRL00100000500\n")
    expect run_command("convert bills old new") == CommandResult { stdout: "3 records converted\n" }
    expect run_command("convert bills old wider --remove-journal") == refused(other_layouts)
    expect run_command("status bills").stdout == "finished: 3 of 3 records converted\n"
    expect run_command("convert bills old new --remove-journal")
      == CommandResult { stdout: "3 records converted\n" }
    expect run_command("check bills new new")
      == passed(3, 0, "trailer.bills agrees: 1\ntrailer.owed agrees: 5.000")
  })
}

test "only convert takes --remove-journal" with scenarios {
  with_bills(old_bills, () => {
    expect_to_finish(new_bills)
    for command in ["check bills old new", "lookup bills old new 1", "status bills"] {
      expect run_command("{command} --remove-journal").exit_code == 2
    }

    expect has_journal()
  })
}

test "any number of records ends the same without its journal, with no space to spare"
    with scenarios {
  count = each(0, 1, 8)
  with_bills(old_bills[..count * 9], () => {
    main_host().edit_disk(fake => { fake.free_bytes = needed_bytes })
    expect run_command(convert_and_remove)
      == CommandResult { stdout: "{counted(count)} converted\n" }
    power_loss()
    expect_untouched(new_bills[..count * 13])
    expect_no_journal()
  })
}

test "a resume may add --remove-journal or leave it out" with scenarios {
  removes = each(false, true)
  (first, second) = if removes {
    (convert_bills, convert_and_remove)
  } else {
    (convert_and_remove, convert_bills)
  }

  with_bills(old_bills, () => {
    kill_once(each(:reserved, :journaled_batch_written, :last_batch_written), command: first)
    expect run_command(second) == CommandResult { stdout: "8 records converted\n" }
    expect read_file("bills") == new_bills and current_mode() == bills_mode
    expect has_journal() == not removes
  })
}

test "a finished conversion's journal is removed, and no record moves" with scenarios {
  with_bills(old_bills, () => {
    expect_to_finish(new_bills)
    write_file("bills.widen-draft", "left over")
    writes = scenarios.count_writes_containing("Ann")
    expect run_command(convert_and_remove) == CommandResult { stdout: "8 records converted\n" }
    expect scenarios.count_writes_containing("Ann") == writes
    expect_no_journal()
  })
}

test "next month's file is converted, whether it's moved in or written over" with scenarios {
  next_month = each("efgh", "efghijkl", "a b c d ")
  with_letters(() => {
    expect run_command(convert_and_remove) == letters_converted
    scenarios.wait(1s)
    name = each("bills", "incoming")
    write_file(name, next_month)
    if name != "bills" { rename(name, "bills") }

    expect look_up(2) == CommandResult { stdout: "{next_month[1..2]} " }
    expect run_command(convert_and_remove).stdout == "{next_month.size} records converted\n"
    expect read_file("bills") == next_month.char_list().map(letter => "{letter} ").join("")
    expect_no_journal()
  })
}

test "a refused run keeps the journal, whether or not it had finished" with scenarios {
  is_finished = each(false, true)
  with_bills(old_bills, () => {
    kill_once(:journaled_batch_written)
    if is_finished { expect_to_finish(new_bills) }
    log = journal_bytes()
    expect run_command("convert bills new new --remove-journal") == refused(other_layouts)

    replace_with_copy(bills_mode)
    write_file("bills", old_bills)
    expect run_command(convert_and_remove)
      == refused(if is_finished { changed_since } else { other_file })
    expect journal_bytes() == log and read_file("bills") == old_bills
  })
}

test "a run that stops at a spoiled record keeps the journal" with scenarios {
  bills = old_bills.repeat(200)
  with_bills(bills, () => {
    kill_once(:first_batch_written, bills)
    set_first_digits([800], 'x')
    expect run_command(convert_and_remove).stderr.starts_with("widen: record 801: ")
    expect run_command("status bills").stdout.starts_with("unfinished")
  })
}

fn set_folder_mode(mode: Int) {
  main_host().run_function(() => file_details.chmod(".", mode))
}

test "a journal that can't be removed is named, and the next run removes it" with scenarios {
  with_letters(() => {
    kill_once_letters_are_written()
    set_folder_mode(0o555)
    expect run_command(convert_and_remove) == CommandResult {
      exit_code: 3,
      stderr: "widen: removing the journal bills.widen failed: bills.widen: access is denied\n",
    }

    expect run_command("status bills").stdout == "finished: 4 of 4 records converted\n"
    set_folder_mode(0o755)
    expect run_command(convert_and_remove) == letters_converted
    expect_letters_once()
    expect_no_journal()
  })
}

test "after any fault, a job that removes its journal finishes, and converts nothing twice"
    with scenarios {
  set_time_limit(120s)
  with_letters(() => {
    if each(false, true) { expect run_command(convert_bills) == letters_converted }
    outcome = simulate(() => run_command(convert_and_remove))
    if outcome.exit_code == 0 { expect_no_journal() }
    if not has_journal() and read_file("bills") != "abcd" { expect_letters_once() }
    expect_lookups(["a ", "b ", "c ", "d "])

    expect run_command(convert_and_remove) == letters_converted
    power_loss()
    expect_letters_once()
    expect_no_journal()
    expect_no_mark()
  })
}

// The file keeps its size, and a second conversion would multiply each amount by ten.
test "after any fault in the removal, a run without the option leaves the amounts alone"
    with scenarios {
  set_time_limit(120s)
  with_bills("0012", () => {
    write_layouts("due amount 4 places=2", "due amount 4 places=3")
    _ = simulate(() => run_command(convert_and_remove))
    expect_to_finish("0120")
    expect_lookups(["0120"])
  })
}

test "a run whose line is lost after the removal can be repeated" with scenarios {
  with_letters(() => {
    process = scenarios.start_command(convert_and_remove, has_piped_output: true)
    process.close_output()
    expect process.wait_for_exit(1m) == 3 and not has_journal()
    expect run_command(convert_and_remove) == letters_converted
    expect_letters_once()
  })
}

test "a lookup or a second conversion is right while the journal is removed" with scenarios {
  set_time_limit(120s)
  (first, second): (Text, Text) = each(
    ("lookup bills old new 2", convert_and_remove),
    (convert_and_remove, "lookup bills old new 2"),
    (convert_and_remove, convert_and_remove),
  )
  with_letters(() => {
    if each(false, true) { kill_once_letters_are_written() }
    scenarios.check_concurrent(first, second, busy: ["in use"])
  })
}

// Linux has no call that looks at one file and removes another in one step, so this ends just short
// of the removal's own four operations: two that compare the journal with its name, and one each
// on the folder and the journal.
test "a journal stays if the file is added to, or another takes its name, before the removal"
    with scenarios {
  set_time_limit(120s)
  is_renamed = each(false, true)
  with_letters(() => {
    first = find_kill("abcd", convert_and_remove, () => bills_contain("a b c d "))
    removed = find_kill("abcd", convert_and_remove, () => bills_contain("a ") and not has_journal())
    for operation in first..removed - 4 {
      start_afresh("abcd")
      (outcome, _) = interrupt_at(operation, convert_and_remove, () => {
        if is_renamed { rename("bills", "moved") }
        write_file("bills", if is_renamed { "a b c d " } else { "a b c d e " })
      })

      expect outcome.exit_code == 1 and has_journal()
    }
  })
}

// Returns none if the lock is refused.
fn lock_to_read(at: Size, count: Width) -> io.File? {
  main_host().run_function(() => {
    file = io.open("bills")
    if Disk.lock(file.handle, at, count, :shared) is :done { some(file) } else { none }
  })
}

fn is_locked() -> Bool { lock_to_read(0, 1) is none }

test "wherever a run stopped, nothing changes under a lock on any part of the file" with scenarios {
  set_time_limit(120s)
  (at, count) = each((0, 1), (3, 1), (4, 1), (1 << 40, 1), (0, 1 << 30))
  with_letters(() => {
    var operation = 1
    while kill_at(operation, convert_bills) {
      reader = lock_to_read(at, count) else panic("nothing is running")
      expect_harmless_refusal(convert_bills, in_use)
      _ = take reader
      expect_to_finish("a b c d ")
      start_afresh("abcd")
      operation += 1
    }
  })
}

test "whenever a reader gets a lock, its records stay as they were" with scenarios {
  set_time_limit(120s)
  with_letters(
    () => for operation in 1..1000 {
      start_afresh("abcd")
      (_, paused) =
        interrupt_at(operation, convert_bills, () => (lock_to_read(2, 1), read_file("bills")))
      (reader, seen) = paused else break
      if reader is not none { expect read_file("bills") == seen }
    }
  )
}

test "an untouched converted file is refused under an earlier layout" with scenarios {
  converted = CommandResult { stdout: "2 records converted\n" }
  with_places("Ann000012\nBo 000099\n", () => {
    expect run_command("convert bills two three --remove-journal") == converted
    expect_harmless_refusal("convert bills two wide", already_converted)
    expect_harmless_refusal("check bills two three", already_converted)
    expect run_command("convert bills three four --remove-journal") == converted
    expect_harmless_refusal("lookup bills two wide 1", already_converted)
    expect run_command("convert bills four four --remove-journal") == converted
    expect_harmless_refusal("convert bills two three --remove-journal", already_converted)
    expect run_command("lookup bills four four 2") == CommandResult { stdout: "Bo 009900\n" }

    write_file("bills", "Cy 000500\n")
    expect run_command("check bills two wide").stdout
      == "1 record can be converted, and the file will grow by 1 byte\n"
  })
}

fn Named.twelve_cents(self) -> Text {
  "{"Ann".pad_end(@id_width)}{(12 * 10.pow(@places - 2)).zero_pad(6)}\n"
}

type Verb = check | lookup | convert

// How a finished file comes to have no journal beside it.
type Parting = by_option | by_hand | by_renaming

data Step { verb: Verb, from: Named, to: Named, parting: Parting }

type Steps = List<Step> where it.size <= 20

fn Step.command(self, name: Str) -> Text {
  "{@verb.name} {name} {@from.name} {@to.name}" + match @verb {
    :check => ""
    :lookup => " 1"
    :convert => if @parting is :by_option { " --remove-journal" } else { "" }
  }
}

// Returns the file's name from now on.
fn Parting.apply(self, name: Str) -> Text {
  if self is :by_hand { scenarios.remove_file("{name}.widen") }
  if self is not :by_renaming { return name }
  rename(name, "{name}2")
  "{name}2"
}

test "whatever commands follow a conversion, an amount keeps its value" (
  parting: Parting,
  steps: Steps,
) with scenarios {
  with_places(Named.two.twelve_cents(), () => {
    var last = Step { verb: :convert, from: :two, to: :three, parting }
    expect run_command(last.command("bills")).exit_code == 0
    var name = parting.apply("bills")
    for step in steps {
      if step.to.id_width < step.from.id_width { continue }  // A record can't get shorter.
      is_repeat = step.verb is not :check and (step.from, step.to) == (last.from, last.to)
      if step.from == last.to or is_repeat {
        outcome = run_command(step.command(name))
        expect outcome.exit_code == 0
        if step.verb is :lookup { expect outcome.stdout == step.to.twelve_cents() }
        if step.verb is :convert {
          last = step
          name = step.parting.apply(name)
        }
      } else {
        expect_harmless_refusal(step.command(name), already_converted)
      }

      expect read_file(name) == last.to.twelve_cents()
    }
  })
}

// Reserving space and cutting it off again changes the file's time, though not its records.
test "a converted file is still known for one after a further conversion is undone" with scenarios {
  set_time_limit(120s)
  with_places(Named.two.twelve_cents().repeat(1000), () => {
    expect run_command("convert bills two three --remove-journal").exit_code == 0
    main_host().edit_disk(fake => { fake.max_file_size = 10_500 })
    further = "convert bills three wide --batch-bytes 11"
    _ = simulate(() => run_command(further))
    expect run_command(further).stderr.contains("the space can't be reserved")
    power_loss()
    expect_harmless_refusal("convert bills two four --batch-bytes 1000", already_converted)
    expect run_command("convert bills two three --batch-bytes 1000").exit_code == 0
    expect read_file("bills") == Named.three.twelve_cents().repeat(1000)
  })
}

fn expect_known_under_another_name() {
  rename("bills", "moved")
  stderr = run_command("check moved two three").stderr
  expect stderr.contains("already converted") or stderr.contains("moved.widen is missing")
  rename("moved", "bills")
}

test "so it is under another name, wherever a further conversion or its resume stops"
    with scenarios {
  set_time_limit(120s)
  further = "convert bills three wide"
  with_places(Named.two.twelve_cents(), () => {
    expect run_command("convert bills two three --remove-journal").exit_code == 0
    var operation = 1
    while not has_journal() and kill_at(operation, further) { operation += 1 }

    _ = simulate(() => run_command(further))
    if read_file("bills") != Named.wide.twelve_cents() { expect_known_under_another_name() }
  })
}

test "a finished file that's renamed isn't converted again" with scenarios {
  with_places("Ann001250\n", () => {
    expect run_command("convert bills two three").exit_code == 0
    rename("bills", "done")
    expect run_command("convert done two three") == CommandResult { stdout: "1 record converted\n" }
    expect read_file("done") == "Ann012500\n"
  })
}

test "after any fault, a converted file isn't taken for old records under another name"
    with scenarios {
  set_time_limit(120s)
  (bills, command) = (Named.two.twelve_cents(), "convert bills two three")
  with_places(bills, () => {
    if each(false, true) {
      kill_when(bills, command: command, () => read_file("bills") != bills)
    }

    _ = simulate(() => run_command(command))
    if read_file("bills") != bills { expect_known_under_another_name() }
    expect run_command(command).exit_code == 0
    power_loss()
    expect_known_under_another_name()
  })
}

test "a run whose file is replaced during its check leaves the next run's journal alone"
    with scenarios {
  (bills, command) = ("Ann001250\n", "convert bills two three")
  with_places(bills, () => {
    locked = find_kill(bills, command, () => is_locked())
    drafted = find_kill(bills, command, () => read_file("bills.widen-draft") is not none)
    scenarios.remove_file("bills.widen-draft")
    (first, second) = interrupt_at(each(locked..drafted), command, () => {
      move_in("Bo 000999\n")
      run_command(command)
    })

    expect first.exit_code == 1 and second?.exit_code == 0 and read_file("bills") == "Bo 009990\n"
    expect run_command("status bills").stdout == "finished: 1 of 1 record converted\n"
  })
}

// What the first of two runs had done when its file was replaced.
type Reached = nothing | check | journal

fn reached() -> Reached {
  if has_journal() or read_file("bills") != "abcd" { return :journal }
  if is_locked() { :check } else { :nothing }
}

// The second run has a head start, and is then killed or goes on beside the first. If its file has
// the same records, no sample tells whose a journal is.
test "wherever a file is replaced, its run and the next one never touch each other's journal"
    with scenarios {
  set_time_limit(120s)
  (corrected, converted) = each(("efgh", "e f g h "), ("abcd", "a b c d "))
  (head_start, is_killed) = (1ms * each(20, 45, 55, 65, 80, 100, 1000), each(false, true))
  with_letters(() => {
    for operation in 1..1000 {
      start_afresh("abcd")
      (first, paused) = interrupt_at(operation, convert_and_remove, () => {
        (stage, was_needed) = (reached(), is_marked())
        log = journal_bytes()
        move_in(corrected)
        second = scenarios.start_command(convert_bills)
        if second.wait_for_exit(head_start) is none and is_killed { second.signal(:kill) }
        if was_needed { expect journal_bytes() == log }
        (second, stage)
      })

      (second, stage) = paused else break
      if second.wait_for_exit(1m) == 0 and stage is not :nothing { expect has_journal() }
      if stage is :check { expect first.exit_code == 1 }
      if stage is not :journal or is_marked() or read_file("bills") != corrected {
        expect run_command(convert_bills) == letters_converted and read_file("bills") == converted
      }
    }
  })
}
