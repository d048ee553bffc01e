// These tests, and those in src/scenarios, run the real main on a simulated machine.
import server/scenarios { CommandResult, main_host, power_loss, read_file, run_command, write_file }
import ./scenarios/helpers/billing {
  Named, convert_and_remove, convert_bills, letters_converted, look_up, needed_bytes, new_bills,
  new_kinds, new_mixed, old_bills, old_mixed, set_first_digits, with_bills, with_kinds,
  with_letters, with_places,
}
import ./scenarios/helpers/machine {
  bills_contain, bills_mode, current_mode, has_journal, journal_bytes, rename, replace_with_copy,
  start_afresh, write_layouts,
}
import ./scenarios/helpers/outcomes {
  already_converted, changed_since, counted, expect_harmless_refusal, expect_letters_once,
  expect_lookups, expect_no_journal, expect_no_mark, expect_to_finish, expect_untouched, other_file,
  other_layouts, passed, refused,
}
import ./scenarios/helpers/stops {
  find_kill, interrupt_at, kill_at, kill_once, kill_once_letters_are_written, kill_when,
}

pub fn with_machine(files: [(Str, [u8])], scene: fn()) {
  scenarios.run(main, autostart: false, files: files, () => scene())
}

test "a wrong command line or layout exits with 2, and a missing file with 3" with scenarios {
  with_bills(old_bills, () => {
    write_file("bad", "name text 3\ndue amount 0\n")
    expect run_command("check bills old").exit_code == 2
    expect run_command("check bills old missing").exit_code == 2
    expect run_command("check bills old bad").stderr.starts_with("widen: bad: line 2: a width")
    expect run_command("check bills new old") == CommandResult {
      exit_code: 2,
      stderr: "widen: the new layout's records are shorter than the old one's\n",
    }

    expect run_command("check missing old new")
      == CommandResult { exit_code: 3, stderr: "widen: missing: no such file or folder\n" }
  })
}

test "a file is never converted twice, even if it would pass the check again" with scenarios {
  with_letters(() => {
    for _ in 0..2 { expect_to_finish("a b c d ") }

    write_file("bills", "a b c d e ")
    expect run_command(convert_bills) == refused(changed_since)
  })
}

test "a file with a receipt isn't converted again, and is looked up as it is" with scenarios {
  with_letters(() => {
    expect run_command(convert_bills) == letters_converted
    scenarios.remove_file("bills.widen")
    expect run_command(convert_bills) == letters_converted
    expect_letters_once()
    expect not has_journal()
  })
}

test "a monthly job clears up after itself, and the next month's starts afresh" with scenarios {
  with_kinds(old_mixed, () => {
    write_file("wider", new_kinds.replace("text   5", "text 8").replace("amount 9", "amount 12"))
    expect run_command("convert bills old new --remove-journal")
      == CommandResult { stdout: "5 records converted\n" }
    expect_untouched(new_mixed)
    expect run_command("status bills") == CommandResult { stdout: "not begun\n" }
    expect run_command("lookup bills new new 3") == CommandResult { stdout: "RM001  000004200\n" }
    expect run_command("check bills new new")
      == passed(5, 0, "trailer.bills agrees: 2\ntrailer.owed agrees: 115.510")

    expect run_command("convert bills new wider --remove-journal --batch-bytes 1")
      == CommandResult { stdout: "5 records converted\n" }
    expect bills_contain("BBo      00009.990-\n")

    write_file("bills", "HDR202702\nBCy   000500\nTRL00100000500\n")
    expect run_command("convert bills old new") == CommandResult { stdout: "3 records converted\n" }
    expect run_command("convert bills old wider --remove-journal") == refused(other_layouts)
    expect run_command("status bills").stdout == "finished: 3 of 3 records converted\n"
    expect run_command("convert bills old new --remove-journal")
      == CommandResult { stdout: "3 records converted\n" }
    expect run_command("check bills new new")
      == passed(3, 0, "trailer.bills agrees: 1\ntrailer.owed agrees: 5.000")
  })
}

test "only convert takes --remove-journal" with scenarios {
  with_bills(old_bills, () => {
    expect_to_finish(new_bills)
    for command in ["check bills old new", "lookup bills old new 1", "status bills"] {
      expect run_command("{command} --remove-journal").exit_code == 2
    }

    expect has_journal()
  })
}

test "any number of records ends the same without its journal, with no space to spare"
    with scenarios {
  count = each(0, 1, 8)
  with_bills(old_bills[..count * 9], () => {
    main_host().edit_disk(fake => { fake.free_bytes = needed_bytes })
    expect run_command(convert_and_remove)
      == CommandResult { stdout: "{counted(count)} converted\n" }
    power_loss()
    expect_untouched(new_bills[..count * 13])
    expect_no_journal()
  })
}

test "a resume may add --remove-journal or leave it out" with scenarios {
  removes = each(false, true)
  (first, second) = if removes {
    (convert_bills, convert_and_remove)
  } else {
    (convert_and_remove, convert_bills)
  }

  with_bills(old_bills, () => {
    kill_once(each(:reserved, :journaled_batch_written, :last_batch_written), command: first)
    expect run_command(second) == CommandResult { stdout: "8 records converted\n" }
    expect read_file("bills") == new_bills and current_mode() == bills_mode
    expect has_journal() == not removes
  })
}

test "a finished conversion's journal is removed, and no record moves" with scenarios {
  with_bills(old_bills, () => {
    expect_to_finish(new_bills)
    write_file("bills.widen-draft", "left over")
    writes = scenarios.count_writes_containing("Ann")
    expect run_command(convert_and_remove) == CommandResult { stdout: "8 records converted\n" }
    expect scenarios.count_writes_containing("Ann") == writes
    expect_no_journal()
  })
}

test "next month's file is converted, whether it's moved in or written over" with scenarios {
  next_month = each("efgh", "efghijkl", "a b c d ")
  with_letters(() => {
    expect run_command(convert_and_remove) == letters_converted
    scenarios.wait(1s)
    name = each("bills", "incoming")
    write_file(name, next_month)
    if name != "bills" { rename(name, "bills") }

    expect look_up(2) == CommandResult { stdout: "{next_month[1..2]} " }
    expect run_command(convert_and_remove).stdout == "{next_month.size} records converted\n"
    expect read_file("bills") == next_month.char_list().map(letter => "{letter} ").join("")
    expect_no_journal()
  })
}

test "a refused run keeps the journal, whether or not it had finished" with scenarios {
  is_finished = each(false, true)
  with_bills(old_bills, () => {
    kill_once(:journaled_batch_written)
    if is_finished { expect_to_finish(new_bills) }
    log = journal_bytes()
    expect run_command("convert bills new new --remove-journal") == refused(other_layouts)

    replace_with_copy(bills_mode)
    write_file("bills", old_bills)
    expect run_command(convert_and_remove)
      == refused(if is_finished { changed_since } else { other_file })
    expect journal_bytes() == log and read_file("bills") == old_bills
  })
}

test "a run that stops at a spoiled record keeps the journal" with scenarios {
  bills = old_bills.repeat(200)
  with_bills(bills, () => {
    kill_once(:first_batch_written, bills)
    set_first_digits([800], 'x')
    expect run_command(convert_and_remove).stderr.starts_with("widen: record 801: ")
    expect run_command("status bills").stdout.starts_with("unfinished")
  })
}

fn set_folder_mode(mode: Int) {
  main_host().run_function(() => file_details.chmod(".", mode))
}

test "a journal that can't be removed is named, and the next run removes it" with scenarios {
  with_letters(() => {
    kill_once_letters_are_written()
    set_folder_mode(0o555)
    expect run_command(convert_and_remove) == CommandResult {
      exit_code: 3,
      stderr: "widen: removing the journal bills.widen failed: bills.widen: access is denied\n",
    }

    expect run_command("status bills").stdout == "finished: 4 of 4 records converted\n"
    set_folder_mode(0o755)
    expect run_command(convert_and_remove) == letters_converted
    expect_letters_once()
    expect_no_journal()
  })
}

test "after any fault, a job that removes its journal finishes, and converts nothing twice"
    with scenarios {
  set_time_limit(120s)
  with_letters(() => {
    if each(false, true) { expect run_command(convert_bills) == letters_converted }
    outcome = simulate(() => run_command(convert_and_remove))
    if outcome.exit_code == 0 { expect_no_journal() }
    if not has_journal() and read_file("bills") != "abcd" { expect_letters_once() }
    expect_lookups(["a ", "b ", "c ", "d "])

    expect run_command(convert_and_remove) == letters_converted
    power_loss()
    expect_letters_once()
    expect_no_journal()
    expect_no_mark()
  })
}

// The file keeps its size, and a second conversion would multiply each amount by ten.
test "after any fault in the removal, a run without the option leaves the amounts alone"
    with scenarios {
  set_time_limit(120s)
  with_bills("0012", () => {
    write_layouts("due amount 4 places=2", "due amount 4 places=3")
    _ = simulate(() => run_command(convert_and_remove))
    expect_to_finish("0120")
    expect_lookups(["0120"])
  })
}

test "a run whose line is lost after the removal can be repeated" with scenarios {
  with_letters(() => {
    process = scenarios.start_command(convert_and_remove, has_piped_output: true)
    process.close_output()
    expect process.wait_for_exit(1m) == 3 and not has_journal()
    expect run_command(convert_and_remove) == letters_converted
    expect_letters_once()
  })
}

test "a lookup or a second conversion is right while the journal is removed" with scenarios {
  set_time_limit(120s)
  (first, second): (Text, Text) = each(
    ("lookup bills old new 2", convert_and_remove),
    (convert_and_remove, "lookup bills old new 2"),
    (convert_and_remove, convert_and_remove),
  )
  with_letters(() => {
    if each(false, true) { kill_once_letters_are_written() }
    scenarios.check_concurrent(first, second, busy: ["in use"])
  })
}

// Linux has no call that looks at one file and removes another in one step, so this ends just short
// of the removal's own four operations: two that compare the journal with its name, and one each
// on the folder and the journal.
test "a journal stays if the file is added to, or another takes its name, before the removal"
    with scenarios {
  set_time_limit(120s)
  is_renamed = each(false, true)
  with_letters(() => {
    first = find_kill("abcd", convert_and_remove, () => bills_contain("a b c d "))
    removed = find_kill("abcd", convert_and_remove, () => bills_contain("a ") and not has_journal())
    for operation in first..removed - 4 {
      start_afresh("abcd")
      (outcome, _) = interrupt_at(operation, convert_and_remove, () => {
        if is_renamed { rename("bills", "moved") }
        write_file("bills", if is_renamed { "a b c d " } else { "a b c d e " })
      })

      expect outcome.exit_code == 1 and has_journal()
    }
  })
}

test "an untouched converted file is refused under an earlier layout" with scenarios {
  converted = CommandResult { stdout: "2 records converted\n" }
  with_places("Ann000012\nBo 000099\n", () => {
    expect run_command("convert bills two three --remove-journal") == converted
    expect_harmless_refusal("convert bills two wide", already_converted)
    expect_harmless_refusal("check bills two three", already_converted)
    expect run_command("convert bills three four --remove-journal") == converted
    expect_harmless_refusal("lookup bills two wide 1", already_converted)
    expect run_command("convert bills four four --remove-journal") == converted
    expect_harmless_refusal("convert bills two three --remove-journal", already_converted)
    expect run_command("lookup bills four four 2") == CommandResult { stdout: "Bo 009900\n" }

    write_file("bills", "Cy 000500\n")
    expect run_command("check bills two wide").stdout
      == "1 record can be converted, and the file will grow by 1 byte\n"
  })
}

fn Named.twelve_cents(self) -> Text {
  "{"Ann".pad_end(@id_width)}{(12 * 10.pow(@places - 2)).zero_pad(6)}\n"
}

type Verb = check | lookup | convert

// How a finished file comes to have no journal beside it.
type Parting = by_option | by_hand | by_renaming

data Step { verb: Verb, from: Named, to: Named, parting: Parting }

type Steps = List<Step> where it.size <= 20

fn Step.command(self, name: Str) -> Text {
  "{@verb.name} {name} {@from.name} {@to.name}" + match @verb {
    :check => ""
    :lookup => " 1"
    :convert => if @parting is :by_option { " --remove-journal" } else { "" }
  }
}

// Returns the file's name from now on.
fn Parting.apply(self, name: Str) -> Text {
  if self is :by_hand { scenarios.remove_file("{name}.widen") }
  if self is not :by_renaming { return name }
  rename(name, "{name}2")
  "{name}2"
}

test "whatever commands follow a conversion, an amount keeps its value" (
  parting: Parting,
  steps: Steps,
) with scenarios {
  with_places(Named.two.twelve_cents(), () => {
    var last = Step { verb: :convert, from: :two, to: :three, parting }
    expect run_command(last.command("bills")).exit_code == 0
    var name = parting.apply("bills")
    for step in steps {
      if step.to.id_width < step.from.id_width { continue }  // A record can't get shorter.
      is_repeat = step.verb is not :check and (step.from, step.to) == (last.from, last.to)
      if step.from == last.to or is_repeat {
        outcome = run_command(step.command(name))
        expect outcome.exit_code == 0
        if step.verb is :lookup { expect outcome.stdout == step.to.twelve_cents() }
        if step.verb is :convert {
          last = step
          name = step.parting.apply(name)
        }
      } else {
        expect_harmless_refusal(step.command(name), already_converted)
      }

      expect read_file(name) == last.to.twelve_cents()
    }
  })
}

// Reserving space and cutting it off again changes the file's time, though not its records.
test "a converted file is still known for one after a further conversion is undone" with scenarios {
  set_time_limit(120s)
  with_places(Named.two.twelve_cents().repeat(1000), () => {
    expect run_command("convert bills two three --remove-journal").exit_code == 0
    main_host().edit_disk(fake => { fake.max_file_size = 10_500 })
    further = "convert bills three wide --batch-bytes 11"
    _ = simulate(() => run_command(further))
    expect run_command(further).stderr.contains("the space can't be reserved")
    power_loss()
    expect_harmless_refusal("convert bills two four --batch-bytes 1000", already_converted)
    expect run_command("convert bills two three --batch-bytes 1000").exit_code == 0
    expect read_file("bills") == Named.three.twelve_cents().repeat(1000)
  })
}

fn expect_known_under_another_name() {
  rename("bills", "moved")
  stderr = run_command("check moved two three").stderr
  expect stderr.contains("already converted") or stderr.contains("moved.widen is missing")
  rename("moved", "bills")
}

test "so it is under another name, wherever a further conversion or its resume stops"
    with scenarios {
  set_time_limit(120s)
  further = "convert bills three wide"
  with_places(Named.two.twelve_cents(), () => {
    expect run_command("convert bills two three --remove-journal").exit_code == 0
    var operation = 1
    while not has_journal() and kill_at(operation, further) { operation += 1 }

    _ = simulate(() => run_command(further))
    if read_file("bills") != Named.wide.twelve_cents() { expect_known_under_another_name() }
  })
}

test "a finished file that's renamed isn't converted again" with scenarios {
  with_places("Ann001250\n", () => {
    expect run_command("convert bills two three").exit_code == 0
    rename("bills", "done")
    expect run_command("convert done two three") == CommandResult { stdout: "1 record converted\n" }
    expect read_file("done") == "Ann012500\n"
  })
}

test "after any fault, a converted file isn't taken for old records under another name"
    with scenarios {
  set_time_limit(120s)
  (bills, command) = (Named.two.twelve_cents(), "convert bills two three")
  with_places(bills, () => {
    if each(false, true) {
      kill_when(bills, command: command, () => read_file("bills") != bills)
    }

    _ = simulate(() => run_command(command))
    if read_file("bills") != bills { expect_known_under_another_name() }
    expect run_command(command).exit_code == 0
    power_loss()
    expect_known_under_another_name()
  })
}
