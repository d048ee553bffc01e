// A converted file isn't taken for old records, with its journal or without it.
import server/scenarios { CommandResult, main_host, power_loss, read_file, run_command, write_file }
import ./helpers/billing {
  Named, convert_and_remove, convert_bills, letters_converted, look_up, with_letters, with_places,
}
import ./helpers/machine { has_journal, rename }
import ./helpers/outcomes {
  already_converted, changed_since, expect_harmless_refusal, expect_letters_once, expect_no_journal,
  expect_to_finish, refused,
}
import ./helpers/stops { kill_at, kill_when }

fn Named.twelve_cents(self) -> Text {
  "{"Ann".pad_end(@id_width)}{(12 * 10.pow(@places - 2)).zero_pad(6)}\n"
}

type Verb = check | lookup | convert

// How a finished file comes to have no journal beside it.
type Parting = by_option | by_hand | by_renaming

data Step { verb: Verb, from: Named, to: Named, parting: Parting }

type Steps = List<Step> where it.size <= 20

fn Step.command(self, name: Str) -> Text {
  "{@verb.name} {name} {@from.name} {@to.name}" + match @verb {
    :check => ""
    :lookup => " 1"
    :convert => if @parting is :by_option { " --remove-journal" } else { "" }
  }
}

// Returns the file's name from now on.
fn Parting.apply(self, name: Str) -> Text {
  if self is :by_hand { scenarios.remove_file("{name}.widen") }
  if self is not :by_renaming { return name }
  rename(name, "{name}2")
  "{name}2"
}

fn expect_known_under_another_name() {
  rename("bills", "moved")
  stderr = run_command("check moved two three").stderr
  expect stderr.contains("already converted") or stderr.contains("moved.widen is missing")
  rename("moved", "bills")
}

test "a file is never converted twice, even if it would pass the check again" with scenarios {
  with_letters(() => {
    for _ in 0..2 { expect_to_finish("a b c d ") }

    write_file("bills", "a b c d e ")
    expect run_command(convert_bills) == refused(changed_since)
  })
}

test "a file with a receipt isn't converted again, and is looked up as it is" with scenarios {
  with_letters(() => {
    expect run_command(convert_bills) == letters_converted
    scenarios.remove_file("bills.widen")
    expect run_command(convert_bills) == letters_converted
    expect_letters_once()
    expect not has_journal()
  })
}

test "a finished file that's renamed isn't converted again" with scenarios {
  with_places("Ann001250\n", () => {
    expect run_command("convert bills two three").exit_code == 0
    rename("bills", "done")
    expect run_command("convert done two three") == CommandResult { stdout: "1 record converted\n" }
    expect read_file("done") == "Ann012500\n"
  })
}

test "after any fault, a converted file isn't taken for old records under another name"
    with scenarios {
  set_time_limit(120s)
  (bills, command) = (Named.two.twelve_cents(), "convert bills two three")
  with_places(bills, () => {
    if each(false, true) {
      kill_when(bills, command: command, () => read_file("bills") != bills)
    }

    _ = simulate(() => run_command(command))
    if read_file("bills") != bills { expect_known_under_another_name() }
    expect run_command(command).exit_code == 0
    power_loss()
    expect_known_under_another_name()
  })
}

test "an untouched converted file is refused under an earlier layout" with scenarios {
  converted = CommandResult { stdout: "2 records converted\n" }
  with_places("Ann000012\nBo 000099\n", () => {
    expect run_command("convert bills two three --remove-journal") == converted
    expect_harmless_refusal("convert bills two wide", already_converted)
    expect_harmless_refusal("check bills two three", already_converted)
    expect run_command("convert bills three four --remove-journal") == converted
    expect_harmless_refusal("lookup bills two wide 1", already_converted)
    expect run_command("convert bills four four --remove-journal") == converted
    expect_harmless_refusal("convert bills two three --remove-journal", already_converted)
    expect run_command("lookup bills four four 2") == CommandResult { stdout: "Bo 009900\n" }

    write_file("bills", "Cy 000500\n")
    expect run_command("check bills two wide").stdout
      == "1 record can be converted, and the file will grow by 1 byte\n"
  })
}

test "whatever commands follow a conversion, an amount keeps its value" (
  parting: Parting,
  steps: Steps,
) with scenarios {
  with_places(Named.two.twelve_cents(), () => {
    var last = Step { verb: :convert, from: :two, to: :three, parting }
    expect run_command(last.command("bills")).exit_code == 0
    var name = parting.apply("bills")
    for step in steps {
      if step.to.id_width < step.from.id_width { continue }  // A record can't get shorter.
      is_repeat = step.verb is not :check and (step.from, step.to) == (last.from, last.to)
      if step.from == last.to or is_repeat {
        outcome = run_command(step.command(name))
        expect outcome.exit_code == 0
        if step.verb is :lookup { expect outcome.stdout == step.to.twelve_cents() }
        if step.verb is :convert {
          last = step
          name = step.parting.apply(name)
        }
      } else {
        expect_harmless_refusal(step.command(name), already_converted)
      }

      expect read_file(name) == last.to.twelve_cents()
    }
  })
}

// Reserving space and cutting it off again changes the file's time, though not its records.
test "a converted file is still known for one after a further conversion is undone" with scenarios {
  set_time_limit(120s)
  with_places(Named.two.twelve_cents().repeat(1000), () => {
    expect run_command("convert bills two three --remove-journal").exit_code == 0
    main_host().edit_disk(fake => { fake.max_file_size = 10_500 })
    further = "convert bills three wide --batch-bytes 11"
    _ = simulate(() => run_command(further))
    expect run_command(further).stderr.contains("the space can't be reserved")
    power_loss()
    expect_harmless_refusal("convert bills two four --batch-bytes 1000", already_converted)
    expect run_command("convert bills two three --batch-bytes 1000").exit_code == 0
    expect read_file("bills") == Named.three.twelve_cents().repeat(1000)
  })
}

test "so it is under another name, wherever a further conversion or its resume stops"
    with scenarios {
  set_time_limit(120s)
  further = "convert bills three wide"
  with_places(Named.two.twelve_cents(), () => {
    expect run_command("convert bills two three --remove-journal").exit_code == 0
    var operation = 1
    while not has_journal() and kill_at(operation, further) { operation += 1 }

    _ = simulate(() => run_command(further))
    if read_file("bills") != Named.wide.twelve_cents() { expect_known_under_another_name() }
  })
}

test "next month's file is converted, whether it's moved in or written over" with scenarios {
  next_month = each("efgh", "efghijkl", "a b c d ")
  with_letters(() => {
    expect run_command(convert_and_remove) == letters_converted
    scenarios.wait(1s)
    name = each("bills", "incoming")
    write_file(name, next_month)
    if name != "bills" { rename(name, "bills") }

    expect look_up(2) == CommandResult { stdout: "{next_month[1..2]} " }
    expect run_command(convert_and_remove).stdout == "{next_month.size} records converted\n"
    expect read_file("bills") == next_month.char_list().map(letter => "{letter} ").join("")
    expect_no_journal()
  })
}
