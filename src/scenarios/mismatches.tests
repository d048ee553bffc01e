// A journal is only used with its own layouts, and its own file or an exact copy.
import file_details
import server/scenarios { CommandResult, main_host, read_file, run_command, write_file }
import /src/journal
import ./helpers/billing {
  convert_bills, lines_of, look_up, new_bill, new_bills, new_kinds, new_layout, old_bills,
  old_kinds, old_layout, old_mixed, with_bills, with_kinds, with_letters, with_places,
}
import ./helpers/machine {
  bills_contain, current_bills, has_journal, journal_bytes, journal_state, move_in, start_afresh,
  write_layouts,
}
import ./helpers/outcomes {
  added_to, changed_since, expect_harmless_refusal, expect_lookups, expect_to_finish, other_file,
  other_layouts, refused,
}
import ./helpers/stops {
  Snapshot, kill_once, kill_once_letters_are_written, kill_when, snapshots_of,
}

// With no line endings, any run of digits passes for a record, so only the journal can tell.
fn plain_amounts(width: Int) -> Text {
  List.filled_by(1200, index => (index * 7919).zero_pad(width)).join("")
}

fn with_plain_amounts(scene: fn()) {
  with_bills(plain_amounts(8), () => {
    write_layouts("due amount 8", "due amount 10")
    scene()
  })
}

const convert_amounts = "convert bills old new --batch-bytes 2000"

// The amount gains a decimal place from a filler, so the file keeps its size.
fn write_filler_layouts(note_width: Int) {
  write_layouts(
    "note text {note_width}\ndue amount 3 places=2\nfiller text 2",
    "note text {note_width}\ndue amount 4 places=3\nfiller text 1",
  )
}

fn expect_mismatch(layouts: Str) {
  for command in ["status bills", "lookup bills {layouts} 1", "convert bills {layouts}"] {
    expect_harmless_refusal(command, other_file)
  }
}

// Tries records that grow, records that keep their size, and a header and a trailer. The scene is
// given each stop that leaves a batch in the journal, and the converted file.
fn with_each_journaled_stop(scene: fn(Snapshot, Str)) {
  same_size = old_layout.replace("floating", "floating pad=spaces")
  (from, to, bills): (Str, Str, Str) = each(
    (old_layout, new_layout, old_bills),
    (old_layout, same_size[..], old_bills),
    (old_kinds, new_kinds, old_mixed),
  )
  with_bills(bills, () => {
    write_layouts(from, to)
    snapshots = snapshots_of(convert_bills)
    converted = current_bills()
    for snapshot in snapshots {
      write_file("bills.widen", snapshot.log)
      if journal_state().progress.journaled > 0 { scene(snapshot, converted) }
    }
  })
}

test "a resume needs the same layouts, however they're spelled" with scenarios {
  with_bills(old_bills, () => {
    kill_once(:journaled_batch_written)
    write_file("new", new_layout.replace("places=3", "places=2"))
    expect run_command(convert_bills) == refused(other_layouts)
    write_file("new", "# wider\n" + new_layout.replace("sign=", "  pad=zeros sign="))
    expect run_command("convert bills old new --batch-bytes 1").exit_code == 0
    expect read_file("bills") == new_bills
  })
}

test "to a resume, changed kinds, tags or controls are other layouts" with scenarios {
  (was, now) = each(
    ("reading", "usage"),
    (" R]", " U]"),
    ("HDR", "HED"),
    (" counts=bill", ""),
    ("counts=bill", "counts=reading"),
    ("bill.due", "reading.kwh"),
  )
  with_kinds(old_mixed, () => {
    kill_when(old_mixed, () => bills_contain("115.510+"))
    write_layouts(old_kinds.replace(was, now), new_kinds.replace(was, now))
    expect_harmless_refusal(convert_bills, other_layouts)
  })
}

test "an interrupted reservation isn't cut off another file, or for other layouts" with scenarios {
  with_bills(old_bills, () => {
    kill_once(:reserved)
    reserved = current_bills()

    write_file("bills", each(reserved.replace("Ann", "Amy"), copy old_bills[..63]))
    expect_harmless_refusal(convert_bills, other_file)

    write_file("bills", reserved)
    write_file("new", new_layout.replace("places=3", "places=2"))
    expect_harmless_refusal(convert_bills, other_layouts)
  })
}

test "a resume refuses a file whose size, unmoved records or moved ones have changed"
    with scenarios {
  with_bills(old_bills, () => {
    kill_once(:journaled_batch_written)
    halfway = current_bills()
    (changed, message): (Text, Text) = each(
      (halfway.replace("Ann", "Amy"), other_file),
      (halfway.replace("Gus 000", "Guy 000"), other_file),
      (halfway[..halfway.size - 1], other_file),
      (halfway + "\0", added_to(halfway.size)),
    )
    write_file("bills", changed)
    expect_harmless_refusal(convert_bills, message)

    write_file("bills", halfway)
    expect_to_finish(new_bills)
  })
}

test "a converted file is refused once its first 4 KiB have changed" with scenarios {
  at = each(0, 4095)
  with_bills(old_bills.repeat(50), () => {
    expect_to_finish(new_bills.repeat(50))
    converted = current_bills()
    write_file("bills", "{converted[..at]}x{converted[at + 1..]}")
    expect_harmless_refusal(convert_bills, changed_since)
    expect look_up(1) == refused(changed_since)
  })
}

test "a backup that's restored halfway isn't taken for the half-converted file" with scenarios {
  // With the second layout, the file's size stays the same.
  (layout, converted) = each(
    (new_layout, "Hal 000.700-"),
    (old_layout.replace("floating", "floating pad=zeros"), "Ed 00042"),
  )
  with_bills(old_bills, () => {
    write_file("new", layout)
    kill_when(old_bills, () => bills_contain(converted) and not bills_contain("Ed    42"))
    write_file("bills", old_bills)
    expect run_command(convert_bills) == refused(other_file)
    expect read_file("bills") == old_bills
  })
}

test "a restored backup is noticed even if converting leaves its first 4 KiB as they were"
    with scenarios {
  backup = "{"n".repeat(5000)}012  "
  with_bills(backup, () => {
    write_filler_layouts(5000)
    expect_to_finish(backup.replace("012 ", "0120"))
    write_file("bills", backup)
    expect_harmless_refusal(convert_bills, changed_since)
  })
}

test "a restored backup is noticed when the only kind that grows has no records" with scenarios {
  backup = "{"n".repeat(5000)}012"
  with_bills(backup, () => {
    write_layouts(
      "[header]\nnote text 5000\ndue amount 3\n[bill]\nname text 1",
      "[header]\nnote text 5000\ndue amount 3 places=1\n[bill]\nname text 2",
    )
    expect_to_finish(backup.replace("012", "120"))
    write_file("bills", backup)
    expect_harmless_refusal(convert_bills, changed_since)
  })
}

test "a restored backup is resumed just if no record that has moved was changed" with scenarios {
  set_time_limit(120s)
  note = "n".repeat(each(1, 2100, 5000))
  size = note.size + 5
  billed = each(0..6)  // The other amounts are blank, which is the same in both layouts.
  backup =
    List.filled_by(6, index => note + if index == billed { "012  " } else { "     " }).join("")
  command = "convert bills old new --batch-bytes {2 * size}"
  with_bills(backup, () => {
    write_filler_layouts(note.size)
    for snapshot in snapshots_of(command) {
      write_file("bills", backup)
      write_file("bills.widen", snapshot.log)
      is_safe = billed < journal_state().progress.pending
      expect run_command(command).exit_code == if is_safe { 0 } else { 1 }
      expect read_file("bills") == if is_safe { backup.replace("012 ", "0120") } else { backup }
    }
  })
}

// The file is long enough for the part that the journal samples to stay the same.
test "records that have moved aren't cut off if an earlier journal is restored" with scenarios {
  bills = old_bills.repeat(200)
  with_bills(bills, () => {
    kill_when(bills, () => has_journal())
    reserving = journal_bytes() else []
    kill_once(:first_batch_written, bills)
    write_file("bills.widen", reserving)
    expect_harmless_refusal(convert_bills, added_to(bills.size), may_reopen: true)
  })
}

test "an earlier copy of the journal is refused once its unmoved records are overwritten"
    with scenarios {
  set_time_limit(120s)
  with_plain_amounts(() => {
    snapshots = snapshots_of(convert_amounts)
    write_file("bills", snapshots[snapshots.size / 2].bills)
    write_file("bills.widen", snapshots[snapshots.size / 4].log)
    expect_harmless_refusal(convert_bills, other_file)
    expect look_up(900) == refused(other_file)
  })
}

test "a journal is resumed just if the file still has what that journal relies on" with scenarios {
  set_time_limit(120s)
  (old_amounts, new_amounts) = (plain_amounts(8), plain_amounts(10))
  with_plain_amounts(() => {
    snapshots = snapshots_of(convert_amounts)
    for log in Set.of(snapshots.map(snapshot => snapshot.log)) {
      for bills in Set.of(snapshots.map(snapshot => snapshot.bills)) {
        write_file("bills", bills)
        write_file("bills.widen", log)
        state = journal_state()
        (pending, journaled) = (state.progress.pending, state.progress.journaled)
        first = pending - journaled
        unwritten = old_amounts[..pending * 8] + "\0".repeat(pending * 2)
        written = unwritten[..first * 10] + new_amounts[first * 10..pending * 10]
        is_safe = bills.starts_with(old_amounts[..first * 8])
          and (journaled == 0 or bills.starts_with(unwritten) or bills.starts_with(written))
          and match state.stage {
            :reserving => bills[old_amounts.size..].bytes.all(byte => byte == 0)
            :moving =>
              bills.size == new_amounts.size and bills.ends_with(new_amounts[pending * 10..])
          }

        expect run_command(convert_amounts).exit_code == if is_safe { 0 } else { 1 }
        expect read_file("bills") == if is_safe { new_amounts } else { bills }
      }
    }
  })
}

// Converting changes none of the bytes that the journal samples.
test "an unfinished journal doesn't make another, converted file pass for old records"
    with scenarios {
  set_time_limit(120s)
  zeros = "Ann000000\n".repeat(1000)
  command = "convert bills two three --batch-bytes 5000"
  with_places("{zeros}Bo 000012\n{zeros}", () => {
    logs = Set.of(snapshots_of(command).map(snapshot => snapshot.log))
    start_afresh("{zeros}Cy 000034\n{zeros}")
    expect run_command(command).exit_code == 0
    for log in logs {
      write_file("bills.widen", log)
      if not journal_state().has_moved_all() { expect_mismatch("two three") }
    }
  })
}

// The journal was moved to another disk to save room, and that disk isn't mounted.
test "a link to a journal that's out of reach isn't taken for no journal" with scenarios {
  with_letters(() => {
    kill_once_letters_are_written()
    scenarios.remove_file("bills.widen")
    main_host().run_function(() => file_details.make_symlink("spare/journal", "bills.widen"))

    failure = CommandResult { exit_code: 3, stderr: "widen: bills.widen: no such file or folder\n" }
    expect look_up(2) == failure
    for _ in 0..2 { expect run_command(convert_bills) == failure }
    expect read_file("bills") == "a b c d "
  })
}

test "a resume doesn't put the journal's records in a corrected file" with scenarios {
  (ann, bo) = ("Ann001250\n", "Bo 000999\n")
  (bills, corrected) =
    each((ann.repeat(2), bo.repeat(2)), (ann.repeat(3000), ann.repeat(2999) + bo))
  with_places(bills, () => {
    command = "convert bills two three --batch-bytes 10000"
    kill_when(bills, command: command, () => bills_contain("Ann012500"))
    move_in(corrected)
    expect_mismatch("two three")
  })
}

test "a file that differs in any byte of a journaled record is refused, and an exact copy resumes"
    with scenarios {
  set_time_limit(120s)
  with_each_journaled_stop((snapshot, converted) => {
    journal.State { plan, progress, .. } = journal_state()
    for at in plan.shape.from.start(progress.first_journaled())..plan.shape.to.start(
      progress.pending
    ) {
      move_in("{snapshot.bills[..at]}8{snapshot.bills[at + 1..]}")
      expect_mismatch("old new")
    }

    move_in(snapshot.bills)
    expect run_command("status bills").exit_code == 0
    expect_lookups(lines_of(converted))
    expect_to_finish(converted)
  })
}

test "after any fault, an exact copy of a file of many blocks resumes" with scenarios {
  set_time_limit(120s)
  command = "convert bills old new --batch-bytes 6000"
  with_bills(old_bills.repeat(200), () => {
    _ = simulate(() => run_command(command))
    move_in(scenarios.read_file_bytes("bills") else [])
    expect run_command("status bills").exit_code == 0 and look_up(1) == new_bill(1)
    expect run_command(command).exit_code == 0 and read_file("bills") == new_bills.repeat(200)
  })
}
