// A conversion only starts if every record fits and the space is reserved, and then needs no more.
import server/scenarios { CommandResult, main_host, power_loss, read_file, run_command, write_file }
import ./helpers/billing {
  convert_bills, lines_of, needed_bytes, new_bills, new_layout, odd_lengths, old_bills, with_bills,
  with_lengths,
}
import ./helpers/machine { bills_mode, current_mode, has_journal }
import ./helpers/outcomes { expect_no_mark, expect_to_finish, expect_untouched, refused }
import ./helpers/stops { afresh, interrupt_anywhere, kill_once, kill_when }

test "one record that won't fit stops the conversion from starting" with scenarios {
  var records = lines_of(old_bills.replace("Fay99999", "Fay09999"))
  index = each(0..8)
  records[index] = "Big10000\n"
  with_bills(records.join(""), () => {
    write_file("new", new_layout.replace("places=3", "places=4"))
    expect run_command(convert_bills) == refused("""
      1 record can't be converted
        record {index + 1}: due "10000" has too many digits for the new layout
      """)
    expect_untouched(records.join(""))
  })
}

// The change keeps the file's size, so only its time of modification gives it away.
test "a record that's spoiled before the journal is made stops the conversion from starting"
    with scenarios {
  spoiled = old_bills.replace("Ann00125", "Ann0x125")
  with_bills(old_bills, () => {
    (outcome, was_in_time) = interrupt_anywhere(afresh, convert_bills, () => {
      write_file("bills", spoiled)
      not has_journal()
    })

    if was_in_time != true { return }

    expect outcome.exit_code != 0
    expect_untouched(spoiled)
  })
}

test "the conversion needs room for the growth and the journal, and no more" with scenarios {
  with_bills(old_bills, () => {
    main_host().edit_disk(fake => { fake.free_bytes = needed_bytes - 1 })
    expect run_command(convert_bills)
      == refused("the space can't be reserved: 8368 bytes are needed, and 8367 are free")
    expect_untouched(old_bills)

    main_host().edit_disk(fake => { fake.free_bytes = needed_bytes })
    expect run_command(convert_bills).exit_code == 0
    expect read_file("bills") == new_bills
  })
}

test "the journal has room from the start for a header or a trailer that's longer than a batch"
    with scenarios {
  with_lengths(odd_lengths[each(1, 2)], 3, new_records => {
    needed = 13_193 + ["old", "new"].sum(name => read_file(name)?.size else 0)
    main_host().edit_disk(fake => { fake.free_bytes = needed - 1 })
    expect run_command(convert_bills) == refused(
      "the space can't be reserved: {needed} bytes are needed, and {needed - 1} are free"
    )

    main_host().edit_disk(fake => { fake.free_bytes = needed })
    expect_to_finish(new_records.join(""))
  })
}

test "a reservation that fails is undone" with scenarios {
  bills = old_bills.repeat(200)
  limit = each(100, 15_000)  // The first stops the journal, and the second the records.
  with_bills(bills, () => {
    main_host().edit_disk(fake => { fake.max_file_size = limit })
    outcome = run_command(convert_bills)
    expect outcome.exit_code == 1 and outcome.stderr.contains("the space can't be reserved")
    expect_untouched(bills)
  })
}

test "a reservation that fails is undone after any fault, with its protection" with scenarios {
  set_time_limit(120s)
  bills = old_bills.repeat(200)
  with_bills(bills, () => {
    main_host().edit_disk(fake => { fake.max_file_size = 15_000 })
    _ = simulate(() => run_command(convert_bills))
    expect run_command(convert_bills).exit_code == 1
    power_loss()
    expect read_file("bills") == bills and current_mode() == bills_mode
    expect_no_mark()
  })
}

test "once it has begun, a conversion needs no more space" with scenarios {
  with_bills(old_bills, () => {
    kill_once(:first_batch_written)
    main_host().edit_disk(fake => { fake.free_bytes = 0 })
    expect_to_finish(new_bills)
  })
}

test "a half-made journal doesn't take the room that the next run needs" with scenarios {
  with_bills(old_bills, () => {
    main_host().edit_disk(fake => { fake.free_bytes = needed_bytes })
    kill_when(old_bills, () => not (read_file("bills.widen-draft") else "").is_empty())
    expect run_command(convert_bills) == CommandResult { stdout: "8 records converted\n" }
  })
}

test "room that's enough for one run is enough after any fault" with scenarios {
  set_time_limit(120s)
  with_bills(old_bills, () => {
    main_host().edit_disk(fake => { fake.free_bytes = needed_bytes })
    _ = simulate(() => run_command(convert_bills))
    expect_to_finish(new_bills)
  })
}
