// Every record keeps its number and its kind, including a header or a trailer of any length.
import server/scenarios { CommandResult, read_file, run_command }
import ./helpers/billing {
  convert_bills, lines_of, look_up, new_mixed, odd_lengths, old_mixed, with_kinds, with_lengths,
}
import ./helpers/outcomes { counted, expect_lookups, expect_to_finish, expect_untouched, refused }

test "a header, mixed records and a trailer are each converted by their own fields" with scenarios {
  with_kinds(old_mixed, () => {
    expect_lookups(lines_of(new_mixed))
    expect run_command("convert bills old new --batch-bytes {each(1, 34, 1000)}")
      == CommandResult { stdout: "5 records converted\n" }
    expect read_file("bills") == new_mixed
    expect_lookups(lines_of(new_mixed))
    expect run_command("status bills").stdout == "finished: 5 of 5 records converted\n"
  })
}

test "a tag that's unknown, or out of its place, makes a misfit" with scenarios {
  (right, wrong, number) = each(
    ("RM", "XM", 3),
    ("HDR", "BDR", 1),
    ("BAn", "HDR", 2),
    ("BBo", "TRL", 4),
    ("TRL", "HDR", 5),
  )
  bills = old_mixed.replace(right, wrong)
  misfit = "record {number}: it doesn't start with a tag that the old layout allows there"
  with_kinds(bills, () => {
    for command in ["check bills old new", convert_bills] {
      expect run_command(command) == refused("1 record can't be converted\n  {misfit}")
    }

    expect look_up(number) == refused(misfit)
    expect_untouched(bills)
  })
}

test "a file has to be a header, whole body records and a trailer" with scenarios {
  bills = old_mixed[..each(0, 10, 12, 24, 49, 63)]
  with_kinds(bills, () => {
    for command in ["check bills old new", "lookup bills old new 1", convert_bills] {
      expect run_command(command) == refused(
        "the file's {bills.size} bytes aren't a 10-byte header, "
          + "then a whole number of 13-byte records, then a 15-byte trailer"
      )
    }

    expect_untouched(bills)
  })
}

test "after any fault, mixed records keep their numbers and kinds, and their controls"
    with scenarios {
  set_time_limit(120s)
  with_kinds(old_mixed, () => {
    _ = simulate(() => run_command("convert bills old new --batch-bytes 34"))
    expect_lookups(lines_of(new_mixed))
    expect_to_finish(new_mixed)
  })
}

test "a header and a trailer of any length convert around a body of any length" with scenarios {
  with_lengths(each(odd_lengths), each(0, 1, 2, 7), new_records => {
    expect run_command(convert_bills).stdout == "{counted(new_records.size)} converted\n"
    expect read_file("bills") == new_records.join("")
  })
}

test "after any fault, a header and a trailer can be looked up, and the job finished"
    with scenarios {
  set_time_limit(120s)
  with_lengths(each(odd_lengths), 3, new_records => {
    _ = simulate(() => run_command(convert_bills))
    expect_lookups(new_records)
    expect run_command("status bills").exit_code == 0
    expect_to_finish(new_records.join(""))
  })
}

test "a lookup of a header or a trailer is right when a conversion overtakes it" with scenarios {
  set_time_limit(120s)
  with_lengths(odd_lengths[each(0, 3)], 1, _ => {
    scenarios.check_concurrent("lookup bills old new {each(1, 3)}", convert_bills)
  })
}
