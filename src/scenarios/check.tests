// What `check` says of a file.
import server/scenarios { CommandResult, read_file, run_command, write_file }
import ./helpers/billing { old_bills, set_first_digits, with_bills, with_letters }
import ./helpers/outcomes { refused }
import ./helpers/stops { count_operations, interrupt_at }

test "check counts the records and changes nothing" with scenarios {
  with_bills(old_bills, () => {
    expect run_command("check bills old new") == CommandResult {
      stdout: "8 records can be converted, and the file will grow by 32 bytes\n",
    }

    expect read_file("bills") == old_bills
  })
}

test "check writes a number of bytes as it does a number of records" with scenarios {
  (size, growth, partial): (Int, Str, Str) = each(
    (1, "1 byte", "1 byte isn't"),
    (999, "999 bytes", "999 bytes aren't"),
    (1000, "1,000 bytes", "1,000 bytes aren't"),
  )
  with_letters(() => {
    write_file("bills", "a".repeat(size))
    expect run_command("check bills old new").stdout.ends_with("will grow by {growth}\n")
    write_file("odd", "letter text 7")
    expect run_command("check bills odd odd")
      == refused("the file's {partial} a whole number of 7-byte records")
  })
}

test "check lists the records that don't fit" with scenarios {
  with_bills("Ann0x125\nBo 00001\nCy 00001 ", () => {
    expect run_command("check bills old new") == refused("""
      2 records can't be converted
        record 1: due "0x125" isn't an amount in the old layout
        record 3: it doesn't end as the old layout says
      """)

    write_file("bills", "Ann0x125\n".repeat(23))
    expect run_command("check bills old new").stderr.ends_with("old layout\n  and 3 more\n")

    write_file("bills", "Ann00125\nBo")
    expect run_command("check bills old new")
      == refused("the file's 11 bytes aren't a whole number of 9-byte records")
  })
}

test "check doesn't pass a file that changes while it's read" with scenarios {
  with_bills(old_bills, () => {
    var exit_codes = List<Int>()
    for operation in 1..=count_operations("check bills old new") + 1 {
      write_file("bills", old_bills)
      (outcome, _) =
        interrupt_at(operation, "check bills old new", () => set_first_digits([0], 'x'))
      exit_codes.push(outcome.exit_code)
    }

    // The change comes before the reading, then during it, and then after it.
    exit_codes.dedup()
    expect exit_codes == [1, 3, 0]
  })
}
