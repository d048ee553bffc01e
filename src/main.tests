// These tests run the real main on a simulated machine.
import server/scenarios { CommandResult, read_file, run_command, write_file }

const old_layout = "name text 3\ndue amount 5 places=2 sign=floating\nending=lf\n"
const new_layout = "name text 4\ndue amount 8 places=3 point=dot sign=trailing\nending=lf\n"

// The old records have 9 bytes, and the new ones 13.
const old_bills = "Ann00125\nBo -0999\nCy      \nDee-0000\nEd    42\nFay99999\nGus00000\nHal  -70\n"

// Runs a test's commands on a machine that has the two layouts, and these records in `bills`.
fn with_bills(bills: Str, scene: fn()) {
  scenarios.run(main, autostart: false, files: [("old", old_layout), ("new", new_layout)], () => {
    write_file("bills", bills)
    scene()
  })
}

fn refused(message: Str) -> CommandResult {
  CommandResult { exit_code: 1, stderr: "widen: {message}\n" }
}

test "check counts the records and changes nothing" with scenarios {
  with_bills(old_bills, () => {
    expect run_command("check bills old new") == CommandResult {
      stdout: "8 records can be converted, and the file will grow by 32 bytes\n",
    }

    expect read_file("bills") == old_bills
  })
}

test "check lists the records that don't fit" with scenarios {
  with_bills("Ann0x125\nBo 00001\nCy 00001 ", () => {
    expect run_command("check bills old new") == refused("""
      2 records can't be converted
        record 1: due "0x125" isn't an amount in the old layout
        record 3: it doesn't end as the old layout says
      """)

    write_file("bills", "Ann0x125\n".repeat(23))
    expect run_command("check bills old new").stderr.ends_with("old layout\n  and 3 more\n")

    write_file("bills", "Ann00125\nBo")
    expect run_command("check bills old new")
      == refused("the file's 11 bytes aren't a whole number of 9-byte records")
  })
}

test "a wrong command line or layout exits with 2, and a missing file with 3" with scenarios {
  with_bills(old_bills, () => {
    write_file("bad", "name text 3\ndue amount 0\n")
    expect run_command("check bills old").exit_code == 2
    expect run_command("check bills old missing").exit_code == 2
    expect run_command("check bills old bad").stderr.starts_with("widen: bad: line 2: a width")
    expect run_command("check bills new old") == CommandResult {
      exit_code: 2,
      stderr: "widen: the new layout's records are shorter than the old one's\n",
    }

    expect run_command("check missing old new")
      == CommandResult { exit_code: 3, stderr: "widen: ./missing: no such file or folder\n" }
  })
}
