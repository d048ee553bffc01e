// An amount keeps its exact value and its sign, or else the conversion never starts.
import server/scenarios { CommandResult, read_file, run_command }
import ./helpers/billing { look_up, thousandths, with_thousandths }
import ./helpers/outcomes { expect_untouched, refused }

test "amounts can lose a zero, and change their point, sign and padding" with scenarios {
  with_thousandths(thousandths, () => {
    expect run_command("convert bills old new") == CommandResult { stdout: "3 records converted\n" }
    expect read_file("bills") == "Ann       12,50\nBo        -0,00\nCy             \n"
    expect look_up(2) == CommandResult { stdout: "Bo        -0,00\n" }
    expect look_up(4) == refused("the file has only 3 records")
    expect run_command("check bills old new") == refused("the file's conversion has already begun")
  })
}

test "an amount is never rounded" with scenarios {
  bills = thousandths.replace("+012500", "+012505")
  with_thousandths(bills, () => {
    expect run_command("convert bills old new") == refused("""
      1 record can't be converted
        record 1: due "+012505" would lose a decimal digit in the new layout
      """)
    expect_untouched(bills)
    expect run_command("status bills") == CommandResult { stdout: "not begun\n" }
    expect run_command("check bills new old") == CommandResult {
      exit_code: 2,
      stderr: "widen: the new layout's records are shorter than the old one's\n",
    }
  })
}
