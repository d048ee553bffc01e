// No conversion starts unless every control agrees with the records, and afterward each still does.
import server/scenarios { CommandResult, run_command, write_file }
import ./helpers/billing { convert_bills, look_up, new_mixed, old_mixed, with_bills, with_kinds }
import ./helpers/machine { current_bills, rename, write_layouts }
import ./helpers/outcomes { expect_to_finish, expect_untouched, passed, refused }

fn expect_disagreement(message: Str) {
  bills = current_bills()
  for command in ["check bills old new", convert_bills] {
    expect run_command(command) == refused(message)
  }

  expect_untouched(bills)
}

test "check prints each control, before the conversion and after it" with scenarios {
  with_kinds(old_mixed, () => {
    expect run_command("check bills old new")
      == passed(5, 20, "trailer.bills agrees: 2\ntrailer.owed agrees: 115.51")
    expect_to_finish(new_mixed)
    rename("bills.widen", "kept")
    expect run_command("check bills new new")
      == passed(5, 0, "trailer.bills agrees: 2\ntrailer.owed agrees: 115.510")
  })
}

test "a negative zero agrees with an empty body" with scenarios {
  with_kinds("HDR202701\nTRL000-0000000\n", () => {
    expect run_command("check bills old new")
      == passed(2, 8, "trailer.bills agrees: 0\ntrailer.owed agrees: 0.00")
    expect_to_finish("HDR202701  \nTRL000000000000.000-\n")
  })
}

test "sums are exact past any machine integer and across places, and skip blanks" with scenarios {
  layout = """
    [header]
    all amount 2 counts=header,bill,fee
    net amount 45 places=3 sign=trailing sums=bill.due,fee.due
    fees amount 6 places=4 point=comma sign=leading sums=fee.due
    [bill B]
    due amount 41 places=2
    [fee FE]
    due amount 40 places=3 sign=floating
    """
  (whole, bill) = ("1{"9".repeat(39)}", "B{"9".repeat(41)}")
  with_bills("050{whole}975+-,0050{bill}{bill}{"B".pad_end(42)}FE{"-5".pad_start(40)}", () => {
    write_layouts(layout, layout.replace("all amount 2", "all amount 9"))
    expect run_command("check bills old new") == passed(5, 7, """
      header.all agrees: 5
      header.net agrees: {whole}.975
      header.fees agrees: -0.0050
      """)
  })
}

test "a control that disagrees stops the conversion from starting, but not a lookup"
    with scenarios {
  with_kinds(old_mixed.replace("11551", "11552"), () => {
    expect_disagreement("""
      1 control disagrees with the records
        trailer.owed says 115.52, and the records come to 115.51
      """)
    expect look_up(3) == CommandResult { stdout: "RM001  000004200\n" }
    expect look_up(5) == CommandResult { stdout: "TRL000020000115.520+\n" }
  })
}

test "every control that disagrees is named, and a blank one isn't a zero" with scenarios {
  with_kinds("HDR202701\nTRL001        \n", () => {
    expect_disagreement("""
      2 controls disagree with the records
        trailer.bills says 1, and the records come to 0
        trailer.owed is blank, and the records come to 0.00
      """)
  })
}

test "a sum that the control has no room for is shown whole" with scenarios {
  due = each("1.004", "-1.000", "1{"0".repeat(100_000)}1.004")
  with_bills("{due}100", () => {
    layout = "[bill]\ndue amount {due.size} places=3 point=dot sign=floating\n"
      + "[trailer]\nowed amount 3 places=2 sums=bill.due"
    for name in ["old", "new"] { write_file(name, layout) }
    expect_disagreement("""
      1 control disagrees with the records
        trailer.owed says 1.00, and the records come to {due.trim_suffix("0")}
      """)
  })
}

test "controls are only compared once every record fits" with scenarios {
  with_kinds(old_mixed.replace("012550", "01x550"), () => {
    expect run_command(convert_bills) == refused("""
      1 record can't be converted
        record 2: due "01x550" isn't an amount in the old layout
      """)
  })
}
