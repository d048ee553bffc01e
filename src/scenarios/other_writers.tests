// What another program adds is kept, and a record that it spoils can be mended.
import server/scenarios { CommandResult, read_file, run_command, write_file }
import ./helpers/billing {
  convert_bills, new_bills, new_mixed, old_bills, old_mixed, set_first_digits, with_bills,
  with_kinds,
}
import ./helpers/machine { bills_contain, current_bills, has_journal, start_afresh }
import ./helpers/outcomes {
  added_to, expect_harmless_refusal, expect_to_finish, expect_untouched, refused,
}
import ./helpers/stops {
  afresh, find_kill, has_reached, interrupt_anywhere, interrupt_at, kill_at, kill_once, kill_when,
}

// Returns the number of the file operation by which a resume cuts off an interrupted reservation.
fn operation_of_cut() -> Int {
  for operation in 1..100 {
    kill_once(:reserved)
    expect kill_at(operation + 1, convert_bills)
    if not has_reached(:reserved) { return operation }
  }

  panic("a resume cuts off the reservation")
}

// Of 1,200 records, these are spoiled after the check, and are then mended to have a new amount.
fn expect_mending_to_work(indexes: [Int]) {
  command = "convert bills old new --batch-bytes 3900"
  bills = "Ann00125\n".repeat(1200)
  with_bills(bills, () => {
    once_reserved = find_kill(bills, command, () => has_reached(:reserved))
    start_afresh(bills)
    (stopped, _) = interrupt_at(once_reserved, command, () => set_first_digits(indexes, 'x'))
    expect stopped.exit_code == 1 and stopped.stderr.starts_with("widen: record ")
    if each(false, true) { expect run_command(command) == stopped }

    set_first_digits(indexes, '7')
    expect run_command(command) == CommandResult { stdout: "1,200 records converted\n" }
    expect read_file("bills")
      == List.filled_by(1200, index => "Ann {7 * Int(indexes.has(index))}01.250+\n").join("")
  })
}

test "a record that another program adds is never lost, whenever it comes" with scenarios {
  with_bills(old_bills, () => {
    (outcome, added) = interrupt_anywhere(afresh, convert_bills, () => {
      write_file("bills", "{current_bills()}Ivy00001\n")
    })

    if added is none { return }

    if outcome.exit_code == 0 {
      expect read_file("bills") == new_bills + "Ivy 000.010+\n"
        or read_file("bills") == new_bills + "Ivy00001\n"
      return
    }

    expect bills_contain("Ivy00001\n")

    // Doing as the message says lets the conversion finish.
    if outcome.stderr.cut_text("its first ").1?.words().first()?.to_int() is some(own_size) {
      write_file("bills", current_bills()[..own_size])
      expect_to_finish(new_bills)
    } else {
      expect_untouched(old_bills + "Ivy00001\n")
    }
  })
}

test "records that are added after an interrupted reservation aren't cut off" with scenarios {
  with_bills(old_bills, () => {
    kill_when(old_bills, () => has_journal())
    write_file("bills", old_bills + "Ivy00001\n")
    expect run_command(convert_bills) == refused(added_to(72))
    expect read_file("bills") == old_bills + "Ivy00001\n"
  })
}

// Linux has no call that tests a file's size and cuts it in one step, so this ends just short of
// it.
test "a record that's added while a reservation is being undone isn't cut off" with scenarios {
  set_time_limit(120s)
  with_bills(
    old_bills,
    () => for operation in 1..operation_of_cut() {
      kill_once(:reserved)
      added = "{current_bills()}Ivy00001\n"
      (outcome, _) = interrupt_at(operation, convert_bills, () => write_file("bills", added))
      expect read_file("bills") == added and outcome.exit_code != 0
      expect_harmless_refusal(convert_bills, added_to(old_bills.size))
    },
  )
}

test "a record that's spoiled after the check stops the conversion until it's mended"
    with scenarios {
  bills = old_bills.repeat(200)
  with_bills(bills, () => {
    kill_once(:first_batch_written, bills)
    set_first_digits([800], 'x')
    expect run_command(convert_bills)
      == refused(`record 801: due "x0125" isn't an amount in the old layout`)

    set_first_digits([800], '0')
    expect_to_finish(new_bills.repeat(200))
  })
}

test "a spoiled record can be mended even if the journal has sampled it" with scenarios {
  expect_mending_to_work([0])
}

test "any run of spoiled records can be mended at once" with scenarios {
  first = each(0, 299, 454, 455, 600, 744, 899, 1199)
  count = min(each(1, 2, 500, 1200), 1200 - first)
  expect_mending_to_work(List.filled_by(count, offset => first + offset))
}

test "a tag that's spoiled after the check stops the conversion until it's mended" with scenarios {
  (right, wrong, number) = each(("HDR", "hdr", 1), ("RM", "rm", 3), ("TRL", "trl", 5))
  with_kinds(old_mixed, () => {
    once_reserved = find_kill(old_mixed, convert_bills, () => has_reached(:reserved))
    start_afresh(old_mixed)
    (stopped, _) = interrupt_at(
      once_reserved,
      convert_bills,
      () => write_file("bills", current_bills().replace(right, wrong)),
    )
    expect stopped.exit_code == 1 and stopped.stderr.starts_with("widen: record {number}: ")

    write_file("bills", current_bills().replace(wrong, right))
    expect_to_finish(new_mixed)
  })
}
