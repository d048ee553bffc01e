// A conversion that an earlier version of the program began can be finished by this one.
import codec
import server/scenarios { run_command, write_file }
import ./helpers/billing {
  convert_bills, is_half_converted, lines_of, new_bills, old_bills, with_bills,
}
import ./helpers/machine {
  bills_mode, current_bills, move_in, rename, replace_with_copy, set_mode, start_afresh,
}
import ./helpers/outcomes {
  already_converted, expect_harmless_refusal, expect_lookups, expect_protection, expect_to_finish,
  other_file,
}
import ./helpers/stops { has_reached }

// An earlier version of the program left these when it was killed.
fn with_earlier_version(state_hex: Str, scene: fn()) {
  var block = codec.from_hex(state_hex) else panic("it's hex")
  block.grow_to(4096, 0)
  with_bills("{old_bills[..52]}{new_bills[52..]}", () => {
    write_file("bills.widen", concat([block, block, "Ed    42\nFay99999\n"]))
    scene()
  })
}

fn with_first_version(scene: fn()) {
  hex =
    "776964656e206a6f75726e616c20310a4200427d6ce95407535d85771250288234d9704e85c0b2a41f3c358f5041"
      + "f5a63f1f949e9c436af0450283e544175a91a583e02f9de045e4090d081fb6564ed16dd19fde0282ed0c83e60206"
  with_earlier_version(hex, scene)
}

test "a conversion that the first version began can be read and finished" with scenarios {
  with_first_version(() => {
    expect_lookups(lines_of(new_bills))
    expect_to_finish(new_bills)
  })
}

test "a conversion that the last version without kinds began can be read and finished"
    with scenarios {
  hex =
    "776964656e206a6f75726e616c20310a5600776d2fd321724f90877712721e50288234d9704e859aafc0b2a4c141"
      + "3019f2011ff435d1d54a12f7331f949e9c436af0450283e544175a91a583e02f9de045e4090d081fb6564ed16dd1"
      + "9fde0282ed0c83e6020683a7179f5bc2c901e001"
  with_earlier_version(hex, () => {
    set_mode(0o540)
    expect_lookups(lines_of(new_bills))
    expect_to_finish(new_bills)
  })
}

test "a conversion that the first version began is protected before it goes on" with scenarios {
  set_time_limit(120s)
  with_first_version(() => {
    _ = simulate(() => run_command(convert_bills))
    if is_half_converted() and has_reached(:third_batch_written) { expect_protection() }
    expect_to_finish(new_bills)
  })
}

test "an earlier version's journal isn't resumed on a corrected file" with scenarios {
  with_first_version(() => {
    move_in(current_bills().replace("Fay99", "Fay88"))
    for command in [convert_bills, "lookup bills old new 6"] {
      expect_harmless_refusal(command, other_file)
    }
  })
}

test "repeating a finished conversion leaves a receipt on a file that has none" with scenarios {
  with_first_version(() => {
    if each(false, true) { start_afresh(old_bills) }
    expect_to_finish(new_bills)
    replace_with_copy(bills_mode)
    expect_to_finish(new_bills)
    rename("bills", "done")
    expect_harmless_refusal("check done old new", already_converted)
  })
}
