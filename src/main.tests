// These tests, and those in src/scenarios, run the real main on a simulated machine.
import server/scenarios { CommandResult, run_command, write_file }
import ./scenarios/helpers/billing { new_bills, old_bills, with_bills }
import ./scenarios/helpers/machine { has_journal }
import ./scenarios/helpers/outcomes { expect_to_finish }

pub fn with_machine(files: [(Str, [u8])], scene: fn()) {
  scenarios.run(main, autostart: false, files: files, () => scene())
}

test "a wrong command line or layout exits with 2, and a missing file with 3" with scenarios {
  with_bills(old_bills, () => {
    write_file("bad", "name text 3\ndue amount 0\n")
    expect run_command("check bills old").exit_code == 2
    expect run_command("check bills old missing").exit_code == 2
    expect run_command("check bills old bad").stderr.starts_with("widen: bad: line 2: a width")
    expect run_command("check bills new old") == CommandResult {
      exit_code: 2,
      stderr: "widen: the new layout's records are shorter than the old one's\n",
    }

    expect run_command("check missing old new")
      == CommandResult { exit_code: 3, stderr: "widen: missing: no such file or folder\n" }
  })
}

test "only convert takes --remove-journal" with scenarios {
  with_bills(old_bills, () => {
    expect_to_finish(new_bills)
    for command in ["check bills old new", "lookup bills old new 1", "status bills"] {
      expect run_command("{command} --remove-journal").exit_code == 2
    }

    expect has_journal()
  })
}
