// Runs the real main on a simulated machine. The tests here are of the examples and the options,
// and the rest are in command_tests/, by subject.

import server/scenarios { CommandResult, run_command }

const examples = embed "../examples/"

// Runs the command on a machine that has just these files.
fn run_on(files: [(Str, [u8])], arguments: Str) -> CommandResult {
  var outcome: CommandResult? = none
  scenarios.run(main, autostart: false, files: files, () => { outcome = run_command(arguments) })
  outcome else panic("the command was run")
}

// Runs the command on the files "contract" and "tariffs". `options` begins with the leaving date.
pub fn leave(contract: Str, tariffs: [Text], options: Str) -> CommandResult {
  list = "[{tariffs.join(", ")}]"
  files = [("contract", contract.bytes), ("tariffs", list.bytes)]
  run_on(files, "contract tariffs --leaving {options}")
}

// Runs the command on the files in examples/, as it would be run from the project's top.
pub fn run_on_examples(arguments: Str) -> CommandResult {
  paths = examples.map(((name, _)) => "examples/{name}")
  var files = List<(Str, [u8])>()
  for index, example in examples { files.push((paths[index], example.1)) }
  run_on(files, arguments)
}

fn leave_example(options: Str) -> CommandResult {
  run_on_examples("examples/contract.json examples/tariffs.json --leaving {options}")
}

pub fn refused(exit_code: u8, message: Str) -> CommandResult {
  CommandResult { exit_code, stderr: "berth-refund: {message}\n" }
}

test "an owner sells up in August" with scenarios {
  expected = """
    Contract from 2026-04-01, leaving on 2026-08-14 after 135 nights

    Tariff                 First night  Last night  Nights       Price    Charge
    Summer month, to 10 m  2026-04-01   2026-05-31      61  2 x 590.00  1,180.00
    Summer week, to 10 m   2026-06-01   2026-06-14      14  2 x 185.00    370.00
    Summer night, to 10 m  2026-06-15   2026-06-19       5   5 x 34.00    170.00
    Summer month, to 13 m  2026-06-20   2026-08-13      55  2 x 720.00  1,440.00

    Perk         Used on     Standing    Charge
    Lift ashore  2026-05-09  not earned  260.00
    Hull wash    2026-05-10  earned        0.00

    Stays     3,160.00
    Perks       260.00
    Retained  3,420.00
    Prepaid   4,800.00
    Refund    1,380.00

    Leaving on    Refund  Difference
    2026-07-14  2,100.00     +720.00
    2026-08-07  1,514.00     +134.00
    2026-08-13  1,380.00        0.00
    2026-08-14  1,380.00              the date given
    2026-08-15  1,380.00        0.00
    2026-08-21  1,338.00      -42.00
    2026-09-14    890.00     -490.00
    2026-12-11      0.00   -1,380.00

    """
  expect leave_example("2026-08-14") == CommandResult { stdout: expected }
}

test "--compare chooses the other dates" with scenarios {
  output = leave_example("2026-08-14 --compare 2026-10-01 --compare 2026-04-01").stdout
  expect output.ends_with("""
    Leaving on    Refund  Difference
    2026-04-01  4,800.00   +3,420.00
    2026-08-14  1,380.00              the date given
    2026-10-01    890.00     -490.00

    """)
}

test "--all-dates compares the whole year" with scenarios {
  output = leave_example("2026-08-14 --all-dates").stdout
  (_, some(rows)) = output.cut_text("Difference\n") else panic("there's no comparison")
  expect rows.lines().size == 365
  expect rows.starts_with("2026-04-01  4,800.00") and rows.contains("\n2027-03-31      0.00")
  expect leave_example("2026-08-14 --all-dates --compare 2026-10-01").exit_code == 2
}

test "a date outside the contract's year exits with 1" with scenarios {
  expect leave_example("2026-03-31") == refused(1, "the contract doesn't start until 2026-04-01")
  expect leave_example("2027-04-01") == refused(1, "the contract runs its full year on 2027-04-01")
}

test "a missing file exits with 2" with scenarios {
  expect run_on_examples("examples/contract.json x --leaving 2026-08-14")
    == refused(2, "x: no such file or folder")
}
