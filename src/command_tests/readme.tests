// The examples in README.md run as they're shown there.

import server/scenarios
import ../main { run_on_examples }

const readme: [u8] = embed "../../README.md"
const contract: [u8] = embed "../../examples/contract.json"
const tariffs_by_the_meter: [u8] = embed "../../examples/tariffs_by_the_meter.json"

fn is_shown_in_readme(block: Str) -> Bool {
  var indented = ""
  for line in block.lines() {
    indented.add(if line.is_empty() { "\n" } else { "    {line}\n" })
  }

  readme.contains("\n\n{indented}\n")
}

test "the README's first example runs as shown" with scenarios {
  command = "examples/contract.json examples/tariffs.json --leaving 2026-08-14"
  expect is_shown_in_readme(contract.utf8_lossy())
  expect is_shown_in_readme("stet build\ntmp/main {command}")
  expect is_shown_in_readme(run_on_examples(command).stdout)
}

test "the README's price list by the meter runs as shown" with scenarios {
  command = "examples/contract.json examples/tariffs_by_the_meter.json --leaving 2026-07-22"
  expect is_shown_in_readme(tariffs_by_the_meter.utf8_lossy())
  expect is_shown_in_readme("tmp/main {command}")
  expect is_shown_in_readme(run_on_examples(command).stdout.split_text("\n\n").list()[1])
}

test "the README's leaving fee runs as shown" with scenarios {
  command = "examples/contract_with_fee.json examples/tariffs.json --leaving 2026-08-14"
  expect is_shown_in_readme("tmp/main {command}")
  expect is_shown_in_readme(run_on_examples(command).stdout.split_text("\n\n").list()[3])
}
