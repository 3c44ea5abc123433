// berth-refund CONTRACT TARIFFS --leaving DATE
//
// Reads a contract and a marina's tariffs, and prints the refund that the berth library works out.

must only panic explicitly

import berth { Contract, Schedule, Tariff }
import cli
import io
import json { Json }
import system
import time { Date }

// Prints the refund for leaving an annual berth early, and how it differs for other dates.
data Options {
  contract: cli.File,   // the contract, with its changes and perks, as JSON
  tariffs: cli.File,    // the list of short-stay tariffs, as JSON
  leaving: Date,        // the day that the berth is given up, whose night isn't charged
  compare: List<Date>,  // compare with this date, in place of those nearby
  all_dates: Bool,      // compare with every leaving date of the year
} where compare.is_empty() or not all_dates, "use --compare or --all-dates, but not both"

Options is cli.Cli {
  contract as "CONTRACT"
  tariffs as "TARIFFS"
  leaving as "--leaving DATE"
  compare as "--compare DATE"
}

data BadInput { message: Text }

// Unknown fields are refused, since a misspelled limit would otherwise lift that limit unnoticed.
fn read_json<T: Json + Owned>(file: cli.File) -> T fails BadInput {
  contents = io.read(file.path()) catch e { fail BadInput { message: "{e.unquoted()}" } }
  json.decode_strict<T>(contents) catch e {
    fail BadInput { message: "{file.path().display()}: {e}" }
  }
}

fn read_schedule(options: Options) -> Schedule fails BadInput {
  contract = read_json<Contract>(options.contract)
  tariffs = read_json<List<Tariff>>(options.tariffs)
  Schedule(contract, tariffs) catch e {
    file = match e.input() {
      :contract => options.contract
      :tariffs => options.tariffs
    }

    fail BadInput { message: "{file.path().display()}: {e}" }
  }
}

fn other_dates(schedule: Schedule, options: Options) -> List<Date> {
  if options.all_dates { return schedule.leaving_dates() }
  if options.compare.is_empty() { schedule.dates_around(options.leaving) } else { options.compare }
}

fn report(schedule: Schedule, options: Options) -> Text {
  statement = schedule.statement(options.leaving)
  comparison = schedule.comparison(options.leaving, other_dates(schedule, options))
  "{statement}\n{comparison}"
}

fn complain(exit_code: u8, message: Str) -> u8 {
  io.report(exit_code, "berth-refund: {system.unquoted_line(message)}")
}

fn main() -> u8 {
  options = cli.read<Options>("berth-refund") catch e { return cli.report(e) }
  schedule = read_schedule(options) catch e { return complain(2, e.message) }
  output = report(schedule, options) catch refusal { return complain(1, "{refusal}") }
  io.with_stdout(add => add(output)) catch e { return complain(3, "output was lost: {e}") }

  0
}
