import cli
import io
import system
import time
import ./catalog { Catalog }
import ./charges
import ./gate { Proposal }
import ./records
import ./render
import ./report { Report }

// Replays request counts and incidents into each service's error budget.
data Options { command: Command }

type Command =
  | standing(Inputs)  // show each standing, and the way out of each freeze
  | history(Inputs)   // list every change of standing
  | charges(Inputs)   // list who pays for each hour's failures, as CSV
  | releases(Inputs)  // list each release with its verdict, as CSV
  | gate(GateInputs)  // judge a release before it ships, and exit with 4 if it's blocked

data Inputs {
  records: cli.File,    // services, incidents, exemptions, tasks, releases and waivers, as JSON
  counts: cli.File,     // hourly good and bad requests, as CSV
  at: time.Timestamp?,  // report as of this time, such as 2027-01-07T09:00:00Z (default: now)
}

data GateInputs {
  records: cli.File,    // services, incidents, exemptions, tasks, releases and waivers, as JSON
  counts: cli.File,     // hourly good and bad requests, as CSV
  service: Text,        // the service to release
  task: Text?,          // the task that the release is for
  emergency: Bool,      // it's an emergency, such as a rollback or a security patch
  at: time.Timestamp?,  // when it would ship, such as 2027-01-07T09:00:00Z (default: now)
}

Options is cli.Cli { command as "COMMAND" }
Inputs is cli.Cli { records as "RECORDS", counts as "COUNTS", at as "--at TIME" }

GateInputs is cli.Cli {
  records as "RECORDS",
  counts as "COUNTS",
  service as "--service NAME",
  task as "--task ID",
  at as "--at TIME"
}

type InvalidInput { message: Text }
type Output { text: Text, exit_code: u8 }

fn load(records_file: cli.File, counts_file: cli.File) -> Catalog {
  records_text = io.read_text(records_file.path())
  counts_text = io.read_text(counts_file.path())
  parsed = records.parse_records(records_text) catch e {
    fail InvalidInput { message: "{records_file.text()}: {e}" }
  }

  counts = records.parse_counts(counts_text) catch e {
    fail InvalidInput { message: "{counts_file.text()}: {e}" }
  }

  Catalog(parsed, counts) catch problem { fail InvalidInput { message: problem.message() } }
}

// The default is the clock and not the last count, so that stale counts show up as missing data.
fn time_or_now(at: time.Timestamp?) -> Moment { at?.moment() else Clock.now() }

fn Inputs.catalog(self) -> Catalog { load(@records, @counts) }
fn Inputs.now(self) -> Moment { time_or_now(@at) }

fn run(command: Command) -> Output {
  text = match command {
    :standing(inputs) => render.standings(Report(inputs.catalog(), inputs.now()))
    :history(inputs) => render.history(Report(inputs.catalog(), inputs.now()))
    :charges(inputs) => render.ledger(charges.ledger(inputs.catalog(), inputs.now()))
    :releases(inputs) => render.releases(gate.rulings(inputs.catalog(), inputs.now()))
    :gate(inputs) => return run_gate(inputs)
  }

  Output { text, exit_code: 0 }
}

fn run_gate(inputs: GateInputs) -> Output {
  GateInputs { records, counts, service, task, emergency, at } = inputs
  catalog = load(records, counts)
  decision = gate.decide(catalog, Proposal { service, at: time_or_now(at), task, emergency })
  Output {
    text: render.decision(decision),
    exit_code: if decision.verdict is :blocked { 4 } else { 0 },
  }
}

fn main() -> u8 {
  options = cli.read<Options>("error-budget", reject_repeats: true) catch e { return cli.report(e) }
  output = run(options.command) catch e {
    return match e {
      InvalidInput(invalid) => io.report(1, "error-budget: {system.unquoted_line(invalid.message)}")
      gate.Unknown(unknown) =>
        io.report(2, "error-budget: {unknown.kind.name} {unknown.name} isn't in the records")
      gate.Retired(retired) => io.report(2, "error-budget: service {retired.service} is retired")
      io.Error(reason) => io.report(2, "error-budget: {system.unquoted_line(reason.unquoted())}")
    }
  }

  io.write_stdout(output.text) catch e { return io.report(3, "error-budget: output was lost: {e}") }
  output.exit_code
}
