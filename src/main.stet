// spares [FILE] [--seed N] [--faults N]
//
// Exits with 1 if the audit saw a rule broken, with 2 for a scenario that can't be read, and with 3
// if the report couldn't be written.
import cli
import io
import system
import ./chaos
import ./report
import ./scenario

// Simulates factory servers that share a few spares, and reports each takeover.
data Options {
  file: cli.File?,   // the scenario, which is otherwise read from standard input
  seed: Int = 1,     // decides the clocks, and the fate of each message
  faults: Size = 0,  // adds this many random crashes and partitions, each soon repaired
}

Options is cli.Cli { file as "FILE", seed as "--seed N", faults as "--faults N" }

fn complain(exit_code: u8, message: Str) -> u8 {
  io.report(exit_code, "spares: {system.unquoted_line(message)}")
}

fn main() -> u8 {
  options = cli.read<Options>("spares") catch e { return cli.report(e) }
  input = io.reader_or_stdin(options.file?.path()).read_all() catch e { return complain(2, "{e}") }
  text = input.utf8() else return complain(2, "the scenario isn't UTF-8")
  var plan = scenario.parse(text) catch e { return complain(2, e.message) }

  chaos.add_faults(edit plan, options.faults, options.seed)
  outcome = report.simulate(plan, options.seed)
  io.with_stdout(add => add(outcome.text)) catch e {
    return complain(3, "the report is incomplete: {e}")
  }

  if outcome.is_safe { 0 } else { 1 }
}
