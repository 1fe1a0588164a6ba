// The command that drives the simulation.
import cli
import io
import system
import ./sim/play { Failed, play }
import ./sim/scenario { Scenario }

// Simulates crew devices that share reports of which circuits are isolated.
type Command =
  | run(script: cli.FileOrDash, RunOptions)  // play a scripted scenario

data RunOptions {
  seed: Int = 1,  // decides which messages are lost, delayed and repeated
}

Command is cli.Cli

const exit_check_failed: u8 = 1
const exit_bad_input: u8 = 2

fn main() -> u8 {
  command = cli.read<Command>("panel") catch e { return cli.report(e) }
  match command {
    :run(script, options) => run_script(script, options.seed)
  }
}

fn run_script(file: cli.FileOrDash, seed: Int) -> u8 {
  contents = io.reader_or_stdin(file.path()).read_all() catch e {
    return complain(exit_bad_input, "{e}")
  }

  script = contents.utf8() else return complain(exit_bad_input, "the script isn't UTF-8")
  parsed = scenario.parse(script) catch e {
    return complain(exit_bad_input, "line {e.line_number}: {e.message}")
  }

  narrate(parsed, seed)
}

fn narrate(story: Scenario, seed: Int) -> u8 {
  world = play(story, seed, line => Console.print(line)) catch e { return report_failure(e, seed) }
  saved = world.audit.report_count().with_noun("saved report", "saved reports")
  Console.print("ok: every device agrees and holds {saved}, and none broke a rule")
  0
}

fn report_failure(failed: Failed, seed: Int) -> u8 {
  complain(exit_check_failed, "seed {seed}, at {failed.second}s: {failed.message}")
}

fn complain(exit_code: u8, message: Str) -> u8 {
  io.report(exit_code, "panel: {system.unquoted_line(message)}")
}
