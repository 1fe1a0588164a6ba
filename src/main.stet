// The command that drives the simulation.
import cli
import io
import system
import ./journal
import ./node
import ./sim/disk { Percent }
import ./sim/network { Conditions }
import ./sim/play { Failed, play }
import ./sim/scenario
import ./sim/shift { Positive, Shift }
import ./sim/totals { Totals }

// Simulates crew devices that share reports of which circuits are isolated.
type Command =
  | run(script: cli.FileOrDash, RunOptions)  // play a scripted scenario
  | random(RandomOptions)                    // play made-up shifts, full of faults

data RunOptions {
  seed: Int = 1,  // decides which messages are lost, delayed and repeated
}

data RandomOptions {
  seed: Int = 1,           // the first run's seed. Each later run takes the next
  runs: Positive = 1,      // how many shifts to play
  devices: Positive = 4,   // how many devices the crew has
  circuits: Positive = 6,  // how many circuits the building has
  reports: Size = 100,     // how many reports the crew tries to make in a shift
  loss: Percent = 30,      // the percentage of messages that are lost
  repeat: Percent = 10,    // the percentage of messages that arrive twice
  delay: u32 = 8,          // the longest that a message is held up, in seconds
  locks: Bool,             // mix locks and unlocks in with the other reports
  story: Bool,             // print each step
} where seed.checked_add(runs - 1) is not none, "the last run's seed would be too large"

Command is cli.Cli

// The proofs about the journal would miss any other write.
claim never uses journal.Storage.append except [journal.save]
claim never uses journal.Storage.truncate except [journal.recover]
claim never uses journal.save except [node.Node.learn]

// Another way to learn or send could reuse an id, or send a report that isn't saved. Before you
// list one here, add it to src/model/.
claim never uses node.Node.learn except [node.Node.record, node.Node.receive]
claim never uses node.Radio.send except [node.Node.record, node.Node.receive, node.Node.ask_peers]

const exit_check_failed: u8 = 1
const exit_bad_input: u8 = 2

fn main() -> u8 {
  command = cli.read<Command>("panel") catch e { return cli.report(e) }
  match command {
    :run(script, options) => run_script(script, options.seed)
    :random(options) => run_shifts(options)
  }
}

fn run_script(file: cli.FileOrDash, seed: Int) -> u8 {
  contents = io.reader_or_stdin(file.path()).read_all() catch e {
    return complain(exit_bad_input, "{e}")
  }

  script = contents.utf8() else return complain(exit_bad_input, "the script isn't UTF-8")
  parsed = scenario.parse(script) catch e {
    return complain(exit_bad_input, "line {e.line_number}: {e.message}")
  }

  world = play(parsed, seed, line => Console.print(line)) catch e { return report_failure(e, seed) }
  saved = world.audit.report_count().with_noun("saved report", "saved reports")
  Console.print("ok: every device agrees and holds {saved}, and none broke a rule")
  0
}

fn run_shifts(options: RandomOptions) -> u8 {
  conditions = Conditions { loss: options.loss, repeat: options.repeat, delay: options.delay }
  shift = Shift {
    devices: options.devices,
    circuits: options.circuits,
    reports: options.reports,
    conditions,
    has_locks: options.locks,
  }

  var totals = Totals {}
  for run in 0..options.runs {
    seed = options.seed + run
    world = play(shift.scenario(seed), seed, line => if options.story {
      Console.print(line)
    }) catch e {
      return report_failure(e, seed)
    }

    totals.add(world)
  }

  for line in totals.lines() { Console.print(line) }
  Console.print(
    "ok: {options.runs.with_noun("run", "runs")} ended in agreement, with no rule broken"
  )
  0
}

fn report_failure(failed: Failed, seed: Int) -> u8 {
  complain(exit_check_failed, "seed {seed}, at {failed.second}s: {failed.message}")
}

fn complain(exit_code: u8, message: Str) -> u8 {
  io.report(exit_code, "panel: {system.unquoted_line(message)}")
}
