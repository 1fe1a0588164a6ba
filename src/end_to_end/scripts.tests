// Running a script: its story, and an expectation that isn't met.
import server/scenarios { CommandResult, run_command }
import /src/main { expect_story, header, with_tool }

test "a script's story is told" with scenarios {
  script = "{header}offline bob\nisolate ann oven\nwait 2\nshow\n"
  stdout = """
       0s  bob goes offline
       0s  ann reports oven isolated: saved as ann#1, at 08:00:00 by its clock
           | oven  ISOLATED (ann#1)            on ann
           | oven  POSSIBLY LIVE (no reports)  on bob
       2s  all faults end, and messages flow again
           | oven  ISOLATED (ann#1)  on every device
    ok: every device agrees and holds 1 saved report, and none broke a rule

    """
  expect_story(script, stdout)
}

test "an expectation that isn't met exits with 1" with scenarios {
  stderr = "panel: seed 7, at 0s: ann shows oven as POSSIBLY LIVE (no reports), "
    + "which the script doesn't expect\n"
  with_tool(() => {
    expect run_command("run - --seed 7", input: "{header}expect oven isolated")
      == CommandResult { exit_code: 1, stderr }
  })
}

test "a script in a file is played as far as the first expectation that isn't met" with scenarios {
  script = "# The kitchen\r\ncrew ann cy\r\ncircuits oven\r\n\r\n"
    + "isolate ann oven # see drawing #7\r\n"
    + "expect ann oven isolated\r\nexpect oven isolated\r\nrestore ann oven\r\n"
  stdout = "   0s  ann reports oven isolated: saved as ann#1, at 08:00:00 by its clock\n"
  stderr = "panel: seed 7, at 0s: cy shows oven as POSSIBLY LIVE (no reports), "
    + "which the script doesn't expect\n"
  with_tool(() => {
    scenarios.write_file("job.txt", script)
    expect run_command("run job.txt --seed 7") == CommandResult { exit_code: 1, stdout, stderr }
  })
}

const readme: [u8] = embed "../../README.md"
const one_job: [u8] = embed "../../scenarios/one-job.txt"

// Returns the text as a whole block of code in Markdown.
fn as_block(text: Str) -> Text {
  "\n\n{text.lines().map(line => "    {line}").join("\n")}\n\n"
}

test "the script in README.md prints just what's shown there" with scenarios {
  with_tool(() => {
    script = one_job.utf8_lossy()
    result = run_command("run -", input: script)
    expect readme.contains(as_block(script))
    expect readme.contains(as_block(result.stdout)) and result.exit_code == 0
  })
}
