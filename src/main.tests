// These tests run the real main on a simulated machine.
import server/scenarios { CommandResult, run_command }

fn with_tool(scene: fn()) { scenarios.run(main, autostart: false, scene) }

const header = "crew ann bob\ncircuits oven\n"

test "a script's story is told" with scenarios {
  script = "{header}offline bob\nisolate ann oven\nwait 2\nshow\n"
  stdout = """
       0s  bob goes offline
       0s  ann reports oven isolated: saved as ann#1, at 08:00:00 by its clock
           | oven  ISOLATED (ann#1)            on ann
           | oven  POSSIBLY LIVE (no reports)  on bob
       2s  all faults end, and messages flow again
           | oven  ISOLATED (ann#1)  on every device
    ok: every device agrees and holds 1 saved report, and none broke a rule

    """
  with_tool(() => {
    expect run_command("run -", input: script) == CommandResult { stdout }
  })
}

test "a power cut during a restart is told" with scenarios {
  script = "{header}crash ann saving 50\nisolate ann oven\ncrash ann restarting 0\nrestart ann\n"
  with_tool(() => {
    expect run_command("run -", input: script).stdout.contains("0s  ann fails to restart\n")
  })
}

test "an expectation that isn't met exits with 1" with scenarios {
  stderr = "panel: seed 7, at 0s: ann shows oven as POSSIBLY LIVE (no reports), "
    + "which the script doesn't expect\n"
  with_tool(() => {
    expect run_command("run - --seed 7", input: "{header}expect oven isolated")
      == CommandResult { exit_code: 1, stderr }
  })
}

test "a bad or missing script exits with 2, before anything is played" with scenarios {
  with_tool(() => {
    expect run_command("run -", input: "{header}crash ann\ncrash cy")
      == CommandResult { exit_code: 2, stderr: "panel: line 4: cy isn't in the crew\n" }
    expect run_command("run x")
      == CommandResult { exit_code: 2, stderr: "panel: \"x\": no such file or folder\n" }
  })
}

test "a seed always gives the same shift, and another gives another" with scenarios {
  with_tool(() => {
    first = run_command("random --reports 10 --story --seed 5")
    expect first.exit_code == 0
    expect first.stdout.ends_with("ok: 1 run ended in agreement, with no rule broken\n")
    expect run_command("random --reports 10 --story --seed 5") == first
    expect run_command("random --reports 10 --story --seed 6") != first
  })
}

test "an option that's out of range is refused" with scenarios {
  option = each("--devices 0", "--loss 101", "--reports -1", "--runs 2 --seed 9223372036854775807")
  with_tool(() => {
    result = run_command("random {option}")
    expect result.exit_code == 2 and result.stdout.is_empty()
  })
}

test "socket#1 isn't shown as isolated because socket#2 was" with scenarios {
  gap = each("", " ")
  (one, two) = ("socket{gap}#1", "socket{gap}#2")
  script = "crew ann\ncircuits {one} {two}\nrestore ann {one}\nisolate ann {two}\n"
  with_tool(() => {
    result = run_command("run -", input: script)
    expect result.stdout == "" and result.exit_code == 2
    expect result.stderr.starts_with("panel: line 2: ")
  })
}

test "a shift without locks goes just as it did before there were any" with scenarios {
  stdout = """
    reports   208 saved
    messages  4297 sent, 1663 lost, 2533 delayed, 235 repeated
    crashes   73, with 39 during a save and 18 during a restart
    statuses  4998 audited: 1395 isolated, 499 concurrent, 2100 with reports missing
    ok: 3 runs ended in agreement, with no rule broken

    """
  with_tool(() => {
    expect run_command("random --runs 3") == CommandResult { stdout }
  })
}
