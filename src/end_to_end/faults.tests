// Stories of wrong clocks, bad networks and power cuts.
import server/scenarios { run_command }
import /src/main { expect_story, header, with_tool }

test "wrong clocks don't settle concurrent reports, and an isolation that follows both does"
    with scenarios {
  script = """
    crew ann cy
    circuits oven
    clock ann 7200
    clock cy -30000
    restore cy oven
    isolate ann oven
    settle
    show
    isolate cy oven
    """
  story = """
       0s  ann's clock is now 7200s fast
       0s  cy's clock is now 30000s slow
       0s  cy reports oven restored: saved as cy#1, at 23:40:00 by its clock
       0s  ann reports oven isolated: saved as ann#1, at 10:00:00 by its clock
       0s  all faults end, and messages flow again
           | oven  POSSIBLY LIVE (concurrent reports)  on every device
       7s  cy reports oven isolated: saved as cy#2, at 23:40:07 by its clock
       7s  all faults end, and messages flow again
           | oven  ISOLATED (cy#2)  on every device
    ok: every device agrees and holds 3 saved reports, and none broke a rule

    """
  expect_story(script, story)
}

test "a report gets through once the network stops losing it and its link is mended"
    with scenarios {
  script = """
    crew ann cy
    circuits oven
    network loss 100 repeat 0 delay 0
    isolate ann oven
    wait 30
    show
    network loss 0 repeat 100 delay 3
    cut ann cy
    wait 30
    expect cy oven no_reports
    mend cy ann
    wait 30
    show
    """
  story = """
       0s  the network loses 100% of messages, repeats 0% and delays them by up to 0s
       0s  ann reports oven isolated: saved as ann#1, at 08:00:00 by its clock
           | oven  ISOLATED (ann#1)            on ann
           | oven  POSSIBLY LIVE (no reports)  on cy
      30s  the network loses 0% of messages, repeats 100% and delays them by up to 3s
      30s  the link between ann and cy is cut
      60s  the link between cy and ann is mended
           | oven  ISOLATED (ann#1)  on every device
      90s  all faults end, and messages flow again
           | oven  ISOLATED (ann#1)  on every device
    ok: every device agrees and holds 1 saved report, and none broke a rule

    """
  expect_story(script, story)
}

test "a power cut during a restart is told" with scenarios {
  script = "{header}crash ann saving 50\nisolate ann oven\ncrash ann restarting 0\nrestart ann\n"
  with_tool(() => {
    expect run_command("run -", input: script).stdout.contains("0s  ann fails to restart\n")
  })
}

test "a power cut during a restart leaves the device down, and the next restart works"
    with scenarios {
  script = """
    crew ann
    circuits oven
    isolate ann oven
    crash ann saving 50
    restore ann oven
    crash ann restarting 50
    restart ann
    show
    restart ann
    show
    restore ann oven
    """
  story = """
       0s  ann reports oven isolated: saved as ann#1, at 08:00:00 by its clock
       0s  ann will lose power 50% of the way through its next save
       0s  ann reports oven restored: not confirmed, as the power failed during the save
       0s  ann will lose power 50% of the way through removing a torn save
       0s  ann fails to restart
           | oven  POSSIBLY LIVE (device is down)  on every device
       0s  ann restarts
           | oven  ISOLATED (ann#1)  on every device
       0s  ann reports oven restored: saved as ann#2, at 08:00:00 by its clock
       0s  all faults end, and messages flow again
           | oven  POSSIBLY LIVE (restored)  on every device
    ok: every device agrees and holds 2 saved reports, and none broke a rule

    """
  expect_story(script, story)
}
