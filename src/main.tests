// These tests run the real main on a simulated machine.
import server/scenarios { CommandResult, run_command }

fn with_tool(scene: fn()) { scenarios.run(main, autostart: false, scene) }

// The script is refused with this message, before anything is played.
fn expect_refused(script: Str, message: Str) {
  with_tool(() => {
    expect run_command("run -", input: script)
      == CommandResult { exit_code: 2, stderr: "panel: {message}\n" }
  })
}

fn expect_story(script: Str, stdout: Str) {
  with_tool(() => {
    expect run_command("run -", input: script) == CommandResult { stdout }
  })
}

const header = "crew ann bob\ncircuits oven\n"

test "a script's story is told" with scenarios {
  script = "{header}offline bob\nisolate ann oven\nwait 2\nshow\n"
  stdout = """
       0s  bob goes offline
       0s  ann reports oven isolated: saved as ann#1, at 08:00:00 by its clock
           | oven  ISOLATED (ann#1)            on ann
           | oven  POSSIBLY LIVE (no reports)  on bob
       2s  all faults end, and messages flow again
           | oven  ISOLATED (ann#1)  on every device
    ok: every device agrees and holds 1 saved report, and none broke a rule

    """
  expect_story(script, stdout)
}

test "a power cut during a restart is told" with scenarios {
  script = "{header}crash ann saving 50\nisolate ann oven\ncrash ann restarting 0\nrestart ann\n"
  with_tool(() => {
    expect run_command("run -", input: script).stdout.contains("0s  ann fails to restart\n")
  })
}

test "an expectation that isn't met exits with 1" with scenarios {
  stderr = "panel: seed 7, at 0s: ann shows oven as POSSIBLY LIVE (no reports), "
    + "which the script doesn't expect\n"
  with_tool(() => {
    expect run_command("run - --seed 7", input: "{header}expect oven isolated")
      == CommandResult { exit_code: 1, stderr }
  })
}

test "a bad script exits with 2, before anything is played" with scenarios {
  expect_refused("{header}crash ann\ncrash cy", "line 4: cy isn't in the crew")
}

test "a missing script exits with 2" with scenarios {
  with_tool(() => {
    expect run_command("run x")
      == CommandResult { exit_code: 2, stderr: "panel: \"x\": no such file or folder\n" }
  })
}

test "a seed always gives the same shift, and another gives another" with scenarios {
  with_tool(() => {
    first = run_command("random --reports 10 --story --seed 5")
    expect first.exit_code == 0
    expect first.stdout.ends_with("ok: 1 run ended in agreement, with no rule broken\n")
    expect run_command("random --reports 10 --story --seed 5") == first
    expect run_command("random --reports 10 --story --seed 6") != first
  })
}

test "a shift has locks and unlocks if they're asked for" with scenarios {
  with_tool(() => {
    result = run_command("random --locks --story")
    expect result.stdout.contains(" locked: saved") and result.stdout.contains(" unlocked: saved")
    expect result.exit_code == 0
  })
}

test "an option that's out of range is refused" with scenarios {
  option = each("--devices 0", "--loss 101", "--reports -1", "--runs 2 --seed 9223372036854775807")
  with_tool(() => {
    result = run_command("random {option}")
    expect result.exit_code == 2 and result.stdout.is_empty()
  })
}

test "socket#1 isn't shown as isolated because socket#2 was" with scenarios {
  (gap, word) = each(("", "socket#1"), (" ", "#1"))
  (one, two) = ("socket{gap}#1", "socket{gap}#2")
  expect_refused(
    "crew ann\ncircuits {one} {two}\nrestore ann {one}\nisolate ann {two}\n",
    "line 2: `{word}`: a name can't hold a #, and a comment's # needs a space on each side",
  )
}

test "a shift without locks goes just as it did before there were any" with scenarios {
  stdout = """
    reports   208 saved
    messages  4297 sent, 1663 lost, 2533 delayed, 235 repeated
    crashes   73, with 39 during a save and 18 during a restart
    statuses  4998 audited: 1395 isolated, 499 concurrent, 2100 with reports missing
    ok: 3 runs ended in agreement, with no rule broken

    """
  with_tool(() => {
    expect run_command("random --runs 3") == CommandResult { stdout }
  })
}

test "a shift with locks goes just as it did before there were sign-offs" with scenarios {
  stdout = """
    reports   145 saved
    messages  4153 sent, 1859 lost, 2177 delayed, 209 repeated
    crashes   60, with 38 during a save and 10 during a restart
    statuses  4344 audited: 1722 isolated, 412 concurrent, 1440 with reports missing
    ok: 3 runs ended in agreement, with no rule broken

    """
  with_tool(() => {
    expect run_command("random --locks --runs 3") == CommandResult { stdout }
  })
}

test "a shift with long delays goes the same, however its messages are kept" with scenarios {
  stdout = """
    reports   114 saved
    messages  4276 sent, 2249 lost, 2431 delayed, 198 repeated
    crashes   57, with 34 during a save and 10 during a restart
    statuses  3228 audited: 352 isolated, 254 concurrent, 2286 with reports missing
    ok: 3 runs ended in agreement, with no rule broken

    """
  with_tool(() => {
    expect run_command("random --locks --delay 100 --runs 3") == CommandResult { stdout }
  })
}

test "a lock is safe once every device has it, and stops any restoration until it's off"
    with scenarios {
  script = """
    crew ann bob cy
    circuits oven
    isolate ann oven
    lock ann oven
    show
    wait 60
    lock bob oven
    wait 60
    show
    expect ann oven safe
    expect cy oven not_safe
    expect oven isolated
    restore cy oven
    unlock ann oven
    restore ann oven
    wait 60
    show
    unlock bob oven
    restore bob oven
    """
  story = """
       0s  ann reports oven isolated: saved as ann#1, at 08:00:00 by its clock
       0s  ann reports oven locked: saved as ann#2, at 08:00:00 by its clock
           | oven  ISOLATED (ann#1), locked by ann  on ann
           | oven  POSSIBLY LIVE (no reports)       on bob, cy
           | ann's lock on oven: NOT SAFE (waiting for bob, cy)
      60s  bob reports oven locked: saved as bob#1, at 08:01:00 by its clock
           | oven  ISOLATED (ann#1), locked by ann, bob  on every device
           | ann's lock on oven: SAFE TO WORK
           | bob's lock on oven: SAFE TO WORK
     120s  cy reports oven restored: refused, as it's locked by ann, bob
     120s  ann reports oven unlocked: saved as ann#3, at 08:02:00 by its clock
     120s  ann reports oven restored: refused, as it's locked by bob
           | oven  ISOLATED (ann#1), locked by bob  on every device
           | bob's lock on oven: SAFE TO WORK
     180s  bob reports oven unlocked: saved as bob#2, at 08:03:00 by its clock
     180s  bob reports oven restored: saved as bob#3, at 08:03:00 by its clock
     180s  all faults end, and messages flow again
           | oven  POSSIBLY LIVE (restored)  on every device
    ok: every device agrees and holds 6 saved reports, and none broke a rule

    """
  expect_story(script, story)
}

test "each refusal is told, names are in the crew's order, and a device that's down shows no locks"
    with scenarios {
  script = """
    crew cy ann bob
    circuits oven lights
    lock ann oven
    isolate ann oven
    isolate ann lights
    unlock ann oven
    lock ann lights
    lock ann oven
    lock ann oven
    restore ann oven
    wait 60
    unlock bob oven
    lock cy oven
    wait 60
    restore bob oven
    isolate bob oven
    crash ann
    unlock ann oven
    wait 60
    show
    """
  story = """
       0s  ann reports oven locked: refused, as it's possibly live
       0s  ann reports oven isolated: saved as ann#1, at 08:00:00 by its clock
       0s  ann reports lights isolated: saved as ann#2, at 08:00:00 by its clock
       0s  ann reports oven unlocked: refused, as it isn't locked by ann
       0s  ann reports lights locked: saved as ann#3, at 08:00:00 by its clock
       0s  ann reports oven locked: saved as ann#4, at 08:00:00 by its clock
       0s  ann reports oven locked: refused, as it's already locked by ann
       0s  ann reports oven restored: refused, as it's locked by ann
      60s  bob reports oven unlocked: refused, as it isn't locked by bob
      60s  cy reports oven locked: saved as cy#1, at 08:01:00 by its clock
     120s  bob reports oven restored: refused, as it's locked by cy, ann
     120s  bob reports oven isolated: saved as bob#1, at 08:02:00 by its clock
     120s  ann crashes
     120s  ann reports oven unlocked: not saved, as the device is down
           | oven    ISOLATED (bob#1), locked by cy, ann  on cy, bob
           | oven    POSSIBLY LIVE (device is down)       on ann
           | lights  ISOLATED (ann#2), locked by ann      on cy, bob
           | lights  POSSIBLY LIVE (device is down)       on ann
           | cy's lock on oven: SAFE TO WORK
     180s  all faults end, and messages flow again
           | oven    ISOLATED (bob#1), locked by cy, ann  on every device
           | lights  ISOLATED (ann#2), locked by ann      on every device
           | cy's lock on oven: SAFE TO WORK
           | ann's lock on oven: SAFE TO WORK
           | ann's lock on lights: SAFE TO WORK
    ok: every device agrees and holds 6 saved reports, and none broke a rule

    """
  expect_story(script, story)
}

test "a restoration that's made before a lock arrives keeps that lock from being safe"
    with scenarios {
  script = """
    crew ann bob cy
    circuits oven
    isolate ann oven
    wait 60
    offline bob
    lock ann oven
    wait 60
    restore bob oven
    show
    expect ann oven not_safe
    online bob
    wait 60
    show
    lock ann oven
    lock cy oven
    isolate bob oven
    """
  story = """
       0s  ann reports oven isolated: saved as ann#1, at 08:00:00 by its clock
      60s  bob goes offline
      60s  ann reports oven locked: saved as ann#2, at 08:01:00 by its clock
     120s  bob reports oven restored: saved as bob#1, at 08:02:00 by its clock
           | oven  ISOLATED (ann#1), locked by ann  on ann, cy
           | oven  POSSIBLY LIVE (restored)         on bob
           | ann's lock on oven: NOT SAFE (waiting for bob)
     120s  bob goes online
           | oven  POSSIBLY LIVE (restored), locked by ann  on every device
           | ann's lock on oven: NOT SAFE (possibly live)
     180s  ann reports oven locked: refused, as it's already locked by ann
     180s  cy reports oven locked: refused, as it's possibly live
     180s  bob reports oven isolated: saved as bob#2, at 08:03:00 by its clock
     180s  all faults end, and messages flow again
           | oven  ISOLATED (bob#2), locked by ann  on every device
           | ann's lock on oven: SAFE TO WORK
    ok: every device agrees and holds 4 saved reports, and none broke a rule

    """
  expect_story(script, story)
}

test "word comes by way of other devices, and survives a restart offline" with scenarios {
  script = """
    crew ann bob cy
    circuits lift
    cut ann cy
    isolate ann lift
    lock ann lift
    wait 60
    expect ann lift safe
    offline ann
    crash ann
    show
    restart ann
    crash cy
    restart cy
    restore cy lift
    wait 600
    show
    """
  story = """
       0s  the link between ann and cy is cut
       0s  ann reports lift isolated: saved as ann#1, at 08:00:00 by its clock
       0s  ann reports lift locked: saved as ann#2, at 08:00:00 by its clock
      60s  ann goes offline
      60s  ann crashes
           | lift  POSSIBLY LIVE (device is down)   on ann
           | lift  ISOLATED (ann#1), locked by ann  on bob, cy
      60s  ann restarts
      60s  cy crashes
      60s  cy restarts
      60s  cy reports lift restored: refused, as it's locked by ann
           | lift  ISOLATED (ann#1), locked by ann  on every device
           | ann's lock on lift: SAFE TO WORK
     660s  all faults end, and messages flow again
           | lift  ISOLATED (ann#1), locked by ann  on every device
           | ann's lock on lift: SAFE TO WORK
    ok: every device agrees and holds 2 saved reports, and none broke a rule

    """
  expect_story(script, story)
}

test "word of one lock is no good for the next" with scenarios {
  script = """
    crew ann bob cy
    circuits oven
    isolate ann oven
    lock ann oven
    wait 60
    offline cy
    unlock ann oven
    wait 60
    show
    restore cy oven
    lock ann oven
    wait 60
    show
    settle
    expect ann oven safe
    unlock ann oven
    """
  story = """
       0s  ann reports oven isolated: saved as ann#1, at 08:00:00 by its clock
       0s  ann reports oven locked: saved as ann#2, at 08:00:00 by its clock
      60s  cy goes offline
      60s  ann reports oven unlocked: saved as ann#3, at 08:01:00 by its clock
           | oven  ISOLATED (ann#1)                 on ann, bob
           | oven  ISOLATED (ann#1), locked by ann  on cy
     120s  cy reports oven restored: refused, as it's locked by ann
     120s  ann reports oven locked: saved as ann#4, at 08:02:00 by its clock
           | oven  ISOLATED (ann#1), locked by ann  on every device
           | ann's lock on oven: NOT SAFE (waiting for cy)
     180s  all faults end, and messages flow again
     200s  ann reports oven unlocked: saved as ann#5, at 08:03:20 by its clock
     200s  all faults end, and messages flow again
           | oven  ISOLATED (ann#1)  on every device
    ok: every device agrees and holds 5 saved reports, and none broke a rule

    """
  expect_story(script, story)
}

test "concurrent locks don't conflict, but concurrent isolations make them unsafe" with scenarios {
  script = """
    crew ann bob
    circuits oven
    isolate ann oven
    wait 60
    offline bob
    lock ann oven
    lock bob oven
    show
    online bob
    wait 60
    show
    offline bob
    isolate ann oven
    isolate bob oven
    online bob
    wait 60
    show
    unlock bob oven
    """
  story = """
       0s  ann reports oven isolated: saved as ann#1, at 08:00:00 by its clock
      60s  bob goes offline
      60s  ann reports oven locked: saved as ann#2, at 08:01:00 by its clock
      60s  bob reports oven locked: saved as bob#1, at 08:01:00 by its clock
           | oven  ISOLATED (ann#1), locked by ann  on ann
           | oven  ISOLATED (ann#1), locked by bob  on bob
           | ann's lock on oven: NOT SAFE (waiting for bob)
           | bob's lock on oven: NOT SAFE (waiting for ann)
      60s  bob goes online
           | oven  ISOLATED (ann#1), locked by ann, bob  on every device
           | ann's lock on oven: SAFE TO WORK
           | bob's lock on oven: SAFE TO WORK
     120s  bob goes offline
     120s  ann reports oven isolated: saved as ann#3, at 08:02:00 by its clock
     120s  bob reports oven isolated: saved as bob#2, at 08:02:00 by its clock
     120s  bob goes online
           | oven  POSSIBLY LIVE (concurrent reports), locked by ann, bob  on every device
           | ann's lock on oven: NOT SAFE (possibly live)
           | bob's lock on oven: NOT SAFE (possibly live)
     180s  bob reports oven unlocked: saved as bob#3, at 08:03:00 by its clock
     180s  all faults end, and messages flow again
           | oven  POSSIBLY LIVE (concurrent reports), locked by ann  on every device
           | ann's lock on oven: NOT SAFE (possibly live)
    ok: every device agrees and holds 6 saved reports, and none broke a rule

    """
  expect_story(script, story)
}

test "a gap stops a lock, and each lock goes by its own circuit" with scenarios {
  script = """
    crew ann bob
    circuits oven lift
    offline ann
    isolate ann oven
    isolate ann lift
    lock ann oven
    online ann
    lock ann lift
    wait 1
    lock bob lift
    isolate bob oven
    wait 60
    show
    """
  story = """
       0s  ann goes offline
       0s  ann reports oven isolated: saved as ann#1, at 08:00:00 by its clock
       0s  ann reports lift isolated: saved as ann#2, at 08:00:00 by its clock
       0s  ann reports oven locked: saved as ann#3, at 08:00:00 by its clock
       0s  ann goes online
       0s  ann reports lift locked: saved as ann#4, at 08:00:00 by its clock
       1s  bob reports lift locked: refused, as it's possibly live
       1s  bob reports oven isolated: saved as bob#1, at 08:00:01 by its clock
           | oven  POSSIBLY LIVE (concurrent reports), locked by ann  on every device
           | lift  ISOLATED (ann#2), locked by ann                    on every device
           | ann's lock on oven: NOT SAFE (possibly live)
           | ann's lock on lift: SAFE TO WORK
      61s  all faults end, and messages flow again
           | oven  POSSIBLY LIVE (concurrent reports), locked by ann  on every device
           | lift  ISOLATED (ann#2), locked by ann                    on every device
           | ann's lock on oven: NOT SAFE (possibly live)
           | ann's lock on lift: SAFE TO WORK
    ok: every device agrees and holds 5 saved reports, and none broke a rule

    """
  expect_story(script, story)
}

test "a lock or an unlock counts only if its save gets to the end" with scenarios {
  script = """
    crew ann
    circuits oven
    isolate ann oven
    crash ann saving 50
    lock ann oven
    restart ann
    show
    crash ann saving 100
    lock ann oven
    restart ann
    crash ann saving 50
    unlock ann oven
    restart ann
    restore ann oven
    """
  story = """
       0s  ann reports oven isolated: saved as ann#1, at 08:00:00 by its clock
       0s  ann will lose power 50% of the way through its next save
       0s  ann reports oven locked: not confirmed, as the power failed during the save
       0s  ann restarts
           | oven  ISOLATED (ann#1)  on every device
       0s  ann will lose power 100% of the way through its next save
       0s  ann reports oven locked: not confirmed, as the power failed during the save
       0s  ann restarts
       0s  ann will lose power 50% of the way through its next save
       0s  ann reports oven unlocked: not confirmed, as the power failed during the save
       0s  ann restarts
       0s  ann reports oven restored: refused, as it's locked by ann
       0s  all faults end, and messages flow again
           | oven  ISOLATED (ann#1), locked by ann  on every device
           | ann's lock on oven: SAFE TO WORK
    ok: every device agrees and holds 2 saved reports, and none broke a rule

    """
  expect_story(script, story)
}

test "a new lock doesn't wait for someone who has signed off" with scenarios {
  script = """
    crew ann bob cy
    circuits oven
    signoff cy
    wait 10
    offline cy
    isolate ann oven
    lock ann oven
    wait 30
    show
    expect ann oven safe
    restore bob oven
    """
  story = """
       0s  cy signs off: saved as cy#1, at 08:00:00 by its clock
      10s  cy goes offline
      10s  ann reports oven isolated: saved as ann#1, at 08:00:10 by its clock
      10s  ann reports oven locked: saved as ann#2, at 08:00:10 by its clock
           | oven  ISOLATED (ann#1), locked by ann  on ann, bob
           | oven  POSSIBLY LIVE (no reports)       on cy
           | ann's lock on oven: SAFE TO WORK
      40s  bob reports oven restored: refused, as it's locked by ann
      40s  all faults end, and messages flow again
           | oven  ISOLATED (ann#1), locked by ann  on every device
           | ann's lock on oven: SAFE TO WORK
    ok: every device agrees and holds 3 saved reports, and none broke a rule

    """
  expect_story(script, story)
}

test "an old lock stops waiting for him, but not for the others" with scenarios {
  script = """
    crew ann di cy bob
    circuits oven
    offline bob
    offline di
    isolate ann oven
    lock ann oven
    signoff cy
    show
    wait 1
    crash cy
    wait 30
    show
    expect ann oven not_safe
    online bob
    online di
    wait 30
    show
    expect ann oven safe
    """
  story = """
       0s  bob goes offline
       0s  di goes offline
       0s  ann reports oven isolated: saved as ann#1, at 08:00:00 by its clock
       0s  ann reports oven locked: saved as ann#2, at 08:00:00 by its clock
       0s  cy signs off: saved as cy#1, at 08:00:00 by its clock
           | oven  ISOLATED (ann#1), locked by ann  on ann
           | oven  POSSIBLY LIVE (no reports)       on di, cy, bob
           | ann's lock on oven: NOT SAFE (waiting for di, cy, bob)
       1s  cy crashes
           | oven  ISOLATED (ann#1), locked by ann  on ann
           | oven  POSSIBLY LIVE (no reports)       on di, bob
           | oven  POSSIBLY LIVE (device is down)   on cy
           | ann's lock on oven: NOT SAFE (waiting for di, bob)
      31s  bob goes online
      31s  di goes online
           | oven  ISOLATED (ann#1), locked by ann  on ann, di, bob
           | oven  POSSIBLY LIVE (device is down)   on cy
           | ann's lock on oven: SAFE TO WORK
      61s  all faults end, and messages flow again
           | oven  ISOLATED (ann#1), locked by ann  on every device
           | ann's lock on oven: SAFE TO WORK
    ok: every device agrees and holds 3 saved reports, and none broke a rule

    """
  expect_story(script, story)
}

test "a device that doesn't hold the sign-off goes on waiting" with scenarios {
  script = """
    crew ann bob cy
    circuits oven
    offline cy
    signoff cy
    isolate ann oven
    lock ann oven
    wait 30
    show
    expect ann oven not_safe
    """
  story = """
       0s  cy goes offline
       0s  cy signs off: saved as cy#1, at 08:00:00 by its clock
       0s  ann reports oven isolated: saved as ann#1, at 08:00:00 by its clock
       0s  ann reports oven locked: saved as ann#2, at 08:00:00 by its clock
           | oven  ISOLATED (ann#1), locked by ann  on ann, bob
           | oven  POSSIBLY LIVE (no reports)       on cy
           | ann's lock on oven: NOT SAFE (waiting for cy)
      30s  all faults end, and messages flow again
           | oven  ISOLATED (ann#1), locked by ann  on every device
           | ann's lock on oven: SAFE TO WORK
    ok: every device agrees and holds 3 saved reports, and none broke a rule

    """
  expect_story(script, story)
}

test "only his own locks stop a sign-off, and they're told in the circuits' order" with scenarios {
  script = """
    crew ann cy
    circuits oven lift
    isolate cy lift
    lock cy lift
    isolate cy oven
    lock cy oven
    wait 30
    lock ann oven
    wait 30
    signoff cy
    unlock cy oven
    signoff cy
    unlock cy lift
    signoff cy
    signoff cy
    """
  story = """
       0s  cy reports lift isolated: saved as cy#1, at 08:00:00 by its clock
       0s  cy reports lift locked: saved as cy#2, at 08:00:00 by its clock
       0s  cy reports oven isolated: saved as cy#3, at 08:00:00 by its clock
       0s  cy reports oven locked: saved as cy#4, at 08:00:00 by its clock
      30s  ann reports oven locked: saved as ann#1, at 08:00:30 by its clock
      60s  cy signs off: refused, as cy still has a lock on oven, lift
      60s  cy reports oven unlocked: saved as cy#5, at 08:01:00 by its clock
      60s  cy signs off: refused, as cy still has a lock on lift
      60s  cy reports lift unlocked: saved as cy#6, at 08:01:00 by its clock
      60s  cy signs off: saved as cy#7, at 08:01:00 by its clock
      60s  cy signs off: refused, as cy has signed off
      60s  all faults end, and messages flow again
           | oven  ISOLATED (cy#3), locked by ann  on every device
           | lift  ISOLATED (cy#1)                 on every device
           | ann's lock on oven: SAFE TO WORK
    ok: every device agrees and holds 8 saved reports, and none broke a rule

    """
  expect_story(script, story)
}

test "a sign-off counts if its save gets to the end, and survives restarts" with scenarios {
  script = """
    crew ann cy
    circuits oven
    crash cy saving 50
    signoff cy
    signoff cy
    restart cy
    crash cy saving 100
    signoff cy
    restart cy
    signoff cy
    wait 30
    offline cy
    crash ann
    restart ann
    isolate ann oven
    lock ann oven
    show
    expect ann oven safe
    """
  story = """
       0s  cy will lose power 50% of the way through its next save
       0s  cy signs off: not confirmed, as the power failed during the save
       0s  cy signs off: not saved, as the device is down
       0s  cy restarts
       0s  cy will lose power 100% of the way through its next save
       0s  cy signs off: not confirmed, as the power failed during the save
       0s  cy restarts
       0s  cy signs off: refused, as cy has signed off
      30s  cy goes offline
      30s  ann crashes
      30s  ann restarts
      30s  ann reports oven isolated: saved as ann#1, at 08:00:30 by its clock
      30s  ann reports oven locked: saved as ann#2, at 08:00:30 by its clock
           | oven  ISOLATED (ann#1), locked by ann  on ann
           | oven  POSSIBLY LIVE (no reports)       on cy
           | ann's lock on oven: SAFE TO WORK
      30s  all faults end, and messages flow again
           | oven  ISOLATED (ann#1), locked by ann  on every device
           | ann's lock on oven: SAFE TO WORK
    ok: every device agrees and holds 3 saved reports, and none broke a rule

    """
  expect_story(script, story)
}

test "a sign-off comes by way of other devices" with scenarios {
  script = """
    crew ann bob cy
    circuits oven
    cut ann cy
    signoff cy
    wait 30
    offline cy
    isolate ann oven
    lock ann oven
    wait 30
    show
    expect ann oven safe
    unlock ann oven
    restore ann oven
    """
  story = """
       0s  the link between ann and cy is cut
       0s  cy signs off: saved as cy#1, at 08:00:00 by its clock
      30s  cy goes offline
      30s  ann reports oven isolated: saved as ann#1, at 08:00:30 by its clock
      30s  ann reports oven locked: saved as ann#2, at 08:00:30 by its clock
           | oven  ISOLATED (ann#1), locked by ann  on ann, bob
           | oven  POSSIBLY LIVE (no reports)       on cy
           | ann's lock on oven: SAFE TO WORK
      60s  ann reports oven unlocked: saved as ann#3, at 08:01:00 by its clock
      60s  ann reports oven restored: saved as ann#4, at 08:01:00 by its clock
      60s  all faults end, and messages flow again
           | oven  POSSIBLY LIVE (restored)  on every device
    ok: every device agrees and holds 5 saved reports, and none broke a rule

    """
  expect_story(script, story)
}

test "a missing sign-off is a gap, and he can still record an isolation" with scenarios {
  script = """
    crew ann cy
    circuits oven lift
    isolate ann oven
    wait 12
    offline cy
    signoff cy
    online cy
    isolate cy lift
    wait 1
    show
    expect ann oven missing_reports
    settle
    expect oven isolated
    expect lift isolated
    """
  story = """
       0s  ann reports oven isolated: saved as ann#1, at 08:00:00 by its clock
      12s  cy goes offline
      12s  cy signs off: saved as cy#1, at 08:00:12 by its clock
      12s  cy goes online
      12s  cy reports lift isolated: saved as cy#2, at 08:00:12 by its clock
           | oven  POSSIBLY LIVE (reports are missing)  on ann
           | oven  ISOLATED (ann#1)                     on cy
           | lift  POSSIBLY LIVE (reports are missing)  on ann
           | lift  ISOLATED (cy#2)                      on cy
      13s  all faults end, and messages flow again
      20s  all faults end, and messages flow again
           | oven  ISOLATED (ann#1)  on every device
           | lift  ISOLATED (cy#2)   on every device
    ok: every device agrees and holds 3 saved reports, and none broke a rule

    """
  expect_story(script, story)
}

test "only someone in the crew can sign off" with scenarios {
  expect_refused("crew ann cy\ncircuits oven\nsignoff zed\n", "line 3: zed isn't in the crew")
}

test "an isolation that's entered again names the restoration that it overrides" with scenarios {
  script = """
    crew ann cy
    circuits oven lift
    crash ann saving 50
    isolate ann oven
    restore cy oven
    restart ann
    wait 10
    isolate ann oven
    lock ann oven
    """
  story = """
       0s  ann will lose power 50% of the way through its next save
       0s  ann reports oven isolated: not confirmed, as the power failed during the save
       0s  cy reports oven restored: saved as cy#1, at 08:00:00 by its clock
       0s  ann restarts
      10s  ann reports oven isolated: saved as ann#1, at 08:00:10 by its clock; check the switch, as this overrides restoration cy#1
      10s  ann reports oven locked: saved as ann#2, at 08:00:10 by its clock
      10s  all faults end, and messages flow again
           | oven  ISOLATED (ann#1), locked by ann  on every device
           | lift  POSSIBLY LIVE (no reports)       on every device
           | ann's lock on oven: SAFE TO WORK
    ok: every device agrees and holds 3 saved reports, and none broke a rule

    """
  expect_story(script, story)
}

test "it names only colleagues' restorations that nothing follows, in the crew's order"
    with scenarios {
  script = """
    crew ann cy bob
    circuits oven lift
    restore bob lift
    restore bob oven
    restore cy oven
    restore ann oven
    wait 30
    isolate ann oven
    isolate ann oven
    restore ann lift
    isolate ann lift
    """
  story = """
       0s  bob reports lift restored: saved as bob#1, at 08:00:00 by its clock
       0s  bob reports oven restored: saved as bob#2, at 08:00:00 by its clock
       0s  cy reports oven restored: saved as cy#1, at 08:00:00 by its clock
       0s  ann reports oven restored: saved as ann#1, at 08:00:00 by its clock
      30s  ann reports oven isolated: saved as ann#2, at 08:00:30 by its clock; check the switch, as this overrides restorations cy#1, bob#2
      30s  ann reports oven isolated: saved as ann#3, at 08:00:30 by its clock
      30s  ann reports lift restored: saved as ann#4, at 08:00:30 by its clock
      30s  ann reports lift isolated: saved as ann#5, at 08:00:30 by its clock
      30s  all faults end, and messages flow again
           | oven  ISOLATED (ann#3)  on every device
           | lift  ISOLATED (ann#5)  on every device
    ok: every device agrees and holds 8 saved reports, and none broke a rule

    """
  expect_story(script, story)
}

test "it names a restoration only once the device holds it, even after a restart" with scenarios {
  script = """
    crew ann cy
    circuits oven lift
    offline ann
    restore cy oven
    isolate ann oven
    online ann
    wait 30
    show
    crash ann
    restart ann
    isolate ann oven
    wait 30
    isolate cy oven
    """
  story = """
       0s  ann goes offline
       0s  cy reports oven restored: saved as cy#1, at 08:00:00 by its clock
       0s  ann reports oven isolated: saved as ann#1, at 08:00:00 by its clock
       0s  ann goes online
           | oven  POSSIBLY LIVE (concurrent reports)  on every device
           | lift  POSSIBLY LIVE (no reports)          on every device
      30s  ann crashes
      30s  ann restarts
      30s  ann reports oven isolated: saved as ann#2, at 08:00:30 by its clock; check the switch, as this overrides restoration cy#1
      60s  cy reports oven isolated: saved as cy#2, at 08:01:00 by its clock
      60s  all faults end, and messages flow again
           | oven  ISOLATED (cy#2)             on every device
           | lift  POSSIBLY LIVE (no reports)  on every device
    ok: every device agrees and holds 4 saved reports, and none broke a rule

    """
  expect_story(script, story)
}

test "a comment can't make `socket # 1` and `socket # 2` one circuit" with scenarios {
  steps = "restore ann socket # 1\nisolate ann socket # 2\n"
  expect_refused(
    "crew ann cy\ncircuits socket # 1 socket # 2\n{steps}",
    "line 2: a comment after `circuits` needs a line of its own",
  )
}

test "nor can it swallow a restoration that follows a lone CR" with scenarios {
  expect_refused(
    "crew ann cy\ncircuits oven lift\nisolate ann oven\n# back on\rrestore ann oven\n",
    "line 4: a stray line break, where a line has to end in LF or CR LF",
  )
}

test "a misspelled expectation lists every choice, though no lock came first" with scenarios {
  message = "line 3: saef isn't one of isolated, no_reports, missing_reports, "
    + "concurrent_reports, restored, device_down, safe, not_safe"
  expect_refused("crew ann cy\ncircuits oven lift\nexpect ann oven saef\n", message)
}

test "a sign-off brings the report that its author made while he had no signal" with scenarios {
  script = """
    crew ann cy
    circuits oven lift
    isolate ann oven
    wait 6
    offline cy
    isolate cy lift
    online cy
    signoff cy
    wait 1
    offline cy
    wait 3600
    lock ann oven
    show
    expect ann oven safe
    """
  story = """
       0s  ann reports oven isolated: saved as ann#1, at 08:00:00 by its clock
       6s  cy goes offline
       6s  cy reports lift isolated: saved as cy#1, at 08:00:06 by its clock
       6s  cy goes online
       6s  cy signs off: saved as cy#2, at 08:00:06 by its clock
       7s  cy goes offline
    3607s  ann reports oven locked: saved as ann#2, at 09:00:07 by its clock
           | oven  ISOLATED (ann#1), locked by ann  on ann
           | oven  ISOLATED (ann#1)                 on cy
           | lift  ISOLATED (cy#1)                  on every device
           | ann's lock on oven: SAFE TO WORK
    3607s  all faults end, and messages flow again
           | oven  ISOLATED (ann#1), locked by ann  on every device
           | lift  ISOLATED (cy#1)                  on every device
           | ann's lock on oven: SAFE TO WORK
    ok: every device agrees and holds 4 saved reports, and none broke a rule

    """
  expect_story(script, story)
}

test "it brings other people's reports too, and they survive a restart" with scenarios {
  script = """
    crew ann bob cy
    circuits oven lift
    isolate ann oven
    wait 11
    cut ann bob
    restore bob oven
    isolate bob lift
    wait 1
    offline bob
    signoff cy
    wait 1
    offline cy
    crash ann
    restart ann
    show
    expect ann oven restored
    expect ann lift isolated
    """
  story = """
       0s  ann reports oven isolated: saved as ann#1, at 08:00:00 by its clock
      11s  the link between ann and bob is cut
      11s  bob reports oven restored: saved as bob#1, at 08:00:11 by its clock
      11s  bob reports lift isolated: saved as bob#2, at 08:00:11 by its clock
      12s  bob goes offline
      12s  cy signs off: saved as cy#1, at 08:00:12 by its clock
      13s  cy goes offline
      13s  ann crashes
      13s  ann restarts
           | oven  POSSIBLY LIVE (restored)  on every device
           | lift  ISOLATED (bob#2)          on every device
      13s  all faults end, and messages flow again
           | oven  POSSIBLY LIVE (restored)  on every device
           | lift  ISOLATED (bob#2)          on every device
    ok: every device agrees and holds 4 saved reports, and none broke a rule

    """
  expect_story(script, story)
}

test "wrong clocks don't settle concurrent reports, and an isolation that follows both does"
    with scenarios {
  script = """
    crew ann cy
    circuits oven
    clock ann 7200
    clock cy -30000
    restore cy oven
    isolate ann oven
    settle
    show
    isolate cy oven
    """
  story = """
       0s  ann's clock is now 7200s fast
       0s  cy's clock is now 30000s slow
       0s  cy reports oven restored: saved as cy#1, at 23:40:00 by its clock
       0s  ann reports oven isolated: saved as ann#1, at 10:00:00 by its clock
       0s  all faults end, and messages flow again
           | oven  POSSIBLY LIVE (concurrent reports)  on every device
       7s  cy reports oven isolated: saved as cy#2, at 23:40:07 by its clock
       7s  all faults end, and messages flow again
           | oven  ISOLATED (cy#2)  on every device
    ok: every device agrees and holds 3 saved reports, and none broke a rule

    """
  expect_story(script, story)
}

test "a report gets through once the network stops losing it and its link is mended"
    with scenarios {
  script = """
    crew ann cy
    circuits oven
    network loss 100 repeat 0 delay 0
    isolate ann oven
    wait 30
    show
    network loss 0 repeat 100 delay 3
    cut ann cy
    wait 30
    expect cy oven no_reports
    mend cy ann
    wait 30
    show
    """
  story = """
       0s  the network loses 100% of messages, repeats 0% and delays them by up to 0s
       0s  ann reports oven isolated: saved as ann#1, at 08:00:00 by its clock
           | oven  ISOLATED (ann#1)            on ann
           | oven  POSSIBLY LIVE (no reports)  on cy
      30s  the network loses 0% of messages, repeats 100% and delays them by up to 3s
      30s  the link between ann and cy is cut
      60s  the link between cy and ann is mended
           | oven  ISOLATED (ann#1)  on every device
      90s  all faults end, and messages flow again
           | oven  ISOLATED (ann#1)  on every device
    ok: every device agrees and holds 1 saved report, and none broke a rule

    """
  expect_story(script, story)
}

test "a power cut during a restart leaves the device down, and the next restart works"
    with scenarios {
  script = """
    crew ann
    circuits oven
    isolate ann oven
    crash ann saving 50
    restore ann oven
    crash ann restarting 50
    restart ann
    show
    restart ann
    show
    restore ann oven
    """
  story = """
       0s  ann reports oven isolated: saved as ann#1, at 08:00:00 by its clock
       0s  ann will lose power 50% of the way through its next save
       0s  ann reports oven restored: not confirmed, as the power failed during the save
       0s  ann will lose power 50% of the way through removing a torn save
       0s  ann fails to restart
           | oven  POSSIBLY LIVE (device is down)  on every device
       0s  ann restarts
           | oven  ISOLATED (ann#1)  on every device
       0s  ann reports oven restored: saved as ann#2, at 08:00:00 by its clock
       0s  all faults end, and messages flow again
           | oven  POSSIBLY LIVE (restored)  on every device
    ok: every device agrees and holds 2 saved reports, and none broke a rule

    """
  expect_story(script, story)
}

test "someone who has signed off can lock and unlock, but can't restore, even after a restart"
    with scenarios {
  script = """
    crew ann cy
    circuits oven
    isolate cy oven
    signoff cy
    restore cy oven
    lock cy oven
    wait 30
    show
    restore cy oven
    unlock cy oven
    crash cy
    restart cy
    restore cy oven
    wait 30
    restore ann oven
    """
  story = """
       0s  cy reports oven isolated: saved as cy#1, at 08:00:00 by its clock
       0s  cy signs off: saved as cy#2, at 08:00:00 by its clock
       0s  cy reports oven restored: refused, as cy has signed off
       0s  cy reports oven locked: saved as cy#3, at 08:00:00 by its clock
           | oven  ISOLATED (cy#1), locked by cy  on every device
           | cy's lock on oven: SAFE TO WORK
      30s  cy reports oven restored: refused, as it's locked by cy
      30s  cy reports oven unlocked: saved as cy#4, at 08:00:30 by its clock
      30s  cy crashes
      30s  cy restarts
      30s  cy reports oven restored: refused, as cy has signed off
      60s  ann reports oven restored: saved as ann#1, at 08:01:00 by its clock
      60s  all faults end, and messages flow again
           | oven  POSSIBLY LIVE (restored)  on every device
    ok: every device agrees and holds 5 saved reports, and none broke a rule

    """
  expect_story(script, story)
}

test "someone who is the whole crew can restore a circuit after signing off" with scenarios {
  script = """
    crew ann
    circuits oven
    isolate ann oven
    signoff ann
    restore ann oven
    """
  story = """
       0s  ann reports oven isolated: saved as ann#1, at 08:00:00 by its clock
       0s  ann signs off: saved as ann#2, at 08:00:00 by its clock
       0s  ann reports oven restored: saved as ann#3, at 08:00:00 by its clock
       0s  all faults end, and messages flow again
           | oven  POSSIBLY LIVE (restored)  on every device
    ok: every device agrees and holds 3 saved reports, and none broke a rule

    """
  expect_story(script, story)
}

test "an unconfirmed isolation that's whole on the disk overrides a restoration with no warning"
    with scenarios {
  script = """
    crew ann cy
    circuits oven
    restore cy oven
    wait 10
    crash ann saving 100
    isolate ann oven
    restart ann
    isolate ann oven
    """
  story = """
       0s  cy reports oven restored: saved as cy#1, at 08:00:00 by its clock
      10s  ann will lose power 100% of the way through its next save
      10s  ann reports oven isolated: not confirmed, as the power failed during the save
      10s  ann restarts
      10s  ann reports oven isolated: saved as ann#2, at 08:00:10 by its clock
      10s  all faults end, and messages flow again
           | oven  ISOLATED (ann#2)  on every device
    ok: every device agrees and holds 3 saved reports, and none broke a rule

    """
  expect_story(script, story)
}

test "a gap about another circuit withdraws SAFE TO WORK until it's filled" with scenarios {
  script = """
    crew ann cy
    circuits oven lift
    isolate ann oven
    lock ann oven
    wait 32
    show
    offline cy
    isolate cy lift
    online cy
    isolate cy lift
    wait 1
    offline cy
    wait 30
    show
    """
  story = """
       0s  ann reports oven isolated: saved as ann#1, at 08:00:00 by its clock
       0s  ann reports oven locked: saved as ann#2, at 08:00:00 by its clock
           | oven  ISOLATED (ann#1), locked by ann  on every device
           | lift  POSSIBLY LIVE (no reports)       on every device
           | ann's lock on oven: SAFE TO WORK
      32s  cy goes offline
      32s  cy reports lift isolated: saved as cy#1, at 08:00:32 by its clock
      32s  cy goes online
      32s  cy reports lift isolated: saved as cy#2, at 08:00:32 by its clock
      33s  cy goes offline
           | oven  POSSIBLY LIVE (reports are missing), locked by ann  on ann
           | oven  ISOLATED (ann#1), locked by ann                     on cy
           | lift  POSSIBLY LIVE (reports are missing)                 on ann
           | lift  ISOLATED (cy#2)                                     on cy
           | ann's lock on oven: NOT SAFE (possibly live)
      63s  all faults end, and messages flow again
           | oven  ISOLATED (ann#1), locked by ann  on every device
           | lift  ISOLATED (cy#2)                  on every device
           | ann's lock on oven: SAFE TO WORK
    ok: every device agrees and holds 4 saved reports, and none broke a rule

    """
  expect_story(script, story)
}

test "a script in a file is played as far as the first expectation that isn't met" with scenarios {
  script = "# The kitchen\r\ncrew ann cy\r\ncircuits oven\r\n\r\n"
    + "isolate ann oven # see drawing #7\r\n"
    + "expect ann oven isolated\r\nexpect oven isolated\r\nrestore ann oven\r\n"
  stdout = "   0s  ann reports oven isolated: saved as ann#1, at 08:00:00 by its clock\n"
  stderr = "panel: seed 7, at 0s: cy shows oven as POSSIBLY LIVE (no reports), "
    + "which the script doesn't expect\n"
  with_tool(() => {
    scenarios.write_file("job.txt", script)
    expect run_command("run job.txt --seed 7") == CommandResult { exit_code: 1, stdout, stderr }
  })
}
