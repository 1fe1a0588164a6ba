// Stories of signing off: what it lets off, what is refused, and how a sign-off travels.
import server/scenarios
import /src/main { expect_story }

test "a new lock doesn't wait for someone who has signed off" with scenarios {
  script = """
    crew ann bob cy
    circuits oven
    signoff cy
    wait 10
    offline cy
    isolate ann oven
    lock ann oven
    wait 30
    show
    expect ann oven safe
    restore bob oven
    """
  story = """
       0s  cy signs off: saved as cy#1, at 08:00:00 by its clock
      10s  cy goes offline
      10s  ann reports oven isolated: saved as ann#1, at 08:00:10 by its clock
      10s  ann reports oven locked: saved as ann#2, at 08:00:10 by its clock
           | oven  ISOLATED (ann#1), locked by ann  on ann, bob
           | oven  POSSIBLY LIVE (no reports)       on cy
           | ann's lock on oven: SAFE TO WORK
      40s  bob reports oven restored: refused, as it's locked by ann
      40s  all faults end, and messages flow again
           | oven  ISOLATED (ann#1), locked by ann  on every device
           | ann's lock on oven: SAFE TO WORK
    ok: every device agrees and holds 3 saved reports, and none broke a rule

    """
  expect_story(script, story)
}

test "an old lock stops waiting for someone who signs off, but not for the others" with scenarios {
  script = """
    crew ann di cy bob
    circuits oven
    offline bob
    offline di
    isolate ann oven
    lock ann oven
    signoff cy
    show
    wait 1
    crash cy
    wait 30
    show
    expect ann oven not_safe
    online bob
    online di
    wait 30
    show
    expect ann oven safe
    """
  story = """
       0s  bob goes offline
       0s  di goes offline
       0s  ann reports oven isolated: saved as ann#1, at 08:00:00 by its clock
       0s  ann reports oven locked: saved as ann#2, at 08:00:00 by its clock
       0s  cy signs off: saved as cy#1, at 08:00:00 by its clock
           | oven  ISOLATED (ann#1), locked by ann  on ann
           | oven  POSSIBLY LIVE (no reports)       on di, cy, bob
           | ann's lock on oven: NOT SAFE (waiting for di, cy, bob)
       1s  cy crashes
           | oven  ISOLATED (ann#1), locked by ann  on ann
           | oven  POSSIBLY LIVE (no reports)       on di, bob
           | oven  POSSIBLY LIVE (device is down)   on cy
           | ann's lock on oven: NOT SAFE (waiting for di, bob)
      31s  bob goes online
      31s  di goes online
           | oven  ISOLATED (ann#1), locked by ann  on ann, di, bob
           | oven  POSSIBLY LIVE (device is down)   on cy
           | ann's lock on oven: SAFE TO WORK
      61s  all faults end, and messages flow again
           | oven  ISOLATED (ann#1), locked by ann  on every device
           | ann's lock on oven: SAFE TO WORK
    ok: every device agrees and holds 3 saved reports, and none broke a rule

    """
  expect_story(script, story)
}

test "a device that doesn't hold a sign-off goes on waiting for its author's word" with scenarios {
  script = """
    crew ann bob cy
    circuits oven
    offline cy
    signoff cy
    isolate ann oven
    lock ann oven
    wait 30
    show
    expect ann oven not_safe
    """
  story = """
       0s  cy goes offline
       0s  cy signs off: saved as cy#1, at 08:00:00 by its clock
       0s  ann reports oven isolated: saved as ann#1, at 08:00:00 by its clock
       0s  ann reports oven locked: saved as ann#2, at 08:00:00 by its clock
           | oven  ISOLATED (ann#1), locked by ann  on ann, bob
           | oven  POSSIBLY LIVE (no reports)       on cy
           | ann's lock on oven: NOT SAFE (waiting for cy)
      30s  all faults end, and messages flow again
           | oven  ISOLATED (ann#1), locked by ann  on every device
           | ann's lock on oven: SAFE TO WORK
    ok: every device agrees and holds 3 saved reports, and none broke a rule

    """
  expect_story(script, story)
}

test "only one's own locks stop a sign-off, and they're told in the circuits' order"
    with scenarios {
  script = """
    crew ann cy
    circuits oven lift
    isolate cy lift
    lock cy lift
    isolate cy oven
    lock cy oven
    wait 30
    lock ann oven
    wait 30
    signoff cy
    unlock cy oven
    signoff cy
    unlock cy lift
    signoff cy
    signoff cy
    """
  story = """
       0s  cy reports lift isolated: saved as cy#1, at 08:00:00 by its clock
       0s  cy reports lift locked: saved as cy#2, at 08:00:00 by its clock
       0s  cy reports oven isolated: saved as cy#3, at 08:00:00 by its clock
       0s  cy reports oven locked: saved as cy#4, at 08:00:00 by its clock
      30s  ann reports oven locked: saved as ann#1, at 08:00:30 by its clock
      60s  cy signs off: refused, as cy still has a lock on oven, lift
      60s  cy reports oven unlocked: saved as cy#5, at 08:01:00 by its clock
      60s  cy signs off: refused, as cy still has a lock on lift
      60s  cy reports lift unlocked: saved as cy#6, at 08:01:00 by its clock
      60s  cy signs off: saved as cy#7, at 08:01:00 by its clock
      60s  cy signs off: refused, as cy has signed off
      60s  all faults end, and messages flow again
           | oven  ISOLATED (cy#3), locked by ann  on every device
           | lift  ISOLATED (cy#1)                 on every device
           | ann's lock on oven: SAFE TO WORK
    ok: every device agrees and holds 8 saved reports, and none broke a rule

    """
  expect_story(script, story)
}

test "someone who has signed off can lock and unlock, but can't restore, even after a restart"
    with scenarios {
  script = """
    crew ann cy
    circuits oven
    isolate cy oven
    signoff cy
    restore cy oven
    lock cy oven
    wait 30
    show
    restore cy oven
    unlock cy oven
    crash cy
    restart cy
    restore cy oven
    wait 30
    restore ann oven
    """
  story = """
       0s  cy reports oven isolated: saved as cy#1, at 08:00:00 by its clock
       0s  cy signs off: saved as cy#2, at 08:00:00 by its clock
       0s  cy reports oven restored: refused, as cy has signed off
       0s  cy reports oven locked: saved as cy#3, at 08:00:00 by its clock
           | oven  ISOLATED (cy#1), locked by cy  on every device
           | cy's lock on oven: SAFE TO WORK
      30s  cy reports oven restored: refused, as it's locked by cy
      30s  cy reports oven unlocked: saved as cy#4, at 08:00:30 by its clock
      30s  cy crashes
      30s  cy restarts
      30s  cy reports oven restored: refused, as cy has signed off
      60s  ann reports oven restored: saved as ann#1, at 08:01:00 by its clock
      60s  all faults end, and messages flow again
           | oven  POSSIBLY LIVE (restored)  on every device
    ok: every device agrees and holds 5 saved reports, and none broke a rule

    """
  expect_story(script, story)
}

test "someone who is the whole crew can restore a circuit after signing off" with scenarios {
  script = """
    crew ann
    circuits oven
    isolate ann oven
    signoff ann
    restore ann oven
    """
  story = """
       0s  ann reports oven isolated: saved as ann#1, at 08:00:00 by its clock
       0s  ann signs off: saved as ann#2, at 08:00:00 by its clock
       0s  ann reports oven restored: saved as ann#3, at 08:00:00 by its clock
       0s  all faults end, and messages flow again
           | oven  POSSIBLY LIVE (restored)  on every device
    ok: every device agrees and holds 3 saved reports, and none broke a rule

    """
  expect_story(script, story)
}

test "a sign-off counts if its save gets to the end, and survives restarts" with scenarios {
  script = """
    crew ann cy
    circuits oven
    crash cy saving 50
    signoff cy
    signoff cy
    restart cy
    crash cy saving 100
    signoff cy
    restart cy
    signoff cy
    wait 30
    offline cy
    crash ann
    restart ann
    isolate ann oven
    lock ann oven
    show
    expect ann oven safe
    """
  story = """
       0s  cy will lose power 50% of the way through its next save
       0s  cy signs off: not confirmed, as the power failed during the save
       0s  cy signs off: not saved, as the device is down
       0s  cy restarts
       0s  cy will lose power 100% of the way through its next save
       0s  cy signs off: not confirmed, as the power failed during the save
       0s  cy restarts
       0s  cy signs off: refused, as cy has signed off
      30s  cy goes offline
      30s  ann crashes
      30s  ann restarts
      30s  ann reports oven isolated: saved as ann#1, at 08:00:30 by its clock
      30s  ann reports oven locked: saved as ann#2, at 08:00:30 by its clock
           | oven  ISOLATED (ann#1), locked by ann  on ann
           | oven  POSSIBLY LIVE (no reports)       on cy
           | ann's lock on oven: SAFE TO WORK
      30s  all faults end, and messages flow again
           | oven  ISOLATED (ann#1), locked by ann  on every device
           | ann's lock on oven: SAFE TO WORK
    ok: every device agrees and holds 3 saved reports, and none broke a rule

    """
  expect_story(script, story)
}

test "a sign-off comes by way of other devices" with scenarios {
  script = """
    crew ann bob cy
    circuits oven
    cut ann cy
    signoff cy
    wait 30
    offline cy
    isolate ann oven
    lock ann oven
    wait 30
    show
    expect ann oven safe
    unlock ann oven
    restore ann oven
    """
  story = """
       0s  the link between ann and cy is cut
       0s  cy signs off: saved as cy#1, at 08:00:00 by its clock
      30s  cy goes offline
      30s  ann reports oven isolated: saved as ann#1, at 08:00:30 by its clock
      30s  ann reports oven locked: saved as ann#2, at 08:00:30 by its clock
           | oven  ISOLATED (ann#1), locked by ann  on ann, bob
           | oven  POSSIBLY LIVE (no reports)       on cy
           | ann's lock on oven: SAFE TO WORK
      60s  ann reports oven unlocked: saved as ann#3, at 08:01:00 by its clock
      60s  ann reports oven restored: saved as ann#4, at 08:01:00 by its clock
      60s  all faults end, and messages flow again
           | oven  POSSIBLY LIVE (restored)  on every device
    ok: every device agrees and holds 5 saved reports, and none broke a rule

    """
  expect_story(script, story)
}

test "a missing sign-off is a gap, and its author can still record an isolation" with scenarios {
  script = """
    crew ann cy
    circuits oven lift
    isolate ann oven
    wait 12
    offline cy
    signoff cy
    online cy
    isolate cy lift
    wait 1
    show
    expect ann oven missing_reports
    settle
    expect oven isolated
    expect lift isolated
    """
  story = """
       0s  ann reports oven isolated: saved as ann#1, at 08:00:00 by its clock
      12s  cy goes offline
      12s  cy signs off: saved as cy#1, at 08:00:12 by its clock
      12s  cy goes online
      12s  cy reports lift isolated: saved as cy#2, at 08:00:12 by its clock
           | oven  POSSIBLY LIVE (reports are missing)  on ann
           | oven  ISOLATED (ann#1)                     on cy
           | lift  POSSIBLY LIVE (reports are missing)  on ann
           | lift  ISOLATED (cy#2)                      on cy
      13s  all faults end, and messages flow again
      20s  all faults end, and messages flow again
           | oven  ISOLATED (ann#1)  on every device
           | lift  ISOLATED (cy#2)   on every device
    ok: every device agrees and holds 3 saved reports, and none broke a rule

    """
  expect_story(script, story)
}

test "a sign-off brings the report that its author made while he had no signal" with scenarios {
  script = """
    crew ann cy
    circuits oven lift
    isolate ann oven
    wait 6
    offline cy
    isolate cy lift
    online cy
    signoff cy
    wait 1
    offline cy
    wait 3600
    lock ann oven
    show
    expect ann oven safe
    """
  story = """
       0s  ann reports oven isolated: saved as ann#1, at 08:00:00 by its clock
       6s  cy goes offline
       6s  cy reports lift isolated: saved as cy#1, at 08:00:06 by its clock
       6s  cy goes online
       6s  cy signs off: saved as cy#2, at 08:00:06 by its clock
       7s  cy goes offline
    3607s  ann reports oven locked: saved as ann#2, at 09:00:07 by its clock
           | oven  ISOLATED (ann#1), locked by ann  on ann
           | oven  ISOLATED (ann#1)                 on cy
           | lift  ISOLATED (cy#1)                  on every device
           | ann's lock on oven: SAFE TO WORK
    3607s  all faults end, and messages flow again
           | oven  ISOLATED (ann#1), locked by ann  on every device
           | lift  ISOLATED (cy#1)                  on every device
           | ann's lock on oven: SAFE TO WORK
    ok: every device agrees and holds 4 saved reports, and none broke a rule

    """
  expect_story(script, story)
}

test "a sign-off brings the colleagues' reports that its author held, and they survive a restart"
    with scenarios {
  script = """
    crew ann bob cy
    circuits oven lift
    isolate ann oven
    wait 11
    cut ann bob
    restore bob oven
    isolate bob lift
    wait 1
    offline bob
    signoff cy
    wait 1
    offline cy
    crash ann
    restart ann
    show
    expect ann oven restored
    expect ann lift isolated
    """
  story = """
       0s  ann reports oven isolated: saved as ann#1, at 08:00:00 by its clock
      11s  the link between ann and bob is cut
      11s  bob reports oven restored: saved as bob#1, at 08:00:11 by its clock
      11s  bob reports lift isolated: saved as bob#2, at 08:00:11 by its clock
      12s  bob goes offline
      12s  cy signs off: saved as cy#1, at 08:00:12 by its clock
      13s  cy goes offline
      13s  ann crashes
      13s  ann restarts
           | oven  POSSIBLY LIVE (restored)  on every device
           | lift  ISOLATED (bob#2)          on every device
      13s  all faults end, and messages flow again
           | oven  POSSIBLY LIVE (restored)  on every device
           | lift  ISOLATED (bob#2)          on every device
    ok: every device agrees and holds 4 saved reports, and none broke a rule

    """
  expect_story(script, story)
}
