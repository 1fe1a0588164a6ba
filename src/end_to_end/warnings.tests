// Stories of the warning that an isolation overrides a restoration.
import server/scenarios
import /src/main { expect_story }

test "an isolation that's entered again names the restoration that it overrides" with scenarios {
  script = """
    crew ann cy
    circuits oven lift
    crash ann saving 50
    isolate ann oven
    restore cy oven
    restart ann
    wait 10
    isolate ann oven
    lock ann oven
    """
  story = """
       0s  ann will lose power 50% of the way through its next save
       0s  ann reports oven isolated: not confirmed, as the power failed during the save
       0s  cy reports oven restored: saved as cy#1, at 08:00:00 by its clock
       0s  ann restarts
      10s  ann reports oven isolated: saved as ann#1, at 08:00:10 by its clock; check the switch, as this overrides restoration cy#1
      10s  ann reports oven locked: saved as ann#2, at 08:00:10 by its clock
      10s  all faults end, and messages flow again
           | oven  ISOLATED (ann#1), locked by ann  on every device
           | lift  POSSIBLY LIVE (no reports)       on every device
           | ann's lock on oven: SAFE TO WORK
    ok: every device agrees and holds 3 saved reports, and none broke a rule

    """
  expect_story(script, story)
}

test "an isolation names only colleagues' restorations that nothing follows, in the crew's order"
    with scenarios {
  script = """
    crew ann cy bob
    circuits oven lift
    restore bob lift
    restore bob oven
    restore cy oven
    restore ann oven
    wait 30
    isolate ann oven
    isolate ann oven
    restore ann lift
    isolate ann lift
    """
  story = """
       0s  bob reports lift restored: saved as bob#1, at 08:00:00 by its clock
       0s  bob reports oven restored: saved as bob#2, at 08:00:00 by its clock
       0s  cy reports oven restored: saved as cy#1, at 08:00:00 by its clock
       0s  ann reports oven restored: saved as ann#1, at 08:00:00 by its clock
      30s  ann reports oven isolated: saved as ann#2, at 08:00:30 by its clock; check the switch, as this overrides restorations cy#1, bob#2
      30s  ann reports oven isolated: saved as ann#3, at 08:00:30 by its clock
      30s  ann reports lift restored: saved as ann#4, at 08:00:30 by its clock
      30s  ann reports lift isolated: saved as ann#5, at 08:00:30 by its clock
      30s  all faults end, and messages flow again
           | oven  ISOLATED (ann#3)  on every device
           | lift  ISOLATED (ann#5)  on every device
    ok: every device agrees and holds 8 saved reports, and none broke a rule

    """
  expect_story(script, story)
}

test "an isolation names a restoration only once the device holds it, even after a restart"
    with scenarios {
  script = """
    crew ann cy
    circuits oven lift
    offline ann
    restore cy oven
    isolate ann oven
    online ann
    wait 30
    show
    crash ann
    restart ann
    isolate ann oven
    wait 30
    isolate cy oven
    """
  story = """
       0s  ann goes offline
       0s  cy reports oven restored: saved as cy#1, at 08:00:00 by its clock
       0s  ann reports oven isolated: saved as ann#1, at 08:00:00 by its clock
       0s  ann goes online
           | oven  POSSIBLY LIVE (concurrent reports)  on every device
           | lift  POSSIBLY LIVE (no reports)          on every device
      30s  ann crashes
      30s  ann restarts
      30s  ann reports oven isolated: saved as ann#2, at 08:00:30 by its clock; check the switch, as this overrides restoration cy#1
      60s  cy reports oven isolated: saved as cy#2, at 08:01:00 by its clock
      60s  all faults end, and messages flow again
           | oven  ISOLATED (cy#2)             on every device
           | lift  POSSIBLY LIVE (no reports)  on every device
    ok: every device agrees and holds 4 saved reports, and none broke a rule

    """
  expect_story(script, story)
}

test "an unconfirmed isolation that's whole on the disk overrides a restoration with no warning"
    with scenarios {
  script = """
    crew ann cy
    circuits oven
    restore cy oven
    wait 10
    crash ann saving 100
    isolate ann oven
    restart ann
    isolate ann oven
    """
  story = """
       0s  cy reports oven restored: saved as cy#1, at 08:00:00 by its clock
      10s  ann will lose power 100% of the way through its next save
      10s  ann reports oven isolated: not confirmed, as the power failed during the save
      10s  ann restarts
      10s  ann reports oven isolated: saved as ann#2, at 08:00:10 by its clock
      10s  all faults end, and messages flow again
           | oven  ISOLATED (ann#2)  on every device
    ok: every device agrees and holds 3 saved reports, and none broke a rule

    """
  expect_story(script, story)
}
