// Stories of locks, word of them, and SAFE TO WORK.
import server/scenarios
import /src/main { expect_story }

test "a lock is safe once every device has it, and stops any restoration until it's off"
    with scenarios {
  script = """
    crew ann bob cy
    circuits oven
    isolate ann oven
    lock ann oven
    show
    wait 60
    lock bob oven
    wait 60
    show
    expect ann oven safe
    expect cy oven not_safe
    expect oven isolated
    restore cy oven
    unlock ann oven
    restore ann oven
    wait 60
    show
    unlock bob oven
    restore bob oven
    """
  story = """
       0s  ann reports oven isolated: saved as ann#1, at 08:00:00 by its clock
       0s  ann reports oven locked: saved as ann#2, at 08:00:00 by its clock
           | oven  ISOLATED (ann#1), locked by ann  on ann
           | oven  POSSIBLY LIVE (no reports)       on bob, cy
           | ann's lock on oven: NOT SAFE (waiting for bob, cy)
      60s  bob reports oven locked: saved as bob#1, at 08:01:00 by its clock
           | oven  ISOLATED (ann#1), locked by ann, bob  on every device
           | ann's lock on oven: SAFE TO WORK
           | bob's lock on oven: SAFE TO WORK
     120s  cy reports oven restored: refused, as it's locked by ann, bob
     120s  ann reports oven unlocked: saved as ann#3, at 08:02:00 by its clock
     120s  ann reports oven restored: refused, as it's locked by bob
           | oven  ISOLATED (ann#1), locked by bob  on every device
           | bob's lock on oven: SAFE TO WORK
     180s  bob reports oven unlocked: saved as bob#2, at 08:03:00 by its clock
     180s  bob reports oven restored: saved as bob#3, at 08:03:00 by its clock
     180s  all faults end, and messages flow again
           | oven  POSSIBLY LIVE (restored)  on every device
    ok: every device agrees and holds 6 saved reports, and none broke a rule

    """
  expect_story(script, story)
}

test "each refusal is told, names are in the crew's order, and a device that's down shows no locks"
    with scenarios {
  script = """
    crew cy ann bob
    circuits oven lights
    lock ann oven
    isolate ann oven
    isolate ann lights
    unlock ann oven
    lock ann lights
    lock ann oven
    lock ann oven
    restore ann oven
    wait 60
    unlock bob oven
    lock cy oven
    wait 60
    restore bob oven
    isolate bob oven
    crash ann
    unlock ann oven
    wait 60
    show
    """
  story = """
       0s  ann reports oven locked: refused, as it's possibly live
       0s  ann reports oven isolated: saved as ann#1, at 08:00:00 by its clock
       0s  ann reports lights isolated: saved as ann#2, at 08:00:00 by its clock
       0s  ann reports oven unlocked: refused, as it isn't locked by ann
       0s  ann reports lights locked: saved as ann#3, at 08:00:00 by its clock
       0s  ann reports oven locked: saved as ann#4, at 08:00:00 by its clock
       0s  ann reports oven locked: refused, as it's already locked by ann
       0s  ann reports oven restored: refused, as it's locked by ann
      60s  bob reports oven unlocked: refused, as it isn't locked by bob
      60s  cy reports oven locked: saved as cy#1, at 08:01:00 by its clock
     120s  bob reports oven restored: refused, as it's locked by cy, ann
     120s  bob reports oven isolated: saved as bob#1, at 08:02:00 by its clock
     120s  ann crashes
     120s  ann reports oven unlocked: not saved, as the device is down
           | oven    ISOLATED (bob#1), locked by cy, ann  on cy, bob
           | oven    POSSIBLY LIVE (device is down)       on ann
           | lights  ISOLATED (ann#2), locked by ann      on cy, bob
           | lights  POSSIBLY LIVE (device is down)       on ann
           | cy's lock on oven: SAFE TO WORK
     180s  all faults end, and messages flow again
           | oven    ISOLATED (bob#1), locked by cy, ann  on every device
           | lights  ISOLATED (ann#2), locked by ann      on every device
           | cy's lock on oven: SAFE TO WORK
           | ann's lock on oven: SAFE TO WORK
           | ann's lock on lights: SAFE TO WORK
    ok: every device agrees and holds 6 saved reports, and none broke a rule

    """
  expect_story(script, story)
}

test "a restoration that's made before a lock arrives keeps that lock from being safe"
    with scenarios {
  script = """
    crew ann bob cy
    circuits oven
    isolate ann oven
    wait 60
    offline bob
    lock ann oven
    wait 60
    restore bob oven
    show
    expect ann oven not_safe
    online bob
    wait 60
    show
    lock ann oven
    lock cy oven
    isolate bob oven
    """
  story = """
       0s  ann reports oven isolated: saved as ann#1, at 08:00:00 by its clock
      60s  bob goes offline
      60s  ann reports oven locked: saved as ann#2, at 08:01:00 by its clock
     120s  bob reports oven restored: saved as bob#1, at 08:02:00 by its clock
           | oven  ISOLATED (ann#1), locked by ann  on ann, cy
           | oven  POSSIBLY LIVE (restored)         on bob
           | ann's lock on oven: NOT SAFE (waiting for bob)
     120s  bob goes online
           | oven  POSSIBLY LIVE (restored), locked by ann  on every device
           | ann's lock on oven: NOT SAFE (possibly live)
     180s  ann reports oven locked: refused, as it's already locked by ann
     180s  cy reports oven locked: refused, as it's possibly live
     180s  bob reports oven isolated: saved as bob#2, at 08:03:00 by its clock
     180s  all faults end, and messages flow again
           | oven  ISOLATED (bob#2), locked by ann  on every device
           | ann's lock on oven: SAFE TO WORK
    ok: every device agrees and holds 4 saved reports, and none broke a rule

    """
  expect_story(script, story)
}

test "word of a lock comes by way of other devices, and survives a restart offline" with scenarios {
  script = """
    crew ann bob cy
    circuits lift
    cut ann cy
    isolate ann lift
    lock ann lift
    wait 60
    expect ann lift safe
    offline ann
    crash ann
    show
    restart ann
    crash cy
    restart cy
    restore cy lift
    wait 600
    show
    """
  story = """
       0s  the link between ann and cy is cut
       0s  ann reports lift isolated: saved as ann#1, at 08:00:00 by its clock
       0s  ann reports lift locked: saved as ann#2, at 08:00:00 by its clock
      60s  ann goes offline
      60s  ann crashes
           | lift  POSSIBLY LIVE (device is down)   on ann
           | lift  ISOLATED (ann#1), locked by ann  on bob, cy
      60s  ann restarts
      60s  cy crashes
      60s  cy restarts
      60s  cy reports lift restored: refused, as it's locked by ann
           | lift  ISOLATED (ann#1), locked by ann  on every device
           | ann's lock on lift: SAFE TO WORK
     660s  all faults end, and messages flow again
           | lift  ISOLATED (ann#1), locked by ann  on every device
           | ann's lock on lift: SAFE TO WORK
    ok: every device agrees and holds 2 saved reports, and none broke a rule

    """
  expect_story(script, story)
}

test "word of one lock is no good for the next" with scenarios {
  script = """
    crew ann bob cy
    circuits oven
    isolate ann oven
    lock ann oven
    wait 60
    offline cy
    unlock ann oven
    wait 60
    show
    restore cy oven
    lock ann oven
    wait 60
    show
    settle
    expect ann oven safe
    unlock ann oven
    """
  story = """
       0s  ann reports oven isolated: saved as ann#1, at 08:00:00 by its clock
       0s  ann reports oven locked: saved as ann#2, at 08:00:00 by its clock
      60s  cy goes offline
      60s  ann reports oven unlocked: saved as ann#3, at 08:01:00 by its clock
           | oven  ISOLATED (ann#1)                 on ann, bob
           | oven  ISOLATED (ann#1), locked by ann  on cy
     120s  cy reports oven restored: refused, as it's locked by ann
     120s  ann reports oven locked: saved as ann#4, at 08:02:00 by its clock
           | oven  ISOLATED (ann#1), locked by ann  on every device
           | ann's lock on oven: NOT SAFE (waiting for cy)
     180s  all faults end, and messages flow again
     200s  ann reports oven unlocked: saved as ann#5, at 08:03:20 by its clock
     200s  all faults end, and messages flow again
           | oven  ISOLATED (ann#1)  on every device
    ok: every device agrees and holds 5 saved reports, and none broke a rule

    """
  expect_story(script, story)
}

test "concurrent locks don't conflict, but concurrent isolations make them unsafe" with scenarios {
  script = """
    crew ann bob
    circuits oven
    isolate ann oven
    wait 60
    offline bob
    lock ann oven
    lock bob oven
    show
    online bob
    wait 60
    show
    offline bob
    isolate ann oven
    isolate bob oven
    online bob
    wait 60
    show
    unlock bob oven
    """
  story = """
       0s  ann reports oven isolated: saved as ann#1, at 08:00:00 by its clock
      60s  bob goes offline
      60s  ann reports oven locked: saved as ann#2, at 08:01:00 by its clock
      60s  bob reports oven locked: saved as bob#1, at 08:01:00 by its clock
           | oven  ISOLATED (ann#1), locked by ann  on ann
           | oven  ISOLATED (ann#1), locked by bob  on bob
           | ann's lock on oven: NOT SAFE (waiting for bob)
           | bob's lock on oven: NOT SAFE (waiting for ann)
      60s  bob goes online
           | oven  ISOLATED (ann#1), locked by ann, bob  on every device
           | ann's lock on oven: SAFE TO WORK
           | bob's lock on oven: SAFE TO WORK
     120s  bob goes offline
     120s  ann reports oven isolated: saved as ann#3, at 08:02:00 by its clock
     120s  bob reports oven isolated: saved as bob#2, at 08:02:00 by its clock
     120s  bob goes online
           | oven  POSSIBLY LIVE (concurrent reports), locked by ann, bob  on every device
           | ann's lock on oven: NOT SAFE (possibly live)
           | bob's lock on oven: NOT SAFE (possibly live)
     180s  bob reports oven unlocked: saved as bob#3, at 08:03:00 by its clock
     180s  all faults end, and messages flow again
           | oven  POSSIBLY LIVE (concurrent reports), locked by ann  on every device
           | ann's lock on oven: NOT SAFE (possibly live)
    ok: every device agrees and holds 6 saved reports, and none broke a rule

    """
  expect_story(script, story)
}

test "a gap stops a lock, and each lock goes by its own circuit" with scenarios {
  script = """
    crew ann bob
    circuits oven lift
    offline ann
    isolate ann oven
    isolate ann lift
    lock ann oven
    online ann
    lock ann lift
    wait 1
    lock bob lift
    isolate bob oven
    wait 60
    show
    """
  story = """
       0s  ann goes offline
       0s  ann reports oven isolated: saved as ann#1, at 08:00:00 by its clock
       0s  ann reports lift isolated: saved as ann#2, at 08:00:00 by its clock
       0s  ann reports oven locked: saved as ann#3, at 08:00:00 by its clock
       0s  ann goes online
       0s  ann reports lift locked: saved as ann#4, at 08:00:00 by its clock
       1s  bob reports lift locked: refused, as it's possibly live
       1s  bob reports oven isolated: saved as bob#1, at 08:00:01 by its clock
           | oven  POSSIBLY LIVE (concurrent reports), locked by ann  on every device
           | lift  ISOLATED (ann#2), locked by ann                    on every device
           | ann's lock on oven: NOT SAFE (possibly live)
           | ann's lock on lift: SAFE TO WORK
      61s  all faults end, and messages flow again
           | oven  POSSIBLY LIVE (concurrent reports), locked by ann  on every device
           | lift  ISOLATED (ann#2), locked by ann                    on every device
           | ann's lock on oven: NOT SAFE (possibly live)
           | ann's lock on lift: SAFE TO WORK
    ok: every device agrees and holds 5 saved reports, and none broke a rule

    """
  expect_story(script, story)
}

test "a gap about another circuit withdraws SAFE TO WORK until it's filled" with scenarios {
  script = """
    crew ann cy
    circuits oven lift
    isolate ann oven
    lock ann oven
    wait 32
    show
    offline cy
    isolate cy lift
    online cy
    isolate cy lift
    wait 1
    offline cy
    wait 30
    show
    """
  story = """
       0s  ann reports oven isolated: saved as ann#1, at 08:00:00 by its clock
       0s  ann reports oven locked: saved as ann#2, at 08:00:00 by its clock
           | oven  ISOLATED (ann#1), locked by ann  on every device
           | lift  POSSIBLY LIVE (no reports)       on every device
           | ann's lock on oven: SAFE TO WORK
      32s  cy goes offline
      32s  cy reports lift isolated: saved as cy#1, at 08:00:32 by its clock
      32s  cy goes online
      32s  cy reports lift isolated: saved as cy#2, at 08:00:32 by its clock
      33s  cy goes offline
           | oven  POSSIBLY LIVE (reports are missing), locked by ann  on ann
           | oven  ISOLATED (ann#1), locked by ann                     on cy
           | lift  POSSIBLY LIVE (reports are missing)                 on ann
           | lift  ISOLATED (cy#2)                                     on cy
           | ann's lock on oven: NOT SAFE (possibly live)
      63s  all faults end, and messages flow again
           | oven  ISOLATED (ann#1), locked by ann  on every device
           | lift  ISOLATED (cy#2)                  on every device
           | ann's lock on oven: SAFE TO WORK
    ok: every device agrees and holds 4 saved reports, and none broke a rule

    """
  expect_story(script, story)
}

test "a lock or an unlock counts only if its save gets to the end" with scenarios {
  script = """
    crew ann
    circuits oven
    isolate ann oven
    crash ann saving 50
    lock ann oven
    restart ann
    show
    crash ann saving 100
    lock ann oven
    restart ann
    crash ann saving 50
    unlock ann oven
    restart ann
    restore ann oven
    """
  story = """
       0s  ann reports oven isolated: saved as ann#1, at 08:00:00 by its clock
       0s  ann will lose power 50% of the way through its next save
       0s  ann reports oven locked: not confirmed, as the power failed during the save
       0s  ann restarts
           | oven  ISOLATED (ann#1)  on every device
       0s  ann will lose power 100% of the way through its next save
       0s  ann reports oven locked: not confirmed, as the power failed during the save
       0s  ann restarts
       0s  ann will lose power 50% of the way through its next save
       0s  ann reports oven unlocked: not confirmed, as the power failed during the save
       0s  ann restarts
       0s  ann reports oven restored: refused, as it's locked by ann
       0s  all faults end, and messages flow again
           | oven  ISOLATED (ann#1), locked by ann  on every device
           | ann's lock on oven: SAFE TO WORK
    ok: every device agrees and holds 2 saved reports, and none broke a rule

    """
  expect_story(script, story)
}
