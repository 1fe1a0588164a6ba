// Made-up shifts: their options, and the totals that a seed has to give.
import server/scenarios { CommandResult, run_command }
import /src/main { with_tool }

test "a seed always gives the same shift, and another gives another" with scenarios {
  with_tool(() => {
    first = run_command("random --reports 10 --story --seed 5")
    expect first.exit_code == 0
    expect first.stdout.ends_with("ok: 1 run ended in agreement, with no rule broken\n")
    expect run_command("random --reports 10 --story --seed 5") == first
    expect run_command("random --reports 10 --story --seed 6") != first
  })
}

test "a shift has locks and unlocks if they're asked for" with scenarios {
  with_tool(() => {
    result = run_command("random --locks --story")
    expect result.stdout.contains(" locked: saved") and result.stdout.contains(" unlocked: saved")
    expect result.exit_code == 0
  })
}

test "an option that's out of range is refused" with scenarios {
  option = each("--devices 0", "--loss 101", "--reports -1", "--runs 2 --seed 9223372036854775807")
  with_tool(() => {
    result = run_command("random {option}")
    expect result.exit_code == 2 and result.stdout.is_empty()
  })
}

// The next three pin what a seed gives, so that a run can be repeated with a later build. Any
// change to the messages that are sent, or to the random numbers that are drawn, shows in these
// totals.

test "a seed fixes the totals of shifts without locks" with scenarios {
  stdout = """
    reports   208 saved
    messages  4297 sent, 1663 lost, 2533 delayed, 235 repeated
    crashes   73, with 39 during a save and 18 during a restart
    statuses  4998 audited: 1395 isolated, 499 concurrent, 2100 with reports missing
    ok: 3 runs ended in agreement, with no rule broken

    """
  with_tool(() => {
    expect run_command("random --runs 3") == CommandResult { stdout }
  })
}

test "a seed fixes the totals of shifts with locks" with scenarios {
  stdout = """
    reports   145 saved
    messages  4153 sent, 1859 lost, 2177 delayed, 209 repeated
    crashes   60, with 38 during a save and 10 during a restart
    statuses  4344 audited: 1722 isolated, 412 concurrent, 1440 with reports missing
    ok: 3 runs ended in agreement, with no rule broken

    """
  with_tool(() => {
    expect run_command("random --locks --runs 3") == CommandResult { stdout }
  })
}

test "a seed fixes the totals of shifts with long delays" with scenarios {
  stdout = """
    reports   114 saved
    messages  4276 sent, 2249 lost, 2431 delayed, 198 repeated
    crashes   57, with 34 during a save and 10 during a restart
    statuses  3228 audited: 352 isolated, 254 concurrent, 2286 with reports missing
    ok: 3 runs ended in agreement, with no rule broken

    """
  with_tool(() => {
    expect run_command("random --locks --delay 100 --runs 3") == CommandResult { stdout }
  })
}
