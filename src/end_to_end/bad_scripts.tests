// Scripts that are refused, and what's said of each.
import server/scenarios { CommandResult, run_command }
import /src/main { expect_refused, header, with_tool }

test "a missing script exits with 2" with scenarios {
  with_tool(() => {
    expect run_command("run x")
      == CommandResult { exit_code: 2, stderr: "panel: \"x\": no such file or folder\n" }
  })
}

test "a bad script exits with 2, before anything is played" with scenarios {
  expect_refused("{header}crash ann\ncrash cy", "line 4: cy isn't in the crew")
}

test "only someone in the crew can sign off" with scenarios {
  expect_refused("crew ann cy\ncircuits oven\nsignoff zed\n", "line 3: zed isn't in the crew")
}

test "a misspelled expectation lists every choice, though no lock came first" with scenarios {
  message = "line 3: saef isn't one of isolated, no_reports, missing_reports, "
    + "concurrent_reports, restored, device_down, safe, not_safe"
  expect_refused("crew ann cy\ncircuits oven lift\nexpect ann oven saef\n", message)
}

test "socket#1 isn't shown as isolated because socket#2 was" with scenarios {
  (gap, word) = each(("", "socket#1"), (" ", "#1"))
  (one, two) = ("socket{gap}#1", "socket{gap}#2")
  expect_refused(
    "crew ann\ncircuits {one} {two}\nrestore ann {one}\nisolate ann {two}\n",
    "line 2: `{word}`: a name can't hold a #, and a comment's # needs a space on each side",
  )
}

test "a comment can't make `socket # 1` and `socket # 2` one circuit" with scenarios {
  steps = "restore ann socket # 1\nisolate ann socket # 2\n"
  expect_refused(
    "crew ann cy\ncircuits socket # 1 socket # 2\n{steps}",
    "line 2: a comment after `circuits` needs a line of its own",
  )
}

test "a comment can't swallow a restoration that follows a lone CR" with scenarios {
  expect_refused(
    "crew ann cy\ncircuits oven lift\nisolate ann oven\n# back on\rrestore ann oven\n",
    "line 4: a stray line break, where a line has to end in LF or CR LF",
  )
}
