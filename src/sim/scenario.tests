const header = "crew ann bob\ncircuits oven\n"

fn step(line: Str) -> Step { parse("{header}{line}").steps[0] }

fn error_for(script: Str) -> Text {
  _ = parse(script) catch e { return "{e.line_number}: {e.message}" }
  "no error"
}

test "comments, blank lines and extra spaces are skipped" {
  expect parse("# A job\r\ncrew ann  bob\n\n circuits oven\nshow # one")
    == Scenario { crew: ["ann", "bob"], circuits: ["oven"], steps: [:show] }
  expect parse("{header}  #crash ann\n####\nshow\t#").steps == [:show]
}

test "each kind of step is read" {
  expect step("isolate ann oven") == :record("ann", :isolated("oven"))
  expect step("restore bob oven") == :record("bob", :restored("oven"))
  expect step("lock ann oven") == :record("ann", :locked("oven"))
  expect step("unlock bob oven") == :record("bob", :unlocked("oven"))
  expect step("signoff bob") == :record("bob", :signed_off)
  expect step("wait 7") == :wait(7)
  expect step("network loss 1 repeat 2 delay 3")
    == :change(:set_conditions(Conditions { loss: 1, repeat: 2, delay: 3 }))
  expect step("offline ann") == :change(:set_online("ann", false))
  expect step("online ann") == :change(:set_online("ann", true))
  expect step("cut ann bob") == :change(:set_link("ann", "bob", false))
  expect step("mend ann bob") == :change(:set_link("ann", "bob", true))
  expect step("crash ann") == :change(:crash("ann"))
  expect step("crash ann saving 40") == :change(:crash_during_save("ann", 40))
  expect step("crash ann restarting 40") == :change(:crash_during_restart("ann", 40))
  expect step("restart ann") == :change(:restart("ann"))
  expect step("clock ann -60") == :change(:set_clock_error("ann", -60))
  expect step("settle") == :settle
  expect step("expect bob oven safe") == :expectation(["bob"], "oven", :safe)
  expect step("expect oven not_safe") == :expectation(["ann", "bob"], "oven", :not_safe)
  expect step("expect oven isolated") == :expectation(["ann", "bob"], "oven", :isolated)
  expect step("expect bob oven restored")
    == :expectation(["bob"], "oven", :possibly_live(:restored))
}

test "a mistake is reported with its line" {
  expect error_for("") == "1: {header_hint}"
  expect error_for("crew\n") == "1: {header_hint}"
  expect error_for("crew ann\nshow") == "2: {header_hint}"
  expect error_for("crew ann ann") == "1: ann is listed twice"
  expect error_for("crew a\u{1b}n") == "1: a name can't hold a control character"
  expect error_for("crew ann\ncircuits socket#1") == "2: `socket#1`: {hash_hint}"
  expect error_for("{header}restore ann Oven") == "3: Oven isn't one of the circuits"
  expect error_for("{header}crash cy") == "3: cy isn't in the crew"
  expect error_for("{header}crash ann saving 101") == "3: 101 isn't a whole number from 0 to 100"
  expect error_for("{header}wait -1") == "3: -1 isn't a whole number from 0 to 4294967295"
  expect error_for("{header}signoff ann oven") == "3: `signoff ann oven` isn't a step"
  expect error_for("{header}isolate ann") == "3: `isolate ann` isn't a step"
  expect error_for("{header}expect oven dead")
    .starts_with("3: dead isn't one of isolated, no_reports")
  expect error_for("{header}expect oven dead").ends_with("device_down, safe, not_safe")
  expect error_for("{header}lock ann oven\nexpect oven dead").ends_with("safe, not_safe")
}

test "an expectation's error lists just the words that it takes, whatever came before" {
  start = "{header}{each("", "isolate ann oven", "lock ann oven", "signoff ann")}\n"
    + "expect {each("oven", "ann oven")}"
  listed = error_for("{start} dead").trim_prefix("4: dead isn't one of ").split_text(", ").list()
  steps = listed.map(word => parse("{start} {word}").steps)

  // There's a word for each doubt, for isolated, and for each of the two verdicts on safety.
  expect steps.size == Doubt.all.size + 3
  expect steps.all(one => steps.count(other => other == one) == 1)
}

test "a line that declares names can't have a comment" {
  note = each(" #", " # one", "\t#\tsee drawing #7")
  expect error_for("crew ann{note}\ncircuits oven")
    == "1: a comment after `crew` needs a line of its own"
  expect error_for("crew ann\n\n circuits oven{note}")
    == "3: a comment after `circuits` needs a line of its own"
  expect parse("crew crew\ncircuits circuits\nisolate crew circuits{note}").steps.size == 1
}

// The ways in which people tell one socket from another.
table Suffix | text: Str {
  letter     | "é"
  digit      | "1"
  dash       | "-2"
  slash      | "/3"
  hash       | "#"
  numbered   | "#4"
  spaced     | " #5"
  apart      | " # 6"
}

fn name_with(suffixes: [Suffix]) -> Text { "a{suffixes.map(suffix => suffix.text).join("")}" }

test "names are read just as they're written, or else the script is refused" (
  device_suffixes: List<Suffix>,
  circuit_suffixes: List<Suffix>,
) {
  (device, circuit) = (name_with(device_suffixes), name_with(circuit_suffixes))
  note = each("", " # see drawing #7")
  script = "crew {device}\n{note}\ncircuits {circuit}\n{note}\ncrash {device}{note}"
  parsed = parse(script) catch _ {
    expect device.has('#') or circuit.has('#')
    return
  }

  expect parsed
    == Scenario { crew: [device], circuits: [circuit], steps: [:change(:crash(device))] }
}

// All that an editor may show as the end of a line, besides LF and CR LF.
const other_line_ends: List<Text> = ["\r", "\u{b}", "\u{c}", "\u{85}", "\u{2028}", "\u{2029}"]

test "a line break other than LF or CR LF is refused wherever it is, with its line's number" {
  var lines: List<Text> = [
    "# job", "crew ann", "circuits oven", "", "show # now", "restore ann oven",
  ]
  index = each(0..lines.size)
  lines[index].insert(each(0..=lines[index].size), "{each(other_line_ends)} ")
  expect error_for(lines.join(each("\n", "\r\n"))).starts_with("{index + 1}: a stray line break")
}

test "a stray line break is refused even if it's last in its line, or in the script" {
  script = "{header}{each("", "show", "# note")}{each(other_line_ends)}{each("", "\r\n")}"
  expect error_for(script).starts_with("3: a stray line break")
}

test "a comment may hold anything else, and hides nothing on the next line" (note: Text) {
  if note.has('\n') or other_line_ends.any(line_end => note.contains(line_end)) { return }
  expect parse("{header}#{note}\nshow # {note}\r\nrestore ann oven").steps
    == [:show, :record("ann", :restored("oven"))]
}

test "no text makes the parser panic" (start: Text, rest: Text) {
  _ = error_for(start)
  _ = error_for("{header}{each("", "wait ", "clock ann ", "expect oven ")}{rest}")
}
