// What happens in a simulation, and the script format that describes it.
import /src/history { DeviceName }
import /src/locks { Safety }
import /src/report { Circuit, Deed }
import /src/status { Doubt, Status }
import ./disk { Percent }
import ./network { Conditions }

// The steps name only these devices and circuits.
pub data Scenario { crew: List<DeviceName>, circuits: List<Circuit>, steps: List<Step> }

pub type Step =
  | record(device: DeviceName, deed: Deed)
  | wait(seconds: u32)
  | change(Change)
  | settle
  | show
  | expectation(devices: List<DeviceName>, circuit: Circuit, expected: Expected)

// Something that's done to the network or to a device, to begin a fault or to end one.
pub type Change =
  | set_conditions(Conditions)
  | set_online(device: DeviceName, is_online: Bool)
  | set_link(a: DeviceName, b: DeviceName, is_up: Bool)
  | crash(device: DeviceName)
  | crash_during_save(device: DeviceName, kept: Percent)
  | crash_during_restart(device: DeviceName, removed: Percent)
  | cancel_power_cuts(device: DeviceName)  // Only made-up shifts use this.
  | restart(device: DeviceName)
  | set_clock_error(device: DeviceName, seconds: i32)

pub type Expected = isolated | possibly_live(Doubt) | safe | not_safe

pub fn Expected.of_status(status: Status) -> Expected {
  match status {
    :isolated(_) => :isolated
    :possibly_live(doubt) => :possibly_live(doubt)
  }
}

pub fn Expected.of_safety(safety: Safety) -> Expected {
  if safety is :safe(_) { :safe } else { :not_safe }
}

pub data ScriptError { line_number: Int, message: Text }

type BadLine { message: Text }

// Circuits have to be declared, so that a misspelled restoration can't leave one looking isolated.
pub fn parse(script: Str) -> Scenario {
  var scenario = Scenario { crew: [], circuits: [], steps: [] }
  lines = script.lines()
  for index, line in lines {
    scenario.add_line(line) catch e {
      fail ScriptError { line_number: index + 1, message: e.message }
    }
  }

  if scenario.circuits.is_empty() {
    fail ScriptError { line_number: lines.size + 1, message: header_hint }
  }

  scenario
}

const header_hint = "a script begins with `crew NAME...` and then `circuits NAME...`"

fn Scenario.add_line(edit self, line: Str) {
  if line.char_list().any(c => is_line_break(c)) { fail BadLine { message: line_break_hint } }
  words = words_before_comment(line)
  if words.is_empty() { return }
  if @crew.is_empty() {
    @crew = declared_names("crew", words)
  } else if @circuits.is_empty() {
    @circuits = declared_names("circuits", words)
  } else {
    @steps.push(@parse_step(words))
  }
}

// An editor may show what follows one of these as a new line, though a comment would swallow it.
fn is_line_break(c: Char) -> Bool {
  c is '\r' | '\u{b}' | '\u{c}' | '\u{85}' | '\u{2028}' | '\u{2029}'
}

const line_break_hint = "a stray line break, where a line has to end in LF or CR LF"

// If any # started a comment, `socket #1` and `socket #2` would be read as the same circuit. So
// would `socket # 1` and `socket # 2`, if the line that declares them could have a comment.
fn words_before_comment(line: Str) -> List<Str> {
  if line.trim_start().starts_with("#") { return [] }
  var words = List<Str>()
  for word in line.words() {
    if word == "#" {
      if words.first() is some(keyword) and keyword is "crew" | "circuits" {
        fail BadLine { message: "a comment after `{keyword}` needs a line of its own" }
      }

      break
    }

    if word.has('#') { fail BadLine { message: "`{word}`: {hash_hint}" } }
    words.push(word)
  }

  words
}

const hash_hint = "a name can't hold a #, and a comment's # needs a space on each side"

fn declared_names(keyword: Str, words: [Str]) -> List<Text> {
  if words.size < 2 or words[0] != keyword { fail BadLine { message: header_hint } }
  var names = Set<Text>()
  for name in words[1..] {
    if name.char_list().any(c => c.is_unsafe_to_print()) {
      fail BadLine { message: "a name can't hold a control character" }
    }

    if not names.add(name) { fail BadLine { message: "{name} is listed twice" } }
  }

  names.into_list()
}

fn Scenario.parse_step(self, words: [Str]) -> Step {
  match words {
    ["isolate", name, circuit] => :record(@device(name), :isolated(@circuit(circuit)))
    ["restore", name, circuit] => :record(@device(name), :restored(@circuit(circuit)))
    ["lock", name, circuit] => :record(@device(name), :locked(@circuit(circuit)))
    ["unlock", name, circuit] => :record(@device(name), :unlocked(@circuit(circuit)))
    ["signoff", name] => :record(@device(name), :signed_off)
    ["wait", time] => :wait(seconds(time))
    ["settle"] => :settle
    ["show"] => :show
    ["expect", circuit, word] => :expectation(@crew, @circuit(circuit), expected(word))
    ["expect", name, circuit, word] => {
      :expectation([@device(name)], @circuit(circuit), expected(word))
    }
    else => :change(@parse_change(words))
  }
}

fn Scenario.parse_change(self, words: [Str]) -> Change {
  match words {
    ["network", "loss", loss, "repeat", repeat, "delay", delay] => :set_conditions(Conditions {
      loss: percent(loss),
      repeat: percent(repeat),
      delay: seconds(delay),
    })
    ["offline", name] => :set_online(@device(name), false)
    ["online", name] => :set_online(@device(name), true)
    ["cut", a, b] => :set_link(@device(a), @device(b), false)
    ["mend", a, b] => :set_link(@device(a), @device(b), true)
    ["crash", name] => :crash(@device(name))
    ["crash", name, "saving", kept] => :crash_during_save(@device(name), percent(kept))
    ["crash", name, "restarting", removed] => :crash_during_restart(@device(name), percent(removed))
    ["restart", name] => :restart(@device(name))
    ["clock", name, error] => :set_clock_error(@device(name), clock_error(error))
    else => fail BadLine { message: "`{words.join(" ")}` isn't a step" }
  }
}

fn Scenario.device(self, name: Str) -> DeviceName {
  if not @crew.has(name) { fail BadLine { message: "{name} isn't in the crew" } }
  name
}

fn Scenario.circuit(self, name: Str) -> Circuit {
  if not @circuits.has(name) { fail BadLine { message: "{name} isn't one of the circuits" } }
  name
}

fn expected(word: Str) -> Expected {
  if word == "isolated" { return :isolated }
  if word == "safe" { return :safe }
  if word == "not_safe" { return :not_safe }
  if Doubt.from_name(word) is some(doubt) { return :possibly_live(doubt) }

  doubts = Doubt.all.map(doubt => doubt.name).join(", ")
  fail BadLine { message: "{word} isn't one of isolated, {doubts}, safe, not_safe" }
}

fn percent(word: Str) -> Percent { Percent(number(word, 0, 100)) }
fn seconds(word: Str) -> u32 { u32(number(word, 0, u32.max_value())) }
fn clock_error(word: Str) -> i32 { i32(number(word, i32.min_value(), i32.max_value())) }

fn number(word: Str, low: Int, high: Int) -> Int {
  if word.to_int() is some(n) and low <= n <= high { return n }
  fail BadLine { message: "{word} isn't a whole number from {low} to {high}" }
}
