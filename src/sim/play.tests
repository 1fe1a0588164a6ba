import /src/helpers { deed_for }
import /src/locks { Locks }
import /src/report { Action }
import /src/status { Status }
import ./disk { Percent }
import ./network { Conditions }

const scripts = embed "../../scenarios/"

test "each scenario meets its expectations, whatever the seed" {
  expect not scripts.is_empty()
  for (_, script) in scripts {
    parsed = scenario.parse(script.utf8_lossy())
    for seed in 0..5 {
      _ = play(parsed, seed, _ => {})
    }
  }
}

// Plays these steps, and returns the story, or else the message that it fails with.
fn story_of(steps: Str) -> Text {
  var story = ""
  parsed = scenario.parse("crew ann bob cy\ncircuits oven\n{steps}")
  _ = play(parsed, 1, line => story.add("{line}\n")) catch e { return e.message }
  story
}

// Steps that leave Ann with each status, by the word that a script has for it.
const ways_to_show: List<(Text, Text)> = [
  ("isolated", "isolate ann oven"),
  ("no_reports", ""),
  ("missing_reports", "offline ann\nisolate bob oven\nonline ann\nwait 6"),
  ("concurrent_reports", "isolate ann oven\nisolate bob oven\nwait 1"),
  ("restored", "restore ann oven"),
  ("device_down", "crash ann"),
]

test "an expectation is met by its own status, and by no other" {
  for (shown, steps) in ways_to_show {
    for (expected, _) in ways_to_show {
      story = story_of("{steps}\nexpect ann oven {expected}")
      expect story.ends_with("which the script doesn't expect") == (shown != expected)
    }
  }
}

test "`safe` is met by SAFE TO WORK alone, and `not_safe` by anything else" {
  locked = "isolate ann oven\nlock ann oven"
  (steps, shown) = each(
    ("{locked}\nsettle", "SAFE TO WORK"),
    ("{locked}\noffline cy\nwait 60", "NOT SAFE (waiting for cy)"),
    ("{locked}\nrestore bob oven\nsettle", "NOT SAFE (possibly live)"),
    ("{locked}\nsettle\ncrash ann", "NOT SAFE (no lock)"),
    ("isolate bob oven\nlock bob oven\nsettle", "NOT SAFE (no lock)"),
  )

  (right, wrong) = if shown == "SAFE TO WORK" { ("safe", "not_safe") } else { ("not_safe", "safe") }
  expect story_of("{steps}\nexpect ann oven {right}").contains("all faults end")
  expect story_of("{steps}\nexpect ann oven {wrong}")
    == "ann shows oven as {shown}, which the script doesn't expect"
}

test "one device that differs is enough to fail an expectation, and isn't hidden by `show`" {
  (odd, others) = each(("ann", "bob, cy"), ("bob", "ann, cy"), ("cy", "ann, bob"))
  steps = "isolate ann oven\nwait 1\nrestore {odd} oven\n"
  expect story_of("{steps}expect oven isolated")
    == "{odd} shows oven as POSSIBLY LIVE (restored), which the script doesn't expect"
  expect story_of("{steps}show").contains("| oven  ISOLATED (ann#1)          on {others}\n")
}

test "devices share a row only if they have the same locks, which are in the crew's order" {
  story = story_of("isolate ann oven\nwait 1\nlock cy oven\nwait 1\nlock bob oven\ncrash ann\nshow")
  rows = """
           | oven  POSSIBLY LIVE (device is down)       on ann
           | oven  ISOLATED (ann#1), locked by bob, cy  on bob
           | oven  ISOLATED (ann#1), locked by cy       on cy

    """
  expect story.contains(rows)
}

test "a refusal is told, and leaves a pending power cut for the next save" {
  steps = "isolate ann oven\nwait 1\nlock cy oven\nwait 1\nlock bob oven\ncrash bob saving 100\n"
  story = story_of("{steps}lock bob oven\nrestore bob oven\nunlock ann oven\nunlock bob oven")
  lines = """
       2s  bob reports oven locked: refused, as it's already locked by bob
       2s  bob reports oven restored: refused, as it's locked by bob, cy
       2s  ann reports oven unlocked: refused, as it isn't locked by ann
       2s  bob reports oven unlocked: not confirmed, as the power failed during the save

    """
  expect story.contains(lines) and story.contains("(ann#1), locked by cy  on every device")
  expect story_of("lock ann oven").contains("locked: refused, as it's possibly live\n")
}

test "a refused sign-off is told, and uses no number" {
  story =
    story_of("isolate cy oven\nlock cy oven\nsignoff cy\nunlock cy oven\nsignoff cy\nsignoff cy")
  lines = """
       0s  cy signs off: refused, as cy still has a lock on oven
       0s  cy reports oven unlocked: saved as cy#3, at 08:00:00 by its clock
       0s  cy signs off: saved as cy#4, at 08:00:00 by its clock
       0s  cy signs off: refused, as cy has signed off

    """
  expect story.contains(lines)
}

test "a wrong clock is on its device's reports, even after `settle`" {
  story = story_of("clock ann -3600\nsettle\nisolate ann oven\nisolate bob oven")
  expect story.contains("ann#1, at 07:00:07") and story.contains("bob#1, at 08:00:07")
}

// With so few devices and circuits, generated steps often clash.
type Name = ann | bob | cy
type Wire = oven | lights
type Brief = u32 where it <= 7

type Move =
  | record(Name, Wire, Action)
  | wait(Brief)
  | set_conditions(loss: Percent, repeat: Percent, delay: Brief)
  | set_online(Name, Bool)
  | set_link(Name, Name, Bool)
  | crash(Name)
  | crash_during_save(Name, Percent)
  | crash_during_restart(Name, Percent)
  | cancel_power_cuts(Name)
  | restart(Name)
  | set_clock_error(Name, i32)
  | settle

fn Move.step(self) -> Step {
  match self {
    :record(device, wire, action) => :record(device.name, deed_for(action, wire.name))
    :wait(seconds) => :wait(seconds)
    :set_conditions(loss, repeat, delay) =>
      :change(:set_conditions(Conditions { loss, repeat, delay }))
    :set_online(device, is_online) => :change(:set_online(device.name, is_online))
    :set_link(a, b, is_up) => :change(:set_link(a.name, b.name, is_up))
    :crash(device) => :change(:crash(device.name))
    :crash_during_save(device, kept) => :change(:crash_during_save(device.name, kept))
    :crash_during_restart(device, removed) => :change(:crash_during_restart(device.name, removed))
    :cancel_power_cuts(device) => :change(:cancel_power_cuts(device.name))
    :restart(device) => :change(:restart(device.name))
    :set_clock_error(device, seconds) => :change(:set_clock_error(device.name, seconds))
    :settle => :settle
  }
}

fn play_moves(moves: [Move], seed: Int) -> World {
  steps = moves.map(move => move.step())
  play(Scenario { crew: ["ann", "bob", "cy"], circuits: ["oven", "lights"], steps }, seed, _ => {})
}

// Most long lists have early sign-offs, which stop restorations. So each is also tried without
// them.
fn each_version(moves: [Move]) -> List<Move> {
  has_sign_offs = each(true, false)
  moves.filter(move => has_sign_offs or move is not :record(_, _, :signed_off))
}

fn World.screens(self) -> List<(List<Status>, Locks)> {
  @crew.map(device => (@circuits.map(circuit => @status(device, circuit)), @locks(device)))
}

test "whatever happens, no rule is broken and the devices end up agreeing" (
  moves: List<Move>,
  seed: Int,
) {
  screens = play_moves(each_version(moves), seed).screens()
  expect screens.all(screen => screen == screens[0])
}

test "with every clock set right, the same things are shown" (moves: List<Move>, seed: Int) {
  played = each_version(moves)
  on_time = played.filter(move => move is not :set_clock_error(_, _))
  expect play_moves(played, seed).screens() == play_moves(on_time, seed).screens()
}
