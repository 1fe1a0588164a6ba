// Plays a scenario, and tells the story of it.
import time
import unicode
import /src/history { DeviceName, ReportId }
import /src/locks { Lock, Locks, Refusal, Safety }
import /src/report { Action }
import /src/status { Status }
import ./audit { Violation }
import ./scenario { Expected, Scenario, Step }
import ./world { Outcome, World }

// A rule was broken, or a script's expectation wasn't met.
pub data Failed { second: Int, message: Text }

// Passes each line of the story to `say`. Every scenario ends by settling, to check agreement.
pub fn play(scenario: Scenario, seed: Int, say: fn(Str)) -> World {
  // A run never passes once the audit has found a broken rule.
  claim if succeeds { result.audit.violation is none }

  var world = World.new(scenario.crew, scenario.circuits, seed)
  for step in scenario.steps + [:settle, :show] {
    take_step(edit world, step, say)
    if world.audit.violation is some(violation) {
      fail Failed { second: world.network.now, message: describe_violation(violation) }
    }
  }

  world
}

fn take_step(edit world: World, step: Step, say: fn(Str)) {
  now = world.network.now
  match step {
    :record(device, circuit, action) => {
      outcome = world.record(device, circuit, action)
      deed = if circuit is some(name) { "reports {name} {action.name}" } else { "signs off" }
      say(stamped(now, "{device} {deed}: {describe_outcome(outcome, device, world)}"))
    }
    :wait(seconds) => for _ in 0..seconds {
      were_up = world.crew.filter(device => world.is_up(device))
      world.wait(1)
      for device in were_up.filter(device => not world.is_up(device)) {
        say(stamped(world.network.now, "{device} loses power during a save"))
      }

      if world.audit.violation is not none { return }
    }
    :set_conditions(conditions) => {
      world.network.conditions = conditions
      rates = "loses {conditions.loss}% of messages, repeats {conditions.repeat}%"
      say(stamped(now, "the network {rates} and delays them by up to {conditions.delay}s"))
    }
    :set_online(device, is_online) => {
      world.network.set_online(device, is_online)
      say(stamped(now, "{device} goes {if is_online { "online" } else { "offline" }}"))
    }
    :set_link(a, b, is_up) => {
      world.network.set_link(a, b, is_up)
      say(stamped(now, "the link between {a} and {b} is {if is_up { "mended" } else { "cut" }}"))
    }
    :crash(device) => if world.is_up(device) {
      world.crash(device)
      say(stamped(now, "{device} crashes"))
    }
    :crash_during_save(device, kept) => {
      world.crash_during_save(device, kept)
      say(stamped(now, "{device} will lose power {kept}% of the way through its next save"))
    }
    :crash_during_restart(device, removed) => {
      world.crash_during_restart(device, removed)
      say(
        stamped(now, "{device} will lose power {removed}% of the way through removing a torn save")
      )
    }
    :cancel_power_cuts(device) => if world.cancel_power_cuts(device) {
      say(stamped(now, "{device} won't lose power after all"))
    }
    :restart(device) => if not world.is_up(device) {
      world.restart(device)
      say(
        stamped(now, "{device} {if world.is_up(device) { "restarts" } else { "fails to restart" }}")
      )
    }
    :set_clock_error(device, seconds) => {
      world.set_clock_error(device, 1s * Int(seconds))
      direction = if seconds < 0 { "slow" } else { "fast" }
      say(stamped(now, "{device}'s clock is now {Int(seconds).abs()}s {direction}"))
    }
    :settle => {
      say(stamped(now, "all faults end, and messages flow again"))
      world.settle()
    }
    :show => {
      for line in display(world).lines() { say(line) }
      for line in lock_lines(world) { say(line) }
    }
    :expect_status(devices, circuit, expected) => for device in devices {
      shown = world.status(device, circuit)
      if not meets(shown, expected) {
        message = "{device} shows {circuit} as {describe(shown)}, which the script doesn't expect"
        fail Failed { second: now, message }
      }
    }
    :expect_safety(devices, circuit, is_safe) => for device in devices {
      shown = world.safety(device, circuit)
      if (shown is :safe(_)) != is_safe {
        verdict = describe_safety(shown)
        message = "{device} shows {circuit} as {verdict}, which the script doesn't expect"
        fail Failed { second: now, message }
      }
    }
  }
}

fn describe_outcome(outcome: Outcome, device: Str, world: World) -> Text {
  match outcome {
    :saved(report, overridden) => {
      "saved as {report.id.label()}, at {time.time_of_day(report.clock)} by its clock"
        + describe_overridden(overridden, world.crew)
    }
    :refused(refusal) => "refused, as {describe_refusal(refusal, device, world)}"
    :unconfirmed => "not confirmed, as the power failed during the save"
    :device_down => "not saved, as the device is down"
  }
}

fn stamped(second: Int, text: Str) -> Text { "{"{second}s".pad_start(5)}  {text}" }

fn meets(shown: Status, expected: Expected) -> Bool {
  match shown {
    :isolated(_) => expected == :isolated
    :possibly_live(doubt) => expected == :possibly_live(doubt)
  }
}

// Returns a table with a row for each circuit and status, and the devices that show it.
fn display(world: World) -> Text {
  locks_by_device = Map.of(world.crew, device => (device, world.locks(device)))
  var rows = List<List<Text>>()
  for circuit in world.circuits {
    by_text = world.crew.group_by(device => {
      describe(world.status(device, circuit))
        + describe_locks(locks_by_device[device], circuit, world.crew)
    })

    for text, devices in by_text {
      who = if devices.size == world.crew.size { "every device" } else { devices.join(", ") }
      rows.push(["       | {circuit}", text, "on {who}"])
    }
  }

  unicode.format_table(rows, [])
}

// Returns a line for each lock, as its owner's device sees it.
fn lock_lines(world: World) -> List<Text> {
  locks_by_device = Map.of(world.crew, device => (device, world.locks(device)))
  var lines = List<Text>()
  for circuit in world.circuits {
    for owner, locks in locks_by_device {
      if not locks.has(Lock { circuit, owner }) { continue }
      verdict = describe_safety(world.safety(owner, circuit))
      lines.push("       | {owner}'s lock on {circuit}: {verdict}")
    }
  }

  lines
}

fn describe(status: Status) -> Text {
  match status {
    :isolated(id) => "ISOLATED ({id.label()})"
    :possibly_live(doubt) => "POSSIBLY LIVE ({doubt.reason})"
  }
}

fn describe_locks(locks: Locks, circuit: Str, crew: [DeviceName]) -> Text {
  if locks.is_empty() { return "" }
  owners = crew.filter(owner => locks.has(Lock { circuit, owner }))
  if owners.is_empty() { "" } else { ", locked by {owners.join(", ")}" }
}

fn describe_overridden(restorations: [ReportId], crew: [DeviceName]) -> Text {
  if restorations.is_empty() { return "" }
  in_order = crew.flat_map(name => restorations.filter(id => id.author == name))
  noun = if restorations.size == 1 { "restoration" } else { "restorations" }
  "; check the switch, as this overrides {noun} {in_order.map(id => id.label()).join(", ")}"
}

fn describe_safety(safety: Safety) -> Text {
  match safety {
    :no_lock => "NOT SAFE (no lock)"
    :possibly_live => "NOT SAFE (possibly live)"
    :waiting(peers) => "NOT SAFE (waiting for {peers.join(", ")})"
    :safe(_) => "SAFE TO WORK"
  }
}

fn describe_refusal(refusal: Refusal, device: Str, world: World) -> Text {
  match refusal {
    :already_locked => "it's already locked by {device}"
    :possibly_live => "it's possibly live"
    :not_locked => "it isn't locked by {device}"
    :locked(owners) => "it's locked by {listed(owners, world.crew)}"
    :signed_off => "{device} has signed off"
    :still_locked(circuits) => "{device} still has a lock on {listed(circuits, world.circuits)}"
  }
}

fn listed(names: [Text], order: [Text]) -> Text { order.filter(name => names.has(name)).join(", ") }

fn describe_violation(violation: Violation) -> Text {
  match violation {
    :wrong_status(device, circuit, shown, expected) => {
      "{device} shows {circuit} as {describe(shown)}, but should show {describe(expected)}"
    }
    :wrong_reports(device) => "{device} doesn't hold exactly the reports and word that it saved"
    :wrong_locks(device) => "{device} doesn't show exactly the locks that it should"
    :falsely_safe(device, circuit) => "{device} shows {circuit} as SAFE TO WORK, but it isn't"
    :restored_while_safe(device, circuit, worker) => {
      "{device} saved a restoration of {circuit}, while {worker} showed it as SAFE TO WORK"
    }
    :partial_sign_off(device) => "{device} holds a sign-off, but not every report in its history"
    :damaged_journal(device) => "{device} can't read its own journal"
    :not_caught_up(device) => "{device} still lacks reports, though messages flow again"
    :lacks_word(device) => "{device} still lacks word of a lock, though messages flow again"
  }
}
