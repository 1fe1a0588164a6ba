// Plays a scenario, and tells the story of it.
import /src/status { Status }
import ./scenario { Expected, Scenario, Step }
import ./wording { stamped }
import ./world { World }

// A rule was broken, or a script's expectation wasn't met.
pub data Failed { second: Int, message: Text }

// Passes each line of the story to `say`. Every scenario ends by settling, to check agreement.
pub fn play(scenario: Scenario, seed: Int, say: fn(Str)) -> World {
  // A run never passes once the audit has found a broken rule.
  claim if succeeds { result.audit.violation is none }

  var world = World.new(scenario.crew, scenario.circuits, seed)
  for step in scenario.steps + [:settle, :show] {
    take_step(edit world, step, say)
    if world.audit.violation is some(violation) {
      fail Failed { second: world.network.now, message: wording.describe_violation(violation) }
    }
  }

  world
}

fn take_step(edit world: World, step: Step, say: fn(Str)) {
  now = world.network.now
  match step {
    :record(device, circuit, action) => {
      outcome = world.record(device, circuit, action)
      say(stamped(now, wording.describe_attempt(device, circuit, action, outcome, world)))
    }
    :wait(seconds) => for _ in 0..seconds {
      were_up = world.crew.filter(device => world.is_up(device))
      world.wait(1)
      for device in were_up.filter(device => not world.is_up(device)) {
        say(stamped(world.network.now, "{device} loses power during a save"))
      }

      if world.audit.violation is not none { return }
    }
    :set_conditions(conditions) => {
      world.network.conditions = conditions
      rates = "loses {conditions.loss}% of messages, repeats {conditions.repeat}%"
      say(stamped(now, "the network {rates} and delays them by up to {conditions.delay}s"))
    }
    :set_online(device, is_online) => {
      world.network.set_online(device, is_online)
      say(stamped(now, "{device} goes {if is_online { "online" } else { "offline" }}"))
    }
    :set_link(a, b, is_up) => {
      world.network.set_link(a, b, is_up)
      say(stamped(now, "the link between {a} and {b} is {if is_up { "mended" } else { "cut" }}"))
    }
    :crash(device) => if world.is_up(device) {
      world.crash(device)
      say(stamped(now, "{device} crashes"))
    }
    :crash_during_save(device, kept) => {
      world.crash_during_save(device, kept)
      say(stamped(now, "{device} will lose power {kept}% of the way through its next save"))
    }
    :crash_during_restart(device, removed) => {
      world.crash_during_restart(device, removed)
      say(
        stamped(now, "{device} will lose power {removed}% of the way through removing a torn save")
      )
    }
    :cancel_power_cuts(device) => if world.cancel_power_cuts(device) {
      say(stamped(now, "{device} won't lose power after all"))
    }
    :restart(device) => if not world.is_up(device) {
      world.restart(device)
      say(
        stamped(now, "{device} {if world.is_up(device) { "restarts" } else { "fails to restart" }}")
      )
    }
    :set_clock_error(device, seconds) => {
      world.set_clock_error(device, 1s * Int(seconds))
      direction = if seconds < 0 { "slow" } else { "fast" }
      say(stamped(now, "{device}'s clock is now {Int(seconds).abs()}s {direction}"))
    }
    :settle => {
      say(stamped(now, "all faults end, and messages flow again"))
      world.settle()
    }
    :show => for line in wording.screen_lines(world) { say(line) }
    :expect_status(devices, circuit, expected) => for device in devices {
      shown = world.status(device, circuit)
      if not meets(shown, expected) {
        message = "{device} shows {circuit} as {wording.describe_status(shown)}, which the script doesn't expect"
        fail Failed { second: now, message }
      }
    }
    :expect_safety(devices, circuit, is_safe) => for device in devices {
      shown = world.safety(device, circuit)
      if (shown is :safe(_)) != is_safe {
        verdict = wording.describe_safety(shown)
        message = "{device} shows {circuit} as {verdict}, which the script doesn't expect"
        fail Failed { second: now, message }
      }
    }
  }
}

fn meets(shown: Status, expected: Expected) -> Bool {
  match shown {
    :isolated(_) => expected == :isolated
    :possibly_live(doubt) => expected == :possibly_live(doubt)
  }
}
