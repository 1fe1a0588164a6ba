// Plays a scenario, and tells the story of it.
import ./scenario { Change, Expected, Scenario, Step }
import ./wording { stamped }
import ./world { World }

// A rule was broken, or a script's expectation wasn't met.
pub data Failed { second: Int, message: Text }

// Passes each line of the story to `say`. Every scenario ends by settling, to check agreement.
pub fn play(scenario: Scenario, seed: Int, say: fn(Str)) -> World {
  // A run never passes once the audit has found a broken rule.
  claim if succeeds { result.audit.violation is none }

  var world = World.new(scenario.crew, scenario.circuits, seed)
  for step in scenario.steps + [:settle, :show] {
    take_step(edit world, step, say)
    if world.audit.violation is some(violation) {
      fail Failed { second: world.network.now, message: wording.describe_violation(violation) }
    }
  }

  world
}

fn take_step(edit world: World, step: Step, say: fn(Str)) {
  now = world.network.now
  match step {
    :record(device, deed) => {
      outcome = world.record(device, deed)
      say(stamped(now, wording.describe_attempt(device, deed, outcome, world)))
    }
    :wait(seconds) => wait(edit world, seconds, say)
    :change(change) => if make_change(edit world, change) {
      say(stamped(now, wording.describe_change(change, world)))
    }
    :settle => {
      say(stamped(now, wording.settling))
      world.settle()
    }
    :show => wording.show(world, say)
    :expectation(devices, circuit, expected) => for device in devices {
      check_expectation(world, device, circuit, expected)
    }
  }
}

// Goes a second at a time, so that a power cut or a broken rule is told with its own time.
fn wait(edit world: World, seconds: u32, say: fn(Str)) {
  for _ in 0..seconds {
    were_up = world.crew.filter(device => world.is_up(device))
    world.wait(1)
    for device in were_up.filter(device => not world.is_up(device)) {
      say(stamped(world.network.now, wording.describe_power_cut(device)))
    }

    if world.audit.violation is not none { return }
  }
}

// Returns false if there was nothing to do, and so nothing to tell.
fn make_change(edit world: World, change: Change) -> Bool {
  match change {
    :set_conditions(conditions) => world.network.conditions = conditions
    :set_online(device, is_online) => world.network.set_online(device, is_online)
    :set_link(a, b, is_up) => world.network.set_link(a, b, is_up)
    :crash(device) if not world.is_up(device) => return false
    :crash(device) => world.crash(device)
    :crash_during_save(device, kept) => world.crash_during_save(device, kept)
    :crash_during_restart(device, removed) => world.crash_during_restart(device, removed)
    :cancel_power_cuts(device) => return world.cancel_power_cuts(device)
    :restart(device) if world.is_up(device) => return false
    :restart(device) => world.restart(device)
    :set_clock_error(device, seconds) => world.set_clock_error(device, 1s * Int(seconds))
  }

  true
}

fn check_expectation(world: World, device: Str, circuit: Str, expected: Expected) {
  shown = match expected {
    :isolated | :possibly_live(_) => {
      status = world.status(device, circuit)
      if expected == Expected.of_status(status) { return }
      wording.describe_status(status)
    }
    :safe | :not_safe => {
      safety = world.safety(device, circuit)
      if expected == Expected.of_safety(safety) { return }
      wording.describe_safety(safety)
    }
  }

  message = wording.describe_unexpected(device, circuit, shown)
  fail Failed { second: world.network.now, message }
}
