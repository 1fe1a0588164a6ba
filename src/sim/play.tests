import /src/report { Action }
import ./disk { Percent }
import ./network { Conditions }

const scripts = embed "../../scenarios/"

test "each scenario meets its expectations, whatever the seed" {
  expect not scripts.is_empty()
  for (_, script) in scripts {
    parsed = scenario.parse(script.utf8_lossy())
    for seed in 0..5 {
      _ = play(parsed, seed, _ => {})
    }
  }
}

// With so few devices and circuits, generated steps often clash.
type Name = ann | bob | cy
type Wire = oven | lights
type Brief = u32 where it <= 7

type Move =
  | record(Name, Wire, Action)
  | wait(Brief)
  | set_conditions(loss: Percent, repeat: Percent, delay: Brief)
  | set_online(Name, Bool)
  | set_link(Name, Name, Bool)
  | crash(Name)
  | crash_during_save(Name, Percent)
  | crash_during_restart(Name, Percent)
  | cancel_power_cuts(Name)
  | restart(Name)
  | set_clock_error(Name, i32)
  | settle

fn Move.step(self) -> Step {
  match self {
    :record(device, wire, action) => :record(device.name, wire.name, action)
    :wait(seconds) => :wait(seconds)
    :set_conditions(loss, repeat, delay) => :set_conditions(Conditions { loss, repeat, delay })
    :set_online(device, is_online) => :set_online(device.name, is_online)
    :set_link(a, b, is_up) => :set_link(a.name, b.name, is_up)
    :crash(device) => :crash(device.name)
    :crash_during_save(device, kept) => :crash_during_save(device.name, kept)
    :crash_during_restart(device, removed) => :crash_during_restart(device.name, removed)
    :cancel_power_cuts(device) => :cancel_power_cuts(device.name)
    :restart(device) => :restart(device.name)
    :set_clock_error(device, seconds) => :set_clock_error(device.name, seconds)
    :settle => :settle
  }
}

fn play_moves(moves: [Move], seed: Int) -> World {
  steps = moves.map(move => move.step())
  play(Scenario { crew: ["ann", "bob", "cy"], circuits: ["oven", "lights"], steps }, seed, _ => {})
}

fn World.screens(self) -> List<List<Status>> {
  @crew.map(device => @circuits.map(circuit => @status(device, circuit)))
}

test "whatever happens, no rule is broken and the devices end up agreeing" (
  moves: List<Move>,
  seed: Int,
) {
  screens = play_moves(moves, seed).screens()
  expect screens.all(screen => screen == screens[0])
}

test "with every clock set right, the same things are shown" (moves: List<Move>, seed: Int) {
  on_time = moves.filter(move => move is not :set_clock_error(_, _))
  expect play_moves(moves, seed).screens() == play_moves(on_time, seed).screens()
}
