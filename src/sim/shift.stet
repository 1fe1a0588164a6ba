// Makes up a working shift: reports from all over the crew, with every kind of fault among them.
import random
import /src/history { DeviceName }
import /src/locks { Lock }
import /src/report { Circuit, Deed }
import ./network { Conditions }
import ./scenario { Change, Scenario, Step }

pub type Positive = Int where it >= 1

pub data Shift {
  devices: Positive,
  circuits: Positive,
  reports: Size,
  conditions: Conditions,
  has_locks: Bool = false,
}

// A fault lasts for up to this many reports.
const longest_fault = 12

// With this many locks tried and not taken off, an unlock is as likely as a lock.
const usual_locks = 6

pub fn Shift.scenario(self, seed: Int) -> Scenario {
  crew = List.filled_by(@devices, at => "device{at + 1}")
  circuits = List.filled_by(@circuits, at => "circuit{at + 1}")

  // The network has the same seed, so use a separate stream of numbers.
  var rng = random.stream(seed, 1)
  var steps: List<Step> = [:change(:set_conditions(@conditions))]
  var repairs = Map<Int, List<Change>>()
  var tried_locks = List<Lock>()
  for turn in 0..@reports {
    add_changes(edit steps, repairs.swap_remove(turn) else [])
    if rng.chance(0.4) {
      (fault, repair) = pick_fault(edit rng, crew)
      add_changes(edit steps, fault)
      repairs.get_or_insert(turn + rng.between(1, longest_fault), []).append(repair)
    }

    device = crew[rng.below(crew.size)]
    circuit = circuits[rng.below(circuits.size)]
    if @has_locks and rng.chance(0.5) {
      steps.push(pick_lock_step(edit rng, edit tried_locks, device, circuit))
    } else {
      deed: Deed = if rng.chance(0.6) { :isolated(circuit) } else { :restored(circuit) }
      steps.push(:record(device, deed))
    }

    steps.push(:wait(u32(rng.between(0, 10))))
  }

  Scenario { crew, circuits, steps }
}

fn add_changes(edit steps: List<Step>, take changes: List<Change>) {
  for change in take changes { steps.push(:change(change)) }
}

// Tries this lock, or takes off one that was tried before. The more there are, the likelier that
// is.
fn pick_lock_step(
  edit rng: random.Rng,
  edit tried: List<Lock>,
  owner: DeviceName,
  circuit: Circuit,
) -> Step {
  at = rng.below(tried.size + usual_locks)
  if at < tried.size {
    lock = tried.swap_remove(at)
    return :record(lock.owner, :unlocked(lock.circuit))
  }

  tried.push(Lock { circuit, owner })
  :record(owner, :locked(circuit))
}

// Returns the changes that begin a fault, and those that end it.
fn pick_fault(edit rng: random.Rng, crew: [DeviceName]) -> (List<Change>, List<Change>) {
  device = crew[rng.below(crew.size)]
  other = crew[rng.below(crew.size)]

  // The first restart may lose power. A cut that was left pending would have no restart after it.
  revive: List<Change> = [:restart(device), :cancel_power_cuts(device), :restart(device)]
  match rng.below(7) {
    0 => ([:crash(device)], revive)
    1 => ([:crash_during_save(device, rng.between(0, 99))], revive)
    2 => ([:crash_during_save(device, 100)], revive)
    3 => (
      [
        :crash_during_save(device, rng.between(1, 99)),
        :crash_during_restart(device, rng.between(0, 100)),
      ],
      revive,
    )
    4 => ([:set_clock_error(device, i32(rng.between(-7200, 7200)))], [:set_clock_error(device, 0)])
    5 if other != device => ([:set_link(device, other, false)], [:set_link(device, other, true)])
    else => ([:set_online(device, false)], [:set_online(device, true)])
  }
}
