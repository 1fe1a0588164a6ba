import ./disk { Percent }
import ./play { play }
import ./totals { Totals }

const rough = Conditions { loss: 30, repeat: 10, delay: 8 }

test "shifts break no rule, and meet every kind of fault and status" {
  shift = Shift { devices: 4, circuits: 3, reports: 40, conditions: rough }
  var totals = Totals {}
  for seed in 0..10 {
    totals.add(play(shift.scenario(seed), seed, _ => {}))
  }

  expect totals.reports > 200 and totals.crashes > totals.torn_writes > 10
  expect totals.failed_restarts > 5
  expect totals.traffic.lost > 100
    and totals.traffic.delayed > 100
    and totals.traffic.repeated > 100
  expect totals.checks.isolated > 100
    and totals.checks.concurrent > 100
    and totals.checks.missing > 100
}

test "shifts with locks break no rule, and meet every refusal and every verdict" {
  shift = Shift { devices: 3, circuits: 2, reports: 60, conditions: rough, has_locks: true }
  var story = ""
  for seed in 0..10 {
    made_up = shift.scenario(seed)
    steps = made_up.steps.flat_map(step => [step, Step.show])
    _ = play(Scenario { ..made_up, steps }, seed, line => story.add("{line}\n"))
  }

  saves = [" locked: saved", " unlocked: saved", " restored: saved"]
  refusals = ["it's already locked", "it's possibly live", "it isn't locked", "it's locked"]
  verdicts = ["SAFE TO WORK", "NOT SAFE (possibly live)", "NOT SAFE (waiting"]
  for text in saves[..] + refusals[..] + verdicts[..] { expect story.count(text) >= 5 }
}

test "the smallest shifts, and the worst networks, end in agreement too" {
  conditions = each(Conditions { loss: 100 }, Conditions { repeat: 100, delay: u32.max_value() })
  has_locks = each(false, true)
  shift = Shift { devices: each(1, 3), circuits: 1, reports: each(0, 20), conditions, has_locks }
  expect play(shift.scenario(1), 1, _ => {}).audit.violation is none
}

// Returns the most reports that any one fault lasted for, going by the shift's story.
fn longest_in_story(shift: Shift, seed: Int) -> Int {
  var lengths = Map<Text, Int>(), longest = 0
  _ = play(shift.scenario(seed), seed, line => {
    words = line.words().list()
    match words[1..] {
      [name, "crashes"] | [name, "loses", "power", ..] | [name, "reports", _, _, "not", ..] => {
        _ = lengths.get_or_insert("{name} is down", 0)
      }
      [name, "restarts"] => lengths.swap_remove("{name} is down")
      [name, "goes", "offline"] => { _ = lengths.get_or_insert("{name} is offline", 0) }
      [name, "goes", "online"] => lengths.swap_remove("{name} is offline")
      [_, "link", _, a, _, b, _, "cut"] => { _ = lengths.get_or_insert("{a} to {b} is cut", 0) }
      [_, "link", _, a, _, b, _, "mended"] => lengths.swap_remove("{a} to {b} is cut")
      [whose, "clock", _, _, "0s", _] => lengths.swap_remove("{whose} clock is wrong")
      [whose, "clock", ..] => { _ = lengths.get_or_insert("{whose} clock is wrong", 0) }
      else => {}
    }

    if words[2] != "reports" { return }
    for fault in lengths.keys() {
      lengths[fault] += 1
      longest = max(longest, lengths[fault])
    }
  })

  longest
}

test "a device that loses power doesn't stay down for most of the shift" {
  shift = Shift { devices: 20, circuits: 1, reports: 200, conditions: Conditions { loss: 100 } }
  expect 0 < longest_in_story(shift, 1) <= longest_fault
}

type Devices = Int where 1 <= it <= 6

test "every fault ends in time, whatever the crew and the network" (
  devices: Devices,
  loss: Percent,
  seed: Int,
) {
  shift = Shift { devices, circuits: 1, reports: 40, conditions: Conditions { ..rough, loss } }
  expect longest_in_story(shift, seed) <= longest_fault
}

test "locks break no rule, whatever the crew and the network" (
  devices: Devices,
  loss: Percent,
  seed: Int,
) {
  conditions = Conditions { ..rough, loss }
  shift = Shift { devices, circuits: 1, reports: 30, conditions, has_locks: true }
  expect play(shift.scenario(seed), seed, _ => {}).audit.violation is none
}

test "sign-offs that are slipped into a shift break no rule" (
  devices: Devices,
  loss: Percent,
  seed: Int,
) {
  conditions = Conditions { ..rough, loss }
  shift = Shift { devices, circuits: 1, reports: 30, conditions, has_locks: true }
  var made_up = shift.scenario(seed), rng = random.stream(seed, 2)
  for name in copy made_up.crew {
    made_up.steps.insert(rng.below(made_up.steps.size), :record(name, :signed_off))
  }

  expect play(made_up, seed, _ => {}).audit.violation is none
}
