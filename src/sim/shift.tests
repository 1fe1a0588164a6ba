import ./play { play }
import ./totals { Totals }

const rough = Conditions { loss: 30, repeat: 10, delay: 8 }

test "shifts break no rule, and meet every kind of fault and status" {
  shift = Shift { devices: 4, circuits: 3, reports: 40, conditions: rough }
  var totals = Totals {}
  for seed in 0..10 {
    totals.add(play(shift.scenario(seed), seed, _ => {}))
  }

  expect totals.reports > 200 and totals.crashes > totals.torn_writes > 10
  expect totals.failed_restarts > 5
  expect totals.traffic.lost > 100
    and totals.traffic.delayed > 100
    and totals.traffic.repeated > 100
  expect totals.checks.isolated > 100
    and totals.checks.concurrent > 100
    and totals.checks.missing > 100
}

test "the smallest shifts, and the worst networks, end in agreement too" {
  conditions = each(Conditions { loss: 100 }, Conditions { repeat: 100, delay: u32.max_value() })
  shift = Shift { devices: each(1, 3), circuits: 1, reports: each(0, 20), conditions }
  expect play(shift.scenario(1), 1, _ => {}).violation is none
}

// Returns the most reports that any one fault lasted for, going by the shift's story.
fn longest_in_story(shift: Shift, seed: Int) -> Int {
  var lengths = Map<Text, Int>(), longest = 0
  _ = play(shift.scenario(seed), seed, line => {
    words = line.words().list()
    match words[1..] {
      [name, "crashes"] | [name, "loses", "power", ..] | [name, "reports", _, _, "not", ..] => {
        _ = lengths.get_or_insert("{name} is down", 0)
      }
      [name, "restarts"] => lengths.swap_remove("{name} is down")
      else => {}
    }

    if words[2] != "reports" { return }
    for fault in lengths.keys() {
      lengths[fault] += 1
      longest = max(longest, lengths[fault])
    }
  })

  longest
}

test "a device that loses power doesn't stay down for most of the shift" {
  shift = Shift { devices: 20, circuits: 1, reports: 200, conditions: Conditions { loss: 100 } }
  expect 0 < longest_in_story(shift, 1) <= longest_fault
}
