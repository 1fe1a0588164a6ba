import ./play { play }
import ./totals { Totals }

const rough = Conditions { loss: 30, repeat: 10, delay: 8 }

test "shifts break no rule, and meet every kind of fault and status" {
  shift = Shift { devices: 4, circuits: 3, reports: 40, conditions: rough }
  var totals = Totals {}
  for seed in 0..10 {
    totals.add(play(shift.scenario(seed), seed, _ => {}))
  }

  expect totals.reports > 200 and totals.crashes > totals.torn_writes > 10
  expect totals.failed_restarts > 5
  expect totals.traffic.lost > 100
    and totals.traffic.delayed > 100
    and totals.traffic.repeated > 100
  expect totals.checks.isolated > 100
    and totals.checks.concurrent > 100
    and totals.checks.missing > 100
}

test "the smallest shifts, and the worst networks, end in agreement too" {
  conditions = each(Conditions { loss: 100 }, Conditions { repeat: 100, delay: u32.max_value() })
  shift = Shift { devices: each(1, 3), circuits: 1, reports: each(0, 20), conditions }
  expect play(shift.scenario(1), 1, _ => {}).violation is none
}
