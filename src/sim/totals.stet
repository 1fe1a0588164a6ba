// Adds up what some runs went through, to show that a pass wasn't an empty one.
import ./audit { Checks }
import ./network { Traffic }
import ./world { World }

pub data Totals {
  reports: Int = 0,
  crashes: Int = 0,
  torn_writes: Int = 0,
  failed_restarts: Int = 0,
  traffic: Traffic = Traffic {},
  checks: Checks = Checks {},
}

pub fn Totals.add(edit self, world: World) {
  @reports += world.audit.report_count()
  @crashes += world.crashes
  @torn_writes += world.torn_writes
  @failed_restarts += world.failed_restarts
  @traffic.sent += world.network.traffic.sent
  @traffic.lost += world.network.traffic.lost
  @traffic.delayed += world.network.traffic.delayed
  @traffic.repeated += world.network.traffic.repeated
  @checks.total += world.audit.checks.total
  @checks.isolated += world.audit.checks.isolated
  @checks.concurrent += world.audit.checks.concurrent
  @checks.missing += world.audit.checks.missing
}

pub fn Totals.lines(self) -> List<Text> {
  [
    "reports   {@reports} saved",
    "messages  {@traffic.sent} sent, {@traffic.lost} lost, {@traffic.delayed} delayed, "
      + "{@traffic.repeated} repeated",
    "crashes   {@crashes}, with {@torn_writes} during a save and {@failed_restarts} during a restart",
    "statuses  {@checks.total} audited: {@checks.isolated} isolated, "
      + "{@checks.concurrent} concurrent, {@checks.missing} with reports missing",
  ]
}
