// The proof that SAFE TO WORK is true, in any state that a crew can reach.
import /src/agreement { say_the_same }
import /src/history { ReportId }
import /src/locks { has_lock, is_safe }
import /src/register { Word }
import /src/report { Report }
import ./crew { Crew, has_same_reports, ids_are_unique, is_original }
import ./device { PowerCut }
import ./protection { held_lock_is_on, is_reliable }

// While one device shows SAFE TO WORK, the isolation that it shows follows every restoration of
// that circuit that any device has saved.
pub proof fn no_restoration_is_missed(crew: Crew, worker: Str, circuit: Str, other: Str) {
  require crew.devices.has(worker), crew.devices.has(other)
  require crew.devices[worker].node.safety(circuit) is :safe(_)

  claim crew.devices[worker].node.status(circuit) is :isolated(id)
    and every _, report in crew.devices[other].node.register.reports {
      if report.circuit == circuit and report.action == :restored {
        crew.devices[worker].node.register.reports[id].follows(report)
      }
    }

  mine = crew.devices[worker].node.register
  if crew.devices[worker].node.safety(circuit) is :safe(lock) {
    prove every id, report in crew.devices[other].node.register.reports {
      if report.circuit == circuit and report.action == :restored {
        mine.reports.has(id) and say_the_same(mine.reports[id], report)
      }
    } by {
      restoration_is_held(crew, worker, circuit, lock, report)
      ids_are_unique(crew, worker, other)
    }
  }
}

// And no device can save another, whether or not its power fails as it tries.
pub fn try_to_restore(
  edit crew: Crew,
  worker: Str,
  circuit: Str,
  restorer: Str,
  clock: Moment,
  cut: PowerCut?,
) -> Bool {
  require crew.devices.has(worker), crew.devices.has(restorer)
  require crew.devices[worker].node.safety(circuit) is :safe(_)
  claim succeeds and not result and has_same_reports(old crew.devices, crew.devices)

  proof if crew.devices[worker].node.safety(circuit) is :safe(lock) {
    every_device_has_the_lock(crew, worker, circuit, lock, restorer)
  }

  crew.record(restorer, circuit, :restored, clock, cut) is not none
}

spec fn shows_safe(crew: Crew, worker: Str, circuit: Str, lock: ReportId) -> Bool {
  crew.devices.has(worker)
    and lock.author == worker
    and is_safe(crew.devices[worker].node.register, crew.devices[worker].node.peers, circuit, lock)
}

proof fn every_device_has_the_lock(
  crew: Crew,
  worker: Str,
  circuit: Str,
  lock: ReportId,
  other: Str,
) {
  require shows_safe(crew, worker, circuit, lock), crew.devices.has(other)

  claim has_lock(crew.devices[other].node.register, circuit, lock)

  word_is_in(crew, worker, circuit, lock, other)
  held_lock_is_on(crew.devices[other].node.register, lock, circuit, crew.devices)
}

proof fn restoration_is_held(
  crew: Crew,
  worker: Str,
  circuit: Str,
  lock: ReportId,
  report: Report,
) {
  require shows_safe(crew, worker, circuit, lock), report.circuit == circuit
  require report.action == :restored, is_original(report, crew.devices)

  claim crew.devices[worker].node.register.reports.has(report.id)

  word_is_in(crew, worker, circuit, lock, report.id.author)
  original = crew.devices[report.id.author].node.register.reports[report.id]
  prove original.circuit == report.circuit and original.action == :restored
}

proof fn word_is_in(crew: Crew, worker: Str, circuit: Str, lock: ReportId, from: Str) {
  require shows_safe(crew, worker, circuit, lock), crew.devices.has(from)

  claim from == worker
    or is_reliable(Word { lock, from }, crew.devices[worker].node.register.known, crew.devices)
}
