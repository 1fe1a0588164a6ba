// The proof that SAFE TO WORK is true, in any state that a crew can reach.
import /src/agreement { say_the_same }
import /src/history { ReportId }
import /src/locks { has_lock, is_safe }
import /src/register { Word, has_sign_off }
import /src/report { Report }
import ./crew { Crew, has_same_reports, ids_are_unique, is_original }
import ./device { PowerCut }
import ./protection { held_lock_is_on, is_reliable }
import ./sign_off_as_word

// While one device shows SAFE TO WORK, the isolation that it shows follows every restoration of
// that circuit that any device has saved.
pub proof fn no_restoration_is_missed(crew: Crew, worker: Str, circuit: Str, other: Str) {
  require crew.devices.has(worker), crew.devices.has(other)
  require crew.devices[worker].node.safety(circuit) is :safe(_)

  claim crew.devices[worker].node.status(circuit) is :isolated(id)
    and every _, report in crew.devices[other].node.register.reports {
      if report.circuit == circuit and report.action == :restored {
        crew.devices[worker].node.register.reports[id].follows(report)
      }
    }

  mine = crew.devices[worker].node.register
  if crew.devices[worker].node.safety(circuit) is :safe(lock) {
    prove every id, report in crew.devices[other].node.register.reports {
      if report.circuit == circuit and report.action == :restored {
        mine.reports.has(id) and say_the_same(mine.reports[id], report)
      }
    } by {
      restoration_is_held(crew, worker, circuit, lock, report)
      ids_are_unique(crew, worker, other)
    }
  }
}

// And no device can save another, whether or not its power fails as it tries.
pub fn try_to_restore(
  edit crew: Crew,
  worker: Str,
  circuit: Str,
  restorer: Str,
  clock: Moment,
  cut: PowerCut?,
) -> Bool {
  require crew.devices.has(worker), crew.devices.has(restorer)
  require crew.devices[worker].node.safety(circuit) is :safe(_)
  claim succeeds and not result and has_same_reports(old crew.devices, crew.devices)

  proof if crew.devices[worker].node.safety(circuit) is :safe(lock) {
    has_the_lock_or_has_left(crew, worker, circuit, lock, restorer)
  }

  crew.record(restorer, :restored(circuit), clock, cut) is not none
}

spec fn shows_safe(crew: Crew, worker: Str, circuit: Str, lock: ReportId) -> Bool {
  crew.devices.has(worker)
    and lock.author == worker
    and is_safe(crew.devices[worker].node.register, crew.devices[worker].node.peers, circuit, lock)
}

spec fn is_excused(crew: Crew, worker: Str, other: Str) -> Bool {
  other != worker
    and crew.devices.has(worker)
    and has_sign_off(crew.devices[worker].node.register.reports, other)
}

proof fn has_the_lock_or_has_left(
  crew: Crew,
  worker: Str,
  circuit: Str,
  lock: ReportId,
  other: Str,
) {
  require shows_safe(crew, worker, circuit, lock), crew.devices.has(other)

  spec theirs = crew.devices[other].node.register
  claim has_lock(theirs, circuit, lock) or (other != worker and has_sign_off(theirs.reports, other))

  if is_excused(crew, worker, other) {
    sign_off_as_word.author_has_it_too(other, crew.devices[worker].node.register, theirs)
  } else {
    word_is_in(crew, worker, circuit, lock, other)
    held_lock_is_on(theirs, lock, circuit, crew.devices)
  }
}

proof fn restoration_is_held(
  crew: Crew,
  worker: Str,
  circuit: Str,
  lock: ReportId,
  report: Report,
) {
  require shows_safe(crew, worker, circuit, lock), report.circuit == circuit
  require report.action == :restored, is_original(report, crew.devices)

  claim crew.devices[worker].node.register.reports.has(report.id)

  authors = crew.devices[report.id.author].node.register
  if is_excused(crew, worker, report.id.author) {
    sign_off_as_word.reveals_restoration(crew.devices[worker].node.register, authors, report)
  } else {
    word_is_in(crew, worker, circuit, lock, report.id.author)
    original = authors.reports[report.id]
    prove original.circuit == report.circuit and original.action == :restored
  }
}

proof fn word_is_in(crew: Crew, worker: Str, circuit: Str, lock: ReportId, from: Str) {
  require shows_safe(crew, worker, circuit, lock), crew.devices.has(from)
  require not is_excused(crew, worker, from)

  claim from == worker
    or is_reliable(Word { lock, from }, crew.devices[worker].node.register.known, crew.devices)

  mine = crew.devices[worker].node.register
  prove from == worker or mine.word.has(Word { lock, from })
  prove every word in mine.word { is_reliable(word, mine.known, crew.devices) }
}
