// The rules that decide what a device shows for a circuit, and what an isolation overrides.
import ./history { ReportId }
import ./register { Register }
import ./report { Report }

pub type Status = isolated(by: ReportId) | possibly_live(Doubt)

pub table Doubt      | reason: Str {
  no_reports         | "no reports"
  missing_reports    | "reports are missing"
  concurrent_reports | "concurrent reports"
  restored           | "restored"
  device_down        | "device is down"
}

// The spec's rule: the device holds this isolation report, it follows every other report of the
// circuit's power, and there are no gaps.
pub spec fn shows_isolation(register: Register, circuit: Str, id: ReportId) -> Bool {
  register.reports.has(id)
    and register.reports[id].action == :isolated
    and is_latest(register, circuit, register.reports[id])
    and has_no_gaps(register)
}

// Locks, unlocks and sign-offs say nothing about power.
pub spec fn tells_power(report: Report, circuit: Str) -> Bool {
  report.circuit == circuit and report.action is not :locked | :unlocked | :signed_off
}

pub spec fn is_latest(register: Register, circuit: Str, report: Report) -> Bool {
  tells_power(report, circuit) and every id, other in register.reports {
    if tells_power(other, circuit) and id != report.id {
      report.history.has(id) and not other.history.has(report.id)
    }
  }
}

pub spec fn has_no_gaps(register: Register) -> Bool {
  every id: ReportId {
    if register.known.has(id) { register.reports.has(id) }
  }
}

pub fn status_of(register: Register, circuit: Str) -> Status {
  claim if result is :isolated(id) { shows_isolation(register, circuit, id) }
  claim every id: ReportId {
    if shows_isolation(register, circuit, id) { result == :isolated(id) }
  }

  // The reason for a doubt is the right one.
  claim result != :possibly_live(:device_down)
  claim (result == :possibly_live(:missing_reports)) == not has_no_gaps(register)
  claim if has_no_gaps(register) {
    is_unreported = every _, report in register.reports { not tells_power(report, circuit) }
    is_restored = any _, report in register.reports {
      report.action == :restored and is_latest(register, circuit, report)
    }

    (result == :possibly_live(:no_reports)) == is_unreported
      and (result == :possibly_live(:restored)) == is_restored
  }

  // Nobody is told that a circuit is dead by someone who hadn't heard that it was switched on.
  claim if result is :isolated(id) {
    every _, report in register.reports {
      if report.circuit == circuit and report.action == :restored {
        register.reports[id].history.has(report.id)
      }
    }
  }

  // Nor while any report that the device holds speaks of one that it doesn't.
  claim if result is :isolated(_) {
    every _, report in register.reports {
      every id: ReportId {
        if report.history.has(id) { register.reports.has(id) }
      }
    }
  }

  // A missing report could be about any circuit, so a gap anywhere casts doubt on all of them.
  if not register.held.has_all(register.known) { return :possibly_live(:missing_reports) }

  reports = power_reports(register, circuit)
  latest = find_latest(reports) else return :possibly_live(:no_reports)
  if reports.any(other => other.id != latest.id and not latest.follows(other)) {
    return :possibly_live(:concurrent_reports)
  }

  if latest.action == :isolated { :isolated(latest.id) } else { :possibly_live(:restored) }
}

// The device holds this restoration of the circuit, and no other report of its power that follows
// it.
spec fn is_standing_restoration(register: Register, circuit: Str, id: ReportId) -> Bool {
  register.reports.has(id)
    and register.reports[id].circuit == circuit
    and register.reports[id].action == :restored
    and every _, other in register.reports {
      not (tells_power(other, circuit) and other.follows(register.reports[id]))
    }
}

// Returns the colleagues' restorations that this author would override by isolating the circuit
// now.
pub fn overridden_by_isolating(register: Register, author: Str, circuit: Str) -> List<ReportId> {
  claim every id: ReportId {
    result.has(id) == (id.author != author and is_standing_restoration(register, circuit, id))
  }

  reports = power_reports(register, circuit)
  var overridden = List<ReportId>()
  for at, report in reports {
    invariant every id in overridden {
      id.author != author and is_standing_restoration(register, circuit, id)
    }

    invariant every passed in reports[..at] {
      if passed.id.author != author and is_standing_restoration(register, circuit, passed.id) {
        overridden.has(passed.id)
      }
    }

    if report.action == :restored
        and report.id.author != author
        and not is_followed(report, reports) {
      overridden.push(report.id)
    }
  }

  overridden
}

fn is_followed(report: Report, reports: [read Report]) -> Bool {
  claim result == any other in reports { other.follows(report) }

  // The last to arrive usually follows the rest, so a search from that end is short.
  reports.find_last_where(other => other.follows(report)) is not none
}

// Returns the circuit's isolations and restorations.
fn power_reports(register: Register, circuit: Str) -> List<read Report> {
  claim every found in result {
    tells_power(found, circuit)
      and register.reports.has(found.id)
      and identical(register.reports[found.id], found)
  }

  claim every id, report in register.reports {
    if tells_power(report, circuit) {
      any found in result { found.id == id }
    }
  }

  var reports = List<read Report>()
  for _, report in register.reports {
    if report.circuit == circuit and report.action.is_about_power() { reports.push(report) }
  }

  reports
}

// Returns the report that follows the rest, or else any.
fn find_latest(reports: [read Report]) -> read Report? {
  claim (result is none) == reports.is_empty()
  claim if result is some(found) {
    any report in reports { identical(report, found) }
  }

  claim every report in reports {
    if follows_the_rest(report, reports) { result is some(found) and found.id == report.id }
  }

  // The last to arrive is usually the one, and then a single lookup rules out each of the others.
  var latest: read Report? = none
  for at, report in reverse reports {
    invariant (latest is none) == (at == reports.size)

    if latest is some(best) and not report.follows(best) { continue }
    latest = report
  }

  latest
}

spec fn follows_the_rest(report: Report, reports: [read Report]) -> Bool {
  every other in reports { other.id == report.id or report.follows(other) }
}
