// Proofs that compare two devices. The program never calls anything here.
import ./history { ReportId }
import ./locks { has_lock }
import ./register { Register }
import ./report { Report }
import ./status { has_no_gaps, is_latest, shows_isolation, status_of }

// The two reports differ at most in their clock times.
pub spec fn say_the_same(a: Report, b: Report) -> Bool {
  a.circuit == b.circuit
    and a.action == b.action
    and every id: ReportId { a.history.has(id) == b.history.has(id) }
}

// No id stands for one report on one device, and for something else on the other.
// src/model/crew.stet proves that of any two devices in a crew.
pub spec fn are_consistent(a: Register, b: Register) -> Bool {
  every id, report in a.reports {
    if b.reports.has(id) { say_the_same(report, b.reports[id]) }
  }
}

// What a device shows depends only on which reports it holds and knows of. The order in which they
// arrived makes no difference, and nor do the clock times in them.
pub proof fn same_evidence_shows_the_same(a: Register, b: Register, circuit: Str) {
  require are_consistent(a, b)
  require every id: ReportId { a.reports.has(id) == b.reports.has(id) }
  require every id: ReportId { a.known.has(id) == b.known.has(id) }

  claim status_of(a, circuit) == status_of(b, circuit)

  prove has_no_gaps(a) == has_no_gaps(b)
  prove every id, report in a.reports {
    b.reports.has(id)
      and b.reports[id].circuit == report.circuit
      and b.reports[id].action == report.action
      and is_latest(a, circuit, report) == is_latest(b, circuit, b.reports[id])
  }

  prove every id, report in b.reports {
    a.reports.has(id)
      and a.reports[id].circuit == report.circuit
      and a.reports[id].action == report.action
      and is_latest(b, circuit, report) == is_latest(a, circuit, a.reports[id])
  }

  prove every id: ReportId {
    shows_isolation(a, circuit, id) == shows_isolation(b, circuit, id)
  }

  match status_of(a, circuit) {
    :isolated(id) => { prove shows_isolation(b, circuit, id) }
    :possibly_live(doubt) => {
      prove status_of(b, circuit) == :possibly_live(doubt) by { cases doubt }
    }
  }
}

// Which locks it has depends only on which reports it holds.
pub proof fn same_reports_give_the_same_locks(a: Register, b: Register, circuit: Str) {
  require are_consistent(a, b)
  require every id: ReportId { a.reports.has(id) == b.reports.has(id) }

  claim every id: ReportId { has_lock(a, circuit, id) == has_lock(b, circuit, id) }
}

// Whatever two devices missed before, they agree once each has answered the other.
pub fn agree_after_one_swap(edit a: Register, edit b: Register, circuit: Str) -> Bool {
  proved require are_consistent(a, b)
  claim result

  for_a = b.news_for(a.held)
  for_b = a.news_for(b.held)
  a.merge(for_a)
  b.merge(for_b)
  proof same_evidence_shows_the_same(a, b, circuit)
  status_of(a, circuit) == status_of(b, circuit)
}
