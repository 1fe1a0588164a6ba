// Why a sign-off can stand in for word: it reveals every restoration that its author ever makes.
import /src/history { ReportId }
import /src/register { News, Register, has_sign_off }
import /src/report { Report }
import ./copies { gains_only_copies, holds_copy }

// If this device has signed off, its sign-off had seen every restoration that it has made.
pub spec fn restores_before_leaving(name: Str, register: Register) -> Bool {
  opaque

  every left_id, leaving in register.reports {
    every id, report in register.reports {
      if left_id.author == name and leaving.action == :signed_off {
        if id.author == name and report.action == :restored { leaving.history.has(id) }
      }
    }
  }
}

pub proof fn writing_nothing(name: Str, earlier: Register, later: Register) {
  require every id, report in later.reports { id.author != name or holds_copy(earlier, report) }

  claim if restores_before_leaving(name, earlier) { restores_before_leaving(name, later) }
}

pub proof fn writing_a_report(name: Str, earlier: Register, later: Register, news: News) {
  require gains_only_copies(earlier, later, news), news.reports.size <= 1
  require every report in news.reports {
    not (report.action == :restored and has_sign_off(earlier.reports, name))
      and every id: ReportId { report.history.has(id) == earlier.reports.has(id) }
  }

  claim if restores_before_leaving(name, earlier) { restores_before_leaving(name, later) }
}

pub proof fn author_has_it_too(name: Str, holder: Register, authors: Register) {
  require has_sign_off(holder.reports, name)
  require every id, report in holder.reports { id.author != name or holds_copy(authors, report) }

  claim has_sign_off(authors.reports, name)
}

// Whoever holds a sign-off knows of each restoration that its author has made.
pub proof fn reveals_restoration(holder: Register, authors: Register, restoration: Report) {
  spec name = restoration.id.author

  require has_sign_off(holder.reports, name), restores_before_leaving(name, authors)
  require every id, report in holder.reports { id.author != name or holds_copy(authors, report) }
  require restoration.action == :restored, holds_copy(authors, restoration)

  claim holder.known.has(restoration.id)
}
