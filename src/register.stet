// One device's copy of the register: the reports that it holds, and those that it only knows of.
import json { Json }
import ./history { DeviceName, History, ReportId }
import ./report { Deed, Report }

// Word that a device has saved one lock.
pub data Word { lock: ReportId, from: DeviceName }

// Something for a register to learn. Merging news is the only way in which a register changes.
pub data News {
  reports: List<Report> = [],
  // Reports that exist, whether or not they're enclosed.
  known: History = History.new(),
  // This is optional so that it takes no bytes in an entry that has no word.
  word: List<Word>? = none,
}

pub News is Json

pub spec fn News.has_word(self, word: Word) -> Bool { @word is some(all) and all.has(word) }

pub fn News.all_word(self) -> [Word] {
  claim every word: Word { result.has(word) == @has_word(word) }

  @word else []
}

// News reveals that a report exists by naming it, enclosing it, or enclosing one that had seen it.
pub spec fn News.reveals(self, id: ReportId) -> Bool {
  @known.has(id) or any report in @reports { report.id == id or report.history.has(id) }
}

pub type Register {
  pub readonly reports: Map<ReportId, Report> = Map(),
  pub readonly held: History = History.new(),
  pub readonly known: History = History.new(),
  // What it has been told of other devices. Its own word for a lock is just that it holds it.
  pub readonly word: Set<Word> = Set(),
  // Those whose sign-offs it holds.
  pub readonly signed_off: Set<DeviceName> = Set(),
}
  claim every name: DeviceName { @signed_off.has(name) == has_sign_off(@reports, name) }
  claim every id: ReportId { @held.has(id) == @reports.has(id) }
  claim every id, report in @reports { report.id == id and @known.has(id) }
  claim every _, report in @reports {
    every id: ReportId {
      if report.history.has(id) { @known.has(id) }
    }
  }

pub spec fn has_sign_off(reports: Map<ReportId, Report>, name: Str) -> Bool {
  opaque

  any id, report in reports { id.author == name and report.action == :signed_off }
}

pub fn Register.new() -> Register {
  claim result.reports.is_empty() and result.word.is_empty()
  claim every id: ReportId { not result.known.has(id) }

  Register {}
}

// Returns the report that this register's device would write next. It isn't held until it's merged.
pub fn Register.draft(self, author: Str, deed: Deed, clock: Moment) -> Report {
  claim result.id.author == author and result.records(deed) and result.clock == clock

  // It can't be mistaken for a report that's already known.
  claim not @known.has(result.id)

  // It has seen just the reports that are held, and so not those that are only known of.
  claim every id: ReportId { result.history.has(id) == @reports.has(id) }

  Report.new(@known.next_id(author), deed, @held, clock)
}

// The news has all that the register knows of, and just those of its reports that the peer lacks.
pub spec fn News.catches_up(self, peer_holds: History, register: Register) -> Bool {
  has_no_others = every report in @reports {
    not peer_holds.has(report.id)
      and register.reports.has(report.id)
      and identical(register.reports[report.id], report)
  }

  has_all_lacked = every id, _ in register.reports {
    peer_holds.has(id) or any report in @reports { report.id == id }
  }

  identical(@known, register.known) and has_no_others and has_all_lacked
}

// The news has every report that the register holds, unchanged, and no others.
pub spec fn News.hands_over(self, register: Register) -> Bool {
  opaque

  has_no_others = every report in @reports {
    register.reports.has(report.id) and identical(register.reports[report.id], report)
  }

  has_no_others and every id, _ in register.reports {
    any report in @reports { report.id == id }
  }
}

// Returns what a peer that holds these reports needs in order to catch up with this register.
pub fn Register.news_for(self, peer_holds: History) -> News {
  claim result.catches_up(peer_holds, self) and result.word is none

  var reports = List<Report>()
  for id, report in @reports {
    if not peer_holds.has(id) { reports.push(report) }
  }

  News { reports, known: @known }
}

// The register's device, which has this name, can give this word or pass it on.
pub fn Register.vouches_for(self, name: Str, word: Word) -> Bool {
  @word.has(word) or (word.from == name and @reports.has(word.lock))
}

// Returns whether the register already holds or knows of all that's in the news.
pub fn Register.covers(self, news: News) -> Bool {
  @known.has_all(news.known)
    and news.reports.all(report => @reports.has(report.id))
    and news.all_word().all(word => @word.has(word))
}

pub fn Register.merge(edit self, news: News) {
  // No report is lost or changed.
  claim every id, report in old @reports { @reports.has(id) and identical(@reports[id], report) }

  // It gains the enclosed reports, and no others.
  claim every report in news.reports { @reports.has(report.id) }
  claim every id, report in @reports {
    (old @reports).has(id) or any enclosed in news.reports { identical(enclosed, report) }
  }

  claim every id: ReportId { @known.has(id) == ((old @known).has(id) or news.reveals(id)) }
  claim every word: Word {
    @word.has(word) == ((old @word).has(word) or news.has_word(word))
  }

  @known.add_all(news.known)
  for report in news.reports { @hold(report) }
  @word.extend(news.all_word())
}

fn Register.hold(edit self, report: Report) {
  claim @reports.has(report.id) and identical(@word, old @word)
  claim every id, kept in old @reports { @reports.has(id) and identical(@reports[id], kept) }
  claim every id, kept in @reports { (old @reports).has(id) or identical(kept, report) }
  claim every id: ReportId {
    @known.has(id) == ((old @known).has(id) or id == report.id or report.history.has(id))
  }

  @known.add(report.id)
  @known.add_all(report.history)
  if @reports.has(report.id) { return }
  @reports[report.id] = report
  @held.add(report.id)
  if report.action == :signed_off { @signed_off.add(report.id.author) }
}
