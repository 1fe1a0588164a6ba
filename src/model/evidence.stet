// Words for comparing registers, news and journals, and what follows from them.
import /src/agreement { say_the_same }
import /src/history { ReportId }
import /src/locks { has_lock }
import /src/node { gains_only, has_learned, is_replay_of, keeps_all }
import /src/register { News, Register, Word }
import /src/report { Report }

// The two reports are alike in every part, as one that's read back from a disk is.
pub spec fn is_same(a: Report, b: Report) -> Bool {
  opaque

  a.id == b.id and a.clock == b.clock and say_the_same(a, b)
}

proof fn same_both_ways(a: Report, b: Report) {
  about is_same(a, b)
  claim is_same(a, b) == is_same(b, a)
  claim if is_same(a, b) { a.id == b.id }
  claim if identical(a, b) { is_same(a, b) }
}

proof fn same_carries_over(a: Report, b: Report, c: Report) {
  about is_same(a, b), is_same(b, c)
  claim if is_same(a, b) and is_same(b, c) { is_same(a, c) }
}

pub spec fn holds_report(register: Register, report: Report) -> Bool {
  register.reports.has(report.id) and is_same(register.reports[report.id], report)
}

// The later register has each of the earlier one's reports, unchanged, and all its word, and knows
// of all that it did.
pub spec fn forgets_nothing(earlier: Register, later: Register) -> Bool {
  keeps_reports = every _, report in earlier.reports { holds_report(later, report) }
  keeps_word = every word in earlier.word { later.word.has(word) }
  keeps_reports and keeps_word and every id: ReportId {
    if earlier.known.has(id) { later.known.has(id) }
  }
}

// The register has all that's in the news, apart from any word.
pub spec fn includes(register: Register, news: News) -> Bool {
  has_reports = every report in news.reports { holds_report(register, report) }
  has_reports and every id: ReportId {
    if news.reveals(id) { register.known.has(id) }
  }
}

pub spec fn includes_word(register: Register, news: News) -> Bool {
  every word: Word {
    if news.has_word(word) { register.word.has(word) }
  }
}

// The later register has nothing but what's in the earlier one or in the news.
pub spec fn adds_only(earlier: Register, later: Register, news: News) -> Bool {
  holds_no_others = every _, report in later.reports {
    holds_report(earlier, report) or any enclosed in news.reports { is_same(enclosed, report) }
  }

  has_no_other_word = every word in later.word { earlier.word.has(word) or news.has_word(word) }
  holds_no_others and has_no_other_word and every id: ReportId {
    if later.known.has(id) { earlier.known.has(id) or news.reveals(id) }
  }
}

// Any new word came in the news, and the later register knows of all that came with it.
pub spec fn takes_word_from(earlier: Register, later: Register, news: News) -> Bool {
  every word in later.word {
    earlier.word.has(word) or (news.has_word(word) and includes(later, news))
  }
}

// Any word in the news is true of this device or was told to it, and goes with all that it knows
// of.
pub spec fn backs_word(name: Str, register: Register, news: News) -> Bool {
  every word: Word {
    if news.has_word(word) {
      (register.word.has(word) or (word.from == name and register.reports.has(word.lock)))
        and identical(news.known, register.known)
    }
  }
}

// This device has made no new restoration of a circuit on which it had anyone's lock.
pub spec fn respects_locks(name: Str, earlier: Register, later: Register) -> Bool {
  every id, report in later.reports {
    if id.author == name and report.action == :restored and not earlier.reports.has(id) {
      every lock, _ in earlier.reports { not has_lock(earlier, report.circuit, lock) }
    }
  }
}

// The news gives no id to two different reports, or to one that differs from the register's.
pub spec fn fits(news: News, register: Register) -> Bool {
  every report in news.reports {
    (not register.reports.has(report.id) or holds_report(register, report))
      and every other in news.reports { other.id != report.id or is_same(other, report) }
  }
}

// The register has all that's in these journal entries, and nothing else.
pub spec fn is_saved_as(register: Register, entries: [News]) -> Bool {
  has_all = every news in entries { includes(register, news) and includes_word(register, news) }
  holds_no_others = every id, _ in register.reports {
    any news in entries {
      any report in news.reports { report.id == id }
    }
  }

  knows_no_others = every id: ReportId {
    if register.known.has(id) {
      any news in entries { news.reveals(id) }
    }
  }

  has_no_other_word = every word in register.word {
    any news in entries { news.has_word(word) }
  }

  has_all and holds_no_others and knows_no_others and has_no_other_word
}

// No id stands for two different reports.
pub spec fn has_unique_ids(entries: [News]) -> Bool {
  every one in entries {
    every other in entries {
      every a in one.reports {
        every b in other.reports { a.id != b.id or is_same(a, b) }
      }
    }
  }
}

// A restart rebuilds the register that was saved. The prover applies this without being asked.
pub proof fn replay_restores(started: Register, read_back: [News], entries: [News]) {
  about is_replay_of(started, read_back), has_unique_ids(entries)

  require is_replay_of(started, read_back), read_back == entries, has_unique_ids(entries)

  claim is_saved_as(started, entries)

  prove every at in 0..entries.size { is_same_news(read_back[at], entries[at]) } by {
    equal_news_is_same(read_back[at], entries[at])
  }

  prove every at, news in entries {
    has_learned(started, read_back[at]) and includes(started, news) and includes_word(started, news)
  }
}

spec fn is_same_news(a: News, b: News) -> Bool {
  a.reports.size == b.reports.size
    and (every at in 0..a.reports.size { is_same(a.reports[at], b.reports[at]) })
    and (every word: Word { a.has_word(word) == b.has_word(word) })
    and every id: ReportId { a.reveals(id) == b.reveals(id) }
}

proof fn equal_news_is_same(a: News, b: News) {
  require a == b

  claim is_same_news(a, b)
}

pub proof fn learning_is_saved(earlier: Register, later: Register, entries: [News], news: News) {
  require is_saved_as(earlier, entries), fits(news, earlier)
  require keeps_all(earlier, later), has_learned(later, news), gains_only(earlier, later, news)

  claim is_saved_as(later, entries + [news])
}

pub proof fn same_entries_give_the_same(a: Register, b: Register, entries: [News]) {
  require is_saved_as(a, entries), is_saved_as(b, entries)

  claim forgets_nothing(a, b) and forgets_nothing(b, a)
}

pub proof fn one_more_entry(earlier: Register, later: Register, entries: [News], news: News) {
  require is_saved_as(earlier, entries), is_saved_as(later, entries + [news])

  claim forgets_nothing(earlier, later)
    and includes(later, news)
    and adds_only(earlier, later, news)
}

pub proof fn allowed_news_respects_locks(
  name: Str,
  earlier: Register,
  later: Register,
  news: News,
) {
  require adds_only(earlier, later, news)
  require every report in news.reports {
    if report.action == :restored {
      every lock, _ in earlier.reports { not has_lock(earlier, report.circuit, lock) }
    }
  }

  claim respects_locks(name, earlier, later)
}
