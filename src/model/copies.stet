// How registers, news and journals compare once a restart may have come between them.
//
// src/node.stet is about one running node, whose reports stay `identical`. A report that's read
// back from a disk is only known to be a copy: it says the same, but its history may be stored in
// another order. So each of the node's terms has a looser one here, and the lemmas below lead from
// those to these.
//
//     In a running node   Across restarts      The register has
//     keeps_all           keeps_copies         lost nothing
//     gains_only          gains_only_copies    gained nothing but this news
//     has_learned         has_learned_copies   all of this news (its word is in has_learned_word)
//     is_replay_of        is_copy_of_journal   all that's in its journal, and nothing else
import /src/agreement { say_the_same }
import /src/history { ReportId }
import /src/node { gains_only, has_learned, is_replay_of, keeps_all }
import /src/register { News, Register, Word }
import /src/report { Report }

// The two reports are alike in every part, as one that's read back from a disk is.
pub spec fn is_copy(a: Report, b: Report) -> Bool {
  opaque

  a.id == b.id and a.clock == b.clock and say_the_same(a, b)
}

proof fn copy_goes_both_ways(a: Report, b: Report) {
  about is_copy(a, b)
  claim is_copy(a, b) == is_copy(b, a)
  claim if is_copy(a, b) { a.id == b.id }
  claim if identical(a, b) { is_copy(a, b) }
}

proof fn copy_carries_over(a: Report, b: Report, c: Report) {
  about is_copy(a, b), is_copy(b, c)
  claim if is_copy(a, b) and is_copy(b, c) { is_copy(a, c) }
}

pub spec fn holds_copy(register: Register, report: Report) -> Bool {
  register.reports.has(report.id) and is_copy(register.reports[report.id], report)
}

// The later register has each of the earlier one's reports, unchanged, and all its word, and knows
// of all that it did.
pub spec fn keeps_copies(earlier: Register, later: Register) -> Bool {
  keeps_reports = every _, report in earlier.reports { holds_copy(later, report) }
  keeps_word = every word in earlier.word { later.word.has(word) }
  keeps_reports and keeps_word and every id: ReportId {
    if earlier.known.has(id) { later.known.has(id) }
  }
}

// The register has all that's in the news, apart from any word.
pub spec fn has_learned_copies(register: Register, news: News) -> Bool {
  has_reports = every report in news.reports { holds_copy(register, report) }
  has_reports and every id: ReportId {
    if news.reveals(id) { register.known.has(id) }
  }
}

pub spec fn has_learned_word(register: Register, news: News) -> Bool {
  every word: Word {
    if news.has_word(word) { register.word.has(word) }
  }
}

// The later register has nothing but what's in the earlier one or in the news.
pub spec fn gains_only_copies(earlier: Register, later: Register, news: News) -> Bool {
  holds_no_others = every _, report in later.reports {
    holds_copy(earlier, report) or any enclosed in news.reports { is_copy(enclosed, report) }
  }

  has_no_other_word = every word in later.word { earlier.word.has(word) or news.has_word(word) }
  holds_no_others and has_no_other_word and every id: ReportId {
    if later.known.has(id) { earlier.known.has(id) or news.reveals(id) }
  }
}

// The news gives no id to two different reports, or to one that differs from the register's.
pub spec fn fits(news: News, register: Register) -> Bool {
  every report in news.reports {
    (not register.reports.has(report.id) or holds_copy(register, report))
      and every other in news.reports { other.id != report.id or is_copy(other, report) }
  }
}

// The register has all that's in these journal entries, and nothing else.
pub spec fn is_copy_of_journal(register: Register, entries: [News]) -> Bool {
  has_all = every news in entries {
    has_learned_copies(register, news) and has_learned_word(register, news)
  }

  holds_no_others = every id, _ in register.reports {
    any news in entries {
      any report in news.reports { report.id == id }
    }
  }

  knows_no_others = every id: ReportId {
    if register.known.has(id) {
      any news in entries { news.reveals(id) }
    }
  }

  has_no_other_word = every word in register.word {
    any news in entries { news.has_word(word) }
  }

  has_all and holds_no_others and knows_no_others and has_no_other_word
}

// No id stands for two different reports.
pub spec fn has_unique_ids(entries: [News]) -> Bool {
  every one in entries {
    every other in entries {
      every a in one.reports {
        every b in other.reports { a.id != b.id or is_copy(a, b) }
      }
    }
  }
}

// A restart rebuilds the register that was saved. The prover applies this without being asked.
pub proof fn replay_restores(started: Register, read_back: [News], entries: [News]) {
  about is_replay_of(started, read_back), has_unique_ids(entries)

  require is_replay_of(started, read_back), read_back == entries, has_unique_ids(entries)

  claim is_copy_of_journal(started, entries)

  prove every at in 0..entries.size { is_copy_of_news(read_back[at], entries[at]) } by {
    equal_news_is_copy(read_back[at], entries[at])
  }

  prove every at, news in entries {
    has_learned(started, read_back[at])
      and has_learned_copies(started, news)
      and has_learned_word(started, news)
  }
}

spec fn is_copy_of_news(a: News, b: News) -> Bool {
  a.reports.size == b.reports.size
    and (every at in 0..a.reports.size { is_copy(a.reports[at], b.reports[at]) })
    and (every word: Word { a.has_word(word) == b.has_word(word) })
    and every id: ReportId { a.reveals(id) == b.reveals(id) }
}

proof fn equal_news_is_copy(a: News, b: News) {
  require a == b

  claim is_copy_of_news(a, b)
}

pub proof fn learning_is_saved(earlier: Register, later: Register, entries: [News], news: News) {
  require is_copy_of_journal(earlier, entries), fits(news, earlier)
  require keeps_all(earlier, later), has_learned(later, news), gains_only(earlier, later, news)

  claim is_copy_of_journal(later, entries + [news])
}

pub proof fn same_entries_give_the_same(a: Register, b: Register, entries: [News]) {
  require is_copy_of_journal(a, entries), is_copy_of_journal(b, entries)

  claim keeps_copies(a, b) and keeps_copies(b, a)
}

pub proof fn one_more_entry(earlier: Register, later: Register, entries: [News], news: News) {
  require is_copy_of_journal(earlier, entries), is_copy_of_journal(later, entries + [news])

  claim keeps_copies(earlier, later)
    and has_learned_copies(later, news)
    and gains_only_copies(earlier, later, news)
}
