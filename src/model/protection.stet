// Why word of a lock can be relied on, however old it is and whoever has passed it on.
import /src/history { History, ReportId }
import /src/locks { has_lock }
import /src/register { News, Register, Word }
import ./copies { gains_only_copies, has_learned_copies, holds_copy, keeps_copies }
import ./crew { Devices, is_genuine, none_forgets }

// Its owner's device still has this lock on the circuit.
pub spec fn is_on(lock: ReportId, circuit: Str?, devices: Devices) -> Bool {
  devices.has(lock.author) and has_lock(devices[lock.author].node.register, circuit, lock)
}

// The device did save the lock. And for as long as that's on, every restoration of its circuit that
// the device has made is among the reports that are known of wherever the word is.
pub spec fn is_reliable(word: Word, known: History, devices: Devices) -> Bool {
  opaque

  devices.has(word.from)
    and devices[word.from].node.register.reports.has(word.lock)
    and every id, report in devices[word.from].node.register.reports {
      if id.author == word.from
          and report.action == :restored
          and is_on(word.lock, report.circuit, devices) {
        known.has(id)
      }
    }
}

pub spec fn has_reliable_word(register: Register, devices: Devices) -> Bool {
  opaque

  every word in register.word { is_reliable(word, register.known, devices) }
}

pub spec fn is_reliable_news(news: News, devices: Devices) -> Bool {
  opaque

  every word: Word {
    if news.has_word(word) { is_reliable(word, news.known, devices) }
  }
}

// Any new word came in the news, and the later register knows of all that came with it.
pub spec fn takes_word_from(earlier: Register, later: Register, news: News) -> Bool {
  every word in later.word {
    earlier.word.has(word) or (news.has_word(word) and has_learned_copies(later, news))
  }
}

// Any word in the news is true of this device or was told to it, and goes with all that it knows
// of.
pub spec fn backs_word(name: Str, register: Register, news: News) -> Bool {
  every word: Word {
    if news.has_word(word) {
      (register.word.has(word) or (word.from == name and register.reports.has(word.lock)))
        and identical(news.known, register.known)
    }
  }
}

// This device has made no new restoration of a circuit on which it had anyone's lock.
pub spec fn respects_locks(name: Str, earlier: Register, later: Register) -> Bool {
  every id, report in later.reports {
    if id.author == name and report.action == :restored and not earlier.reports.has(id) {
      every lock, _ in earlier.reports { not has_lock(earlier, report.circuit, lock) }
    }
  }
}

// No device has lost anything, or made a restoration of a circuit on which it had a lock.
pub spec fn is_fair_step(earlier: Devices, later: Devices) -> Bool {
  opaque

  none_forgets(earlier, later)
    and (every _, device in earlier { is_genuine(device.node.register, earlier) })
    and every name, device in earlier {
      respects_locks(name, device.node.register, later[name].node.register)
    }
}

// A device that holds a lock has it on until its owner takes it off, whatever else it holds or
// lacks.
pub proof fn held_lock_is_on(register: Register, lock: ReportId, circuit: Str?, devices: Devices) {
  require is_genuine(register, devices), register.reports.has(lock), is_on(lock, circuit, devices)

  claim has_lock(register, circuit, lock)

  stays_on_with_less(register, devices[lock.author].node.register, lock, circuit)
}

proof fn stays_on_with_less(less: Register, more: Register, lock: ReportId, circuit: Str?) {
  require has_lock(more, circuit, lock), less.reports.has(lock)
  require every id, report in less.reports { id.author != lock.author or holds_copy(more, report) }

  claim has_lock(less, circuit, lock)
}

proof fn word_stays_reliable(word: Word, known: History, earlier: Devices, later: Devices) {
  require is_reliable(word, known, earlier), is_fair_step(earlier, later)

  claim is_reliable(word, known, later)

  lock = word.lock
  was = earlier[word.from].node.register
  now = later[word.from].node.register
  prove is_genuine(was, earlier) and respects_locks(word.from, was, now)
  prove every id, report in now.reports {
    if id.author == word.from
        and report.action == :restored
        and is_on(lock, report.circuit, later) {
      known.has(id)
    }
  } by {
    owner_had = earlier[lock.author].node.register
    stays_on_with_less(owner_had, later[lock.author].node.register, lock, report.circuit)
    held_lock_is_on(was, lock, report.circuit, earlier)
    prove holds_copy(now, was.reports[id])
  }
}

pub proof fn register_stays_reliable(register: Register, earlier: Devices, later: Devices) {
  require has_reliable_word(register, earlier), is_fair_step(earlier, later)

  claim has_reliable_word(register, later)

  prove every word in register.word { is_reliable(word, register.known, later) } by {
    word_stays_reliable(word, register.known, earlier, later)
  }
}

pub proof fn news_stays_reliable(news: News, earlier: Devices, later: Devices) {
  require is_reliable_news(news, earlier), is_fair_step(earlier, later)

  claim is_reliable_news(news, later)

  prove every word: Word {
    if news.has_word(word) { is_reliable(word, news.known, later) }
  } by {
    word_stays_reliable(word, news.known, earlier, later)
  }
}

// A device that takes in word also comes to know of all that came with it.
pub proof fn taking_word_in(earlier: Register, later: Register, news: News, devices: Devices) {
  require has_reliable_word(earlier, devices), is_reliable_news(news, devices)
  require keeps_copies(earlier, later), takes_word_from(earlier, later, news)

  claim has_reliable_word(later, devices)
}

pub proof fn giving_word_out(name: Str, news: News, devices: Devices) {
  require devices.has(name), has_reliable_word(devices[name].node.register, devices)
  require backs_word(name, devices[name].node.register, news)

  claim is_reliable_news(news, devices)
}

pub proof fn allowed_news_respects_locks(
  name: Str,
  earlier: Register,
  later: Register,
  news: News,
) {
  require gains_only_copies(earlier, later, news)
  require every report in news.reports {
    if report.action == :restored {
      every lock, _ in earlier.reports { not has_lock(earlier, report.circuit, lock) }
    }
  }

  claim respects_locks(name, earlier, later)
}
