// Keeps its own account of what each device has been told, and checks the devices against it. It's
// a second, plain version of the spec's rules, so it must never call the nodes' code. It only reads
// a History to compare it with its own account.
import bitset { BitSet }
import /src/history { DeviceName, History, ReportId }
import /src/locks { Lock, Locks, Safety }
import /src/register { News, Register, Word }
import /src/report { Action, Circuit, Report }
import /src/status { Status }

// A report as it was really made. The sets in this module hold positions in the list of all facts.
type Fact {
  id: ReportId,
  circuit: Circuit?,
  action: Action,
  clock: Moment,
  had_seen: BitSet,
  // A history that was found to match `had_seen`. That's slow, so others are compared with this.
  checked_history: Frozen<History>? = none,
}

fn circuit_of(subject: Str?) -> Str { subject else panic("only a sign-off has no circuit") }

type Account {
  written: Int = 0,
  held: BitSet = BitSet.new(),
  known: BitSet = BitSet.new(),
  word: Set<Word> = Set(),
}

pub type Audit {
  facts: List<Fact> = [],
  positions: Map<ReportId, Size> = Map(),
  // Each circuit's isolations and restorations.
  by_circuit: Map<Circuit, List<Size>> = Map(),
  locks_and_unlocks: List<Size> = [],
  sign_offs: Map<DeviceName, Size> = Map(),
  accounts: Map<DeviceName, Account>,
}

pub fn Audit.new(crew: [DeviceName]) -> Audit {
  Audit { accounts: Map.of(crew, name => (name, Account {})) }
}

pub fn Audit.report_count(self) -> Size { @facts.size }

// The first of these is always a lock.
pub fn Audit.has_seen_a_lock(self) -> Bool { not @locks_and_unlocks.is_empty() }

pub fn Audit.known_to(self, name: Str) -> BitSet { @accounts[name].known }

// Notes that a device's own report has reached its disk.
pub fn Audit.note_report(edit self, name: Str, circuit: Str?, action: Action, clock: Moment) {
  position = @facts.size
  edit account = @accounts[name]
  account.written += 1
  id = ReportId { author: name, number: account.written }
  @facts.push(Fact { id, circuit, action, clock, had_seen: account.held })
  @positions[id] = position
  match action {
    :isolated | :restored => @by_circuit.get_or_insert(circuit_of(circuit), []).push(position)
    :locked | :unlocked => @locks_and_unlocks.push(position)
    :signed_off => @sign_offs[name] = position
  }

  account.held.add(position)
  account.known.add(position)
}

// Notes that a device has taken in a message. Returns whether it should have learned anything.
pub fn Audit.note_message(edit self, name: Str, news: News, sender_knew: BitSet) -> Bool {
  edit account = @accounts[name]
  var has_learned = not account.known.has_all(sender_knew)
  account.known.add_all(sender_knew)
  for report in news.reports {
    // A report that was never saved is left out, so the device will be found to hold too many.
    position = @positions.get(report.id) else {
      has_learned = true
      continue
    }

    if account.held.add(position) { has_learned = true }
  }

  if news.word is some(told) {
    for word in told {
      if account.word.add(word) { has_learned = true }
    }
  }

  has_learned
}

pub fn Audit.expected_status(self, name: Str, circuit: Str) -> Status {
  account = @accounts[name]
  if not account.held.has_all(account.known) { return :possibly_live(:missing_reports) }

  positions = @by_circuit.get(circuit) else return :possibly_live(:no_reports)
  held = positions.filter(position => account.held.has(position))

  // Only the one that was really made last can have seen all the others.
  last = held.last() else return :possibly_live(:no_reports)
  fact = @facts[last]
  if held.any(other => other != last and not fact.had_seen.has(other)) {
    return :possibly_live(:concurrent_reports)
  }

  if fact.action == :isolated { :isolated(fact.id) } else { :possibly_live(:restored) }
}

// Goes through the locks and unlocks that the device holds, in the order that they were really
// made.
pub fn Audit.expected_locks(self, name: Str) -> Locks {
  held = @accounts[name].held
  var on = Locks()
  for position in @locks_and_unlocks {
    if not held.has(position) { continue }
    fact = @facts[position]
    lock = Lock { circuit: circuit_of(fact.circuit), owner: fact.id.author }
    if fact.action == :locked { on[lock] = fact.id } else { on.swap_remove(lock) }
  }

  on
}

// The lock has to be one of the device's own that it has on.
pub fn Audit.expected_safety(self, name: Str, circuit: Str, lock: ReportId) -> Safety {
  if @expected_status(name, circuit) is :possibly_live(_) { return :possibly_live }
  silent = @yet_to_answer(name, lock)
  if silent.is_empty() { :safe(lock) } else { :waiting(silent) }
}

// Returns whether every device has really saved the lock or its own sign-off, and the isolation
// follows every restoration of the circuit that any of them has saved. It goes by what happened,
// and not by anyone's word.
pub fn Audit.protects(self, circuit: Str, lock: ReportId, isolation: ReportId) -> Bool {
  had_seen = @facts[@positions[isolation]].had_seen
  @accounts.all((name, account) => account.held.has(@positions[lock]) or @sign_offs.has(name))
    and @by_circuit[circuit].all(at => @facts[at].action != :restored or had_seen.has(at))
}

// Returns whether any lock that the device has still needs some other device's word.
pub fn Audit.lacks_word(self, name: Str) -> Bool {
  @expected_locks(name).any((_, id) => not @yet_to_answer(name, id).is_empty())
}

fn Audit.yet_to_answer(self, name: Str, lock: ReportId) -> List<DeviceName> {
  others = @accounts.keys().filter(other => other != name and other != lock.author)
  silent = others.filter(from => not @accounts[name].word.has(Word { lock, from }))
  silent.filter(from => not @holds_sign_off(name, from))
}

fn Audit.holds_sign_off(self, name: Str, author: Str) -> Bool {
  @sign_offs.get(author) is some(position) and @accounts[name].held.has(position)
}

// Returns whether the device holds a sign-off, but lacks a report that its author held at the time.
pub fn Audit.has_partial_sign_off(self, name: Str) -> Bool {
  held = @accounts[name].held
  @sign_offs.any(
    (_, position) => held.has(position) and not held.has_all(@facts[position].had_seen)
  )
}

// Returns whether the register has exactly the reports and word that have reached the device's
// disk.
pub fn Audit.has_saved(self, name: Str, register: Register) -> Bool {
  Account { held, word, .. } = @accounts[name]
  reports = register.reports
  register.word == word and reports.size == held.count() and held.iter().all(position => {
    fact = @facts[position]
    reports.get(fact.id) is some(report)
      and report.circuit == fact.circuit
      and report.action == fact.action
      and report.clock == fact.clock
  })
}

// Returns whether each report's history is just what its author had seen.
pub fn Audit.has_right_histories(edit self, reports: Map<ReportId, Report>) -> Bool {
  for id, report in reports {
    position = @positions.get(id) else return false
    fact = @facts[position]
    if fact.checked_history is some(checked) {
      if report.history != checked { return false }
      continue
    }

    for at, other in @facts {
      if report.history.has(other.id) != fact.had_seen.has(at) { return false }
    }

    @facts[position].checked_history = report.history
  }

  true
}
