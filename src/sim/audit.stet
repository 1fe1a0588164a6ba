// Judges the devices. It keeps its own account of what each has been told, works out from that what
// each should show, and notes the first rule that's broken.
//
// It's a second, plain version of the spec's rules, so what it expects must never come from the
// nodes' code. It calls that only to see what a device holds and shows.
import bitset { BitSet }
import /src/history { DeviceName, History, ReportId }
import /src/journal { Storage }
import /src/locks { Lock, Locks, Safety }
import /src/node { Node }
import /src/register { News, Register, Word }
import /src/report { Circuit, Deed, Report }
import /src/status { Status }
import ./disk { SimulatedDisk }

pub type Violation =
  | wrong_status(device: DeviceName, circuit: Circuit, shown: Status, expected: Status)
  | wrong_reports(device: DeviceName)
  | wrong_locks(device: DeviceName)
  | falsely_safe(device: DeviceName, circuit: Circuit)
  | restored_while_safe(device: DeviceName, circuit: Circuit, worker: DeviceName)
  | partial_sign_off(device: DeviceName)
  | damaged_journal(device: DeviceName)
  | not_caught_up(device: DeviceName)
  | lacks_word(device: DeviceName)

// How many statuses have been audited, and how many of those were of each telling kind.
pub data Checks { total: Int = 0, isolated: Int = 0, concurrent: Int = 0, missing: Int = 0 }

fn Checks.count(edit self, status: Status) {
  @total += 1
  match status {
    :isolated(_) => @isolated += 1
    :possibly_live(:concurrent_reports) => @concurrent += 1
    :possibly_live(:missing_reports) => @missing += 1
    :possibly_live(_) => {}
  }
}

// A report as it was really made. The sets in this module hold positions in the list of all facts.
type Fact {
  id: ReportId,
  deed: Deed,
  clock: Moment,
  had_seen: BitSet,
  // A history that was found to match `had_seen`. That's slow, so others are compared with this.
  checked_history: Frozen<History>? = none,
}

// The report has this fact's deed and time.
fn Fact.is_told_by(self, report: Report) -> Bool {
  report.clock == @clock and match @deed {
    :isolated(circuit) => report.action == :isolated and report.circuit == circuit
    :restored(circuit) => report.action == :restored and report.circuit == circuit
    :locked(circuit) => report.action == :locked and report.circuit == circuit
    :unlocked(circuit) => report.action == :unlocked and report.circuit == circuit
    :signed_off => report.action == :signed_off
  }
}

type Account {
  written: Int = 0,
  held: BitSet = BitSet.new(),
  known: BitSet = BitSet.new(),
  word: Set<Word> = Set(),
}

pub type Audit {
  // The first rule that was broken.
  pub readonly violation: Violation? = none,
  pub readonly checks: Checks = Checks {},
  facts: List<Fact> = [],
  positions: Map<ReportId, Size> = Map(),
  // Each circuit's isolations and restorations.
  by_circuit: Map<Circuit, List<Size>> = Map(),
  // Each comes with the lock that it put on or took off.
  locks_and_unlocks: List<(Size, Lock)> = [],
  sign_offs: Map<DeviceName, Size> = Map(),
  accounts: Map<DeviceName, Account>,
  circuits: List<Circuit>,
}

pub fn Audit.new(crew: [DeviceName], circuits: [Circuit]) -> Audit {
  Audit { accounts: Map.of(crew, name => (name, Account {})), circuits }
}

// ---- The account of what really happened

pub fn Audit.report_count(self) -> Size { @facts.size }

// The first of these is always a lock.
pub fn Audit.has_seen_a_lock(self) -> Bool { not @locks_and_unlocks.is_empty() }

pub fn Audit.known_to(self, name: Str) -> BitSet { @accounts[name].known }

// Notes that a device's own report has reached its disk, with what `danger_in` said of it.
pub fn Audit.note_report(edit self, name: Str, deed: Deed, clock: Moment, danger: Violation?) {
  if danger is some(violation) { @note_violation(violation) }
  position = @facts.size
  edit account = @accounts[name]
  account.written += 1
  id = ReportId { author: name, number: account.written }
  @facts.push(Fact { id, deed, clock, had_seen: account.held })
  @positions[id] = position
  match deed {
    :isolated(circuit) | :restored(circuit) => @by_circuit.get_or_insert(circuit, []).push(position)
    :locked(circuit) | :unlocked(circuit) =>
      @locks_and_unlocks.push((position, Lock { circuit, owner: name }))
    :signed_off => @sign_offs[name] = position
  }

  account.held.add(position)
  account.known.add(position)
}

// Notes that a device has taken in a message. Returns whether it should have learned anything.
pub fn Audit.note_message(edit self, name: Str, news: News, sender_knew: BitSet) -> Bool {
  edit account = @accounts[name]
  var has_learned = not account.known.has_all(sender_knew)
  account.known.add_all(sender_knew)
  for report in news.reports {
    // A report that was never saved is left out, so the device will be found to hold too many.
    position = @positions.get(report.id) else {
      has_learned = true
      continue
    }

    if account.held.add(position) { has_learned = true }
  }

  if news.word is some(told) {
    for word in told {
      if account.word.add(word) { has_learned = true }
    }
  }

  has_learned
}

// ---- The checks of a device against that account

// Returns the rule that the device would break by saving this report. Ask before it tries, since a
// worker who restores their own circuit is no longer shown SAFE TO WORK afterward.
pub fn danger_in(name: Str, deed: Deed, running: [read Node]) -> Violation? {
  :restored(circuit) = deed else return none
  worker = try running.first_where(node => node.safety(circuit) is :safe(_))
  :restored_while_safe(name, circuit, worker.name)
}

// Checks all that a running device holds and shows, apart from its reports' histories.
pub fn Audit.check(edit self, node: Node) {
  name = node.name
  if not @has_saved(name, node.register) { return @note_violation(:wrong_reports(name)) }
  if @has_partial_sign_off(name) { return @note_violation(:partial_sign_off(name)) }

  for circuit in @circuits {
    shown = node.status(circuit)
    expected = @expected_status(name, circuit)
    @checks.count(shown)
    if shown != expected {
      return @note_violation(:wrong_status(name, circuit, shown, expected))
    }
  }

  @check_locks(node)
}

pub fn Audit.check_restarted(edit self, node: Node) {
  @check_histories(node)
  @check(node)
}

// Checks a device once messages have flowed for long enough. Devices that hold every report and
// pass the other checks all show the same.
pub fn Audit.check_settled(edit self, name: Str, running: Node?, disk: SimulatedDisk) {
  if running is some(node) { @check(node) }
  @check_disk(name, disk)
  if running?.register.reports.size != @report_count() { @note_violation(:not_caught_up(name)) }
  if @lacks_word(name) { @note_violation(:lacks_word(name)) }
}

// Notes that a device couldn't restart, as it couldn't read its journal.
pub fn Audit.note_damaged_journal(edit self, name: Str) { @note_violation(:damaged_journal(name)) }

fn Audit.check_locks(edit self, node: Node) {
  name = node.name
  locks = @expected_locks(name)
  if node.locks() != locks { return @note_violation(:wrong_locks(name)) }
  for lock, id in locks {
    if lock.owner != name { continue }
    shown = node.safety(lock.circuit)
    is_protected =
      node.status(lock.circuit) is :isolated(isolation) and @protects(lock.circuit, id, isolation)
    if shown is :safe(_) and not is_protected {
      return @note_violation(:falsely_safe(name, lock.circuit))
    }

    if shown != @expected_safety(name, lock.circuit, id) {
      return @note_violation(:wrong_locks(name))
    }
  }
}

// Starts a spare node from a copy of the disk, since damage would stay hidden until the next crash.
fn Audit.check_disk(edit self, name: Str, disk: SimulatedDisk) {
  spare = with Storage = SimulatedDisk { contents: disk.contents } {
    Node.start(name, []) catch _ { return @note_damaged_journal(name) }
  }

  if not @has_saved(name, spare.register) { @note_violation(:wrong_reports(name)) }
  @check_histories(spare)
}

// This is too slow for every change, and a running node is proved never to change a held report.
fn Audit.check_histories(edit self, started: Node) {
  if not @has_right_histories(started.register.reports) {
    @note_violation(:wrong_reports(started.name))
  }
}

fn Audit.note_violation(edit self, take violation: Violation) {
  if @violation is none { @violation = violation }
}

// ---- What the account says that a device should hold and show

fn Audit.expected_status(self, name: Str, circuit: Str) -> Status {
  account = @accounts[name]
  if not account.held.has_all(account.known) { return :possibly_live(:missing_reports) }

  positions = @by_circuit.get(circuit) else return :possibly_live(:no_reports)
  held = positions.filter(position => account.held.has(position))

  // Only the one that was really made last can have seen all the others.
  last = held.last() else return :possibly_live(:no_reports)
  fact = @facts[last]
  if held.any(other => other != last and not fact.had_seen.has(other)) {
    return :possibly_live(:concurrent_reports)
  }

  if fact.deed is :isolated(_) { :isolated(fact.id) } else { :possibly_live(:restored) }
}

// Goes through the locks and unlocks that the device holds, in the order that they were really
// made.
fn Audit.expected_locks(self, name: Str) -> Locks {
  held = @accounts[name].held
  var on = Locks()
  for (position, lock) in @locks_and_unlocks {
    if not held.has(position) { continue }
    fact = @facts[position]
    if fact.deed is :locked(_) { on[lock] = fact.id } else { on.swap_remove(lock) }
  }

  on
}

// The lock has to be one of the device's own that it has on.
fn Audit.expected_safety(self, name: Str, circuit: Str, lock: ReportId) -> Safety {
  if @expected_status(name, circuit) is :possibly_live(_) { return :possibly_live }
  silent = @yet_to_answer(name, lock)
  if silent.is_empty() { :safe(lock) } else { :waiting(silent) }
}

// Returns whether every device has really saved the lock or its own sign-off, and the isolation
// follows every restoration of the circuit that any of them has saved. It goes by what happened,
// and not by anyone's word.
fn Audit.protects(self, circuit: Str, lock: ReportId, isolation: ReportId) -> Bool {
  had_seen = @facts[@positions[isolation]].had_seen
  @accounts.all((name, account) => account.held.has(@positions[lock]) or @sign_offs.has(name))
    and @by_circuit[circuit].all(at => @facts[at].deed is not :restored(_) or had_seen.has(at))
}

// Returns whether any lock that the device has still needs some other device's word.
fn Audit.lacks_word(self, name: Str) -> Bool {
  @expected_locks(name).any((_, id) => not @yet_to_answer(name, id).is_empty())
}

fn Audit.yet_to_answer(self, name: Str, lock: ReportId) -> List<DeviceName> {
  others = @accounts.keys().filter(other => other != name and other != lock.author)
  silent = others.filter(from => not @accounts[name].word.has(Word { lock, from }))
  silent.filter(from => not @holds_sign_off(name, from))
}

fn Audit.holds_sign_off(self, name: Str, author: Str) -> Bool {
  @sign_offs.get(author) is some(position) and @accounts[name].held.has(position)
}

// Returns whether the device holds a sign-off, but lacks a report that its author held at the time.
fn Audit.has_partial_sign_off(self, name: Str) -> Bool {
  held = @accounts[name].held
  @sign_offs.any(
    (_, position) => held.has(position) and not held.has_all(@facts[position].had_seen)
  )
}

// Returns whether the register has exactly the reports and word that have reached the device's
// disk.
fn Audit.has_saved(self, name: Str, register: Register) -> Bool {
  Account { held, word, .. } = @accounts[name]
  reports = register.reports
  register.word == word and reports.size == held.count() and held.iter().all(position => {
    fact = @facts[position]
    reports.get(fact.id) is some(report) and fact.is_told_by(report)
  })
}

// Returns whether each report's history is just what its author had seen.
fn Audit.has_right_histories(edit self, reports: Map<ReportId, Report>) -> Bool {
  for id, report in reports {
    position = @positions.get(id) else return false
    fact = @facts[position]
    if fact.checked_history is some(checked) {
      if report.history != checked { return false }
      continue
    }

    for at, other in @facts {
      if report.history.has(other.id) != fact.had_seen.has(at) { return false }
    }

    @facts[position].checked_history = report.history
  }

  true
}
