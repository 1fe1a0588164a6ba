// The rules for personal locks, and for signing off.
import ./history { DeviceName, ReportId }
import ./register { Register, Word, has_sign_off }
import ./report { Circuit, Deed }
import ./status { shows_isolation, status_of }

pub data Lock { circuit: Circuit, owner: DeviceName }

// Each lock, with the report that put it on.
pub type Locks = Map<Lock, ReportId>

// This report is a lock, and the highest-numbered of its author's locks and unlocks that the device
// holds for the circuit.
pub spec fn has_lock(register: Register, circuit: Str?, id: ReportId) -> Bool {
  register.reports.has(id)
    and register.reports[id].circuit == circuit
    and register.reports[id].action == :locked
    and every other_id, other in register.reports {
      if other_id.author == id.author
          and other.circuit == circuit
          and other.action is :locked | :unlocked {
        other_id.number <= id.number
      }
    }
}

pub fn locks_in(register: Register) -> Locks {
  claim every lock, id in result {
    id.author == lock.owner and has_lock(register, lock.circuit, id)
  }

  claim every id, report in register.reports {
    if report.circuit is some(circuit) and has_lock(register, circuit, id) {
      result.get(Lock { circuit, owner: id.author }) == id
    }
  }

  var latest = Locks()
  for id, report in register.reports {
    invariant every lock, found in latest {
      register.reports.has(found)
        and found.author == lock.owner
        and register.reports[found].circuit == lock.circuit
        and register.reports[found].action is :locked | :unlocked
    }

    invariant every passed_id, passed in register.reports {
      if not _rest.has(passed_id)
          and passed.action is :locked | :unlocked
          and passed.circuit is some(circuit) {
        lock = Lock { circuit, owner: passed_id.author }
        latest.has(lock) and passed_id.number <= latest[lock].number
      }
    }

    if report.action is not :locked | :unlocked { continue }
    circuit = report.circuit else never  // Report's `where` gives every lock and unlock a circuit.
    lock = Lock { circuit, owner: id.author }
    if latest.get(lock) is some(other) and other.number > id.number { continue }
    latest[lock] = id
  }

  latest.retain((_, id) => register.reports[id].action == :locked)
  latest
}

pub type Refusal =
  | already_locked
  | possibly_live
  | not_locked
  | locked(by: List<DeviceName>)
  | signed_off
  | still_locked(circuits: List<Circuit>)

pub spec fn is_locked_by(register: Register, circuit: Str, owner: Str) -> Bool {
  any id, _ in register.reports { id.author == owner and has_lock(register, circuit, id) }
}

spec fn is_locked(register: Register, circuit: Str) -> Bool {
  any id, _ in register.reports { has_lock(register, circuit, id) }
}

spec fn is_isolated(register: Register, circuit: Str) -> Bool {
  any id, _ in register.reports { shows_isolation(register, circuit, id) }
}

pub spec fn must_refuse(register: Register, author: Str, peers: [DeviceName], deed: Deed) -> Bool {
  match deed {
    :isolated(_) => false
    :restored(circuit) => is_locked(register, circuit)
      or (has_sign_off(register.reports, author) and not peers.is_empty())
    :locked(circuit) =>
      is_locked_by(register, circuit, author) or not is_isolated(register, circuit)
    :unlocked(circuit) => not is_locked_by(register, circuit, author)
    :signed_off => has_sign_off(register.reports, author) or any id, report in register.reports {
      id.author == author and has_lock(register, report.circuit, id)
    }
  }
}

// Returns why this register's device won't record the deed, if it won't.
pub fn refusal_for(register: Register, author: Str, peers: [DeviceName], deed: Deed) -> Refusal? {
  claim (result is not none) == must_refuse(register, author, peers, deed)

  // The reason is the right one.
  claim if result is some(refusal) {
    match refusal {
      :already_locked => deed is :locked(circuit) and is_locked_by(register, circuit, author)
      :possibly_live => deed is :locked(circuit) and not is_locked_by(register, circuit, author)
      :not_locked => deed is :unlocked(_)
      :locked(owners) => deed is :restored(circuit)
        and every owner: DeviceName { owners.has(owner) == is_locked_by(register, circuit, owner) }
      :signed_off => has_sign_off(register.reports, author)
        and (deed is :signed_off
          or (deed is :restored(circuit) and not is_locked(register, circuit)))
      :still_locked(circuits) => deed is :signed_off
        and not has_sign_off(register.reports, author)
        and every name: Circuit { circuits.has(name) == is_locked_by(register, name, author) }
    }
  }

  match deed {
    :isolated(_) => {}
    :restored(circuit) => {
      owners = owners_of(register, circuit)
      if not owners.is_empty() { return :locked(owners) }

      // A peer may be shown SAFE TO WORK without this device's word, under a lock that it has never
      // heard of.
      if register.signed_off.has(author) and not peers.is_empty() { return :signed_off }
    }
    :locked(circuit) => {
      if owners_of(register, circuit).has(author) { return :already_locked }
      if status_of(register, circuit) is not :isolated(_) { return :possibly_live }
    }
    :unlocked(circuit) => if not owners_of(register, circuit).has(author) { return :not_locked }
    :signed_off => {
      if register.signed_off.has(author) { return :signed_off }
      circuits = circuits_locked_by(register, author)
      if not circuits.is_empty() { return :still_locked(circuits) }
    }
  }

  none
}

fn circuits_locked_by(register: Register, owner: Str) -> List<Circuit> {
  claim every circuit: Circuit {
    result.has(circuit) == is_locked_by(register, circuit, owner)
  }

  own = locks_in(register).keys().filter(lock => lock.owner == owner)
  prove every circuit: Circuit {
    own.has(Lock { circuit, owner }) == is_locked_by(register, circuit, owner)
  }

  own.map(lock => lock.circuit)
}

fn owners_of(register: Register, circuit: Str) -> List<DeviceName> {
  claim every owner: DeviceName { result.has(owner) == is_locked_by(register, circuit, owner) }

  locks = locks_in(register)
  var owners = List<DeviceName>()
  for lock, _ in locks {
    invariant every owner: DeviceName {
      owners.has(owner)
        == (locks.has(Lock { circuit, owner }) and not _rest.has(Lock { circuit, owner }))
    }

    if lock.circuit == circuit { owners.push(lock.owner) }
  }

  owners
}

// The device has this word, or holds the sign-off of whoever would give it.
spec fn has_word_or_sign_off(register: Register, word: Word) -> Bool {
  register.word.has(word) or has_sign_off(register.reports, word.from)
}

// Returns the word that the device needs for anyone's locks, since it may have to pass that on.
pub fn awaited_word(register: Register, peers: [DeviceName]) -> List<Word> {
  claim every id, report in register.reports {
    every peer in peers {
      word = Word { lock: id, from: peer }
      if has_lock(register, report.circuit, id) and peer != id.author {
        has_word_or_sign_off(register, word) or result.has(word)
      }
    }
  }

  locks = locks_in(register)
  var awaited = List<Word>()
  for _, id in locks {
    invariant every done, lock in locks {
      every from in peers {
        word = Word { lock, from }
        _rest.has(done)
          or from == lock.author
          or has_word_or_sign_off(register, word)
          or awaited.has(word)
      }
    }

    awaited.append(awaited_for(register, peers, id))
  }

  awaited
}

// A lock's owner has always saved it, so nobody waits for the owner's word.
fn awaited_for(register: Register, peers: [DeviceName], lock: ReportId) -> List<Word> {
  claim every from in peers {
    word = Word { lock, from }
    from == lock.author or has_word_or_sign_off(register, word) or result.has(word)
  }

  silent = silent_peers(register, peers, lock).filter(from => from != lock.author)
  silent.map(from => Word { lock, from })
}

pub type Safety = no_lock | possibly_live | waiting(peers: List<DeviceName>) | safe(lock: ReportId)

// The device shows the circuit as isolated, has this lock on it, and has word of it from each peer
// whose sign-off it doesn't hold.
pub spec fn is_safe(register: Register, peers: [DeviceName], circuit: Str, lock: ReportId) -> Bool {
  has_lock(register, circuit, lock)
    and is_isolated(register, circuit)
    and every from in peers { has_word_or_sign_off(register, Word { lock, from }) }
}

// Returns whether it's safe for the owner of this register's device to work on the circuit.
pub fn safety_of(register: Register, owner: Str, peers: [DeviceName], circuit: Str) -> Safety {
  claim if result is :safe(lock) {
    lock.author == owner and is_safe(register, peers, circuit, lock)
  }

  claim every lock: ReportId {
    if lock.author == owner and is_safe(register, peers, circuit, lock) { result == :safe(lock) }
  }

  // The reason why it isn't safe is the first that applies.
  claim (result is :no_lock) == not is_locked_by(register, circuit, owner)
  claim if result is not :no_lock {
    (result is :possibly_live) == not is_isolated(register, circuit)
  }

  claim if result is :waiting(listed) {
    every lock, _ in register.reports {
      if lock.author == owner and has_lock(register, circuit, lock) {
        listed == peers.filter(from => not has_word_or_sign_off(register, Word { lock, from }))
      }
    }
  }

  lock = locks_in(register).get(Lock { circuit, owner }) else return :no_lock
  if status_of(register, circuit) is not :isolated(_) { return :possibly_live }
  silent = silent_peers(register, peers, lock)
  if silent.is_empty() { :safe(lock) } else { :waiting(silent) }
}

fn silent_peers(register: Register, peers: [DeviceName], lock: ReportId) -> List<DeviceName> {
  peers.filter(
    from => not (register.word.has(Word { lock, from }) or register.signed_off.has(from))
  )
}
