// The rules for personal locks.
import ./history { DeviceName, ReportId }
import ./register { Register }
import ./report { Circuit }

pub data Lock { circuit: Circuit, owner: DeviceName }

// Each lock, with the report that put it on.
pub type Locks = Map<Lock, ReportId>

// This report is a lock, and the highest-numbered of its author's locks and unlocks that the device
// holds for the circuit.
pub spec fn has_lock(register: Register, circuit: Str, id: ReportId) -> Bool {
  register.reports.has(id)
    and register.reports[id].circuit == circuit
    and register.reports[id].action == :locked
    and every other_id, other in register.reports {
      if other_id.author == id.author
          and other.circuit == circuit
          and other.action is :locked | :unlocked {
        other_id.number <= id.number
      }
    }
}

pub fn locks_in(register: Register) -> Locks {
  claim every lock, id in result {
    id.author == lock.owner and has_lock(register, lock.circuit, id)
  }

  claim every id, report in register.reports {
    if has_lock(register, report.circuit, id) {
      result.get(Lock { circuit: report.circuit, owner: id.author }) == id
    }
  }

  var latest = Locks()
  for id, report in register.reports {
    if report.action.is_about_power() { continue }
    lock = Lock { circuit: report.circuit, owner: id.author }
    if latest.get(lock) is some(other) and other.number > id.number { continue }
    latest[lock] = id
  }

  latest.retain((_, id) => register.reports[id].action == :locked)
  latest
}
