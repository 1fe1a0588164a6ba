// What an electrician records, and how two such reports are ordered.
import ./history { History, ReportId }

pub type Circuit = Text

// What someone can record. Everything that makes, refuses or tells of a new report takes one of
// these.
pub type Deed =
  | isolated(Circuit)
  | restored(Circuit)
  | locked(Circuit)
  | unlocked(Circuit)
  | signed_off

// A deed without its circuit.
pub type Action = isolated | restored | locked | unlocked | signed_off

pub fn Action.is_about_power(self) -> Bool { self is :isolated | :restored }

// These fields are the journal's format, which is why the deed is kept as a circuit and an action.
pub data Report {
  id: ReportId,
  circuit: Circuit?,
  action: Action,
  // Every report that the author's device held at the time, on any circuit. It can be large,
  // and a report may be in thousands of delayed answers at once, so its copies share this.
  history: Frozen<History>,
  // The time on the author's clock. It's for people to read, and no rule may look at it.
  clock: Moment,
} where (circuit is none) == (action == :signed_off)

pub fn Report.new(id: ReportId, deed: Deed, history: History, clock: Moment) -> Report {
  claim result.id == id and result.records(deed) and result.clock == clock
  claim identical(result.history, Frozen.of(history))

  (action, circuit): (Action, Circuit?) = match deed {
    :isolated(name) => (:isolated, name)
    :restored(name) => (:restored, name)
    :locked(name) => (:locked, name)
    :unlocked(name) => (:unlocked, name)
    :signed_off => (:signed_off, none)
  }

  Report { id, circuit, action, history: Frozen.of(history), clock }
}

pub spec fn Report.records(self, deed: Deed) -> Bool {
  match deed {
    :isolated(circuit) => @action == :isolated and @circuit == circuit
    :restored(circuit) => @action == :restored and @circuit == circuit
    :locked(circuit) => @action == :locked and @circuit == circuit
    :unlocked(circuit) => @action == :unlocked and @circuit == circuit
    :signed_off => @action == :signed_off
  }
}

// Two reports are concurrent when neither follows the other. No working device writes reports that
// have each seen the other, and if any turn up, they count as concurrent too.
pub fn Report.follows(self, other: Report) -> Bool {
  @history.has(other.id) and not other.history.has(@id)
}
