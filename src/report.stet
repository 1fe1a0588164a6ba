// What an electrician records, and how two such reports are ordered.
import ./history { History, ReportId }

pub type Circuit = Text
pub type Action = isolated | restored | locked | unlocked | signed_off

pub fn Action.is_about_power(self) -> Bool { self is :isolated | :restored }

// A sign-off belongs to no circuit, and every other report belongs to one.
pub fn Action.suits(self, circuit: Str?) -> Bool { (circuit is none) == (self == :signed_off) }

pub data Report {
  id: ReportId,
  circuit: Circuit?,
  action: Action,
  // Every report that the author's device held at the time, on any circuit. It can be large,
  // and a report may be in thousands of delayed answers at once, so its copies share this.
  history: Frozen<History>,
  // The time on the author's clock. It's for people to read, and no rule may look at it.
  clock: Moment,
} where action.suits(circuit)

// Two reports are concurrent when neither follows the other. No working device writes reports that
// have each seen the other, and if any turn up, they count as concurrent too.
pub fn Report.follows(self, other: Report) -> Bool {
  @history.has(other.id) and not other.history.has(@id)
}
