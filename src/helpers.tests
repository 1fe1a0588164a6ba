import ./register { News, Register }
import ./report { Action, Deed, Report }

// Has a device write a report in its register, and returns that report.
pub fn write(
  edit register: Register,
  author: Str,
  action: Action,
  circuit: Str = "oven",
  clock: Moment = Moment.epoch(),
) -> ignorable Report {
  report = register.draft(author, deed_for(action, circuit), clock)
  register.merge(News { reports: [report] })
  report
}

pub fn sign_off(edit register: Register, author: Str) -> ignorable Report {
  write(edit register, author, :signed_off)
}

// Returns the deed of this kind, on this circuit unless it's a sign-off.
pub fn deed_for(action: Action, circuit: Str) -> Deed {
  match action {
    :isolated => :isolated(circuit)
    :restored => :restored(circuit)
    :locked => :locked(circuit)
    :unlocked => :unlocked(circuit)
    :signed_off => :signed_off
  }
}

// Returns a register that got these reports one at a time, in this order.
pub fn holding(reports: [Report]) -> Register {
  var register = Register.new()
  for report in reports { register.merge(News { reports: [report] }) }
  register
}
