import ./register { News, Register }
import ./report { Action, Report }

// Has a device write a report in its register, and returns that report.
pub fn write(
  edit register: Register,
  author: Str,
  action: Action,
  circuit: Str? = "oven",
  clock: Moment = Moment.epoch(),
) -> ignorable Report {
  report = register.draft(author, circuit, action, clock)
  register.merge(News { reports: [report] })
  report
}

pub fn sign_off(edit register: Register, author: Str) -> ignorable Report {
  write(edit register, author, :signed_off, none)
}

// Returns the circuit to go with a generated action.
pub fn circuit_for(action: Action, circuit: Str) -> Str? {
  if action == :signed_off { none } else { circuit }
}

// Returns a register that got these reports one at a time, in this order.
pub fn holding(reports: [Report]) -> Register {
  var register = Register.new()
  for report in reports { register.merge(News { reports: [report] }) }
  register
}
