import /src/helpers { write }

const now = Moment.epoch()

// The power fails early in a save or after its last byte, and perhaps twice more on the way back.
fn each_cut() -> PowerCut {
  PowerCut { during_save: each(0, 9, 999), during_restarts: each([], [0, 3]) }
}

test "a report that's cut short gives its number back, and one that's whole keeps it" {
  var ann = Device.new("ann", ["bob"])
  cut = each_cut()
  (confirmed, sent) = ann.record(:restored("oven"), now, cut)
  expect confirmed is none and sent.is_empty()

  (next, sent_next) = ann.record(:isolated("oven"), now, none)
  ann.restart()
  expect next?.id.number == if cut.during_save == 999 { 2 } else { 1 }
  expect ann.node.status("oven") is :isolated(_) and sent_next.size == 1
}

test "a peer's report is kept only if its save gets to the end" {
  var ann = Device.new("ann", ["bob"]), bob = Register.new()
  message = Message { news: News { reports: [write(edit bob, "bob", :restored)] } }
  cut = each_cut()
  expect ann.receive(message, cut).is_empty()
  expect ann.node.register == if cut.during_save == 999 { bob } else { Register.new() }
}
