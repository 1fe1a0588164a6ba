const now = Moment.epoch()

fn Crew.register(self, name: Str) -> Register { @devices[name].node.register }

test "a number that a torn save gave back stands for one report on every device" {
  var crew = Crew.new(["ann", "bob"])
  expect crew.record("ann", :isolated("oven"), now, PowerCut { during_save: 9 }) is none
  report = crew.record("ann", :restored("oven"), now, none) else panic("the power is on")
  crew.restart("ann")

  // Bob loses power the first time that it arrives, and then gets it twice more.
  crew.deliver(0, PowerCut { during_save: 9 })
  expect crew.register("bob").reports.is_empty()
  crew.deliver(0, none)
  crew.deliver(0, none)
  expect report.id.number == 1 and crew.register("bob").reports.values() == [report]
  expect crew.register("ann") == crew.register("bob")
}

test "a request brings an answer from the peer that it's delivered to" {
  var crew = Crew.new(["ann", "bob", "cy"])
  _ = crew.record("ann", :isolated("oven"), now, none)
  crew.ask_peers("cy")
  crew.deliver(2, none)
  expect crew.packets.map(packet => packet.to) == ["bob", "cy", "ann", "bob", "cy"]

  crew.deliver(4, none)
  expect crew.register("cy") == crew.register("ann") and crew.register("bob").reports.is_empty()
}
