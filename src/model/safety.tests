import ./settling { settle }

const now = Moment.epoch()

// The claims would hold of a crew that never showed SAFE TO WORK, so this shows that one does.
test "a crew gets to SAFE TO WORK, and then nobody can restore the circuit" {
  var team = Crew.new(["ann", "bob", "cy"])
  _ = team.record("ann", :isolated("oven"), now, none)
  _ = team.record("ann", :locked("oven"), now, none)
  for _ in 0..2 { settle(edit team) }
  for name in ["ann", "bob", "cy"] { team.restart(name) }

  cut: PowerCut? = each(none, PowerCut { during_save: 999 })
  expect not try_to_restore(edit team, "ann", "oven", each("ann", "bob", "cy"), now, cut)
  expect team.devices["ann"].node.safety("oven") is :safe(_)
}

test "a crew gets to SAFE TO WORK without someone who has signed off, who can't then restore" {
  var team = Crew.new(["ann", "cy"])
  _ = team.record("cy", :signed_off, now, none)
  settle(edit team)
  _ = team.record("ann", :isolated("oven"), now, none)
  _ = team.record("ann", :locked("oven"), now, none)
  for name in ["ann", "cy"] { team.restart(name) }

  cut: PowerCut? = each(none, PowerCut { during_save: 999 })
  expect not try_to_restore(edit team, "ann", "oven", "cy", now, cut)
  expect team.devices["cy"].node.locks().is_empty()
}
