import ./helpers { holding, write }
import ./report { Action }

const anns = Lock { circuit: "oven", owner: "ann" }

test "the highest-numbered lock or unlock decides, in whatever order they arrived" {
  var ann = Register.new()
  reports = [
    write(edit ann, "ann", :locked),
    write(edit ann, "ann", :unlocked),
    write(edit ann, "ann", :locked),
  ]
  arrivals = [each(0..3), each(0..3), each(0..3)]
  highest = arrivals.max() else panic("three arrived")
  locks = locks_in(holding(arrivals.map(at => reports[at])))
  expect locks.get(anns) == if highest == 1 { none } else { reports[highest].id }
}

test "nothing but its owner's unlock of that circuit removes a lock" {
  var crew = Register.new()
  lock = write(edit crew, "ann", :locked)
  write(edit crew, "ann", :unlocked, "lights")
  write(edit crew, "ann", each(:isolated, :restored))
  for action in [Action.locked, :restored, :unlocked] { write(edit crew, "bob", action) }
  expect locks_in(crew) == Map.of_pairs([(anns, lock.id)])
}
