import ./helpers { holding, sign_off, write }
import ./register { News }
import ./report { Action }

const anns = Lock { circuit: "oven", owner: "ann" }
const peers: List<DeviceName> = ["di"]

test "the highest-numbered lock or unlock decides, in whatever order they arrived" {
  var ann = Register.new()
  reports = [
    write(edit ann, "ann", :locked),
    write(edit ann, "ann", :unlocked),
    write(edit ann, "ann", :locked),
  ]
  arrivals = [each(0..3), each(0..3), each(0..3)]
  highest = arrivals.max() else panic("three arrived")
  locks = locks_in(holding(arrivals.map(at => reports[at])))
  expect locks.get(anns) == if highest == 1 { none } else { reports[highest].id }
}

test "nothing but its owner's unlock of that circuit removes a lock" {
  var crew = Register.new()
  lock = write(edit crew, "ann", :locked)
  write(edit crew, "ann", :unlocked, "lights")
  write(edit crew, "ann", each(:isolated, :restored))
  for action in [Action.locked, :restored, :unlocked] { write(edit crew, "bob", action) }
  expect locks_in(crew) == Map.of_pairs([(anns, lock.id)])
}

test "a lock needs an isolation, and an unlock needs one's own lock" {
  var crew = Register.new()
  expect refusal_for(crew, "ann", peers, :locked("oven")) == :possibly_live
  write(edit crew, "ann", :isolated)
  write(edit crew, "bob", :locked)
  expect refusal_for(crew, "ann", peers, :locked("oven")) is none
  expect refusal_for(crew, "ann", peers, :unlocked("oven")) == :not_locked

  // Once it's on, the circuit's status makes no difference.
  write(edit crew, "ann", :locked)
  write(edit crew, "cy", each(:isolated, :restored))
  expect refusal_for(crew, "ann", peers, :locked("oven")) == :already_locked
  expect refusal_for(crew, "ann", peers, :unlocked("oven")) is none
}

test "a lock that arrives early stops a restoration of its circuit, and nothing else" {
  var ann = Register.new()
  write(edit ann, "ann", :isolated)
  bob = holding([write(edit ann, "ann", :locked)])
  expect refusal_for(bob, each("ann", "bob"), peers, :restored("oven")) == :locked(["ann"])
  expect refusal_for(bob, "bob", peers, :restored("lights")) is none
  expect refusal_for(bob, "bob", peers, :isolated("oven")) is none
}

test "a sign-off is refused after one's own, or else for one's own locks" {
  var crew = Register.new()
  write(edit crew, "ann", :locked)
  sign_off(edit crew, "bob")
  for action in [Action.locked, :unlocked] { write(edit crew, "cy", action) }
  expect refusal_for(crew, "cy", peers, :signed_off) is none

  write(edit crew, "cy", :locked, "lift")
  expect refusal_for(crew, "cy", peers, :signed_off) == :still_locked(["lift"])
  sign_off(edit crew, "cy")
  expect refusal_for(crew, "cy", peers, :signed_off) == :signed_off
}

test "signing off stops one's own restorations, unless there's nobody else, and nothing more" {
  var crew = Register.new()
  write(edit crew, "ann", :isolated)
  sign_off(edit crew, "cy")
  expect refusal_for(crew, "cy", peers, :restored("oven")) == :signed_off
  expect refusal_for(crew, "cy", [], :restored("oven")) is none
  expect refusal_for(crew, "ann", peers, :restored("oven")) is none
  expect refusal_for(crew, "cy", peers, each(:isolated("oven"), :locked("oven"))) is none

  write(edit crew, "cy", :locked)
  expect refusal_for(crew, "cy", peers, :unlocked("oven")) is none
  expect refusal_for(crew, "cy", peers, :restored("oven")) == :locked(["cy"])
}

fn safety_for_ann(register: Register) -> Safety {
  safety_of(register, "ann", ["cy", "bob"], "oven")
}

test "a circuit is safe with a lock, an isolation and each peer's word for that very lock" {
  var ann = Register.new()
  write(edit ann, "ann", :isolated)
  write(edit ann, "bob", :locked)
  expect safety_for_ann(ann) == :no_lock

  lock = write(edit ann, "ann", :locked).id
  expect safety_for_ann(ann) == :waiting(["cy", "bob"])
  ann.merge(News { word: [Word { lock, from: "cy" }] })
  expect safety_for_ann(ann) == :waiting(["bob"])
  ann.merge(News { word: [Word { lock, from: "bob" }] })
  expect safety_for_ann(ann) == :safe(lock)

  write(edit ann, "ann", :unlocked)
  write(edit ann, "ann", :locked)
  expect safety_for_ann(ann) == :waiting(["cy", "bob"])
  write(edit ann, "bob", :restored)
  expect safety_for_ann(ann) == :possibly_live
}

test "a sign-off that's held stands in for word of any lock, old or new" {
  var ann = Register.new(), cy = Register.new()
  write(edit ann, "ann", :isolated)
  first = write(edit ann, "ann", :locked).id
  ann.merge(News { reports: [sign_off(edit cy, "cy")] })
  expect safety_for_ann(ann) == :waiting(["bob"])
  expect awaited_word(ann, ["cy", "bob"]) == [Word { lock: first, from: "bob" }]
  ann.merge(News { word: [Word { lock: first, from: "bob" }] })
  expect safety_for_ann(ann) == :safe(first)

  // Her own sign-off lets nobody else off.
  write(edit ann, "ann", :unlocked)
  sign_off(edit ann, "ann")
  write(edit ann, "ann", :locked)
  expect safety_for_ann(ann) == :waiting(["bob"])
}

test "a sign-off reveals a restoration that was made before it" {
  var ann = Register.new(), cy = Register.new()
  write(edit ann, "ann", :isolated)
  write(edit ann, "ann", :locked)
  write(edit cy, "cy", :restored)
  ann.merge(News { reports: [sign_off(edit cy, "cy")] })
  expect safety_of(ann, "ann", ["cy"], "oven") == :possibly_live
}
