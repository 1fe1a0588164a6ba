// These tests sabotage a device, to show that the audit would notice a faulty one.
import /src/node { Message }
import ./network { Packet }
import ./world {
  Parcel, World, blank_memory, deliver_now, disk_of, locked_after_cy_left, locked_by_ann,
  must_record, request_period, sign_off, three_devices,
}

test "the audit notices a saved report that's lost in a crash" {
  var world = three_devices()
  must_record(edit world, "ann", :isolated)
  world.crash("ann")
  disk_of(edit world, "ann").contents.clear()
  world.restart("ann")
  expect world.audit.violation == :wrong_reports("ann")
}

test "the audit looks as soon as a device records or receives a report" {
  var world = three_devices()
  must_record(edit world, "ann", :restored)
  world.wait(1)
  blank_memory(edit world, "bob", [])

  if each(true, false) {
    must_record(edit world, "bob", :isolated)
  } else {
    must_record(edit world, "ann", :isolated)
    world.wait(1)
  }

  expect world.audit.violation == :wrong_reports("bob")
}

test "the audit notices a report that's changed on a disk, even if the same is still shown" {
  var world = three_devices()
  must_record(edit world, "ann", :restored)
  _ = world.record("ann", :isolated("lights"))

  // The audit may have met these histories before, or not.
  if each(true, false) { world.settle() }
  if each(true, false) { world.crash("ann") }

  (from, to) = each(
    (`"history":{"counts":{"ann":1}`, `"history":{"counts":{}`),
    (`"history":{"counts":{"ann":1}`, `"history":{"counts":{"ann":2}`),
    ("T08:00", "T09:00"),
  )

  edit disk = disk_of(edit world, "ann")
  disk.contents = disk.contents.replace(from, to)
  world.settle()
  expect world.audit.violation == :wrong_reports("ann")
}

test "the audit notices a report that isn't on the disk, though its device never crashes" {
  var world = three_devices()
  must_record(edit world, "ann", :isolated)
  disk_of(edit world, "ann").contents.clear()
  world.settle()
  expect world.audit.violation == :wrong_reports("ann")
}

test "the audit notices a report that was written onto a torn entry" {
  var world = three_devices()
  disk_of(edit world, "ann").contents.extend(`{"rep`)
  must_record(edit world, "ann", :isolated)
  if each(true, false) { world.crash("ann") }
  world.settle()
  expect world.audit.violation == :damaged_journal("ann")
}

test "the audit notices an isolation that's shown despite a gap" {
  var world = three_devices()
  isolation = must_record(edit world, "ann", :isolated)
  world.wait(1)
  before_the_gap = copy disk_of(world, "bob").contents

  // Bob misses a restoration, and then hears of it from a request.
  world.network.set_online("bob", false)
  must_record(edit world, "ann", :restored)
  world.network.set_online("bob", true)
  world.wait(request_period)
  expect world.status("bob", "oven") == :possibly_live(:missing_reports)
    and world.audit.violation is none

  world.crash("bob")
  disk_of(edit world, "bob").contents = before_the_gap
  world.restart("bob")
  expect world.audit.violation
    == :wrong_status("bob", "oven", :isolated(isolation.id), :possibly_live(:missing_reports))
}

test "the audit notices a device that never catches up" {
  var world = three_devices()
  world.network.set_online("ann", false)
  must_record(edit world, "ann", :isolated)
  blank_memory(edit world, "bob", [])
  world.settle()
  expect world.audit.violation == :not_caught_up("bob")
}

test "the audit notices word that's lost in a crash" {
  var world = locked_by_ann()
  edit disk = disk_of(edit world, "ann")
  disk.contents = disk.contents.replace(`"from":"cy"`, `"from":"bob"`)
  if each(true, false) { world.crash("ann") }
  world.settle()
  expect world.audit.violation == :wrong_reports("ann")
}

test "the audit notices a lock that never gets word" {
  var world = three_devices()

  // One device doesn't know of Cy. If it's the lock's owner, what it shows gives that away at once.
  (name, peer, violation) =
    each(("bob", "ann", Violation.lacks_word("bob")), ("ann", "bob", Violation.wrong_locks("ann")))
  blank_memory(edit world, name, [peer])
  must_record(edit world, "ann", :isolated)
  must_record(edit world, "ann", :locked)
  world.settle()
  expect world.audit.violation == violation
}

// Tells Ann that the others have saved her lock, and nothing of what they know.
fn forge_word(edit world: World, lock: ReportId) {
  news = News { word: [Word { lock, from: "bob" }, Word { lock, from: "cy" }] }
  payload = Parcel { message: Message { news }, sender_knew: BitSet.new() }
  deliver_now(edit world, Packet { from: "cy", to: "ann", payload })
}

test "the audit notices SAFE TO WORK before every device has the lock" {
  var world = three_devices()
  must_record(edit world, "ann", :isolated)
  lock = must_record(edit world, "ann", :locked)
  has_arrived = each(true, false)
  if has_arrived { world.wait(1) }
  forge_word(edit world, lock.id)
  expect world.audit.violation == if has_arrived { none } else { :falsely_safe("ann", "oven") }
}

test "the audit notices SAFE TO WORK over a restoration that the device hasn't heard of" {
  var world = three_devices()
  world.network.set_online("bob", false)
  must_record(edit world, "bob", :restored)
  world.network.set_online("bob", true)
  must_record(edit world, "ann", :isolated)
  lock = must_record(edit world, "ann", :locked)
  world.wait(1)
  forge_word(edit world, lock.id)
  expect world.audit.violation == :falsely_safe("ann", "oven")
}

test "the audit notices a restoration that's saved, even unconfirmed, while it's SAFE TO WORK" {
  var world = locked_by_ann()
  blank_memory(edit world, "bob", [])
  if each(true, false) { world.crash_during_save("bob", 100) }
  _ = world.record("bob", :restored("oven"))
  expect world.audit.violation == :restored_while_safe("bob", "oven", "ann")
}

test "the audit notices a restoration from a device that has forgotten its sign-off" {
  var world = locked_after_cy_left()
  blank_memory(edit world, "cy", ["ann", "bob"])
  _ = world.record("cy", :restored("oven"))
  expect world.audit.violation == :restored_while_safe("cy", "oven", "ann")
}

test "the audit notices a sign-off that comes without its history" {
  var world = three_devices()
  must_record(edit world, "cy", :isolated)
  leaving = sign_off(edit world, "cy")
  message = Message { news: News { reports: [leaving] } }
  payload = Parcel { message, sender_knew: world.audit.known_to("cy") }
  deliver_now(edit world, Packet { from: "cy", to: "ann", payload })
  expect world.audit.violation == :partial_sign_off("ann")
}
