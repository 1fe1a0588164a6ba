import /src/register { News, Word }
import ./audit { Violation }
import ./network { Conditions }
import ./play { play }
import ./shift { Shift }

fn three_devices(seed: Int = 1) -> World { World.new(["ann", "bob", "cy"], ["oven"], seed) }

fn World.must_record(edit self, name: Str, action: Action) -> ignorable Report {
  @record(name, "oven", action) else panic("the device is up")
}

fn World.all_show(self, status: Status) -> Bool {
  @audit.violation is none and @crew.all(name => @status(name, "oven") == status)
}

test "a report reaches the crew in a second" {
  var world = three_devices()
  report = world.must_record("ann", :isolated)
  expect world.status("bob", "oven") == :possibly_live(:no_reports)
  world.wait(1)
  expect world.all_show(:isolated(report.id))
}

test "devices ask for news every five seconds, and settling takes seven" {
  var world = three_devices()
  for second in 1..=20 {
    world.wait(1)
    expect world.network.traffic.sent == 6 * (second / 5)
  }

  world.settle()
  expect world.network.now == 27
}

test "a report is relayed between devices that never meet, even after its author crashes" {
  var world = three_devices()
  world.network.set_link("ann", "cy", false)
  report = world.must_record("ann", :isolated)
  world.wait(1)
  world.crash("ann")
  world.wait(request_period + 2)
  expect world.status("cy", "oven") == :isolated(report.id)
}

test "reports made at the same moment are concurrent, whichever clock is ahead" {
  var world = three_devices()
  world.set_clock_error("ann", each(-1h, 0s, 1h))
  world.must_record("ann", :isolated)
  world.must_record("bob", :restored)
  world.must_record("cy", :isolated)
  world.wait(1)
  expect world.all_show(:possibly_live(:concurrent_reports))
}

test "a report that only one disk holds survives a crash of the whole crew" {
  var world = three_devices()
  world.network.set_online("ann", false)
  report = world.must_record("ann", :isolated)
  for name in ["ann", "bob", "cy"] { world.crash(name) }
  expect world.all_show(:possibly_live(:device_down))
  expect world.record("ann", "oven", :restored) is none

  world.wait(each(0..request_period))
  world.settle()
  expect world.all_show(:isolated(report.id))
}

test "a device that has missed over a thousand reports catches up from one request" {
  var world = World.new(["ann", "bob"], [], 1)
  world.network.set_online("bob", false)
  for _ in 0..1200 { world.must_record("ann", :restored) }
  report = world.must_record("ann", :isolated)
  world.settle()
  expect world.all_show(:isolated(report.id))
}

test "a device that loses power while saving a peer's report gets it again" {
  var world = three_devices()
  world.crash_during_save("bob", each(0, 50, 100))
  report = world.must_record("ann", :isolated)
  world.wait(1)
  expect world.status("bob", "oven") == :possibly_live(:device_down) and world.torn_writes == 1
  world.settle()
  expect world.all_show(:isolated(report.id))
}

test "a device that loses power as it restarts stays down, and loses nothing" {
  var world = three_devices()
  world.must_record("ann", :restored)
  world.crash_during_save("ann", 50)
  expect world.record("ann", "oven", :restored) is none

  world.crash_during_restart("ann", each(0, 50, 100))
  world.restart("ann")
  expect not world.is_up("ann") and world.failed_restarts == 1

  world.restart("ann")
  report = world.must_record("ann", :isolated)
  world.settle()
  expect world.all_show(:isolated(report.id))
}

test "devices come to agree on a network that stays bad" {
  var world = three_devices(each(0..20))
  world.network.conditions = Conditions { loss: 70, repeat: 30, delay: 20 }
  world.must_record("ann", :restored)
  report = world.must_record("ann", :isolated)
  world.wait(1000)
  expect world.all_show(:isolated(report.id))
}

// Ann has isolated the oven and locked it, and every device has word of that from the others.
fn locked_by_ann() -> World {
  var world = three_devices()
  world.must_record("ann", :isolated)
  world.must_record("ann", :locked)
  world.settle()
  world
}

test "settling takes 20 seconds once a lock has been saved, even if it's unconfirmed or off" {
  var world = three_devices()
  expect world.record("ann", "oven", :locked) fails :possibly_live
  world.must_record("ann", :isolated)
  (kept, seconds) = each((99, 7), (100, 20))
  world.crash_during_save("ann", kept)
  expect world.record("ann", "oven", :locked) is none
  world.settle()
  expect world.network.now == seconds and world.audit.violation is none

  world = locked_by_ann()
  world.must_record("ann", :unlocked)
  world.settle()
  expect world.network.now == 40 and world.audit.violation is none
}

test "word by relay brings news of a restoration that was made before the lock arrived" {
  var world = three_devices(each(0..20))
  world.network.set_link("ann", "bob", false)
  world.must_record("ann", :isolated)
  world.network.set_online("bob", false)
  world.must_record("bob", :restored)
  world.must_record("ann", :locked)
  world.network.set_online("bob", true)
  world.network.conditions = Conditions { loss: 50, repeat: 30, delay: 20 }
  for _ in 0..600 {
    world.wait(1)
    expect world.safety("ann", "oven") is not :safe(_)
  }

  // All the word is in, so one more isolation is enough.
  world.must_record("ann", :isolated)
  expect world.safety("ann", "oven") is :safe(_) and world.audit.violation is none
}

test "a device that loses power while saving word gets it again" {
  var world = three_devices()
  world.must_record("ann", :isolated)
  lock = world.must_record("ann", :locked)
  world.wait(1)
  world.crash_during_save(each("ann", "bob"), each(0, 50, 100))
  world.wait(request_period + 1)
  expect world.torn_writes == 1
  world.settle()
  expect world.safety("ann", "oven") == :safe(lock.id) and world.audit.violation is none
}

test "once word is in, devices only send their requests" {
  var world = locked_by_ann()
  sent = world.network.traffic.sent
  world.wait(request_period)
  expect world.network.traffic.sent == sent + 6
}

fn World.sign_off(edit self, name: Str) -> ignorable Report? { @record(name, none, :signed_off) }

test "a sign-off that's whole on one disk reaches everyone, in the seven seconds of settling" {
  var world = three_devices()
  (kept, count) = each((0, 0), (99, 0), (100, 1))
  world.crash_during_save("cy", kept)
  expect world.sign_off("cy") is none
  for name in ["ann", "bob"] { world.crash(name) }
  world.settle()
  expect world.network.now == 7 and world.audit.violation is none
  expect world.devices.all((_, device) => device.node?.register.reports.size == count)
}

test "a sign-off that comes by relay brings its history, even if it was never confirmed" {
  var world = three_devices(each(0..10))
  world.network.set_link("ann", "cy", false)
  world.network.set_online("cy", false)
  isolation = world.must_record("cy", :isolated)
  world.network.set_online("cy", true)
  world.network.conditions = Conditions { loss: 50, repeat: 30, delay: 20 }
  if each(true, false) { world.crash_during_save("cy", 100) }
  world.sign_off("cy")
  world.restart("cy")
  world.wait(600)
  expect world.all_show(:isolated(isolation.id))
}

// Ann is shown SAFE TO WORK, under a lock that Cy's device has never heard of.
fn locked_after_cy_left() -> World {
  var world = three_devices()
  world.sign_off("cy")
  world.wait(1)
  world.network.set_online("cy", false)
  world.must_record("ann", :isolated)
  world.must_record("ann", :locked)
  world.wait(10)
  world
}

test "someone who has signed off can't restore a circuit behind a worker's back" {
  var world = locked_after_cy_left()
  if each(true, false) { world.crash("cy") }
  world.restart("cy")
  if each(true, false) { world.crash_during_save("cy", 100) }
  expect world.record("cy", "oven", :restored) fails :signed_off
  expect world.safety("ann", "oven") is :safe(_) and world.audit.violation is none
}

// Returns how this report's confirmation has to end. It's a slow, plain version of the rule, and
// relies on the audit's check that each history is just what its author's device held.
fn warning_due(report: Report, all: [Report], crew: [DeviceName]) -> Text {
  held = all.filter(other => report.history.has(other.id) and other.circuit == report.circuit)
  switchings = held.filter(other => other.action is :isolated | :restored)
  var labels = List<Text>()
  for colleague in crew.filter(name => name != report.id.author) {
    for theirs in held.filter(other => other.id.author == colleague and other.action == :restored) {
      if not switchings.any(other => other.history.has(theirs.id)) {
        labels.push(theirs.id.label())
      }
    }
  }

  if report.action != :isolated or labels.is_empty() { return "" }
  plural = if labels.size > 1 { "s" } else { "" }
  "; check the switch, as this overrides restoration{plural} {labels.join(", ")}"
}

test "every confirmation in a shift names just the restorations that it overrides" (
  loss: Percent,
  has_locks: Bool,
  seed: Int,
) {
  conditions = Conditions { loss, repeat: 10, delay: 20 }
  shift = Shift { devices: 4, circuits: 2, reports: 30, conditions, has_locks }
  var story = List<Text>()
  world = play(shift.scenario(seed), seed, line => story.push(line))
  node = world.devices["device1"].node else panic("every device is up after settling")
  all = node.register.reports.values()
  for report in all {
    for line in story.filter(told => told.contains("saved as {report.id.label()},")) {
      expect line.ends_with("by its clock{warning_due(report, all, world.crew)}")
    }
  }
}

// The tests below sabotage a device, to show that the audit would notice a faulty one.

test "the audit notices a saved report that's lost in a crash" {
  var world = three_devices()
  world.must_record("ann", :isolated)
  world.crash("ann")
  world.devices["ann"].disk.contents.clear()
  world.restart("ann")
  expect world.audit.violation == :wrong_reports("ann")
}

test "the audit looks as soon as a device records or receives a report" {
  var world = three_devices()
  world.must_record("ann", :restored)
  world.wait(1)
  world.devices["bob"].node = with Storage = SimulatedDisk {} { Node.start("bob", []) }

  if each(true, false) {
    world.must_record("bob", :isolated)
  } else {
    world.must_record("ann", :isolated)
    world.wait(1)
  }

  expect world.audit.violation == :wrong_reports("bob")
}

test "the audit notices a report that's changed on a disk, even if the same is still shown" {
  var world = three_devices()
  world.must_record("ann", :restored)
  _ = world.record("ann", "lights", :isolated)

  // The audit may have met these histories before, or not.
  if each(true, false) { world.settle() }
  if each(true, false) { world.crash("ann") }

  (from, to) = each(
    (`"history":{"counts":{"ann":1}`, `"history":{"counts":{}`),
    (`"history":{"counts":{"ann":1}`, `"history":{"counts":{"ann":2}`),
    ("T08:00", "T09:00"),
  )

  edit disk = world.devices["ann"].disk
  disk.contents = disk.contents.replace(from, to)
  world.settle()
  expect world.audit.violation == :wrong_reports("ann")
}

test "the audit notices a report that isn't on the disk, though its device never crashes" {
  var world = three_devices()
  world.must_record("ann", :isolated)
  world.devices["ann"].disk.contents.clear()
  world.settle()
  expect world.audit.violation == :wrong_reports("ann")
}

test "the audit notices a report that was written onto a torn entry" {
  var world = three_devices()
  world.devices["ann"].disk.contents.extend(`{"rep`)
  world.must_record("ann", :isolated)
  if each(true, false) { world.crash("ann") }
  world.settle()
  expect world.audit.violation == :damaged_journal("ann")
}

test "the audit notices an isolation that's shown despite a gap" {
  var world = three_devices()
  isolation = world.must_record("ann", :isolated)
  world.wait(1)
  before_the_gap = copy world.devices["bob"].disk.contents

  // Bob misses a restoration, and then hears of it from a request.
  world.network.set_online("bob", false)
  world.must_record("ann", :restored)
  world.network.set_online("bob", true)
  world.wait(request_period)
  expect world.status("bob", "oven") == :possibly_live(:missing_reports)
    and world.audit.violation is none

  world.crash("bob")
  world.devices["bob"].disk.contents = before_the_gap
  world.restart("bob")
  expect world.audit.violation
    == :wrong_status("bob", "oven", :isolated(isolation.id), :possibly_live(:missing_reports))
}

test "the audit notices a device that never catches up" {
  var world = three_devices()
  world.network.set_online("ann", false)
  world.must_record("ann", :isolated)
  world.devices["bob"].node = with Storage = SimulatedDisk {} { Node.start("bob", []) }
  world.settle()
  expect world.audit.violation == :not_caught_up("bob")
}

test "the audit notices word that's lost in a crash" {
  var world = locked_by_ann()
  edit disk = world.devices["ann"].disk
  disk.contents = disk.contents.replace(`"from":"cy"`, `"from":"bob"`)
  if each(true, false) { world.crash("ann") }
  world.settle()
  expect world.audit.violation == :wrong_reports("ann")
}

test "the audit notices a lock that never gets word" {
  var world = three_devices()

  // One device doesn't know of Cy. If it's the lock's owner, what it shows gives that away at once.
  (name, peer, violation) =
    each(("bob", "ann", Violation.lacks_word("bob")), ("ann", "bob", Violation.wrong_locks("ann")))
  world.devices[name].node = with Storage = SimulatedDisk {} { Node.start(name, [peer]) }
  world.must_record("ann", :isolated)
  world.must_record("ann", :locked)
  world.settle()
  expect world.audit.violation == violation
}

// Tells Ann that the others have saved her lock, and nothing of what they know.
fn World.forge_word(edit self, lock: ReportId) {
  news = News { word: [Word { lock, from: "bob" }, Word { lock, from: "cy" }] }
  payload = Parcel { message: Message { news }, sender_knew: BitSet.new() }
  @deliver(Packet { from: "cy", to: "ann", payload })
}

test "the audit notices SAFE TO WORK before every device has the lock" {
  var world = three_devices()
  world.must_record("ann", :isolated)
  lock = world.must_record("ann", :locked)
  has_arrived = each(true, false)
  if has_arrived { world.wait(1) }
  world.forge_word(lock.id)
  expect world.audit.violation == if has_arrived { none } else { :falsely_safe("ann", "oven") }
}

test "the audit notices SAFE TO WORK over a restoration that the device hasn't heard of" {
  var world = three_devices()
  world.network.set_online("bob", false)
  world.must_record("bob", :restored)
  world.network.set_online("bob", true)
  world.must_record("ann", :isolated)
  lock = world.must_record("ann", :locked)
  world.wait(1)
  world.forge_word(lock.id)
  expect world.audit.violation == :falsely_safe("ann", "oven")
}

test "the audit notices a restoration that's saved, even unconfirmed, while it's SAFE TO WORK" {
  var world = locked_by_ann()
  world.devices["bob"].node = with Storage = SimulatedDisk {} { Node.start("bob", []) }
  if each(true, false) { world.crash_during_save("bob", 100) }
  _ = world.record("bob", "oven", :restored)
  expect world.audit.violation == :restored_while_safe("bob", "oven", "ann")
}

test "the audit notices one from a device that has forgotten its sign-off, too" {
  var world = locked_after_cy_left()
  world.devices["cy"].node = with Storage = SimulatedDisk {} { Node.start("cy", ["ann", "bob"]) }
  _ = world.record("cy", "oven", :restored)
  expect world.audit.violation == :restored_while_safe("cy", "oven", "ann")
}

test "the audit notices a sign-off that comes without its history" {
  var world = three_devices()
  world.must_record("cy", :isolated)
  leaving = world.sign_off("cy") else panic("the device is up")
  message = Message { news: News { reports: [leaving] } }
  payload = Parcel { message, sender_knew: world.audit.known_to("cy") }
  world.deliver(Packet { from: "cy", to: "ann", payload })
  expect world.audit.violation == :partial_sign_off("ann")
}
