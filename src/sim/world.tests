import /src/helpers { deed_for }
import /src/report { Action }
import ./network { Conditions }

pub fn three_devices(seed: Int = 1) -> World { World.new(["ann", "bob", "cy"], ["oven"], seed) }

fn confirmed(outcome: Outcome) -> Report {
  :saved(report, _) = outcome else panic("the report is confirmed")
  report
}

pub fn must_record(edit world: World, name: Str, action: Action) -> ignorable Report {
  confirmed(world.record(name, deed_for(action, "oven")))
}

pub fn sign_off(edit world: World, name: Str) -> ignorable Report {
  confirmed(world.record(name, :signed_off))
}

// Ann has isolated the oven and locked it, and every device has word of that from the others.
pub fn locked_by_ann() -> World {
  var world = three_devices()
  must_record(edit world, "ann", :isolated)
  must_record(edit world, "ann", :locked)
  world.settle()
  world
}

// Ann is shown SAFE TO WORK, under a lock that Cy's device has never heard of.
pub fn locked_after_cy_left() -> World {
  var world = three_devices()
  sign_off(edit world, "cy")
  world.wait(1)
  world.network.set_online("cy", false)
  must_record(edit world, "ann", :isolated)
  must_record(edit world, "ann", :locked)
  world.wait(10)
  world
}

// The next four let other modules' tests reach inside a world.

pub fn reports_on(world: World, name: Str) -> List<Report> {
  node = world.devices[name].node else panic("the device is up")
  node.register.reports.values()
}

pub fn disk_of(world: World, name: Str) -> edit SimulatedDisk { world.devices[name].disk }

// Gives the device a node that remembers nothing and has just these peers. Its disk stays as it is.
pub fn blank_memory(edit world: World, name: Str, peers: [DeviceName]) {
  world.devices[name].node = with Storage = SimulatedDisk {} { Node.start(name, peers) }
}

pub fn deliver_now(edit world: World, packet: Packet<Parcel>) { world.deliver(packet) }

fn World.all_show(self, status: Status) -> Bool {
  @audit.violation is none and @crew.all(name => @status(name, "oven") == status)
}

test "a report reaches the crew in a second" {
  var world = three_devices()
  report = must_record(edit world, "ann", :isolated)
  expect world.status("bob", "oven") == :possibly_live(:no_reports)
  world.wait(1)
  expect world.all_show(:isolated(report.id))
}

test "devices ask for news every five seconds, and settling takes seven" {
  var world = three_devices()
  for second in 1..=20 {
    world.wait(1)
    expect world.network.traffic.sent == 6 * (second / 5)
  }

  world.settle()
  expect world.network.now == 27
}

test "a report is relayed between devices that never meet, even after its author crashes" {
  var world = three_devices()
  world.network.set_link("ann", "cy", false)
  report = must_record(edit world, "ann", :isolated)
  world.wait(1)
  world.crash("ann")
  world.wait(request_period + 2)
  expect world.status("cy", "oven") == :isolated(report.id)
}

test "reports made at the same moment are concurrent, whichever clock is ahead" {
  var world = three_devices()
  world.set_clock_error("ann", each(-1h, 0s, 1h))
  must_record(edit world, "ann", :isolated)
  must_record(edit world, "bob", :restored)
  must_record(edit world, "cy", :isolated)
  world.wait(1)
  expect world.all_show(:possibly_live(:concurrent_reports))
}

test "a report that only one disk holds survives a crash of the whole crew" {
  var world = three_devices()
  world.network.set_online("ann", false)
  report = must_record(edit world, "ann", :isolated)
  for name in ["ann", "bob", "cy"] { world.crash(name) }
  expect world.all_show(:possibly_live(:device_down))
  expect world.record("ann", :restored("oven")) == :device_down

  world.wait(each(0..request_period))
  world.settle()
  expect world.all_show(:isolated(report.id))
}

test "a device that has missed over a thousand reports catches up from one request" {
  var world = World.new(["ann", "bob"], [], 1)
  world.network.set_online("bob", false)
  for _ in 0..1200 { must_record(edit world, "ann", :restored) }
  report = must_record(edit world, "ann", :isolated)
  world.settle()
  expect world.all_show(:isolated(report.id))
}

test "a device that loses power while saving a peer's report gets it again" {
  var world = three_devices()
  world.crash_during_save("bob", each(0, 50, 100))
  report = must_record(edit world, "ann", :isolated)
  world.wait(1)
  expect world.status("bob", "oven") == :possibly_live(:device_down) and world.torn_writes == 1
  world.settle()
  expect world.all_show(:isolated(report.id))
}

test "a device that loses power as it restarts stays down, and loses nothing" {
  var world = three_devices()
  must_record(edit world, "ann", :restored)
  world.crash_during_save("ann", 50)
  expect world.record("ann", :restored("oven")) == :unconfirmed

  world.crash_during_restart("ann", each(0, 50, 100))
  world.restart("ann")
  expect not world.is_up("ann") and world.failed_restarts == 1

  world.restart("ann")
  report = must_record(edit world, "ann", :isolated)
  world.settle()
  expect world.all_show(:isolated(report.id))
}

test "devices come to agree on a network that stays bad" {
  var world = three_devices(each(0..20))
  world.network.conditions = Conditions { loss: 70, repeat: 30, delay: 20 }
  must_record(edit world, "ann", :restored)
  report = must_record(edit world, "ann", :isolated)
  world.wait(1000)
  expect world.all_show(:isolated(report.id))
}

test "settling takes 20 seconds once a lock has been saved, even if it's unconfirmed or off" {
  var world = three_devices()
  expect world.record("ann", :locked("oven")) == :refused(:possibly_live)
  must_record(edit world, "ann", :isolated)
  (kept, seconds) = each((99, 7), (100, 20))
  world.crash_during_save("ann", kept)
  expect world.record("ann", :locked("oven")) == :unconfirmed
  world.settle()
  expect world.network.now == seconds and world.audit.violation is none

  world = locked_by_ann()
  must_record(edit world, "ann", :unlocked)
  world.settle()
  expect world.network.now == 40 and world.audit.violation is none
}

test "word by relay brings news of a restoration that was made before the lock arrived" {
  var world = three_devices(each(0..20))
  world.network.set_link("ann", "bob", false)
  must_record(edit world, "ann", :isolated)
  world.network.set_online("bob", false)
  must_record(edit world, "bob", :restored)
  must_record(edit world, "ann", :locked)
  world.network.set_online("bob", true)
  world.network.conditions = Conditions { loss: 50, repeat: 30, delay: 20 }
  for _ in 0..600 {
    world.wait(1)
    expect world.safety("ann", "oven") is not :safe(_)
  }

  // All the word is in, so one more isolation is enough.
  must_record(edit world, "ann", :isolated)
  expect world.safety("ann", "oven") is :safe(_) and world.audit.violation is none
}

test "a device that loses power while saving word gets it again" {
  var world = three_devices()
  must_record(edit world, "ann", :isolated)
  lock = must_record(edit world, "ann", :locked)
  world.wait(1)
  world.crash_during_save(each("ann", "bob"), each(0, 50, 100))
  world.wait(request_period + 1)
  expect world.torn_writes == 1
  world.settle()
  expect world.safety("ann", "oven") == :safe(lock.id) and world.audit.violation is none
}

test "once word is in, devices only send their requests" {
  var world = locked_by_ann()
  sent = world.network.traffic.sent
  world.wait(request_period)
  expect world.network.traffic.sent == sent + 6
}

test "a sign-off that's whole on one disk reaches everyone, in the seven seconds of settling" {
  var world = three_devices()
  (kept, count) = each((0, 0), (99, 0), (100, 1))
  world.crash_during_save("cy", kept)
  expect world.record("cy", :signed_off) == :unconfirmed
  for name in ["ann", "bob"] { world.crash(name) }
  world.settle()
  expect world.network.now == 7 and world.audit.violation is none
  expect world.devices.all((_, device) => device.node?.register.reports.size == count)
}

test "a sign-off that comes by relay brings its history, even if it was never confirmed" {
  var world = three_devices(each(0..10))
  world.network.set_link("ann", "cy", false)
  world.network.set_online("cy", false)
  isolation = must_record(edit world, "cy", :isolated)
  world.network.set_online("cy", true)
  world.network.conditions = Conditions { loss: 50, repeat: 30, delay: 20 }
  if each(true, false) {
    world.crash_during_save("cy", 100)
    expect world.record("cy", :signed_off) == :unconfirmed
  } else {
    sign_off(edit world, "cy")
  }

  world.restart("cy")
  world.wait(600)
  expect world.all_show(:isolated(isolation.id))
}

test "someone who has signed off can't restore a circuit behind a worker's back" {
  var world = locked_after_cy_left()
  if each(true, false) { world.crash("cy") }
  world.restart("cy")
  if each(true, false) { world.crash_during_save("cy", 100) }
  expect world.record("cy", :restored("oven")) == :refused(:signed_off)
  expect world.safety("ann", "oven") is :safe(_) and world.audit.violation is none
}
