// A crew's devices, each running a real node, on the simulated network. It judges nothing itself,
// but tells the audit what happens, and has it check a device that learns something or restarts.
import bitset { BitSet }
import /src/history { DeviceName, ReportId }
import /src/journal { Damaged, Storage, WriteFailed }
import /src/locks { Locks, Refusal, Safety }
import /src/node { Message, Node, Radio, Stopped }
import /src/report { Circuit, Deed, Report }
import /src/status { Status, overridden_by_isolating }
import ./audit { Audit, danger_in }
import ./disk { Percent, SimulatedDisk }
import ./network { Network, Packet }

// Every device asks its peers for news at each multiple of this many seconds.
internal const request_period = 5

// Once a lock has been saved, settling takes this many seconds, so that word of it can come back.
const settling_with_locks = 20

// At the start, a clock that's right says 08:00.
const start_time = Moment.epoch() + 8h

type Device {
  disk: SimulatedDisk = SimulatedDisk {},
  // This is all of the device's memory, so a crash drops it.
  node: Node? = none,
  clock_error: Duration = 0s,
}

// Collects what a node sends during one call.
type Outbox { messages: List<(DeviceName, Message)> = [] }

Outbox is Radio {
  fn send(edit self, to: Str, message: Message) { @messages.push((to, message)) }
}

// Only the audit reads `sender_knew`.
pub data Parcel { message: Message, sender_knew: BitSet }

// What came of trying to record a report.
pub type Outcome =
  // An isolation comes with the colleagues' restorations that it overrides.
  | saved(report: Report, overridden: List<ReportId>)
  | refused(Refusal)
  | unconfirmed  // The power failed during the save.
  | device_down

pub type World {
  pub readonly crew: List<DeviceName>,
  pub readonly circuits: List<Circuit>,
  pub network: Network<Parcel>,
  pub readonly crashes: Int = 0,
  pub readonly torn_writes: Int = 0,
  pub readonly failed_restarts: Int = 0,
  pub readonly audit: Audit,
  devices: Map<DeviceName, Device>,
}

// The other methods have to be given names from this crew.
pub fn World.new(crew: [DeviceName], circuits: [Circuit], seed: Int) -> World {
  devices = Map.of(crew, name => (name, Device {}))
  var world = World {
    crew,
    circuits,
    network: Network.new(seed),
    audit: Audit.new(crew, circuits),
    devices,
  }

  for name in crew { world.restart(name) }
  world
}

pub fn World.is_up(self, name: Str) -> Bool { @devices[name].node is not none }

fn World.running_nodes(self) -> List<read Node> {
  var running = List<read Node>()
  for _, device in @devices {
    if device.node is some(node) { running.push(node) }
  }

  running
}

pub fn World.status(self, name: Str, circuit: Str) -> Status {
  node = @devices[name].node else return :possibly_live(:device_down)
  node.status(circuit)
}

pub fn World.locks(self, name: Str) -> Locks {
  node = @devices[name].node else return Locks()
  node.locks()
}

pub fn World.safety(self, name: Str, circuit: Str) -> Safety {
  node = @devices[name].node else return :no_lock
  node.safety(circuit)
}

pub fn World.record(edit self, name: Str, deed: Deed) -> Outcome {
  clock = start_time + 1s * @network.now + @devices[name].clock_error
  danger = danger_in(name, deed, @running_nodes())
  edit device = @devices[name]
  edit node = device.node else return :device_down
  is_kept_anyway = device.disk.will_keep_failed_save()  // The save uses up the power cut.

  // These have to be found first. Once it's saved, the isolation follows them, and none is left.
  overridden: List<ReportId> = if deed is :isolated(circuit) {
    overridden_by_isolating(node.register, name, circuit)
  } else {
    []
  }

  var outbox = Outbox {}
  outcome: Outcome = with Storage = edit device.disk, Radio = edit outbox {
    Outcome.saved(node.record(deed, clock), overridden) catch e {
      match e {
        Refusal(refusal) => return :refused(refusal)
        Stopped(_) => :unconfirmed
      }
    }
  }

  if outcome is :saved(_, _) or is_kept_anyway { @audit.note_report(name, deed, clock, danger) }

  @finish_call(name, outbox)
  @have_audited(name)
  outcome
}

pub fn World.crash(edit self, name: Str) {
  if @devices[name].node.take() is not none { @crashes += 1 }
}

// The device will lose power during its next save, once this much has been written.
pub fn World.crash_during_save(edit self, name: Str, kept: Percent) {
  @devices[name].disk.tear = kept
}

// The device will lose power the next time that a restart removes a torn entry, once this much of
// that is gone.
pub fn World.crash_during_restart(edit self, name: Str, removed: Percent) {
  @devices[name].disk.truncate_tear = removed
}

// Calls off the power cuts that the device was still due, and returns whether there were any.
pub fn World.cancel_power_cuts(edit self, name: Str) -> ignorable Bool {
  edit disk = @devices[name].disk
  were_due = disk.tear is not none or disk.truncate_tear is not none
  disk.tear = none
  disk.truncate_tear = none
  were_due
}

// Does nothing to a device that's up. If it loses power as it starts, it stays down.
pub fn World.restart(edit self, name: Str) {
  if @is_up(name) { return }
  peers = @crew.filter(peer => peer != name)
  node = start_from(edit @devices[name].disk, name, peers) catch e {
    match e {
      WriteFailed(_) => {
        @crashes += 1
        @failed_restarts += 1
      }
      Damaged(_) => @audit.note_damaged_journal(name)
    }

    return
  }

  @audit.check_restarted(node)
  @devices[name].node = node
}

fn start_from(edit disk: SimulatedDisk, name: Str, peers: [DeviceName]) -> Node {
  with Storage = edit disk { Node.start(name, peers) }
}

pub fn World.set_clock_error(edit self, name: Str, error: Duration) {
  @devices[name].clock_error = error
}

pub fn World.wait(edit self, seconds: Int) {
  for _ in 0..seconds {
    for packet in @network.tick() { @deliver(packet) }
    if @network.now % request_period == 0 {
      for name in copy @crew { @ask_peers(name) }
    }
  }
}

// Ends every fault. With no locks, it waits just long enough for the backlog, one request and its
// answer.
pub fn World.settle(edit self) {
  @network.heal()
  for name in copy @crew {
    @cancel_power_cuts(name)
    @restart(name)
  }

  @wait(if @audit.has_seen_a_lock() { settling_with_locks } else { request_period + 2 })
  for name, device in @devices { @audit.check_settled(name, device.node, device.disk) }
}

fn World.ask_peers(edit self, name: Str) {
  node = @devices[name].node else return
  var outbox = Outbox {}
  with Radio = edit outbox {
    node.ask_peers() catch _ { panic("a stopped node is dropped at once") }
  }

  @finish_call(name, outbox)
}

fn World.deliver(edit self, packet: Packet<Parcel>) {
  Parcel { message, sender_knew } = packet.payload
  edit device = @devices[packet.to]
  edit node = device.node else return
  is_kept_anyway = device.disk.will_keep_failed_save()  // The save uses up the power cut.

  var outbox = Outbox {}
  with Storage = edit device.disk, Radio = edit outbox {
    node.receive(message) catch _ {}  // The node has stopped, which is handled below.
  }

  is_kept = not node.is_stopped or is_kept_anyway
  has_learned = is_kept and @audit.note_message(packet.to, message.news, sender_knew)
  @finish_call(packet.to, outbox)
  if has_learned { @have_audited(packet.to) }
}

// Whatever a node sent goes out, even if it then lost power.
fn World.finish_call(edit self, name: Str, take outbox: Outbox) {
  for (to, message) in take outbox.messages {
    payload = Parcel { message, sender_knew: @audit.known_to(name) }
    @network.send(Packet { from: name, to, payload })
  }

  if @devices[name].node is some(node) and node.is_stopped {
    @torn_writes += 1
    @crash(name)
  }
}

fn World.have_audited(edit self, name: Str) {
  if @devices[name].node is some(node) { @audit.check(node) }
}
