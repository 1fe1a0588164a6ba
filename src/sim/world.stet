// A crew's devices, each running a real node, on the simulated network. Each device is
// audited whenever it learns something or restarts.
import bitset { BitSet }
import /src/history { DeviceName, ReportId }
import /src/journal { Damaged, Storage, WriteFailed }
import /src/locks { Locks, Refusal, Safety }
import /src/node { Message, Node, Radio, Stopped }
import /src/report { Action, Circuit, Report }
import /src/status { Status, overridden_by_isolating }
import ./audit { Audit }
import ./disk { Percent, SimulatedDisk }
import ./network { Network, Packet }

// Every device asks its peers for news at each multiple of this many seconds.
const request_period = 5

// Once a lock has been saved, settling takes this many seconds, so that word of it can come back.
const settling_with_locks = 20

// At the start, a clock that's right says 08:00.
const start_time = Moment.epoch() + 8h

type Device {
  disk: SimulatedDisk = SimulatedDisk {},
  // This is all of the device's memory, so a crash drops it.
  node: Node? = none,
  clock_error: Duration = 0s,
}

// Collects what a node sends during one call.
type Outbox { messages: List<(DeviceName, Message)> = [] }

Outbox is Radio {
  fn send(edit self, to: Str, message: Message) { @messages.push((to, message)) }
}

// Only the audit reads `sender_knew`.
pub data Parcel { message: Message, sender_knew: BitSet }

pub type Violation =
  | wrong_status(device: DeviceName, circuit: Circuit, shown: Status, expected: Status)
  | wrong_reports(device: DeviceName)
  | wrong_locks(device: DeviceName)
  | falsely_safe(device: DeviceName, circuit: Circuit)
  | restored_while_safe(device: DeviceName, circuit: Circuit, worker: DeviceName)
  | partial_sign_off(device: DeviceName)
  | damaged_journal(device: DeviceName)
  | not_caught_up(device: DeviceName)
  | lacks_word(device: DeviceName)

// How many statuses have been audited, and how many of those were of each telling kind.
pub data Checks { total: Int = 0, isolated: Int = 0, concurrent: Int = 0, missing: Int = 0 }

fn Checks.count(edit self, status: Status) {
  @total += 1
  match status {
    :isolated(_) => @isolated += 1
    :possibly_live(:concurrent_reports) => @concurrent += 1
    :possibly_live(:missing_reports) => @missing += 1
    :possibly_live(_) => {}
  }
}

pub type World {
  pub readonly crew: List<DeviceName>,
  pub readonly circuits: List<Circuit>,
  pub network: Network<Parcel>,
  pub readonly crashes: Int = 0,
  pub readonly torn_writes: Int = 0,
  pub readonly failed_restarts: Int = 0,
  pub readonly checks: Checks = Checks {},
  pub readonly audit: Audit,
  // The first rule that was broken.
  pub readonly violation: Violation? = none,
  devices: Map<DeviceName, Device>,
}

// The other methods have to be given names from this crew.
pub fn World.new(crew: [DeviceName], circuits: [Circuit], seed: Int) -> World {
  devices = Map.of(crew, name => (name, Device {}))
  var world = World { crew, circuits, network: Network.new(seed), audit: Audit.new(crew), devices }
  for name in crew { world.restart(name) }
  world
}

pub fn World.is_up(self, name: Str) -> Bool { @devices[name].node is not none }

pub fn World.status(self, name: Str, circuit: Str) -> Status {
  node = @devices[name].node else return :possibly_live(:device_down)
  node.status(circuit)
}

pub fn World.locks(self, name: Str) -> Locks {
  node = @devices[name].node else return Locks()
  node.locks()
}

pub fn World.safety(self, name: Str, circuit: Str) -> Safety {
  node = @devices[name].node else return :no_lock
  node.safety(circuit)
}

// Returns the colleagues' restorations that the device would override by making this report now.
pub fn World.would_override(self, name: Str, circuit: Str?, action: Action) -> List<ReportId> {
  node = @devices[name].node else return []
  (:isolated, some(isolated)) = (action, circuit) else return []
  overridden_by_isolating(node.register, name, isolated)
}

// Returns none if the device is down, or goes down before it confirms the report. Fails if the
// device refuses it.
pub fn World.record(edit self, name: Str, circuit: Str?, action: Action) -> Report? {
  clock = start_time + 1s * @network.now + @devices[name].clock_error
  dangers = @crew.filter_map(worker => {
    if action != :restored or @safety(worker, try circuit) is not :safe(_) { return none }
    Violation.restored_while_safe(name, try circuit, worker)
  })

  edit device = @devices[name]
  edit node = device.node else return none
  is_kept_anyway = device.disk.tear == 100

  var outbox = Outbox {}
  report: Report? = with Storage = edit device.disk, Radio = edit outbox {
    node.record(circuit, action, clock) catch Stopped(_) { none }
  }

  if report is not none or is_kept_anyway {
    @audit.note_report(name, circuit, action, clock)
    for danger in dangers { @note_violation(danger) }
  }

  @finish_call(name, outbox)
  @check(name)
  report
}

pub fn World.crash(edit self, name: Str) {
  if @devices[name].node.take() is not none { @crashes += 1 }
}

// The device will lose power during its next save, once this much has been written.
pub fn World.crash_during_save(edit self, name: Str, kept: Percent) {
  @devices[name].disk.tear = kept
}

// The device will lose power the next time that a restart removes a torn entry, once this much of
// that is gone.
pub fn World.crash_during_restart(edit self, name: Str, removed: Percent) {
  @devices[name].disk.truncate_tear = removed
}

// Calls off the power cuts that the device was still due, and returns whether there were any.
pub fn World.cancel_power_cuts(edit self, name: Str) -> ignorable Bool {
  edit disk = @devices[name].disk
  were_due = disk.tear is not none or disk.truncate_tear is not none
  disk.tear = none
  disk.truncate_tear = none
  were_due
}

// Does nothing to a device that's up. If it loses power as it starts, it stays down.
pub fn World.restart(edit self, name: Str) {
  if @is_up(name) { return }
  peers = @crew.filter(peer => peer != name)
  node = start_from(edit @devices[name].disk, name, peers) catch e {
    match e {
      WriteFailed(_) => {
        @crashes += 1
        @failed_restarts += 1
      }
      Damaged(_) => @note_violation(:damaged_journal(name))
    }

    return
  }

  @check_histories(name, node)
  @devices[name].node = node
  @check(name)
}

fn start_from(edit disk: SimulatedDisk, name: Str, peers: [DeviceName]) -> Node {
  with Storage = edit disk { Node.start(name, peers) }
}

pub fn World.set_clock_error(edit self, name: Str, error: Duration) {
  @devices[name].clock_error = error
}

pub fn World.wait(edit self, seconds: Int) {
  for _ in 0..seconds {
    for packet in @network.tick() { @deliver(packet) }
    if @network.now % request_period == 0 {
      for name in copy @crew { @ask_peers(name) }
    }
  }
}

// Ends every fault. With no locks, it waits just long enough for the backlog, one request and its
// answer.
pub fn World.settle(edit self) {
  @network.heal()
  for name in copy @crew {
    @cancel_power_cuts(name)
    @restart(name)
  }

  @wait(if @audit.has_seen_a_lock() { settling_with_locks } else { request_period + 2 })

  // Devices that hold every report and pass the audit all show the same.
  for name in copy @crew {
    @check(name)
    @check_disk(name)
    if @devices[name].node?.register.reports.size != @audit.report_count() {
      @note_violation(:not_caught_up(name))
    }

    if @audit.lacks_word(name) { @note_violation(:lacks_word(name)) }
  }
}

fn World.ask_peers(edit self, name: Str) {
  node = @devices[name].node else return
  var outbox = Outbox {}
  with Radio = edit outbox {
    node.ask_peers() catch _ { panic("a stopped node is dropped at once") }
  }

  @finish_call(name, outbox)
}

fn World.deliver(edit self, packet: Packet<Parcel>) {
  Parcel { message, sender_knew } = packet.payload
  edit device = @devices[packet.to]
  edit node = device.node else return
  is_kept_anyway = device.disk.tear == 100

  var outbox = Outbox {}
  with Storage = edit device.disk, Radio = edit outbox {
    node.receive(message) catch _ {}  // The node has stopped, which is handled below.
  }

  is_kept = not node.is_stopped or is_kept_anyway
  has_learned = is_kept and @audit.note_message(packet.to, message.news, sender_knew)
  @finish_call(packet.to, outbox)
  if has_learned { @check(packet.to) }
}

// Whatever a node sent goes out, even if it then lost power.
fn World.finish_call(edit self, name: Str, take outbox: Outbox) {
  for (to, message) in take outbox.messages {
    payload = Parcel { message, sender_knew: @audit.known_to(name) }
    @network.send(Packet { from: name, to, payload })
  }

  if @devices[name].node is some(node) and node.is_stopped {
    @torn_writes += 1
    @crash(name)
  }
}

fn World.check(edit self, name: Str) {
  node = @devices[name].node else return
  if not @audit.has_saved(name, node.register) { return @note_violation(:wrong_reports(name)) }
  if @audit.has_partial_sign_off(name) { return @note_violation(:partial_sign_off(name)) }

  for circuit in @circuits {
    shown = node.status(circuit)
    expected = @audit.expected_status(name, circuit)
    @checks.count(shown)
    if shown != expected {
      return @note_violation(:wrong_status(name, circuit, shown, expected))
    }
  }

  @check_locks(name)
}

fn World.check_locks(edit self, name: Str) {
  locks = @audit.expected_locks(name)
  if @locks(name) != locks { return @note_violation(:wrong_locks(name)) }
  for lock, id in locks {
    if lock.owner != name { continue }
    shown = @safety(name, lock.circuit)
    is_protected = @status(name, lock.circuit) is :isolated(isolation)
      and @audit.protects(lock.circuit, id, isolation)
    if shown is :safe(_) and not is_protected {
      return @note_violation(:falsely_safe(name, lock.circuit))
    }

    if shown != @audit.expected_safety(name, lock.circuit, id) {
      return @note_violation(:wrong_locks(name))
    }
  }
}

// Starts a spare node from a copy of the disk, since damage would stay hidden until the next crash.
fn World.check_disk(edit self, name: Str) {
  var disk = SimulatedDisk { contents: @devices[name].disk.contents }
  spare = start_from(edit disk, name, []) catch _ { return @note_violation(:damaged_journal(name)) }
  if not @audit.has_saved(name, spare.register) { @note_violation(:wrong_reports(name)) }
  @check_histories(name, spare)
}

// This is too slow for every change, and a running node is proved never to change a held report.
fn World.check_histories(edit self, name: Str, started: Node) {
  if not @audit.has_right_histories(started.register.reports) {
    @note_violation(:wrong_reports(name))
  }
}

fn World.note_violation(edit self, take violation: Violation) {
  if @violation is none { @violation = violation }
}
