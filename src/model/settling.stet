// The proof that a crew comes to agree, from any state, by the messages that its nodes really send.
import /src/agreement { same_evidence_shows_the_same, same_reports_give_the_same_locks }
import /src/history { ReportId }
import /src/locks { has_lock }
import ./crew { Crew, Devices, has_same_reports, ids_are_unique, is_saved, none_forgets }

// One request and its answer get through, and nothing else does.
pub fn catch_up(edit crew: Crew, name: Str, peer: Str) {
  require crew.devices.has(name), crew.devices.has(peer), name != peer
  claim succeeds and none_forgets(old crew.devices, crew.devices)
  claim has_same_reports(old crew.devices, crew.devices)
  claim every id, _ in old crew.devices[peer].node.register.reports {
    crew.devices[name].node.register.reports.has(id)
  }

  spec start = crew.devices
  request_at = crew.packets.size
    + (crew.devices[name].node.peers.find(peer) else panic("each device has the others as peers"))
  crew.ask_peers(name)
  spec asked = crew.devices
  answer_at = crew.packets.size
  crew.deliver(request_at, none)
  spec answered = crew.devices
  proof forgetting_nothing_adds_up(start, asked, answered)
  if answer_at < crew.packets.size {
    crew.deliver(answer_at, none)
    proof forgetting_nothing_adds_up(start, answered, crew.devices)
  }
}

// Messages flow again, and each device has one request answered by each of the others.
pub fn settle(edit crew: Crew) {
  claim succeeds and none_forgets(old crew.devices, crew.devices)
  claim has_same_reports(old crew.devices, crew.devices)
  claim every name, _ in crew.devices { is_caught_up(name, crew.devices) }

  names = crew.devices.keys()
  for at, name in names {
    invariant none_forgets(old crew.devices, crew.devices)
      and has_same_reports(old crew.devices, crew.devices)
    invariant every done in names[..at] { is_caught_up(done, crew.devices) }

    spec earlier = crew.devices
    catch_up_with_all(edit crew, name)
    proof forgetting_nothing_adds_up(old crew.devices, earlier, crew.devices)
  }
}

fn catch_up_with_all(edit crew: Crew, name: Str) {
  require crew.devices.has(name)
  claim succeeds and none_forgets(old crew.devices, crew.devices)
  claim has_same_reports(old crew.devices, crew.devices) and is_caught_up(name, crew.devices)

  peers = crew.devices.keys()
  for at, peer in peers {
    invariant none_forgets(old crew.devices, crew.devices)
      and has_same_reports(old crew.devices, crew.devices)
    invariant every id: ReportId {
      if is_saved(id, crew.devices) and peers[..at].has(id.author) {
        crew.devices[name].node.register.reports.has(id)
      }
    }

    if peer == name { continue }
    spec earlier = crew.devices
    catch_up(edit crew, name, peer)
    proof forgetting_nothing_adds_up(old crew.devices, earlier, crew.devices)
  }
}

// The device holds every report that any device has saved.
pub spec fn is_caught_up(name: Str, devices: Devices) -> Bool {
  devices.has(name) and every id: ReportId {
    if is_saved(id, devices) { devices[name].node.register.reports.has(id) }
  }
}

// Devices that have caught up show the same, and none is left waiting for a report.
pub proof fn caught_up_devices_agree(crew: Crew, a: Str, b: Str, circuit: Str) {
  require is_caught_up(a, crew.devices), is_caught_up(b, crew.devices)

  claim crew.devices[a].node.status(circuit) == crew.devices[b].node.status(circuit)
  claim crew.devices[a].node.status(circuit) != :possibly_live(:missing_reports)
  claim every id: ReportId {
    has_lock(crew.devices[a].node.register, circuit, id)
      == has_lock(crew.devices[b].node.register, circuit, id)
  }

  one = crew.devices[a].node.register
  other = crew.devices[b].node.register

  // A device only knows of reports that their authors have saved, so neither has a gap.
  prove every id: ReportId {
    one.known.has(id) == one.reports.has(id) and other.known.has(id) == other.reports.has(id)
  }

  ids_are_unique(crew, a, b)
  same_evidence_shows_the_same(one, other, circuit)
  same_reports_give_the_same_locks(one, other, circuit)
}

proof fn forgetting_nothing_adds_up(first: Devices, second: Devices, third: Devices) {
  require none_forgets(first, second), none_forgets(second, third)

  claim none_forgets(first, third)
}
