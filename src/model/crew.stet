// Any number of real nodes, and the proof that no id ever stands for two reports. The methods may
// be called in any order, so this covers every way to lose, delay or repeat messages and to crash.
import /src/agreement { are_consistent }
import /src/history { DeviceName, ReportId }
import /src/locks { must_refuse }
import /src/register { News, Register }
import /src/report { Deed, Report }
import ./copies { fits, has_learned_copies, holds_copy, is_copy, keeps_copies }
import ./device { Device, Packet, PowerCut, is_answered, is_request_from }
import ./protection {
  backs_word, has_reliable_word, is_fair_step, is_reliable_news, respects_locks,
}
import ./sign_off_as_word { restores_before_leaving }
import ./sign_off_history { asks_honestly, has_whole_sign_offs, would_arrive_whole }

pub type Devices = Map<DeviceName, Device>

pub type Crew {
  pub readonly devices: Devices,
  // Every packet that has been sent. Each may be delivered at any time, again and again, or never.
  pub readonly packets: List<Packet> = [],
}
  claim every name, device in @devices { device.node.name == name }
  claim every name, device in @devices {
    every other, _ in @devices { other == name or device.node.peers.has(other) }
  }

  // 1. Each report that's held, sent or known of is on its author's disk, just as it is everywhere
  // else.
  claim every _, device in @devices { is_genuine(device.node.register, @devices) }
  claim every packet in @packets { is_genuine_news(packet.message.news, @devices) }

  // 2. All word is true, and goes with knowledge of any restoration that its lock came too late to
  // stop (protection.stet).
  claim every _, device in @devices { has_reliable_word(device.node.register, @devices) }
  claim every packet in @packets { is_reliable_news(packet.message.news, @devices) }

  // 3. Nobody who has a peer makes a restoration after signing off (sign_off_as_word.stet).
  claim every name, device in @devices {
    device.node.peers.is_empty() or restores_before_leaving(name, device.node.register)
  }

  // 4. A device that holds a sign-off holds every report in its history (sign_off_history.stet).
  claim every _, device in @devices { has_whole_sign_offs(device.node.register) }
  claim every packet in @packets { would_arrive_whole(packet, @devices) }
  claim every packet in @packets { asks_honestly(packet, @devices) }

  // Nothing fails, and no device ever loses or changes a report.
  claim every method { succeeds and none_forgets(old @devices, @devices) }

pub spec fn is_saved(id: ReportId, devices: Devices) -> Bool {
  devices.has(id.author) and devices[id.author].node.register.reports.has(id)
}

pub spec fn is_original(report: Report, devices: Devices) -> Bool {
  devices.has(report.id.author) and holds_copy(devices[report.id.author].node.register, report)
}

pub spec fn is_genuine(register: Register, devices: Devices) -> Bool {
  (every _, report in register.reports { is_original(report, devices) }) and every id: ReportId {
    if register.known.has(id) { is_saved(id, devices) }
  }
}

pub spec fn is_genuine_news(news: News, devices: Devices) -> Bool {
  (every report in news.reports { is_original(report, devices) }) and every id: ReportId {
    if news.reveals(id) { is_saved(id, devices) }
  }
}

pub spec fn none_forgets(earlier: Devices, later: Devices) -> Bool {
  (every name, device in earlier {
    later.has(name) and keeps_copies(device.node.register, later[name].node.register)
  }) and every name, _ in later { earlier.has(name) }
}

// No report has been written in between.
pub spec fn has_same_reports(earlier: Devices, later: Devices) -> Bool {
  every id: ReportId { is_saved(id, earlier) == is_saved(id, later) }
}

pub fn Crew.new(names: [DeviceName]) -> Crew {
  claim succeeds and every name in names { result.devices.has(name) }

  var devices = Devices()
  for name in names {
    invariant every added, device in devices {
      device.node.name == added
        and names.has(added)
        and (every other in names { other == added or device.node.peers.has(other) })
        and device.node.register.reports.is_empty()
        and device.node.register.word.is_empty()
        and every id: ReportId { not device.node.register.known.has(id) }
    }

    devices[name] = Device.new(name, names.filter(peer => peer != name))
  }

  Crew { devices }
}

// Returns the report if it's confirmed.
pub fn Crew.record(edit self, name: Str, deed: Deed, clock: Moment, cut: PowerCut?) -> Report? {
  require @devices.has(name)
  spec author = old @devices[name].node
  spec is_refused = must_refuse(author.register, name, author.peers, deed)
  claim succeeds and (result is none) == (cut is not none or is_refused)
  claim if is_refused { has_same_reports(old @devices, @devices) }
  claim succeeds and if result is some(report) { holds_copy(@devices[name].node.register, report) }

  var device = copy @devices[name]
  (confirmed, sent) = device.record(deed, clock, cut)
  proof protection.taking_word_in(
    @devices[name].node.register,
    device.node.register,
    News {},
    @devices,
  )
  prove every packet in sent {
    would_arrive_whole(packet, @devices) and asks_honestly(packet, @devices)
  } by {
    sign_off_history.announcing(packet, device.node.register, @devices)
  }

  @update(device, sent)
  confirmed
}

pub fn Crew.restart(edit self, name: Str) {
  require @devices.has(name)

  var device = copy @devices[name]
  device.restart()
  proof protection.taking_word_in(
    @devices[name].node.register,
    device.node.register,
    News {},
    @devices,
  )
  proof sign_off_as_word.writing_nothing(name, @devices[name].node.register, device.node.register)
  @update(device, [])
}

pub fn Crew.ask_peers(edit self, name: Str) {
  require @devices.has(name)

  claim has_same_reports(old @devices, @devices) and identical(@devices[name], old @devices[name])
  claim @packets.size == old @packets.size + @devices[name].node.peers.size
  claim every at, peer in @devices[name].node.peers {
    packet = @packets[old @packets.size + at]
    packet.to == peer and is_request_from(packet.message, @devices[name].node)
  }

  device = copy @devices[name]
  sent = device.ask_peers()
  prove every packet in sent {
    would_arrive_whole(packet, @devices) and asks_honestly(packet, @devices)
  } by {
    sign_off_history.asking(packet, name, @devices)
  }

  @update(device, sent)
}

pub fn Crew.deliver(edit self, at: Size, cut: PowerCut?) {
  require at < @packets.size
  spec delivered = old @packets[at]
  claim has_same_reports(old @devices, @devices) and @packets.size >= old @packets.size
  claim if cut is none and @devices.has(delivered.to) {
    register = @devices[delivered.to].node.register
    has_learned_copies(register, delivered.message.news)
      and is_answered(delivered.message, register, @packets[old @packets.size..])
  }

  packet = @packets[at]
  var device = copy @devices.get(packet.to) else return
  proof genuine_news_fits(packet.message.news, device.node.register, @devices)
  spec before = device.node.register
  sent = device.receive(packet.message, cut)
  proof protection.taking_word_in(before, device.node.register, packet.message.news, @devices)
  proof sign_off_as_word.writing_nothing(device.node.name, before, device.node.register)
  prove sign_off_history.arrives_whole(packet.message.news, before)
  prove every answer in sent {
    would_arrive_whole(answer, @devices) and asks_honestly(answer, @devices)
  } by {
    sign_off_history.answering(answer, packet, device.node.register, @devices)
  }

  @update(device, sent)
}

// Puts back a device that has taken a step, and adds what it sent. What it requires and what it
// proves are both numbered by the four arguments in Crew's claims.
fn Crew.update(edit self, device: Device, sent: [Packet]) {
  spec name = device.node.name
  spec register = device.node.register

  // It's the same device, and has lost nothing.
  proved require @devices.has(name) and keeps_copies(@devices[name].node.register, register)
  proved require device.node.peers == @devices[name].node.peers

  // 1. Each report that it holds or knows of is its own or its author's, and it sent no others.
  proved require every id, report in register.reports {
    id.author == name or is_original(report, @devices)
  }

  proved require every id: ReportId {
    if register.known.has(id) {
      is_saved(id, @devices) or (id.author == name and register.reports.has(id))
    }
  }

  proved require every packet in sent { has_learned_copies(register, packet.message.news) }

  // 2. It restored nothing under a lock, its word is reliable, and it gave only word that it can
  //    back.
  proved require respects_locks(name, @devices[name].node.register, register)
  proved require has_reliable_word(register, @devices)
  proved require every packet in sent { backs_word(name, register, packet.message.news) }

  // 3. It restored nothing after signing off.
  proved require device.node.peers.is_empty() or restores_before_leaving(name, register)

  // 4. The sign-offs that it holds and sent have their histories.
  proved require has_whole_sign_offs(register)
  proved require every packet in sent {
    would_arrive_whole(packet, @devices) and asks_honestly(packet, @devices)
  }

  claim @devices.has(name) and identical(@devices[name], device)
  claim every other, kept in old @devices { other == name or identical(@devices[other], kept) }
  claim identical(@packets, old @packets + sent)

  spec earlier = @devices
  @devices[device.node.name] = device
  spec later = @devices
  prove none_forgets(earlier, later)

  // 1. Reports stay genuine, since their authors have lost nothing.
  prove is_genuine(register, later)
  prove every _, kept in earlier { is_genuine(kept.node.register, later) } by {
    register_stays_genuine(kept.node.register, earlier, later)
  }

  prove every _, each_device in later { is_genuine(each_device.node.register, later) }
  prove every packet in @packets { is_genuine_news(packet.message.news, later) } by {
    news_stays_genuine(packet.message.news, earlier, later)
  }

  prove every packet in sent { is_genuine_news(packet.message.news, later) } by {
    learned_news_is_genuine(packet.message.news, register, later)
  }

  // 2. Word stays reliable, since nobody has restored a circuit under a lock.
  prove is_fair_step(earlier, later)
  prove every _, each_device in later { has_reliable_word(each_device.node.register, later) } by {
    protection.register_stays_reliable(each_device.node.register, earlier, later)
  }

  prove every packet in @packets { is_reliable_news(packet.message.news, later) } by {
    protection.news_stays_reliable(packet.message.news, earlier, later)
  }

  prove every packet in sent { is_reliable_news(packet.message.news, later) } by {
    protection.giving_word_out(name, packet.message.news, later)
  }

  // 3 is about one device at a time, so it needs no step.
  // 4. Sign-offs still arrive whole, since their receivers have lost nothing.
  prove every packet in @packets + sent {
    would_arrive_whole(packet, later) and asks_honestly(packet, later)
  } by {
    sign_off_history.delaying(packet, earlier, later)
  }

  @packets.extend(sent)
}

proof fn register_stays_genuine(register: Register, earlier: Devices, later: Devices) {
  require is_genuine(register, earlier), none_forgets(earlier, later)

  claim is_genuine(register, later)
}

proof fn news_stays_genuine(news: News, earlier: Devices, later: Devices) {
  require is_genuine_news(news, earlier), none_forgets(earlier, later)

  claim is_genuine_news(news, later)
}

proof fn learned_news_is_genuine(news: News, register: Register, devices: Devices) {
  require is_genuine(register, devices), has_learned_copies(register, news)

  claim is_genuine_news(news, devices)
}

proof fn genuine_news_fits(news: News, register: Register, devices: Devices) {
  require is_genuine_news(news, devices), is_genuine(register, devices)

  claim fits(news, register)
}

// This is what the proof of agreement needs of two registers.
pub proof fn ids_are_unique(crew: Crew, a: Str, b: Str) {
  require crew.devices.has(a), crew.devices.has(b)

  claim are_consistent(crew.devices[a].node.register, crew.devices[b].node.register)

  one = crew.devices[a].node.register
  other = crew.devices[b].node.register
  prove is_genuine(one, crew.devices) and is_genuine(other, crew.devices)
  prove every id, report in one.reports {
    if other.reports.has(id) { is_copy(report, other.reports[id]) }
  }
}
