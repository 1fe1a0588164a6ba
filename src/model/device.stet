// A real node with its disk, and the proof that no power cut makes it forget anything. It restarts
// straight after a crash, since a device that stays down is just one that nothing reaches.
import /src/history { DeviceName, ReportId }
import /src/journal { Storage, holds, is_whole }
import /src/locks { must_refuse, refusal_for }
import /src/node { Message, Node, Radio, announces, gains_only, has_learned, keeps_all }
import /src/register { News, Register }
import /src/report { Deed, Report }
import ./copies {
  fits, gains_only_copies, has_learned_copies, has_unique_ids, holds_copy, is_copy_of_journal,
  keeps_copies,
}
import ./disk { Disk, has_new_entry }
import ./protection { backs_word, respects_locks, takes_word_from }
import ./sign_off_as_word { restores_before_leaving }
import ./sign_off_history { arrives_whole, hands_over_if_signing_off, has_whole_sign_offs }

// The power fails after this many bytes of a save, and then during each of these restarts.
pub data PowerCut { during_save: Size, during_restarts: List<Size> = [] }

pub data Packet { to: DeviceName, message: Message }

type Outbox { packets: List<Packet> = [] }

Outbox is Radio {
  fn send(edit self, to: Str, message: Message) { @packets.push(Packet { to, message }) }
}

pub type Device { pub readonly node: Node, disk: Disk, entries: ProofOnly<List<News>> }
  // What the node has in memory is exactly what's on its disk.
  claim not @node.is_stopped
  claim holds(@disk.contents, @entries) and is_whole(@disk.contents)
  claim is_copy_of_journal(@node.register, @entries)

  // It can always start again, and has lost nothing when it does.
  claim every method {
    succeeds and keeps_copies(old @node.register, @node.register)
  }
  claim every method {
    @node.name == old @node.name and @node.peers == old @node.peers
  }

pub fn Device.new(name: Str, peers: [DeviceName]) -> Device {
  claim succeeds and result.node.name == name and result.node.peers == peers
  claim succeeds
    and result.node.register.reports.is_empty()
    and result.node.register.word.is_empty()
    and every id: ReportId { not result.node.register.known.has(id) }

  var disk = Disk {}
  node = start(edit disk, name, peers, [], proof_only([]))
  Device { node, disk, entries: proof_only([]) }
}

// Crashes and restarts. It gains nothing by that, either.
pub fn Device.restart(edit self) {
  claim keeps_copies(@node.register, old @node.register)

  started = start(edit @disk, @node.name, @node.peers, [], @entries)
  proof copies.same_entries_give_the_same(@node.register, started.register, @entries)
  @node = started
}

// Returns the report if it's confirmed, and all that the node sent, even if it then lost power.
pub fn Device.record(
  edit self,
  deed: Deed,
  clock: Moment,
  cut: PowerCut?,
) -> (Report?, List<Packet>) {
  spec before = old @node.register
  spec is_refused = must_refuse(before, old @node.name, old @node.peers, deed)

  // A crash can't make it use an id again.
  claim every id, _ in @node.register.reports {
    before.reports.has(id) or (id.author == @node.name and not before.known.has(id))
  }

  claim every id: ReportId {
    if @node.register.known.has(id) { before.known.has(id) or @node.register.reports.has(id) }
  }

  // Not even a report that isn't confirmed gets past a refusal.
  claim if is_refused { keeps_copies(@node.register, before) }
  claim respects_locks(@node.name, before, @node.register)
  claim if not @node.peers.is_empty() and restores_before_leaving(@node.name, before) {
    restores_before_leaving(@node.name, @node.register)
  }

  claim every word in @node.register.word { before.word.has(word) }
  claim succeeds and every packet in result.1 { packet.message.news.word is none }

  claim if has_whole_sign_offs(before) { has_whole_sign_offs(@node.register) }
  claim succeeds and every packet in result.1 {
    packet.message.request is none
      and hands_over_if_signing_off(packet.message.news, @node.register)
  }

  // Whatever it confirms or sends is on its disk.
  claim succeeds and (result.0 is none) == (cut is not none or is_refused)
  claim succeeds and if result.0 is some(report) { holds_copy(@node.register, report) }
  claim succeeds
    and every packet in result.1 { has_learned_copies(@node.register, packet.message.news) }

  spec was = @disk.contents
  @disk.cut_after = cut?.during_save
  (news, confirmed, sent) = call_record(edit @node, edit @disk, deed, clock, @entries)
  @entries = carry_on(
    edit @node,
    edit @disk,
    cut,
    proof_only(Attempt { register: before, contents: was, entries: @entries, news }),
  )
  proof protection.allowed_news_respects_locks(@node.name, before, @node.register, news)
  proof sign_off_history.taking_news_in(before, @node.register, news)
  proof if not @node.peers.is_empty() {
    sign_off_as_word.writing_a_report(@node.name, before, @node.register, news)
  }

  prove every packet in sent {
    packet.message.request is none
      and hands_over_if_signing_off(packet.message.news, @node.register)
      and has_learned_copies(@node.register, packet.message.news)
      and packet.message.news.word is none
  } by {
    sign_off_history.announcement_is_held(packet.message, deed, news, before, @node.register)
  }

  (confirmed, sent)
}

// Returns all that the node sent, even if it then lost power.
pub fn Device.receive(edit self, message: Message, cut: PowerCut?) -> List<Packet> {
  spec before = old @node.register
  proved require fits(message.news, @node.register)
  claim gains_only_copies(before, @node.register, message.news)
  claim if cut is none { has_learned_copies(@node.register, message.news) }
  claim takes_word_from(before, @node.register, message.news)
  claim if has_whole_sign_offs(before) and arrives_whole(message.news, before) {
    has_whole_sign_offs(@node.register)
  }

  // Whatever it sends is on its disk.
  claim succeeds
    and every packet in result { has_learned_copies(@node.register, packet.message.news) }
  claim succeeds
    and every packet in result { backs_word(@node.name, @node.register, packet.message.news) }

  claim succeeds and if cut is none { is_answered(message, @node.register, result) }
  claim succeeds and every packet in result { is_answer_to(message, @node.register, packet) }

  spec was = @disk.contents
  @disk.cut_after = cut?.during_save
  sent = call_receive(edit @node, edit @disk, message, @entries)
  @entries = carry_on(
    edit @node,
    edit @disk,
    cut,
    proof_only(Attempt { register: before, contents: was, entries: @entries, news: message.news }),
  )
  proof sign_off_history.taking_news_in(before, @node.register, message.news)
  sent
}

pub fn Device.ask_peers(self) -> List<Packet> {
  claim succeeds
    and every packet in result { has_learned_copies(@node.register, packet.message.news) }
  claim succeeds and every packet in result { packet.message.news.word is none }
  claim succeeds and result.size == @node.peers.size and every at, packet in result {
    packet.to == @node.peers[at] and is_request_from(packet.message, @node)
  }

  var outbox = Outbox {}
  with Radio = edit outbox { @node.ask_peers() }
  outbox.packets
}

pub spec fn is_request_from(message: Message, node: Node) -> Bool {
  message.request is some(request)
    and request.from == node.name
    and identical(request.held, node.register.held)
    and message.news.reports.is_empty()
}

pub spec fn is_answer_to(message: Message, register: Register, answer: Packet) -> Bool {
  message.request is some(request)
    and answer.to == request.from
    and answer.message.news.catches_up(request.held, register)
    and answer.message.request is none
}

// If the message is a request, its sender either lacks nothing or is sent all that it lacks.
pub spec fn is_answered(message: Message, register: Register, sent: [Packet]) -> Bool {
  request = message.request else return true
  if sent.is_empty() {
    return every id, _ in register.reports { request.held.has(id) }
  }

  sent.size == 1 and is_answer_to(message, register, sent[0])
}

// What a device had before a call, and the news that the call may have tried to save.
spec data Attempt { register: Register, contents: List<u8>, entries: List<News>, news: News }

// The disk has one more entry or none, and unless the node has stopped, it has learned just that.
spec fn Attempt.led_to(self, node: Node, disk: Disk) -> Bool {
  if has_new_entry(@contents, disk.contents) {
    holds(disk.contents, @entries + [@news])
      and (node.is_stopped
        or (keeps_all(@register, node.register)
          and has_learned(node.register, @news)
          and gains_only(@register, node.register, @news)))
  } else {
    holds(disk.contents, @entries)
      and (node.is_stopped
        or (is_whole(disk.contents)
          and identical(node.register, @register)
          and has_learned(@register, @news)))
  }
}

// Also returns the news that the node set out to save, which is empty if it refuses.
fn call_record(
  edit node: Node,
  edit disk: Disk,
  deed: Deed,
  clock: Moment,
  entries: ProofOnly<List<News>>,
) -> (News, Report?, List<Packet>) {
  spec before = old node.register
  spec is_refused = must_refuse(before, old node.name, old node.peers, deed)
  proved require holds(disk.contents, entries) and is_whole(disk.contents) and not node.is_stopped
  claim node.name == old node.name and node.peers == old node.peers
  claim node.is_stopped == (old disk.cut_after is not none and not is_refused)
  claim (result.1 is none) == (node.is_stopped or is_refused)
  claim Attempt { register: before, contents: old disk.contents, entries, news: result.0 }.led_to(
    node, disk,
  )
  claim result.0.reports.size == (if is_refused { 0 } else { 1 })
    and every report in result.0.reports {
      report.id.author == node.name
        and report.records(deed)
        and not before.known.has(report.id)
        and (every id: ReportId { report.history.has(id) == before.reports.has(id) })
        and (result.1 is none or identical(result.1, some(report)))
    }

  claim result.0.word is none
  claim every id: ReportId {
    if result.0.reveals(id) {
      before.known.has(id) or (not is_refused and id == result.0.reports[0].id)
    }
  }

  claim every packet in result.2 {
    result.1 is not none and announces(packet.message, deed, result.0, before)
  }

  draft = node.register.draft(node.name, deed, clock)
  is_allowed = refusal_for(node.register, node.name, node.peers, deed) is none
  prove is_allowed == not is_refused
  news = if is_allowed { News { reports: [draft], known: node.register.known } } else { News {} }
  var outbox = Outbox {}
  confirmed: Report? = with Storage = edit disk, Radio = edit outbox {
    node.record(deed, clock) catch _ { none }
  }

  (news, confirmed, outbox.packets)
}

fn call_receive(
  edit node: Node,
  edit disk: Disk,
  message: Message,
  entries: ProofOnly<List<News>>,
) -> List<Packet> {
  proved require holds(disk.contents, entries) and is_whole(disk.contents) and not node.is_stopped
  claim node.name == old node.name and node.peers == old node.peers
  claim if node.is_stopped { old disk.cut_after is not none }
  claim Attempt {
    register: old node.register,
    contents: old disk.contents,
    entries,
    news: message.news,
  }.led_to(node, disk)

  claim every packet in result {
    not node.is_stopped and has_learned_copies(node.register, packet.message.news)
  }

  claim every packet in result { backs_word(node.name, node.register, packet.message.news) }
  claim every packet in result { is_answer_to(message, node.register, packet) }
  claim if not node.is_stopped { is_answered(message, node.register, result) }

  var outbox = Outbox {}
  with Storage = edit disk, Radio = edit outbox {
    node.receive(message) catch _ {}  // The node has stopped, which `carry_on` handles.
  }

  outbox.packets
}

// Restarts the node if it has stopped, and returns the entries that are on the disk now.
fn carry_on(
  edit node: Node,
  edit disk: Disk,
  cut: PowerCut?,
  attempt: ProofOnly<Attempt>,
) -> ProofOnly<List<News>> {
  spec before = attempt.register
  proved require is_copy_of_journal(before, attempt.entries) and fits(attempt.news, before)
  proved require attempt.led_to(node, disk)
  claim succeeds and holds(disk.contents, result) and is_copy_of_journal(node.register, result)
  claim is_whole(disk.contents) and not node.is_stopped
  claim node.name == old node.name and node.peers == old node.peers
  claim keeps_copies(before, node.register)
    and gains_only_copies(before, node.register, attempt.news)
  claim takes_word_from(before, node.register, attempt.news)
  claim has_learned_copies(node.register, attempt.news) or keeps_copies(node.register, before)
  claim if not old node.is_stopped {
    identical(node, old node) and has_learned_copies(node.register, attempt.news)
  }

  spec is_written = has_new_entry(attempt.contents, disk.contents)
  entries: ProofOnly<List<News>> =
    proof_only(if is_written { attempt.entries + [attempt.news] } else { attempt.entries })
  if node.is_stopped {
    node = start(edit disk, node.name, node.peers, cut?.during_restarts else [], entries)
  } else {
    proof copies.learning_is_saved(before, node.register, attempt.entries, attempt.news)
  }

  proof if is_written {
    copies.one_more_entry(before, node.register, attempt.entries, attempt.news)
  } else {
    copies.same_entries_give_the_same(before, node.register, attempt.entries)
  }

  entries
}

// Starts a node once for each power cut, and then once more with the power on.
fn start(
  edit disk: Disk,
  name: Str,
  peers: [DeviceName],
  cuts: [Size],
  entries: ProofOnly<List<News>>,
) -> Node {
  proved require holds(disk.contents, entries) and has_unique_ids(entries)
  claim succeeds and result.name == name and result.peers == peers and not result.is_stopped
  claim holds(disk.contents, entries) and is_whole(disk.contents)
  claim if succeeds { is_copy_of_journal(result.register, entries) }

  for count in cuts {
    disk.cut_after = count
    started = start_once(edit disk, name, peers, entries) catch _ { continue }
    return started
  }

  disk.cut_after = none
  start_once(edit disk, name, peers, entries)
}

fn start_once(
  edit disk: Disk,
  name: Str,
  peers: [DeviceName],
  entries: ProofOnly<List<News>>,
) -> Node {
  proved require holds(disk.contents, entries) and has_unique_ids(entries)
  claim holds(disk.contents, entries)
  claim if succeeds {
    result.name == name and result.peers == peers and not result.is_stopped
  } else {
    old disk.cut_after is not none
  }

  claim if succeeds {
    is_whole(disk.contents) and is_copy_of_journal(result.register, entries)
  }

  with Storage = edit disk { Node.start(name, peers) }
}
