// Why a sign-off never leaves a gap in its history: each message that has one has all of that
// history which its receiver lacks, and a message is saved whole or not at all.
import /src/history { ReportId }
import /src/node { Message, announces, gains_only, keeps_all }
import /src/register { News, Register }
import /src/report { Deed }
import ./copies { gains_only_copies, has_learned_copies, keeps_copies }
import ./crew { Devices, none_forgets }
import ./device { Packet, is_answer_to, is_request_from }

// The register holds every report in the history of each sign-off that it holds.
pub spec fn has_whole_sign_offs(register: Register) -> Bool {
  opaque

  every _, report in register.reports {
    every id: ReportId {
      if report.action == :signed_off and report.history.has(id) { register.reports.has(id) }
    }
  }
}

// Every report in the history of an enclosed sign-off is either enclosed too, or in the register.
pub spec fn arrives_whole(news: News, register: Register) -> Bool {
  opaque

  every report in news.reports {
    every id: ReportId {
      if report.action == :signed_off and report.history.has(id) {
        register.reports.has(id) or any enclosed in news.reports { enclosed.id == id }
      }
    }
  }
}

// The packet's sign-offs would arrive whole at the device that it's for.
pub spec fn would_arrive_whole(packet: Packet, devices: Devices) -> Bool {
  opaque

  not devices.has(packet.to) or arrives_whole(packet.message.news, devices[packet.to].node.register)
}

// Any request in the packet lists only reports that its sender holds, so an answer can leave them
// out.
pub spec fn asks_honestly(packet: Packet, devices: Devices) -> Bool {
  opaque

  request = packet.message.request else return true
  not devices.has(request.from) or every id: ReportId {
    if request.held.has(id) { devices[request.from].node.register.reports.has(id) }
  }
}

// The news has either no sign-off, or all that the register holds.
pub spec fn hands_over_if_signing_off(news: News, register: Register) -> Bool {
  (every report in news.reports { report.action != :signed_off }) or news.hands_over(register)
}

pub proof fn taking_news_in(earlier: Register, later: Register, news: News) {
  require keeps_copies(earlier, later), gains_only_copies(earlier, later, news)
  require has_learned_copies(later, news) or keeps_copies(later, earlier)

  claim if has_whole_sign_offs(earlier) and arrives_whole(news, earlier) {
    has_whole_sign_offs(later)
  }
}

pub proof fn announcing(packet: Packet, register: Register, devices: Devices) {
  require has_whole_sign_offs(register), hands_over_if_signing_off(packet.message.news, register)
  require packet.message.request is none

  claim would_arrive_whole(packet, devices) and asks_honestly(packet, devices)
}

pub proof fn asking(packet: Packet, name: Str, devices: Devices) {
  require devices.has(name), devices[name].node.name == name
  require is_request_from(packet.message, devices[name].node)

  claim would_arrive_whole(packet, devices) and asks_honestly(packet, devices)
}

pub proof fn answering(answer: Packet, asked: Packet, register: Register, devices: Devices) {
  require has_whole_sign_offs(register), asks_honestly(asked, devices)
  require is_answer_to(asked.message, register, answer)

  claim would_arrive_whole(answer, devices) and asks_honestly(answer, devices)
}

// A packet may be delivered long after it's sent, but by then devices only hold more.
pub proof fn delaying(packet: Packet, earlier: Devices, later: Devices) {
  require would_arrive_whole(packet, earlier), asks_honestly(packet, earlier)
  require none_forgets(earlier, later)

  claim would_arrive_whole(packet, later) and asks_honestly(packet, later)
}

// What a node sends for a new report is all in the register that has learned that report.
pub proof fn announcement_is_held(
  message: Message,
  deed: Deed,
  entry: News,
  earlier: Register,
  later: Register,
) {
  require announces(message, deed, entry, earlier)
  require entry.reports.size == 1, entry.reports[0].records(deed), entry.word is none
  require not earlier.reports.has(entry.reports[0].id)
  require keeps_all(earlier, later),
    has_learned_copies(later, entry),
    gains_only(earlier, later, entry)

  claim message.request is none and hands_over_if_signing_off(message.news, later)
  claim has_learned_copies(later, message.news) and message.news.word is none
}
