// Why a sign-off never leaves a gap in its history: each message that has one has all of that
// history which its receiver lacks, and a message is saved whole or not at all.
import /src/history { ReportId }
import /src/node { Message, announces, gains_only, keeps_all }
import /src/register { News, Register }
import /src/report { Deed }
import ./copies { gains_only_copies, has_learned_copies, keeps_copies }
import ./crew { Devices, none_forgets }
import ./device { Packet, is_answer_to, is_request_from }

// The register holds every report in the history of each sign-off that it holds.
pub spec fn has_whole_sign_offs(register: Register) -> Bool {
  opaque

  every _, report in register.reports {
    every id: ReportId {
      if report.action == :signed_off and report.history.has(id) { register.reports.has(id) }
    }
  }
}

// Every report in the history of an enclosed sign-off is either enclosed too, or in the register.
pub spec fn arrives_whole(news: News, register: Register) -> Bool {
  opaque

  every report in news.reports {
    every id: ReportId {
      if report.action == :signed_off and report.history.has(id) {
        register.reports.has(id) or any enclosed in news.reports { enclosed.id == id }
      }
    }
  }
}

// The packet's sign-offs would arrive whole, and any request lists only what its sender holds.
pub spec fn is_complete(packet: Packet, devices: Devices) -> Bool {
  opaque

  is_honest = if packet.message.request is some(request) and devices.has(request.from) {
    every id: ReportId {
      if request.held.has(id) { devices[request.from].node.register.reports.has(id) }
    }
  } else {
    true
  }

  is_honest
    and (not devices.has(packet.to)
      or arrives_whole(packet.message.news, devices[packet.to].node.register))
}

// The message asks for nothing, and has either no sign-off or all that the register holds.
pub spec fn is_announcement(message: Message, register: Register) -> Bool {
  has_no_sign_off = every report in message.news.reports { report.action != :signed_off }
  message.request is none and (has_no_sign_off or message.news.hands_over(register))
}

pub proof fn taking_news_in(earlier: Register, later: Register, news: News) {
  require keeps_copies(earlier, later), gains_only_copies(earlier, later, news)
  require has_learned_copies(later, news) or keeps_copies(later, earlier)

  claim if has_whole_sign_offs(earlier) and arrives_whole(news, earlier) {
    has_whole_sign_offs(later)
  }
}

pub proof fn announcing(packet: Packet, register: Register, devices: Devices) {
  require has_whole_sign_offs(register), is_announcement(packet.message, register)

  claim is_complete(packet, devices)
}

pub proof fn asking(packet: Packet, name: Str, devices: Devices) {
  require devices.has(name), devices[name].node.name == name
  require is_request_from(packet.message, devices[name].node)

  claim is_complete(packet, devices)
}

pub proof fn answering(answer: Packet, asked: Packet, register: Register, devices: Devices) {
  require has_whole_sign_offs(register), is_complete(asked, devices)
  require is_answer_to(asked.message, register, answer)

  claim is_complete(answer, devices)
}

pub proof fn packet_stays_complete(packet: Packet, earlier: Devices, later: Devices) {
  require is_complete(packet, earlier), none_forgets(earlier, later)

  claim is_complete(packet, later)
}

pub proof fn announcement_is_held(
  message: Message,
  deed: Deed,
  entry: News,
  earlier: Register,
  later: Register,
) {
  require announces(message, deed, entry, earlier)
  require entry.reports.size == 1, entry.reports[0].records(deed), entry.word is none
  require not earlier.reports.has(entry.reports[0].id)
  require keeps_all(earlier, later),
    has_learned_copies(later, entry),
    gains_only(earlier, later, entry)

  claim is_announcement(message, later)
  claim has_learned_copies(later, message.news) and message.news.word is none
}
