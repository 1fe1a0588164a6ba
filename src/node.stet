// The rules that each device follows. It saves what it learns before it shows, confirms or sends
// it.
import ./history { DeviceName, History, ReportId }
import ./journal
import ./locks {
  Locks, Refusal, Safety, awaited_word, is_safe, locks_in, must_refuse, refusal_for, safety_of,
}
import ./register { News, Register, Word }
import ./report { Deed, Report }
import ./status { Status, shows_isolation, status_of }

// A message may be lost, delayed or repeated, but it isn't altered.
pub port Radio {
  send(to: Str, message: Message)
}

// Every message says which reports its sender knows of, so that doubt spreads as reports do.
pub data Message { news: News, request: Request? = none }

// Asks for any reports but those that are held, and for the word that's awaited.
pub data Request { from: DeviceName, held: History, awaited: List<Word> = [] }

pub data Stopped {}

pub type Node {
  pub readonly name: DeviceName,
  pub readonly peers: List<DeviceName>,
  pub readonly register: Register,
  // Set when a save fails. The node may have dropped a restoration, and can't tell what its journal
  // now holds, so it does nothing more. Start a new one.
  pub readonly is_stopped: Bool = false,
}
  claim every method { @name == old @name and @peers == old @peers }

  // These cover any method that's added later, which the proofs in src/model/ wouldn't call.
  claim every method { keeps_all(old @register, @register) }
  claim every method {
    if not identical(@register, old @register) { journal.save returned _ }
  }
  claim every method { @is_stopped == (old @is_stopped or journal.save failed _) }
  claim every pub method {
    if old @is_stopped { journal.save never called and Radio.send never called }
  }

// Starts a device for the first time, or after a crash.
pub fn Node.start(name: Str, peers: [DeviceName]) -> Node {
  claim if succeeds {
    last journal.recover returned entries and is_replay_of(result.register, entries)
  }

  claim fails == journal.recover failed _
  claim if succeeds {
    result.name == name and result.peers == peers and not result.is_stopped
  }

  Node { name, peers, register: replay(journal.recover()) }
}

fn replay(entries: [News]) -> Register {
  claim is_replay_of(result, entries)

  var register = Register.new()
  for news in entries { register.merge(news) }
  register
}

// The next four terms are about one running node, whose reports stay identical. Each has a looser
// one in src/model/copies.stet, which still holds across a restart.

// The register has all that's in these entries, with each report unchanged, and nothing else.
pub spec fn is_replay_of(register: Register, entries: [News]) -> Bool {
  holds_no_others = every _, report in register.reports {
    any news in entries {
      any saved in news.reports { identical(saved, report) }
    }
  }

  knows_just_those = every id: ReportId {
    register.known.has(id) == any news in entries { news.reveals(id) }
  }

  has_no_other_word = every word in register.word {
    any news in entries { news.has_word(word) }
  }

  (every news in entries { has_learned(register, news) })
    and holds_no_others
    and knows_just_those
    and has_no_other_word
}

// The register holds a report for each one that's enclosed, and has the rest of the news too.
pub spec fn has_learned(register: Register, news: News) -> Bool {
  holds_its_reports = every report in news.reports { register.reports.has(report.id) }
  knows_what_it_knew = every id: ReportId {
    if news.known.has(id) { register.known.has(id) }
  }

  has_its_word = every word: Word {
    if news.has_word(word) { register.word.has(word) }
  }

  holds_its_reports and knows_what_it_knew and has_its_word
}

// The later register has all that the earlier one did, with each report unchanged.
pub spec fn keeps_all(earlier: Register, later: Register) -> Bool {
  keeps_reports = every id, report in earlier.reports {
    later.reports.has(id) and identical(later.reports[id], report)
  }

  keeps_knowledge = every id: ReportId {
    if earlier.known.has(id) { later.known.has(id) }
  }

  keeps_reports and keeps_knowledge and every word in earlier.word { later.word.has(word) }
}

// Whatever the later register has that the earlier one didn't came from this news, unchanged.
pub spec fn gains_only(earlier: Register, later: Register, news: News) -> Bool {
  holds_no_others = every id, report in later.reports {
    earlier.reports.has(id) or any enclosed in news.reports { identical(enclosed, report) }
  }

  knows_no_others = every id: ReportId {
    if later.known.has(id) { earlier.known.has(id) or news.reveals(id) }
  }

  has_no_other_word = every word in later.word { earlier.word.has(word) or news.has_word(word) }
  holds_no_others and knows_no_others and has_no_other_word
}

// The news has just the awaited word that's this device's own, or that it has been told.
pub spec fn gives_word(news: News, request: Request, name: Str, register: Register) -> Bool {
  every word: Word {
    is_own = word.from == name and register.reports.has(word.lock)
    news.has_word(word) == (request.awaited.has(word) and (is_own or register.word.has(word)))
  }
}

// One message has been sent to each of these devices, and no others.
pub spec fn has_told_each(peers: [DeviceName]) -> Bool {
  Radio.send.calls.size == peers.size
    and every at, call in Radio.send.calls { call.args.to == peers[at] }
}

pub fn Node.status(self, circuit: Str) -> Status {
  claim if result is :isolated(id) { not @is_stopped and shows_isolation(@register, circuit, id) }
  claim if not @is_stopped { result == status_of(@register, circuit) }

  if @is_stopped { :possibly_live(:device_down) } else { status_of(@register, circuit) }
}

pub fn Node.locks(self) -> Locks {
  claim if @is_stopped { result.is_empty() } else { identical(result, locks_in(@register)) }

  if @is_stopped { Locks() } else { locks_in(@register) }
}

pub fn Node.safety(self, circuit: Str) -> Safety {
  claim if result is :safe(lock) {
    not @is_stopped and lock.author == @name and is_safe(@register, @peers, circuit, lock)
  }

  claim if not @is_stopped { result == safety_of(@register, @name, @peers, circuit) }

  if @is_stopped { :no_lock } else { safety_of(@register, @name, @peers, circuit) }
}

// Records an electrician's report, and tells the peers. Returning it confirms that it's saved.
pub fn Node.record(edit self, deed: Deed, clock: Moment) -> Report {
  spec is_refused = must_refuse(old @register, old @name, old @peers, deed)

  // It's the report that was asked for, under a new id, and its history is what the device held.
  claim if succeeds {
    result.records(deed)
      and result.clock == clock
      and result.id.author == @name
      and not (old @register).known.has(result.id)
  }

  claim if succeeds {
    every id: ReportId { result.history.has(id) == (old @register).reports.has(id) }
  }

  // It saves one entry, which has that report and what the device knew of, and learns just that.
  claim journal.save.calls.size <= 1
  claim if succeeds {
    last journal.save(saved) returned _
      and saved.reports.size == 1
      and identical(saved.reports[0], result)
      and identical(saved.known, old @register.known)
      and saved.word is none
  }

  claim if succeeds { @register.reports.has(result.id) } else { @is_stopped or is_refused }
  claim if succeeds {
    last journal.save(saved) returned _ and gains_only(old @register, @register, saved)
  } else {
    identical(@register, old @register)
  }

  // Only after that save, it sends each peer one message, which announces the report.
  claim if succeeds { has_told_each(@peers) } else { Radio.send never called }
  claim before Radio.send(_, message) {
    last journal.save(saved) returned _ and announces(message, deed, saved, old @register)
  }

  // It fails exactly when the rules for locks refuse it, or this save or an earlier one has failed.
  claim fails == (old @is_stopped or is_refused or journal.save failed _)
  claim if is_refused { journal.save never called }
  claim if is_refused and not old @is_stopped {
    fails Refusal(reason) and refusal_for(old @register, @name, @peers, deed) == reason
  }

  if @is_stopped { fail Stopped {} }
  if refusal_for(@register, @name, @peers, deed) is some(refusal) { fail refusal }
  report = @register.draft(@name, deed, clock)
  news = News { reports: [report], known: @register.known }
  message = announcement(deed, news, @register)
  @learn(news)
  for peer in @peers { Radio.send(peer, message) }
  report
}

// The message for a new report is the entry that saves it. A sign-off's also has every report that
// the device held before, since whoever signs off may be gone before anyone can ask him for those.
pub spec fn announces(message: Message, deed: Deed, entry: News, before: Register) -> Bool {
  opaque

  message.request is none
    and if deed is :signed_off {
      identical(message.news.reports, before.reports.values() + entry.reports)
        and identical(message.news.known, entry.known)
        and message.news.word is none
    } else {
      identical(message.news, entry)
    }
}

fn announcement(deed: Deed, entry: News, before: Register) -> Message {
  claim announces(result, deed, entry, before)

  if deed is not :signed_off { return Message { news: entry } }
  Message { news: News { reports: before.reports.values() + entry.reports, known: entry.known } }
}

// Call this every few seconds. Nothing else is retried, so it's what makes up for lost messages.
pub fn Node.ask_peers(self) {
  claim fails == @is_stopped
  claim if succeeds { has_told_each(@peers) } else { Radio.send never called }

  // It asks for all but the reports that it holds and for the word that it needs, and says which
  // reports it knows of.
  claim before Radio.send(_, message) {
    message.request is some(request)
      and request.from == @name
      and identical(request.held, @register.held)
      and request.awaited == awaited_word(@register, @peers)
      and identical(message.news.known, @register.known)
      and message.news.reports.is_empty()
      and message.news.word is none
  }

  if @is_stopped { fail Stopped {} }
  request = Request { from: @name, held: @register.held, awaited: awaited_word(@register, @peers) }
  message = Message { news: News { known: @register.known }, request }
  for peer in @peers { Radio.send(peer, message) }
}

pub fn Node.receive(edit self, message: Message) {
  claim if succeeds { has_learned(@register, message.news) } else { @is_stopped }
  claim gains_only(old @register, @register, message.news)
  claim if not identical(@register, old @register) {
    last journal.save(saved) returned _ and identical(saved, message.news)
  }

  claim fails == (old @is_stopped or journal.save failed _)
  claim before Radio.send(_, _) { journal.save never called or journal.save returned _ }

  // It answers once, exactly when it's asked by a peer that lacks one of its reports, or awaits
  // word that it can give.
  claim if succeeds {
    is_owed = message.request is some(request)
      and ((any id, _ in @register.reports { not request.held.has(id) })
        or any word in request.awaited { @register.vouches_for(@name, word) })
    Radio.send.calls.size == if is_owed { 1 } else { 0 }
  } else {
    Radio.send never called
  }

  // The answer goes to that peer, and has all that it lacks, however much that is.
  claim every Radio.send(to, answer) returned _ {
    message.request is some(request)
      and to == request.from
      and answer.news.catches_up(request.held, @register)
      and gives_word(answer.news, request, @name, @register)
      and answer.request is none
  }

  if @is_stopped { fail Stopped {} }
  if not @register.covers(message.news) { @learn(message.news) }

  request = message.request else return
  var answer = @register.news_for(request.held)

  // Word only goes out with all that this device knows of. So whoever gets it also learns of any
  // restoration that was made before the lock arrived.
  given = request.awaited.filter(word => @register.vouches_for(@name, word))
  if answer.reports.is_empty() and given.is_empty() { return }
  if not given.is_empty() { answer.word = given }
  Radio.send(request.from, Message { news: answer })
}

// News that only reveals a missing report is saved too, or a restart would bring back an isolation
// that the gap withdrew.
fn Node.learn(edit self, news: News) {
  claim before Register.merge(_, merged) {
    last journal.save(saved) returned _ and identical(saved, merged)
  }

  journal.save(news) catch _ {
    @is_stopped = true
    fail Stopped {}
  }

  @register.merge(news)
}
