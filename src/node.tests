import ./helpers { write }
import ./journal { Storage }
import ./sim/disk { SimulatedDisk }

// Keeps what the node under test sends.
type Listener { heard: List<(Text, Message)> = [] }

Listener is Radio {
  fn send(edit self, to: Str, message: Message) { @heard.push((to, message)) }
}

with Storage = SimulatedDisk {}, Radio = Listener {}

const now = Moment.epoch()

fn start_ann() -> Node { Node.start("ann", ["bob", "cy"]) }

test "a report goes to every peer, and is still there after a restart" {
  var ann = start_ann()
  report = ann.record(:isolated("oven"), now)
  message = Message { news: News { reports: [report] } }
  expect Radio.heard == [("bob", message), ("cy", message)]

  ann = start_ann()
  expect ann.status("oven") == :isolated(report.id)
  expect ann.record(:restored("oven"), now).id.number == 2
}

test "a restart brings back the same register, with each history and clock time" {
  var ann = start_ann(), bob = Register.new()
  write(edit bob, "bob", :isolated)
  early = write(edit bob, "bob", :restored, clock: now + 1h)
  ann.receive(Message { news: News { reports: [early] } })
  _ = ann.record(:isolated("oven"), now + 1us)
  _ = ann.record(:restored("lights"), now - 1h)
  expect start_ann().register == ann.register
}

test "a request is answered only if its sender lacks something" {
  var ann = start_ann()
  report = ann.record(:isolated("oven"), now)
  Radio.heard.clear()

  ann.receive(Message { news: News {}, request: Request { from: "bob", held: ann.register.held } })
  ann.receive(Message { news: News {}, request: Request { from: "cy", held: History.new() } })
  answer = News { reports: [report], known: ann.register.known }
  expect Radio.heard == [("cy", Message { news: answer })]
}

test "each peer is asked for all but what's held, and is told of what's only known" {
  var ann = start_ann(), bob = Register.new()
  _ = ann.record(:isolated("oven"), now)
  held = copy ann.register.held
  write(edit bob, "bob", :restored)
  ann.receive(Message { news: News { known: bob.known } })
  Radio.heard.clear()

  ann.ask_peers()
  request = Request { from: "ann", held }
  message = Message { news: News { known: ann.register.known }, request }
  expect Radio.heard == [("bob", message), ("cy", message)] and message.news.known != held
}

test "a repeated message is saved once" {
  var ann = start_ann(), bob = Register.new()
  message = Message { news: News { reports: [write(edit bob, "bob", :isolated)] } }
  ann.receive(message)
  ann.receive(message)
  expect Storage.append.calls.size == 1
}

test "a restart doesn't bring back an isolation that was withdrawn for a gap" {
  var ann = start_ann(), bob = Register.new()
  _ = ann.record(:isolated("oven"), now)
  write(edit bob, "bob", :restored)
  ann.receive(Message { news: News { known: bob.known } })
  expect start_ann().status("oven") == :possibly_live(:missing_reports)
}

test "a node that can't save a restoration stops showing the isolation, and does nothing more" {
  var ann = start_ann(), bob = Register.new()
  _ = ann.record(:isolated("oven"), now)
  message = Message { news: News { reports: [write(edit bob, "bob", :restored)] } }
  Radio.heard.clear()

  Storage.tear = 50
  if each(true, false) {
    expect ann.receive(message) fails Stopped {}
  } else {
    expect ann.record(:restored("oven"), now) fails Stopped {}
  }

  expect ann.status("oven") == :possibly_live(:device_down)
  expect ann.record(:isolated("oven"), now) fails Stopped {}
  expect ann.receive(message) fails Stopped {}
  expect ann.ask_peers() fails Stopped {}
  expect Radio.heard.is_empty() and Storage.append.calls.size == 2
}

test "the number of an unconfirmed report is used again only if that report wasn't kept" {
  (kept, next_number) = each((0, 1), (99, 1), (100, 2))
  var ann = start_ann()
  Storage.tear = kept
  expect ann.record(:restored("oven"), now) fails Stopped {}

  ann = start_ann()
  expect ann.record(:isolated("oven"), now).id.number == next_number
}

test "a refusal saves nothing, sends nothing and uses no number" {
  var ann = start_ann()
  expect ann.record(:locked("oven"), now) fails Refusal.possibly_live
  expect Radio.heard.is_empty() and Storage.append.calls.is_empty()
  expect ann.record(:isolated("oven"), now).id.number == 1
}

test "word is asked for until it's in, even after a restart, and is no use for a later lock" {
  var ann = start_ann()
  _ = ann.record(:isolated("oven"), now)
  first = ann.record(:locked("oven"), now).id
  message = Message { news: News { word: [Word { lock: first, from: "bob" }] } }
  ann.receive(message)
  ann.receive(message)
  expect Storage.append.calls.size == 3

  ann = start_ann()
  ann.ask_peers()
  expect Radio.heard.last()?.1.request?.awaited == [Word { lock: first, from: "cy" }]

  _ = ann.record(:unlocked("oven"), now)
  second = ann.record(:locked("oven"), now).id
  ann.ask_peers()
  expect Radio.heard.last()?.1.request?.awaited
    == ann.peers.map(from => Word { lock: second, from })
}

test "a device gives its own word only for a lock that it holds, and passes on what it was told" {
  var ann = start_ann(), bob = Register.new()
  held = write(edit bob, "bob", :locked)
  unheld = write(edit bob, "bob", :locked, "lights")
  (own, told) = (Word { lock: held.id, from: "ann" }, Word { lock: unheld.id, from: "cy" })
  ann.receive(Message { news: News { reports: [held], known: bob.known, word: [told] } })

  lacked: List<Word> = [Word { lock: held.id, from: "cy" }, Word { lock: unheld.id, from: "ann" }]
  for awaited in [lacked + [own, told], lacked] {
    ann.receive(Message {
      news: News {},
      request: Request { from: "bob", held: bob.held, awaited },
    })
  }

  expect Radio.heard == [("bob", Message { news: News { known: bob.known, word: [own, told] } })]
}

test "a node whose save has failed shows no locks, and isn't safe" {
  var ann = Node.start("ann", [])
  _ = ann.record(:isolated("oven"), now)
  lock = ann.record(:locked("oven"), now)
  expect ann.safety("oven") == :safe(lock.id)

  Storage.tear = 100
  expect ann.record(:unlocked("oven"), now) fails Stopped {}
  expect ann.locks().is_empty() and ann.safety("oven") == :no_lock
}
