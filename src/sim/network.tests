// Sends the numbers below 1,000 from ann to bob, and returns those that arrive in this time.
fn arrivals(conditions: Conditions, seconds: Int) -> List<Int> {
  var network = Network.new<Int>(1), arrived = List<Int>()
  network.conditions = conditions
  for payload in 0..1000 { network.send(Packet { from: "ann", to: "bob", payload }) }
  for _ in 0..seconds { arrived.append(network.tick().map(packet => packet.payload)) }
  arrived
}

const all_numbers = List.filled_by(1000, number => number)

test "a perfect network delivers everything once, in a second" {
  expect arrivals(Conditions {}, 1).sorted() == all_numbers
}

test "messages are lost and repeated as often as was asked" {
  expect arrivals(Conditions { loss: 100 }, 9).is_empty()
  expect 650 < arrivals(Conditions { loss: 30 }, 9).size < 750
  expect arrivals(Conditions { repeat: 100 }, 9).sorted() == (all_numbers + all_numbers).sorted()
}

test "delayed messages arrive out of order, within the limit" {
  expect arrivals(Conditions { delay: 4 }, 4).size < 1000
  arrived = arrivals(Conditions { delay: 4 }, 5)
  expect not arrived.is_sorted() and arrived.sorted() == all_numbers
}

test "a cut link or an offline device loses what's sent, and what's on its way" {
  var network = Network.new<Int>(1)
  network.send(Packet { from: "ann", to: "bob", payload: 1 })
  if each(true, false) {
    network.set_link("bob", "ann", false)
  } else {
    network.set_online("bob", false)
  }

  network.send(Packet { from: "bob", to: "ann", payload: 2 })
  network.send(Packet { from: "ann", to: "cy", payload: 3 })
  expect network.tick().map(packet => packet.payload) == [3]
  expect network.traffic.lost == 2
}

test "healing ends the faults, and lets the backlog through" {
  var network = Network.new<Int>(1)
  network.conditions = Conditions { delay: 1_000_000 }
  network.send(Packet { from: "ann", to: "bob", payload: 1 })
  network.set_online("bob", false)
  network.heal()
  network.send(Packet { from: "bob", to: "ann", payload: 2 })
  expect network.tick().map(packet => packet.payload).sorted() == [1, 2]
}
