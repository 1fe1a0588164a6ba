// A simulated network that loses, delays, reorders and repeats messages. Time is in whole seconds.
import random
import /src/history { DeviceName }
import ./disk { Percent }

pub data Conditions {
  loss: Percent = 0,
  repeat: Percent = 0,
  // A message takes one second, and up to this many more.
  delay: u32 = 0,
}

pub data Packet<T> { from: DeviceName, to: DeviceName, payload: T }

pub data Traffic { sent: Int = 0, lost: Int = 0, repeated: Int = 0, delayed: Int = 0 }

pub type Network<T> {
  pub conditions: Conditions = Conditions {},
  pub readonly now: Int = 0,
  pub readonly traffic: Traffic = Traffic {},
  rng: random.Rng,
  offline: Set<DeviceName> = Set(),
  cut_links: Set<(DeviceName, DeviceName)> = Set(),
  // By the second in which they arrive.
  in_flight: Map<Int, List<Packet<T>>> = Map(),
}

pub fn Network.new<T>(seed: Int) -> Network<T> { Network { rng: random.new(seed) } }

pub fn Network.set_online(edit self, device: Str, is_online: Bool) {
  if is_online { @offline.swap_remove(device) } else { @offline.add(device) }
}

pub fn Network.set_link(edit self, a: DeviceName, b: DeviceName, is_up: Bool) {
  for link in [(a, b), (b, a)] {
    if is_up { @cut_links.swap_remove(link) } else { @cut_links.add(link) }
  }
}

// Ends every fault. Whatever was held up arrives in the next second.
pub fn Network.heal(edit self) {
  @conditions = Conditions {}
  @offline.clear()
  @cut_links.clear()

  var backlog = List<Packet<T>>()
  for (_, packets) in take replace(edit @in_flight, Map()).into_list() { backlog.append(packets) }
  @in_flight[@now + 1] = backlog
}

pub fn Network.send<T: Copy + Owned>(edit self, packet: Packet<T>) {
  @traffic.sent += 1
  if not @can_carry(packet) or @rng.below(100) < @conditions.loss {
    @traffic.lost += 1
    return
  }

  @schedule(packet)
  if @rng.below(100) < @conditions.repeat {
    @traffic.repeated += 1
    @schedule(packet)
  }
}

// Moves on by a second, and returns the packets that arrive in it.
pub fn Network.tick(edit self) -> List<Packet<T>> {
  @now += 1
  var due = @in_flight.swap_remove(@now) else []
  due_count = due.size
  due.retain(packet => @can_carry(packet))
  @traffic.lost += due_count - due.size
  @rng.shuffle(edit due)
  due
}

fn Network.can_carry(self, packet: Packet<T>) -> Bool {
  not @offline.has(packet.from)
    and not @offline.has(packet.to)
    and not @cut_links.has((packet.from, packet.to))
}

fn Network.schedule(edit self, take packet: Packet<T>) {
  delay = @rng.between(0, Int(@conditions.delay))
  if delay > 0 { @traffic.delayed += 1 }
  @in_flight.get_or_insert(@now + 1 + delay, []).push(packet)
}
