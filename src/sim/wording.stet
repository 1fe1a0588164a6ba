// The words of a scenario's story. Nothing here changes the world.
import time
import unicode
import /src/history { DeviceName, ReportId }
import /src/locks { Lock, Locks, Refusal, Safety }
import /src/report { Deed }
import /src/status { Status }
import ./audit { Violation }
import ./scenario { Change }
import ./world { Outcome, World }

pub fn stamped(second: Int, text: Str) -> Text { "{"{second}s".pad_start(5)}  {text}" }

pub fn describe_attempt(device: Str, deed: Deed, outcome: Outcome, world: World) -> Text {
  "{device} {describe_deed(deed)}: {describe_outcome(outcome, device, world)}"
}

fn describe_deed(deed: Deed) -> Text {
  match deed {
    :isolated(circuit) => "reports {circuit} isolated"
    :restored(circuit) => "reports {circuit} restored"
    :locked(circuit) => "reports {circuit} locked"
    :unlocked(circuit) => "reports {circuit} unlocked"
    :signed_off => "signs off"
  }
}

fn describe_outcome(outcome: Outcome, device: Str, world: World) -> Text {
  match outcome {
    :saved(report, overridden) => {
      "saved as {report.id.label()}, at {time.time_of_day(report.clock)} by its clock"
        + describe_overridden(overridden, world.crew)
    }
    :refused(refusal) => "refused, as {describe_refusal(refusal, device, world)}"
    :unconfirmed => "not confirmed, as the power failed during the save"
    :device_down => "not saved, as the device is down"
  }
}

// The change has to have been made already, since a restart can fail.
pub fn describe_change(change: Change, world: World) -> Text {
  match change {
    :set_conditions(conditions) => {
      rates = "loses {conditions.loss}% of messages, repeats {conditions.repeat}%"
      "the network {rates} and delays them by up to {conditions.delay}s"
    }
    :set_online(device, true) => "{device} goes online"
    :set_online(device, false) => "{device} goes offline"
    :set_link(a, b, true) => "the link between {a} and {b} is mended"
    :set_link(a, b, false) => "the link between {a} and {b} is cut"
    :crash(device) => "{device} crashes"
    :crash_during_save(device, kept) => {
      "{device} will lose power {kept}% of the way through its next save"
    }
    :crash_during_restart(device, removed) => {
      "{device} will lose power {removed}% of the way through removing a torn save"
    }
    :cancel_power_cuts(device) => "{device} won't lose power after all"
    :restart(device) if world.is_up(device) => "{device} restarts"
    :restart(device) => "{device} fails to restart"
    :set_clock_error(device, seconds) => {
      direction = if seconds < 0 { "slow" } else { "fast" }
      "{device}'s clock is now {Int(seconds).abs()}s {direction}"
    }
  }
}

pub fn describe_power_cut(device: Str) -> Text { "{device} loses power during a save" }

pub const settling = "all faults end, and messages flow again"

// Passes each line that `show` prints to `say`.
pub fn show(world: World, say: fn(Str)) {
  locks_by_device = Map.of(world.crew, device => (device, world.locks(device)))
  show_statuses(world, locks_by_device, say)
  show_locks(world, locks_by_device, say)
}

// Says a line for each circuit and status, with the devices that show it.
fn show_statuses(world: World, locks_by_device: Map<DeviceName, Locks>, say: fn(Str)) {
  var rows = List<List<Text>>()
  for circuit in world.circuits {
    by_text = world.crew.group_by(device => {
      describe_status(world.status(device, circuit))
        + describe_locks(locks_by_device[device], circuit, world.crew)
    })

    for text, devices in by_text {
      who = if devices.size == world.crew.size { "every device" } else { devices.join(", ") }
      rows.push(["       | {circuit}", text, "on {who}"])
    }
  }

  for line in unicode.format_table(rows, []).lines() { say(line) }
}

// Says a line for each lock, as its owner's device sees it.
fn show_locks(world: World, locks_by_device: Map<DeviceName, Locks>, say: fn(Str)) {
  for circuit in world.circuits {
    for owner, locks in locks_by_device {
      if not locks.has(Lock { circuit, owner }) { continue }
      verdict = describe_safety(world.safety(owner, circuit))
      say("       | {owner}'s lock on {circuit}: {verdict}")
    }
  }
}

pub fn describe_status(status: Status) -> Text {
  match status {
    :isolated(id) => "ISOLATED ({id.label()})"
    :possibly_live(doubt) => "POSSIBLY LIVE ({doubt.reason})"
  }
}

fn describe_locks(locks: Locks, circuit: Str, crew: [DeviceName]) -> Text {
  if locks.is_empty() { return "" }
  owners = crew.filter(owner => locks.has(Lock { circuit, owner }))
  if owners.is_empty() { "" } else { ", locked by {owners.join(", ")}" }
}

fn describe_overridden(restorations: [ReportId], crew: [DeviceName]) -> Text {
  if restorations.is_empty() { return "" }
  in_order = crew.flat_map(name => restorations.filter(id => id.author == name))
  noun = if restorations.size == 1 { "restoration" } else { "restorations" }
  "; check the switch, as this overrides {noun} {in_order.map(id => id.label()).join(", ")}"
}

pub fn describe_safety(safety: Safety) -> Text {
  match safety {
    :no_lock => "NOT SAFE (no lock)"
    :possibly_live => "NOT SAFE (possibly live)"
    :waiting(peers) => "NOT SAFE (waiting for {peers.join(", ")})"
    :safe(_) => "SAFE TO WORK"
  }
}

fn describe_refusal(refusal: Refusal, device: Str, world: World) -> Text {
  match refusal {
    :already_locked => "it's already locked by {device}"
    :possibly_live => "it's possibly live"
    :not_locked => "it isn't locked by {device}"
    :locked(owners) => "it's locked by {listed(owners, world.crew)}"
    :signed_off => "{device} has signed off"
    :still_locked(circuits) => "{device} still has a lock on {listed(circuits, world.circuits)}"
  }
}

fn listed(names: [Text], order: [Text]) -> Text { order.filter(name => names.has(name)).join(", ") }

pub fn describe_unexpected(device: Str, circuit: Str, shown: Str) -> Text {
  "{device} shows {circuit} as {shown}, which the script doesn't expect"
}

pub fn describe_violation(violation: Violation) -> Text {
  match violation {
    :wrong_status(device, circuit, shown, expected) => {
      "{device} shows {circuit} as {describe_status(shown)}, but should show {describe_status(expected)}"
    }
    :wrong_reports(device) => "{device} doesn't hold exactly the reports and word that it saved"
    :wrong_locks(device) => "{device} doesn't show exactly the locks that it should"
    :falsely_safe(device, circuit) => "{device} shows {circuit} as SAFE TO WORK, but it isn't"
    :restored_while_safe(device, circuit, worker) => {
      "{device} saved a restoration of {circuit}, while {worker} showed it as SAFE TO WORK"
    }
    :partial_sign_off(device) => "{device} holds a sign-off, but not every report in its history"
    :damaged_journal(device) => "{device} can't read its own journal"
    :not_caught_up(device) => "{device} still lacks reports, though messages flow again"
    :lacks_word(device) => "{device} still lacks word of a lock, though messages flow again"
  }
}
