// Tests the warning that's printed when an isolation overrides a colleague's restoration.
import /src/history { DeviceName }
import /src/report { Report }
import ./disk { Percent }
import ./network { Conditions }
import ./play { play }
import ./shift { Shift }
import ./world { reports_on }

// Returns how this report's confirmation has to end. It's a slow, plain version of the rule, and
// relies on the audit's check that each history is just what its author's device held.
fn warning_due(report: Report, all: [Report], crew: [DeviceName]) -> Text {
  held = all.filter(other => report.history.has(other.id) and other.circuit == report.circuit)
  switchings = held.filter(other => other.action is :isolated | :restored)
  var labels = List<Text>()
  for colleague in crew.filter(name => name != report.id.author) {
    for theirs in held.filter(other => other.id.author == colleague and other.action == :restored) {
      if not switchings.any(other => other.history.has(theirs.id)) {
        labels.push(theirs.id.label())
      }
    }
  }

  if report.action != :isolated or labels.is_empty() { return "" }
  plural = if labels.size > 1 { "s" } else { "" }
  "; check the switch, as this overrides restoration{plural} {labels.join(", ")}"
}

test "every confirmation in a shift names just the restorations that it overrides" (
  loss: Percent,
  has_locks: Bool,
  seed: Int,
) {
  conditions = Conditions { loss, repeat: 10, delay: 20 }
  shift = Shift { devices: 4, circuits: 2, reports: 30, conditions, has_locks }
  var story = List<Text>()
  world = play(shift.scenario(seed), seed, line => story.push(line))
  all = reports_on(world, "device1")
  for report in all {
    for line in story.filter(told => told.contains("saved as {report.id.label()},")) {
      expect line.ends_with("by its clock{warning_due(report, all, world.crew)}")
    }
  }
}
