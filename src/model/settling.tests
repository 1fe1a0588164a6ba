import /src/helpers { deed_for }
import /src/locks { awaited_word }
import /src/report { Action }
import ./device { PowerCut }

type Name = ann | bob | cy

type Move =
  | record(Name, Action, PowerCut?)
  | restart(Name)
  | ask_peers(Name)
  | deliver(Size, PowerCut?)

type Moves = List<Move> where it.size <= 30

// The claims only cover calls that return, so this shows that they do.
test "after any moves, a crew settles, and each device has every confirmed report" (moves: Moves) {
  var team = Crew.new(["ann", "bob", "cy"]), confirmed = List<ReportId>()
  for move in moves {
    match move {
      :record(name, action, cut) => {
        deed = deed_for(action, "oven")
        if team.record(name.name, deed, Moment.epoch(), cut) is some(report) {
          confirmed.push(report.id)
        }
      }
      :restart(name) => team.restart(name.name)
      :ask_peers(name) => team.ask_peers(name.name)
      :deliver(pick, cut) => if not team.packets.is_empty() {
        team.deliver(pick % team.packets.size, cut)
      }
    }
  }

  settle(edit team)
  expect Set.of(confirmed).size == confirmed.size
  anns = team.devices["ann"].node.register
  for _, device in team.devices {
    register = device.node.register
    expect (register.reports, register.held, register.known)
      == (anns.reports, anns.held, anns.known)
    expect confirmed.all(id => register.reports.has(id))
  }

  // Now that they all hold every lock, one more round brings word of that.
  settle(edit team)
  for _, device in team.devices {
    expect awaited_word(device.node.register, device.node.peers).is_empty()
  }
}
