import ./helpers { holding, sign_off, write }
import ./register { News }
import ./report { Action }

test "a circuit with no reports is possibly live" {
  var ann = Register.new()
  expect status_of(ann, "oven") == :possibly_live(:no_reports)
  write(edit ann, "ann", :isolated, "lights")
  expect status_of(ann, "oven") == :possibly_live(:no_reports)
}

test "the report that follows the rest decides, in whatever order they arrived" {
  var ann = Register.new()
  first = write(edit ann, "ann", :isolated)
  expect status_of(ann, "oven") == :isolated(first.id)
  second = write(edit ann, "ann", :restored)
  expect status_of(ann, "oven") == :possibly_live(:restored)
  third = write(edit ann, "ann", :isolated)
  expect status_of(holding([second, third, first]), "oven") == :isolated(third.id)
}

test "concurrent reports mean possibly live, whatever they and their clocks say" {
  var ann = Register.new(), bob = Register.new()
  isolation =
    write(edit ann, "ann", :isolated, clock: Moment.epoch() + 24h * each(-1, 0, 1, 99_999))
  other = write(edit bob, "bob", each(:isolated, :restored))
  var cy = holding([isolation, other])
  expect status_of(cy, "oven") == :possibly_live(:concurrent_reports)

  settling = write(edit cy, "cy", :isolated, clock: Moment.epoch() - 48h)
  expect status_of(cy, "oven") == :isolated(settling.id)
}

test "concurrent reports on different circuits don't conflict" {
  var ann = Register.new(), bob = Register.new()
  oven = write(edit ann, "ann", :isolated)
  lights = write(edit bob, "bob", :restored, "lights")
  expect status_of(holding([oven, lights]), "oven") == :isolated(oven.id)
}

test "an isolation with a gap in its history doesn't count until the gap is filled" {
  var ann = Register.new()
  first = write(edit ann, "ann", :restored)
  second = write(edit ann, "ann", :isolated)
  expect status_of(holding([second]), "oven") == :possibly_live(:missing_reports)
  expect status_of(holding([second, first]), "oven") == :isolated(second.id)
}

test "hearing of a missing report withdraws an isolation, even by way of another circuit" {
  var ann = Register.new()
  isolation = write(edit ann, "ann", :isolated)
  write(edit ann, "ann", :restored)
  lights = write(edit ann, "ann", :isolated, "lights")

  var bob = holding([isolation])
  bob.merge(each(News { reports: [lights] }, News { known: ann.known }))
  expect status_of(bob, "oven") == :possibly_live(:missing_reports)
}

test "an isolation doesn't override a restoration that its device had only heard of" {
  var ann = Register.new(), bob = Register.new()
  restoration = write(edit ann, "ann", :restored)
  bob.merge(News { known: ann.known })
  write(edit bob, "bob", :isolated)
  bob.merge(News { reports: [restoration] })
  expect status_of(bob, "oven") == :possibly_live(:concurrent_reports)
}

test "reports that each claim to have seen the other settle nothing" {
  var ann = Register.new(), bob = Register.new()
  one = write(edit ann, "ann", :isolated)
  two = write(edit bob, "bob", :restored)
  looped = holding([
    Report { ..one, history: Frozen.of(bob.held) },
    Report { ..two, history: Frozen.of(ann.held) },
  ])
  expect status_of(looped, "oven") == :possibly_live(:concurrent_reports)
}

test "a lock or an unlock says nothing about power, and needn't be followed" {
  var ann = Register.new(), bob = Register.new()
  action: Action = each(:locked, :unlocked)
  apart = write(edit bob, "bob", action)
  expect status_of(bob, "oven") == :possibly_live(:no_reports)

  isolation = write(edit ann, "ann", :isolated)
  later = write(edit ann, "ann", action)
  expect status_of(holding([apart, isolation, later]), "oven") == :isolated(isolation.id)
}

test "a missing lock or unlock is a gap" {
  var ann = Register.new()
  write(edit ann, "ann", each(:locked, :unlocked))
  isolation = write(edit ann, "ann", :isolated)
  expect status_of(holding([isolation]), "oven") == :possibly_live(:missing_reports)
}

test "a sign-off says nothing about power, but is a gap when it's missing" {
  var ann = Register.new(), cy = Register.new()
  isolation = write(edit ann, "ann", :isolated)
  leaving = sign_off(edit cy, "cy")
  expect status_of(cy, each("oven", "")) == :possibly_live(:no_reports)

  ann.merge(News { known: cy.known })
  expect status_of(ann, "oven") == :possibly_live(:missing_reports)
  ann.merge(News { reports: [leaving] })
  expect status_of(ann, "oven") == :isolated(isolation.id)
}

test "a restoration stands until a held report of its own circuit's power follows it" {
  var cy = Register.new()
  restoration = write(edit cy, "cy", :restored)
  write(edit cy, "cy", :unlocked)
  write(edit cy, "cy", :isolated, "lights")
  sign_off(edit cy, "cy")
  var ann = holding(cy.reports.values())
  isolation = write(edit cy, "cy", :isolated)
  ann.merge(News { known: cy.known })
  expect overridden_by_isolating(ann, "ann", "oven") == [restoration.id]

  ann.merge(News { reports: [isolation] })
  expect overridden_by_isolating(ann, "ann", "oven").is_empty()
}
