import ./helpers { holding, write }

test "a report follows those that its device held, and is concurrent with the rest" {
  var ann = Register.new(), cy = Register.new()
  first = write(edit ann, "ann", :isolated)
  var bob = holding([first])
  second = write(edit bob, "bob", :restored)
  apart = write(edit cy, "cy", :isolated)

  expect second.follows(first) and not first.follows(second)
  expect not apart.follows(second) and not second.follows(apart)
}

test "a report that arrives early is held, and reveals the one before it" {
  var ann = Register.new()
  first = write(edit ann, "ann", :isolated)
  second = write(edit ann, "ann", :restored)
  var bob = holding([second])
  expect bob.reports.keys() == [second.id] and bob.known.has(first.id)

  third = write(edit bob, "bob", :isolated)
  expect third.follows(second) and not third.follows(first)
}

test "a register is the same in whatever order its reports arrive, and however often" {
  var ann = Register.new()
  reports = [
    write(edit ann, "ann", :isolated),
    write(edit ann, "ann", :restored),
    write(edit ann, "ann", :isolated),
  ]
  arrivals = [each(0..3), each(0..3), each(0..3), 2, 1, 0]
  expect holding(arrivals.map(at => reports[at])) == ann
}

test "a peer is sent just the reports that it lacks" {
  var ann = Register.new()
  first = write(edit ann, "ann", :isolated)
  second = write(edit ann, "ann", :restored)
  third = write(edit ann, "ann", :isolated)

  var bob = holding([second])
  news = ann.news_for(bob.held)
  expect news.reports == [first, third]
  bob.merge(news)
  expect bob == ann and ann.news_for(bob.held).reports.is_empty()
}

test "a peer is told of a report that's known of but isn't held" {
  var ann = Register.new(), cy = Register.new()
  first = write(edit ann, "ann", :restored)
  bob = holding([write(edit ann, "ann", :isolated)])
  cy.merge(bob.news_for(cy.held))
  expect cy == bob and cy.known.has(first.id)
}
