// With so few authors and numbers, generated ids often repeat and leave gaps.
type Author = ann | bob
type Number = Int where 1 <= it <= 6

fn ids_of(picks: [(Author, Number)]) -> List<ReportId> {
  picks.map(((author, number)) => ReportId { author: author.name, number })
}

fn history_of(ids: [ReportId]) -> History {
  var history = History.new()
  for id in ids { history.add(id) }
  history
}

test "a history acts like a plain set" (
  left: List<(Author, Number)>,
  right: List<(Author, Number)>,
) {
  var history = history_of(ids_of(left)), model = Set.of(ids_of(left))
  other = history_of(ids_of(right))
  expect history.has_all(other) == model.has_all(Set.of(ids_of(right)))

  history.add_all(other)
  model.extend(ids_of(right))
  for author in Author.all {
    for number in 1..=7 {
      id = ReportId { author: author.name, number }
      expect history.has(id) == model.has(id)
    }
  }
}

test "a history with no gaps is one number for each author, in whatever order it was filled" {
  history = history_of(ids_of([(:ann, 3), (:bob, 1), (:ann, 4), (:ann, 1), (:ann, 2)]))
  expect history.counts == Map.of_pairs([("ann", 4), ("bob", 1)])
  expect history.strays.is_empty()
}

test "the first gap is found" {
  holed = history_of(ids_of([(:ann, 1), (:ann, 3)]))
  whole = history_of(ids_of([(:ann, 1), (:ann, 2), (:ann, 3)]))
  expect holed.find_missing(whole) == ReportId { author: "ann", number: 2 }
  expect whole.find_missing(holed) is none
}
