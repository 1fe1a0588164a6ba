// Causal histories: exact sets of report ids. One with no gaps is just a number for each author.
import json { Json }

pub type DeviceName = Text

// A device numbers its own reports 1, 2, 3 and so on.
pub data ReportId { author: DeviceName, number: Int } where number >= 1

pub fn ReportId.label(self) -> Text { "{@author}#{@number}" }

// A version vector, plus each id that arrived ahead of their author's earlier ones.
pub type History {
  // The history has each author's reports from 1 up to this number.
  counts: Map<DeviceName, Count> = Map(),
  strays: Set<ReportId> = Set(),
}
  // A gap comes before each stray, so the report after an author's count is always absent.
  claim every id in @strays { id.number - 1 > (@counts.get(id.author) else 0) }

pub History is Json

type Count = Int where it >= 0

pub fn History.new() -> History {
  claim every id: ReportId { not result.has(id) }

  History {}
}

fn History.count(self, author: Str) -> Count { @counts.get(author) else 0 }

pub fn History.has(self, id: ReportId) -> Bool { id.number <= @count(id.author) or @strays.has(id) }

// Returns the author's lowest id that isn't in the history.
pub fn History.next_id(self, author: Str) -> ReportId {
  claim result.author == author and not @has(result)

  ReportId { author, number: @count(author) + 1 }
}

// Returns an id that `other` has and this history lacks, if there is one.
pub fn History.find_missing(self, other: History) -> ReportId? {
  claim if result is some(id) { other.has(id) and not @has(id) }
  claim if result is none {
    every id: ReportId {
      if other.has(id) { @has(id) }
    }
  }

  for author, count in other.counts {
    if count > @count(author) { return @next_id(author) }
  }

  for id in other.strays {
    if not @has(id) { return id }
  }

  none
}

pub fn History.has_all(self, other: History) -> Bool { @find_missing(other) is none }

pub fn History.add(edit self, added: ReportId) {
  claim every id: ReportId { @has(id) == ((old self).has(id) or id == added) }

  if added.number - 1 > @count(added.author) {
    @strays.add(added)
  } else {
    @add_up_to(added.author, added.number)
  }
}

pub fn History.add_all(edit self, other: History) {
  claim every id: ReportId { @has(id) == ((old self).has(id) or other.has(id)) }

  for author, count in other.counts {
    invariant every id: ReportId {
      is_added = id.number <= other.count(id.author) and not _rest.has(id.author)
      @has(id) == ((old self).has(id) or is_added)
    }

    @add_up_to(author, count)
  }

  for stray in other.strays { @add(stray) }
}

// Adds the author's reports from 1 to `last`, and folds in the strays whose gap that closes.
fn History.add_up_to(edit self, author: Str, last: Count) {
  claim every id: ReportId {
    @has(id) == ((old self).has(id) or (id.author == author and id.number <= last))
  }

  if last <= @count(author) { return }
  var count = last
  while @strays.has(ReportId { author, number: count + 1 }) {
    invariant every id: ReportId {
      if id.author == author and last < id.number <= count { @strays.has(id) }
    }

    count += 1
  }

  @counts[author] = count
  @strays.retain(id => id.author != author or id.number > count)
}
