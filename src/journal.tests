import ./helpers { write }
import ./register { Register }
import ./report { Action }
import ./sim/disk { SimulatedDisk }

with Storage = SimulatedDisk {}

fn three_entries() -> List<News> {
  var ann = Register.new()
  first = write(edit ann, "ann", :isolated, "two\nlines, café")
  second = write(edit ann, "ann", :restored)
  [News { reports: [first] }, News { known: ann.known }, News { reports: [second] }]
}

test "any entries read back as they were saved" (entries: List<News>) {
  for entry in entries { save(entry) }
  expect recover() == entries
}

test "a long journal reads back in full" {
  var ann = Register.new()
  entries = List.filled_by(6000, _ => News { reports: [write(edit ann, "ann", :isolated)] })
  for entry in entries { save(entry) }
  expect recover() == entries
}

test "a crash at any byte of a save loses only that entry, and later saves are kept" {
  entries = three_entries()
  save(entries[0])
  saved_size = Storage.contents.size
  save(entries[1])
  whole = Storage.read_all()

  for cut in saved_size..whole.size {
    Storage.contents = whole[..cut]
    expect recover() == [entries[0]]
    save(entries[2])
    expect recover() == [entries[0], entries[2]]
  }
}

test "a crash during the first save leaves an empty journal" {
  Storage.tear = 50
  expect save(three_entries()[0]) fails WriteFailed {}
  expect recover().is_empty() and Storage.contents.is_empty()
}

test "a crash while a torn entry is being removed fails the recovery, and loses nothing" {
  entries = three_entries()
  save(entries[0])
  Storage.tear = 50
  expect save(entries[1]) fails WriteFailed {}

  Storage.truncate_tear = each(0, 50, 100)
  expect recover() fails WriteFailed {}
  expect recover() == [entries[0]]
  save(entries[2])
  expect recover() == [entries[0], entries[2]]
}

test "a damaged entry isn't skipped or removed" {
  for entry in three_entries() { save(entry) }
  damaged = Storage.contents.replace("restored", "rest?red")
  Storage.contents = damaged
  expect recover() fails Damaged { line_number: 3 }
  expect Storage.contents == damaged
}

test "a restoration with no circuit is damage, and so is a sign-off with one" {
  for entry in three_entries() { save(entry) }
  (from, to) = each((`"circuit":"oven",`, ""), ("restored", "signed_off"))
  Storage.contents = Storage.contents.replace(from, to)
  expect recover() fails Damaged { line_number: 3 }
}

test "a clock that's wildly wrong doesn't spoil an entry" {
  var ann = Register.new()
  clock = Moment.epoch() + 24h * 365 * each(-17_000, 17_000)
  entry = News { reports: [write(edit ann, "ann", :restored, clock: clock)] }
  save(entry)
  expect recover() == [entry]
}

// A power cut keeps a percentage of an entry, so one more byte could change a script's story.
test "an isolation's entry has exactly these bytes, and reads back from them" {
  line = `{"reports":[{"id":{"author":"ann","number":1},"circuit":"oven","action":"isolated",`
    + `"history":{"counts":{},"strays":[]},"clock":"1970-01-01T00:00:00.000Z"}],`
    + `"known":{"counts":{},"strays":[]}}`
    + "\n"
  var ann = Register.new()
  entry = News { reports: [write(edit ann, "ann", :isolated)] }
  save(entry)
  expect Storage.contents == line.bytes and recover() == [entry]
}

test "each other kind of report is saved with exactly this circuit and action" {
  (action, fields) = each(
    (Action.restored, `"circuit":"oven","action":"restored"`),
    (Action.locked, `"circuit":"oven","action":"locked"`),
    (Action.unlocked, `"circuit":"oven","action":"unlocked"`),
    (Action.signed_off, `"action":"signed_off"`),
  )

  var ann = Register.new()
  save(News { reports: [write(edit ann, "ann", action)] })
  expect Storage.contents.contains(`"number":1},` + fields + `,"history":`)
}
