// A device's saved state: all the news that it has merged, as one line of JSON for each entry.
import json
import ./register { News }

// One file that outlives a crash. A write is durable once it returns.
pub port Storage {
  // What this returns has to be durable too, even if the write that left it there failed. A node
  // sends what it reads back, and would use an id again if a later crash took that away.
  read_all() readonly -> List<u8>

  // If this fails, any first part of the bytes may have been kept, or all of them.
  append(bytes: [u8]) keeps fails WriteFailed

  // If this fails, any first part of what it was to remove may still be there, or all of it.
  truncate(size: Size) keeps fails WriteFailed
}

pub data WriteFailed {}
pub data Damaged { line_number: Int }

// The bytes have a line for each of these entries, in order. Only a torn entry may follow them.
pub spec fn holds(saved: [u8], entries: [News]) -> Bool {
  lines = saved.parts('\n')
  lines.size == entries.size + 1 and every at, entry in entries { json.spells(lines[at], entry) }
}

// Like `holds`, but for bytes that anything may have written, in any style of JSON.
spec fn reads_as(saved: [u8], entries: [News]) -> Bool {
  lines = saved.parts('\n')
  lines.size == entries.size + 1 and every at, entry in entries { says(lines[at], entry) }
}

spec fn says(line: [u8], entry: News) -> Bool { json.means_strictly(json.unmarked(line), entry) }

// The bytes don't end in a torn entry.
pub spec fn is_whole(saved: [u8]) -> Bool { saved.size == 0 or saved[saved.size - 1] == '\n' }

// Cutting the bytes to this size removes a torn entry, and nothing else.
pub spec fn is_whole_size(saved: [u8], size: Int) -> Bool {
  0 <= size <= saved.size and is_whole(saved[..size]) and not saved[size..].has('\n')
}

// After a failure, the journal may end in a torn entry, so call `recover` before saving any more.
pub fn save(news: News) {
  claim if succeeds { Storage.append returned _ }
  claim fails == Storage.append failed _
  claim Storage.append.calls.size <= 1
  claim never uses Storage.truncate
  claim before Storage.append(bytes) { holds(bytes, [news]) and is_whole(bytes) }

  Storage.append(line_for(news))
}

fn line_for(news: News) -> Text {
  claim holds(result, [news]) and is_whole(result)

  text = json.encode(news)
  "{text}\n"
}

// Returns the saved entries, and removes a last one that a crash cut short. That one was never
// confirmed. Any other damage is a failure, since skipping an entry could hide a restoration.
pub fn recover() -> List<News> {
  // It returns all that `save` wrote, unchanged and in order, and nothing else.
  claim last Storage.read_all returned saved and every entries: List<News> {
    if holds(saved, entries) {
      if succeeds { result == entries } else { Storage.truncate failed _ }
    }
  }

  // Whatever the bytes are, no line is skipped, or taken for something that it doesn't say.
  claim if succeeds {
    last Storage.read_all returned saved and reads_as(saved, result)
  }

  // It only ever removes a torn entry, and doesn't succeed while there is one.
  claim never uses Storage.append
  claim before Storage.truncate(size) {
    last Storage.read_all returned saved and is_whole_size(saved, size)
  }

  claim if succeeds {
    last Storage.read_all returned saved and (is_whole(saved) or Storage.truncate returned _)
  }

  saved = Storage.read_all()
  (entries, whole_size) = read_entries(saved)
  if whole_size < saved.size { Storage.truncate(whole_size) }
  entries
}

// Returns the entries that are whole, and how many bytes they take up.
fn read_entries(saved: [u8]) -> (List<News>, Size) {
  claim every written: List<News> {
    if holds(saved, written) { succeeds and result.0 == written }
  }

  claim if succeeds { reads_as(saved, result.0) and is_whole_size(saved, result.1) }

  spec lines = saved.parts('\n')
  var entries = List<News>(), whole_size = 0
  while saved[whole_size..].find('\n') is some(length) {
    invariant 0 <= whole_size <= saved.size and is_whole(saved[..whole_size])
    invariant entries.size < lines.size and lines[entries.size..] == saved[whole_size..].parts('\n')
    invariant every at, entry in entries { says(lines[at], entry) }
    invariant every written: List<News> {
      if holds(saved, written) {
        every at, entry in entries { entry == written[at] }
      }
    }

    line = saved[whole_size..whole_size + length]
    prove saved[whole_size..].parts('\n') == [line] + saved[whole_size + length + 1..].parts('\n')
    prove lines[entries.size] == line and entries.size + 1 < lines.size
    entry = json.decode_strict<News>(line) catch _ {
      fail Damaged { line_number: entries.size + 1 }
    }

    entries.push(entry)
    whole_size += length + 1
  }

  (entries, whole_size)
}
