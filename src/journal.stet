// A device's saved state: all the news that it has merged, as one line of JSON for each entry.
import json
import ./register { News }

// One file that outlives a crash. A write is durable once it returns.
pub port Storage {
  read_all() readonly -> List<u8>

  // If this fails, any first part of the bytes may have been kept, or all of them.
  append(bytes: [u8]) keeps fails WriteFailed
  truncate(size: Size) keeps fails WriteFailed
}

pub data WriteFailed {}
pub data Damaged { line_number: Int }

// After a failure, the journal may end in a torn entry, so call `recover` before saving any more.
pub fn save(news: News) {
  claim if succeeds { Storage.append returned _ }

  Storage.append("{json.encode(news)}\n")
}

// Returns the saved entries, and removes a last one that a crash cut short. That one was never
// confirmed. Any other damage is a failure, since skipping an entry could hide a restoration.
pub fn recover() -> List<News> {
  saved = Storage.read_all()
  var entries = List<News>(), whole_size = 0
  while saved[whole_size..].find('\n') is some(length) {
    line = saved[whole_size..whole_size + length]
    entry = json.decode_strict<News>(line) catch _ {
      fail Damaged { line_number: entries.size + 1 }
    }

    entries.push(entry)
    whole_size += length + 1
  }

  if whole_size < saved.size { Storage.truncate(whole_size) }
  entries
}
