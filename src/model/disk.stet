// The storage that the proofs assume: it keeps what it has confirmed, and its power can fail after
// any byte of a write. The program never calls anything in this folder.
import /src/journal { Storage, WriteFailed, holds, is_whole, is_whole_size }
import /src/register { News }

// If `cut_after` is set, a write fails once it has added or removed up to that many bytes.
pub data Disk { contents: List<u8> = [], cut_after: Size? = none }

pub Disk is Storage {
  fn read_all(self) -> List<u8> { @contents }

  fn append(edit self, bytes: [u8]) {
    claim fails == (@cut_after is not none) and @cut_after == old @cut_after
    claim if succeeds and bytes.size > 0 and is_whole(bytes) {
      has_new_entry(old @contents, @contents)
    }

    claim every entries: List<News> {
      every news: News {
        if holds(old @contents, entries)
            and is_whole(old @contents)
            and holds(bytes, [news])
            and is_whole(bytes) {
          if has_new_entry(old @contents, @contents) {
            holds(@contents, entries + [news])
          } else {
            holds(@contents, entries)
          }
        }
      }
    } by {
      saving_keeps_entries(old @contents, entries, bytes, news, @contents.size - old @contents.size)
    }

    @contents.extend(bytes.first_items(@cut_after else bytes.size))
    if @cut_after is not none { fail WriteFailed {} }
  }

  fn truncate(edit self, size: Size) {
    claim fails == (@cut_after is not none) and @cut_after == old @cut_after
    claim if succeeds and is_whole_size(old @contents, size) { is_whole(@contents) }
    claim every entries: List<News> {
      if holds(old @contents, entries) and is_whole_size(old @contents, size) {
        holds(@contents, entries)
      }
    } by {
      cutting_keeps_entries(old @contents, entries, size, @contents.size)
    }

    @contents.truncate(max(size, @contents.size - (@cut_after else @contents.size)))
    if @cut_after is not none { fail WriteFailed {} }
  }
}

// A save adds its entry if it gets to the end, and otherwise changes no entry.
pub proof fn saving_keeps_entries(
  saved: [u8],
  entries: [News],
  line: [u8],
  news: News,
  count: Int,
) {
  require holds(saved, entries), is_whole(saved), holds(line, [news]), is_whole(line)
  require 0 <= count <= line.size

  claim if count == line.size {
    holds(saved + line, entries + [news]) and is_whole(saved + line)
  } else {
    holds(saved + line[..count], entries) and (count == 0 or not is_whole(saved + line[..count]))
  }

  parts_of_whole(saved, line[..count])
}

// Removing any part of a torn entry changes no entry.
pub proof fn cutting_keeps_entries(saved: [u8], entries: [News], whole_size: Int, size: Int) {
  require holds(saved, entries), is_whole_size(saved, whole_size), whole_size <= size <= saved.size

  claim holds(saved[..size], entries)

  parts_of_whole(saved[..whole_size], saved[whole_size..])
  parts_of_whole(saved[..whole_size], saved[whole_size..size])
}

proof fn parts_of_whole(saved: [u8], rest: [u8]) {
  require is_whole(saved)

  claim (saved + rest).parts('\n')
    == saved.parts('\n')[..saved.parts('\n').size - 1] + rest.parts('\n')
}

// Runs the real `save` on this disk. Wherever the power fails, no earlier entry is harmed.
pub fn Disk.save(edit self, news: News, entries: ProofOnly<List<News>>) {
  proved require holds(@contents, entries) and is_whole(@contents)
  claim fails == (old @cut_after is not none)
  claim if succeeds { has_new_entry(old @contents, @contents) }
  claim if has_new_entry(old @contents, @contents) {
    holds(@contents, entries + [news])
  } else {
    holds(@contents, entries)
  }

  with Storage = edit self { journal.save(news) }
}

// Runs the real `recover`, which returns just the saved entries, unless the power fails again.
pub fn Disk.recover(edit self, entries: ProofOnly<List<News>>) -> List<News> {
  proved require holds(@contents, entries)
  claim holds(@contents, entries)
  claim if succeeds {
    is_whole(@contents) and result == entries
  } else {
    old @cut_after is not none
  }

  with Storage = edit self { journal.recover() }
}

// A save got to its last byte, whether or not it was confirmed.
pub spec fn has_new_entry(before: [u8], after: [u8]) -> Bool {
  after.size > before.size and is_whole(after)
}
