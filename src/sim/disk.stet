// A device's simulated storage, whose power can fail in the middle of a write.
import /src/journal { Storage, WriteFailed }

pub type Percent = Int where 0 <= it <= 100

pub data SimulatedDisk {
  contents: List<u8> = [],
  // If set, the next append fails, and this much of it is kept.
  tear: Percent? = none,
  // If set, the next truncate fails, and this much of what it was to remove is gone.
  truncate_tear: Percent? = none,
}

// Returns whether the next save will fail only after its last byte. Its node stops without
// confirming it, but reads it back at a restart, so it counts as saved. Ask before that save, which
// clears `tear`.
pub fn SimulatedDisk.will_keep_failed_save(self) -> Bool { @tear == 100 }

pub SimulatedDisk is Storage {
  fn read_all(self) -> List<u8> { @contents }

  fn append(edit self, bytes: [u8]) {
    if @tear.take() is some(kept) {
      @contents.extend(bytes[..bytes.size * kept / 100])
      fail WriteFailed {}
    }

    @contents.extend(bytes)
  }

  fn truncate(edit self, size: Size) {
    if @truncate_tear.take() is some(removed) {
      excess = max(@contents.size - size, 0)
      @contents.truncate(@contents.size - excess * removed / 100)
      fail WriteFailed {}
    }

    @contents.truncate(size)
  }
}
