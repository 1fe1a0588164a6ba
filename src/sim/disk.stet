// A device's simulated storage, whose power can fail in the middle of a write.
import /src/journal { Storage, WriteFailed }

pub type Percent = Int where 0 <= it <= 100

pub data SimulatedDisk {
  contents: List<u8> = [],
  // If set, the next append fails, and this much of it is kept.
  tear: Percent? = none,
}

pub SimulatedDisk is Storage {
  fn read_all(self) -> List<u8> { @contents }

  fn append(edit self, bytes: [u8]) {
    if @tear.take() is some(kept) {
      @contents.extend(bytes[..bytes.size * kept / 100])
      fail WriteFailed {}
    }

    @contents.extend(bytes)
  }

  fn truncate(edit self, size: Size) { @contents.truncate(size) }
}
