// Where a TIFF file's bytes come from. A scan may be too large to hold, so the reader asks for just
// the parts that it needs.

pub trait Source {
  type Failure
  size(self) -> Size

  // Returns none if the file ends first.
  part(self, at: Int, size: Int) -> List<u8>? fails Self.Failure
}

pub data InMemory { bytes: [u8] }

pub fn InMemory.new(bytes: [u8]) -> InMemory { InMemory { bytes } }

pub InMemory is Source {
  fn size(self) -> Size { @bytes.size }

  fn part(self, at: Int, size: Int) -> List<u8>? { copy (try @bytes.slice(at, at + size)) }
}
