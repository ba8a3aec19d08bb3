// Writes to drives. drives.c answers the port, because Stet can't open a block device to write it.

import glue

// A drive that's open to write. It's closed when it's dropped.
pub foreign type Drive

pub port Drives {
  // The program's limits don't reach into C, so the caller has to check where `path` leads.
  Drive.open(path: Str) within forever -> ok(Drive) | failed(glue.LibraryError)
    require not path.has(0)

  // Sets `size` bytes to `byte`, from the offset `at`. Both have to be whole sectors.
  Drive.fill(self, at: Size, size: Size, byte: u8) keeps within forever
    -> ok(()) | failed(glue.LibraryError)

  // Waits until all that was written would outlast a power cut.
  Drive.sync(self) keeps within forever -> ok(()) | failed(glue.LibraryError)
}
