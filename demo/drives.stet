// What Stet can't do with a block device by itself. drives.c answers the port.

import glue

// A drive that's open to write. Linux lets nobody mount it until this is closed or dropped.
pub foreign type Drive

// Bytes that have been read, and are still on drives.c's side. Bytes that cross in a call which
// waits, or in an `edit` buffer, take six times as long as they do in small parts of one of these.
pub foreign type Block

// What a path led to when it was looked at. An operation that's given one fails if its path opens
// anything else.
pub type Node = device(DeviceNumber) | file(FileId)

// A block device's number, which Linux writes as in "8:1".
pub data DeviceNumber { major: Int, minor: Int }

pub data FileId { file_system: Int, inode: Int }

pub port Drives {
  // Whether Linux has given the drive or a partition of it to anyone, as it does for a mount of any
  // kind, in any container.
  is_held(path: Str, node: Node) readonly within forever -> ok(Bool) | failed(glue.LibraryError)
    require not path.has(0)

  // The block device or the file that a loop device is on.
  node_under(path: Str, node: Node) readonly within forever -> ok(Node) | failed(glue.LibraryError)
    require not path.has(0)

  // The block device or the file at this path. That can be anywhere, and it isn't opened.
  node_at(path: Str) readonly within forever -> ok(Node) | failed(glue.LibraryError)
    require not path.has(0)

  // Reads from a block device itself, and not from Linux's cache. It gives fewer than `size`
  // bytes only if the drive ends first.
  read(path: Str, node: Node, at: Size, size: Size) readonly within forever
    -> ok(Block) | failed(glue.LibraryError)
    require not path.has(0)

  // Gives `size` bytes from the offset `at`, or fewer if the block ends first.
  Block.part(self, at: Size, size: Size) readonly -> List<u8>
    guarded claim result.size <= size

  // Fails if the drive is held. The program's limits don't reach into C, so the caller has to check
  // where `path` leads.
  Drive.open(path: Str, node: Node) within forever -> ok(Drive) | failed(glue.LibraryError)
    require not path.has(0)

  // Sets `size` bytes to `byte`, from the offset `at`. Both have to be whole sectors.
  Drive.fill(self, at: Size, size: Size, byte: u8) keeps within forever
    -> ok(()) | failed(glue.LibraryError)

  // Waits until all that was written would outlast a power cut.
  Drive.sync(self) keeps within forever -> ok(()) | failed(glue.LibraryError)

  // Dropping a drive closes it too, but if that's slow, it holds up every other task.
  Drive.close(take self) within forever -> ()
}
