// Reads drives and files.

part of local

// This much stays in the processor's cache as it's copied from drives.c.
const part_bytes = 128 << 10

// What drives.c reads, since Stet's own read could be answered from Linux's cache, and so pass a
// drive that has since died. The package's test/builds.py rewrites this line, to test on images.
const uncached_kind = system.FileKind.block_device

fn LocalHardware.read_up_to(self, device: DevicePath, at: Size, size: Size) -> List<u8> {
  claim if succeeds { result.size <= size }

  // A scan or a wipe finds its drive before it reads. Any other file is free to be replaced.
  pinned: Node? = if Pins.has(@id, device) { @pinned_drive(device).node } else { none }

  path = @path(Str(device))
  bytes = match file_details.metadata(path, true) {
    some(file) if file.kind == uncached_kind =>
      read_drive(@real_path(device), pinned else node_of(file), at, size)
    else => cores.without_blocking(() => read_file(path, pinned, at, size))
  }

  if pinned is not none { @fail_if_swapped(device) }
  bytes
}

fn read_drive(path: Str, node: Node, at: Size, size: Size) -> List<u8> {
  claim if succeeds { result.size <= size }

  read_blocks(size, (start, count, bytes) => {
    block = match take Drives.read(path, node, at + start, count) {
      :ok(read) => read
      :failed(e) => fail e
      :malformed | :timed_out | :canceled => fail NoAnswer {}
    }

    copy_block(block, count, edit bytes)
  })
}

fn copy_block(block: drives.Block, size: Size, edit bytes: List<u8>) {
  claim bytes.size <= (old bytes).size + size

  bytes.reserve(size)
  for start in 0..size by part_bytes {
    bytes.extend(block.part(start, min(size - start, part_bytes)))
  }
}

fn read_file(path: Path, pinned: Node?, at: Size, size: Size) -> List<u8> {
  claim if succeeds { result.size <= size }

  file = io.open(path)
  if pinned is some(node) and node != node_of(file_details.metadata_of(file)) { fail Swapped {} }

  read_blocks(size, (start, count, bytes) => {
    filled = bytes.size
    bytes.grow_by(count, 0)
    added = file.read_at(at + start, edit bytes[filled..])
    bytes.truncate(filled + added)
  })
}

// A device or a file in /proc doesn't say how long it is, so it's read a block at a time. `add`
// is given the block's offset and size, and adds what there is of it to the list.
fn read_blocks<E>(size: Size, add: fn(Size, Size, edit List<u8>) fails E) -> List<u8> fails E {
  claim if succeeds { result.size <= size }

  var bytes = List<u8>()
  for start in 0..size by block_bytes {
    count = min(size - start, block_bytes)
    add(start, count, edit bytes)
    if bytes.size < start + count { break }
  }

  bytes
}
