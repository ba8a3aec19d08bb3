// Reads drives and files.

part of local

// This much stays in the processor's cache as it's copied from drives.c.
const part_bytes = 128 << 10

fn LocalHardware.read_up_to(
  self,
  device: DevicePath,
  at: Size,
  size: Size,
  block: u32 = block_bytes,
) -> List<u8> {
  require block > 0
  claim if succeeds { result.size <= size }

  // A scan or a wipe finds its drive before it reads. Any other file is free to be replaced.
  if not Pins.has(@id, device) { return @read_node(device, none, at, size, block) }

  bytes = @read_node(device, @pinned_drive(device).node, at, size, block)
  @fail_if_swapped(device)
  bytes
}

fn LocalHardware.read_node(
  self,
  device: DevicePath,
  expected: Node?,
  at: Size,
  size: Size,
  block: u32,
) -> List<u8> {
  require block > 0
  claim if succeeds { result.size <= size }

  path = @path(Str(device))
  if file_details.metadata(path, true) is some(found) and found.kind is :block_device {
    drive = @real_path(device)
    node = expected else node_of(found)
    return read_blocks(
      size,
      block,
      (start, count, bytes) => read_drive(drive, node, at + start, count, edit bytes),
    )
  }

  cores.without_blocking(() => {
    file = io.open(path)
    if expected is some(node) and node != node_of(file_details.metadata_of(file)) {
      fail Swapped {}
    }

    read_blocks(
      size,
      block,
      (start, count, bytes) => read_file(file, at + start, count, edit bytes),
    )
  })
}

// A device or a file in /proc doesn't say how long it is, so it's read a block at a time. `add`
// is given the block's offset and size, and adds what there is of it to the list.
fn read_blocks<E>(size: Size, block: u32, add: fn(Size, Size, edit List<u8>) fails E) -> List<u8>
    fails E {
  require block > 0
  claim if succeeds { result.size <= size }

  var bytes = List<u8>()
  for start in 0..size by Int(block) {
    count = min(size - start, block)
    add(start, count, edit bytes)
    if bytes.size < start + count { break }
  }

  bytes
}

fn read_file(file: io.File, at: Size, size: Size, edit bytes: List<u8>) {
  start = bytes.size
  bytes.grow_by(size, 0)
  count = file.read_at(at, edit bytes[start..])
  bytes.truncate(start + count)
}

// Stet's own read could be answered from Linux's cache, and so pass a drive that has since died.
fn read_drive(path: Str, node: Node, at: Size, size: Size, edit bytes: List<u8>) {
  claim bytes.size <= (old bytes).size + size

  block = match take Drives.read(path, node, at, size) {
    :ok(read) => read
    :failed(e) => fail e
    :malformed | :timed_out | :canceled => fail NoAnswer {}
  }

  bytes.reserve(size)
  for start in 0..size by part_bytes {
    bytes.extend(block.part(start, min(size - start, part_bytes)))
  }
}
