// Provides `Hardware` and `Topology` for the Linux machine that this program runs on. It's in the
// program because a package isn't allowed to open a device. Copy it into yours, with drives.stet
// and drives.c.

import acceptance { DevicePath, Hardware, ManagementHost, Topology }
import cores
import file_details
import grants
import io
import net
import settings
import tasks
import ../linux
import ./drives { Drive, Drives }

const block_bytes = 4 << 20

// `root` is the folder that has dev, sys and proc in it. On a real server, that's /.
pub type LocalHardware { root: Path, kernel: linux.Kernel, hosts: List<settings.Peer> }

pub fn LocalHardware.new(take root: Path, take hosts: List<settings.Peer>) -> LocalHardware {
  kernel = linux.Kernel { sys: grants.readable("{root}/sys"), proc: grants.readable("{root}/proc") }
  LocalHardware { root, kernel, hosts }
}

// The name by which checks declare this host.
pub fn name_of(peer: settings.Peer) -> ManagementHost {
  ManagementHost("{peer.host}:{peer.port.number()}")
}

// A call on a file would hold up every check while a device is slow, so those that open one go
// through `cores.without_blocking`. drives.c's calls run on other threads already.
pub LocalHardware is Hardware {
  fn size(self, device: DevicePath) -> Hardware.size {
    cores.without_blocking(() => @kernel.size(@kernel_name(device))) catch e { :failed("{e}") }
  }

  fn read(self, device: DevicePath, at: Size, size: Size) -> Hardware.read {
    claim if result is :ok(_) {
      every Drives.read(_, _, _) returned answer { answer is :ok(_) }
    }

    :ok(@read_up_to(device, at, size) catch e { return :failed("{e}") })
  }

  fn mount_state(self, drive: DevicePath) -> Hardware.mount_state {
    claim if result is :unmounted {
      linux.Kernel.mount_state returned :unmounted and Drives.is_held returned :ok(false)
    }

    // /sys and /proc can say how a drive is used, and know its other paths, but miss some uses.
    listed = cores.without_blocking(() => @kernel.mount_state(@kernel_name(drive))) catch e {
      return if e is cores.Interrupted(_) { :canceled } else { :unknown("{e}") }
    }

    if listed is not :unmounted { return listed }

    match Drives.is_held(@real_path(drive) catch e { return :unknown("{e}") }) {
      :ok(false) => :unmounted
      :ok(true) => :mounted("something holds it, such as a mount in another container")
      :failed(e) => :unknown(e.message)
      :malformed => :malformed
      :timed_out | :canceled => :canceled
    }
  }

  fn overwrite(self, drive: DevicePath, size: Size, byte: u8) -> Hardware.overwrite {
    claim before Drives.fill(_, at, count, _) { at + count <= size }

    // It's done only once every byte has been written, and then synced.
    claim if result is :done {
      every offset in 0..size { was_written(offset, byte) }
    }

    claim if result is :done {
      after Drives.fill(_, _, _, _) returned _ { Drives.sync returned :ok(_) }
    }

    // A failure isn't made good by a later call, since Linux may report a lost write only once.
    claim if result is :done {
      (every Drives.fill(_, _, _, _) returned answer { answer is :ok(_) })
        and (every Drives.sync(_) returned answer { answer is :ok(_) })
    }

    file = match take Drive.open(@real_path(drive) catch e { return :failed("{e}") }) {
      :ok(opened) => opened
      :failed(e) => return :failed(e.message)
      :malformed => return :malformed
      :timed_out | :canceled => return :canceled
    }

    written = fill_and_sync(file, size, byte)
    _ = file.close()  // The sync has already said whether the drive has the bytes.
    written
  }

  fn exchange(self, host: ManagementHost, request: [u8], repeats: Size) -> Hardware.exchange {
    peer = @hosts.first_where(each => name_of(each) == host) else return :failed("no such host")
    :ok(talk_to(peer, request, repeats) catch e {
      return if tasks.is_canceled() { :canceled } else { :failed("{e}") }
    })
  }
}

pub LocalHardware is Topology {
  fn drive_of(self, path: DevicePath) -> Topology.drive_of {
    cores.without_blocking(() => @find_drive(path)) catch _ { :unknown }
  }
}

fn LocalHardware.find_drive(self, path: DevicePath) -> Topology.drive_of {
  // This provider reaches a drive only through /dev.
  if not Str(path).starts_with("/dev/") { return :no_drive }

  found = file_details.metadata(@path_in_dev(Str(path)), true) else return :no_drive
  if found.kind is not :block_device | :file { return :no_drive }
  @kernel.drive_of(@kernel_name(path))
}

fn fill_and_sync(file: Drive, size: Size, byte: u8) -> Hardware.overwrite {
  for at in 0..size by block_bytes {
    if not tasks.yield_now() { return :canceled }
    match file.fill(at, min(size - at, block_bytes), byte) {
      :ok(_) => {}
      :failed(e) => return :failed(e.message)
      :malformed => return :malformed
      :timed_out | :canceled => return :canceled
    }
  }

  match file.sync() {
    :ok(_) => :done
    :failed(e) => :failed(e.message)
    :malformed => :malformed
    :timed_out | :canceled => :canceled
  }
}

spec fn was_written(offset: Int, byte: u8) -> Bool {
  any Drives.fill(_, at, count, written) returned :ok(_) {
    at <= offset < at + count and written == byte
  }
}

// Nothing outside these three folders is read, so the program's limits need list no others.
fn LocalHardware.path(self, device: Str) -> Path {
  if device.starts_with("/sys/") { return below("{@root}/sys", "/sys/", device) }
  if device.starts_with("/proc/") { return below("{@root}/proc", "/proc/", device) }

  // Stet opens a device only by a path that may follow any link. So first make sure that this one's
  // links stay in /dev, or else `real_path` fails.
  path = @path_in_dev(device)
  _ = io.real_path(path)
  path.any_links()
}

fn LocalHardware.path_in_dev(self, device: Str) -> Path { below("{@root}/dev", "/dev/", device) }

// Where a drive's links lead, for drives.c. It fails if they leave /dev.
fn LocalHardware.real_path(self, drive: DevicePath) -> Text {
  io.real_path(@path_in_dev(Str(drive)))
}

data OutOfReach {}

OutOfReach is Shown {
  fn text(self) -> Text {
    "this program only reads /dev, /sys and /proc, and only writes /dev"
  }
}

fn below(folder: Path, prefix: Str, device: Str) -> Path {
  rest = device.strip_prefix(prefix) else fail OutOfReach {}
  folder.inside(rest) else panic("a device path has no detours")
}

// A drive can have many names in /dev, so this goes by its number. An image file has no number, and
// stands in for the drive that it's named after.
fn LocalHardware.kernel_name(self, device: DevicePath) -> Text {
  path = @path_in_dev(Str(device))
  found = file_details.metadata(path, true) else fail io.error(path, :missing)
  link = match found.kind {
    :block_device => @path("/sys/dev/block/{found.major}:{found.minor}")
    :file => path
    else => fail io.error(path, :unsupported)
  }

  io.real_path(link).split('/').last() else panic("a split has at least one part")
}

fn LocalHardware.read_up_to(
  self,
  device: DevicePath,
  at: Size,
  size: Size,
  block: u32 = block_bytes,
) -> List<u8> {
  require block > 0
  claim if succeeds { result.size <= size }

  path = @path(Str(device))
  if file_details.metadata(path, true) is some(found) and found.kind is :block_device {
    drive = @real_path(device)
    return read_blocks(size, block, (start, into) => read_drive(drive, at + start, edit into))
  }

  cores.without_blocking(() => {
    file = io.open(path)
    read_blocks(size, block, (start, into) => file.read_at(at + start, edit into))
  })
}

// A device or a file in /proc doesn't say how long it is, so room is made a block at a time.
fn read_blocks<E>(size: Size, block: u32, read: fn(Size, edit [u8]) -> Size fails E) -> List<u8>
    fails E {
  require block > 0
  claim if succeeds { result.size <= size }

  var bytes = List<u8>()
  for start in 0..size by Int(block) {
    bytes.grow_by(min(size - start, block), 0)
    count = read(start, edit bytes[start..])
    if start + count < bytes.size {
      bytes.truncate(start + count)
      break
    }
  }

  bytes
}

// Stet's own read could be answered from Linux's cache, and so pass a drive that has since died.
fn read_drive(path: Str, at: Size, edit into: [u8]) -> Size {
  match Drives.read(path, at, edit into) {
    :ok(count) => count
    :failed(e) => fail e
    :malformed | :timed_out | :canceled => fail NoAnswer {}
  }
}

fn talk_to(peer: settings.Peer, request: [u8], repeats: Size) -> List<u8> {
  connection = net.connect(peer.host, peer.port)
  for _ in 0..repeats { connection.add(request) }
  Net.shutdown(connection)

  var reply = List<u8>()
  while connection.next() is some(piece) { reply.extend(piece) }
  reply
}
