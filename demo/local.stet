// Provides `Hardware` and `Topology` for the Linux machine that this program runs on. It's in the
// program because a package isn't allowed to open a device. Copy it into yours, with drives.stet
// and drives.c.

import acceptance { DevicePath, Hardware, ManagementHost, Topology }
import cores
import file_details
import grants
import io
import net
import settings
import tasks
import unix
import ../linux
import ./drives { Drive, Drives, Node }

const block_bytes = 4 << 20

// This much stays in the processor's cache as it's copied from drives.c.
const part_bytes = 128 << 10

// `root` is the folder that has dev, sys and proc in it. On a real server, that's /.
//
// Once it has found a drive under a path, it keeps that path to that drive for as long as it lasts.
// So to check another drive in the same bay, make a new one.
pub type LocalHardware {
  root: Path,
  kernel: linux.Kernel,
  hosts: List<settings.Peer>,
  number: Size,  // It stands for this provider in `Sightings`.
}

pub fn LocalHardware.new(take root: Path, take hosts: List<settings.Peer>) -> LocalHardware {
  kernel = linux.Kernel { sys: grants.readable("{root}/sys"), proc: grants.readable("{root}/proc") }
  LocalHardware { root, kernel, hosts, number: Sightings.add_provider() }
}

// What tells a drive from every other. `name` is the kernel's.
data Identity { node: Node, name: Text, sequence_number: Text? }

type Sighting = only(Identity) | several

// What each provider has found under each path. A provider can't keep this itself, since its
// methods wait.
type Register { providers: Size = 0, paths: Map<(Size, DevicePath), Sighting> = Map() }

locked port Sightings = Register { add_provider, has, add }

default Sightings = Register {}

fn Register.add_provider(edit self) -> Size {
  @providers += 1
  @providers
}

fn Register.has(self, provider: Size, path: DevicePath) -> Bool { @paths.has((provider, path)) }

// Returns whether this is the only drive that the path has ever led to.
fn Register.add(edit self, provider: Size, path: DevicePath, drive: Identity) -> Bool {
  edit sighting = @paths.get_or_insert((provider, path), :only(drive))
  if sighting != :only(drive) { sighting = :several }
  sighting is :only(_)
}

data Swapped {}

Swapped is Shown {
  fn text(self) -> Text { "the path now leads to another drive" }
}

// The name by which checks declare this host.
pub fn name_of(peer: settings.Peer) -> ManagementHost {
  ManagementHost("{peer.host}:{peer.port.number()}")
}

// A call on a file would hold up every check while a device is slow, so those that open one go
// through `cores.without_blocking`. drives.c's calls run on other threads already.
pub LocalHardware is Hardware {
  fn size(self, device: DevicePath) -> Hardware.size {
    found = @keep_to_drive(device) catch e { return :failed("{e}") }
    cores.without_blocking(() => @kernel.size(found.name)) catch e { :failed("{e}") }
  }

  fn read(self, device: DevicePath, at: Size, size: Size) -> Hardware.read {
    claim if result is :ok(_) {
      every Drives.read(_, _, _, _) returned answer { answer is :ok(_) }
    }

    :ok(@read_up_to(device, at, size) catch e { return :failed("{e}") })
  }

  fn mount_state(self, drive: DevicePath) -> Hardware.mount_state {
    claim if result is :unmounted {
      linux.Kernel.mount_state returned :unmounted and Drives.is_held returned :ok(false)
    }

    @ask_about_mounts(drive) catch e {
      if e is cores.Interrupted(_) { :canceled } else { :unknown("{e}") }
    }
  }

  fn overwrite(self, drive: DevicePath, size: Size, byte: u8) -> Hardware.overwrite {
    claim before Drives.fill(_, at, count, _) { at + count <= size }

    // It's done only once every byte has been written, and then synced.
    claim if result is :done {
      every offset in 0..size { was_written(offset, byte) }
    }

    claim if result is :done {
      after Drives.fill(_, _, _, _) returned _ { Drives.sync returned :ok(_) }
    }

    // A failure isn't made good by a later call, since Linux may report a lost write only once.
    claim if result is :done {
      (every Drives.fill(_, _, _, _) returned answer { answer is :ok(_) })
        and (every Drives.sync(_) returned answer { answer is :ok(_) })
    }

    opening = @open_to_write(drive) catch e { return :failed("{e}") }
    file = match take opening {
      :ok(opened) => opened
      :failed(e) => return :failed(e.message)
      :malformed => return :malformed
      :timed_out | :canceled => return :canceled
    }

    written = fill_and_sync(file, size, byte)
    _ = file.close()  // The sync has already said whether the drive has the bytes.
    written
  }

  fn exchange(self, host: ManagementHost, request: [u8], repeats: Size) -> Hardware.exchange {
    peer = @hosts.first_where(each => name_of(each) == host) else return :failed("no such host")
    :ok(talk_to(peer, request, repeats) catch e {
      return if tasks.is_canceled() { :canceled } else { :failed("{e}") }
    })
  }
}

pub LocalHardware is Topology {
  fn drive_of(self, path: DevicePath) -> Topology.drive_of {
    cores.without_blocking(() => @find_drive(path)) catch _ { :unknown }
  }
}

fn LocalHardware.find_drive(self, path: DevicePath) -> Topology.drive_of {
  // This provider reaches a drive only through /dev.
  if not Str(path).starts_with("/dev/") { return :no_drive }

  found = file_details.metadata(@path_in_dev(Str(path)), true) else return :no_drive
  if found.kind is not :block_device | :file { return :no_drive }
  @kernel.drive_of(@kernel_name(path, found))
}

// Finds the drive that a path leads to, and fails if it has ever led to another. The path could
// change at any moment, so whatever is then opened has to be compared with the drive's node. Call
// this again afterward too, since another drive may have taken over that very node.
fn LocalHardware.keep_to_drive(self, device: DevicePath) -> Identity {
  // Linux answers these from memory, and sending them to another thread would halve a scan's speed.
  found = @metadata(device)
  name = @kernel_name(device, found)
  drive = Identity { node: node_of(found), name, sequence_number: @kernel.sequence_number(name) }
  if not Sightings.add(@number, device, drive) { fail Swapped {} }
  drive
}

fn LocalHardware.open_to_write(self, drive: DevicePath) -> Drives.open {
  found = @keep_to_drive(drive)
  opening = Drive.open(@real_path(drive), found.node)
  _ = @keep_to_drive(drive)
  opening
}

fn LocalHardware.ask_about_mounts(self, drive: DevicePath) -> Hardware.mount_state {
  found = @keep_to_drive(drive)

  // An image has no number for a loop device to be on, so there only names count.
  var backings = linux.Backings()
  if found.node.major != 0 {
    for device in cores.without_blocking(() => @kernel.loop_devices()) {
      backings[device.name] = @backing_of(device)
    }
  }

  // /sys and /proc can say how a drive is used, and know its other paths, but miss some uses.
  listed = cores.without_blocking(() => @kernel.mount_state(found.name, backings))
  if listed is not :unmounted { return listed }

  held = Drives.is_held(@real_path(drive), found.node)
  _ = @keep_to_drive(drive)
  match held {
    :ok(false) => :unmounted
    :ok(true) => :mounted("something holds it, such as a mount in another container")
    :failed(e) => :unknown(e.message)
    :malformed => :malformed
    :timed_out | :canceled => :canceled
  }
}

// A container may have no node for the loop device, which leaves only its file to go by.
fn LocalHardware.backing_of(self, device: linux.LoopDevice) -> linux.Backing {
  asked = as_backing(@number_under(device.name)) catch e { :unknown("{e}") }
  if asked is not :unknown(_) or device.is_deleted { return asked }

  match Drives.number_at(device.file) {
    :ok(number) => as_backing(number)
    :failed(_) | :malformed | :timed_out | :canceled => asked
  }
}

fn as_backing(number: Str) -> linux.Backing {
  if number == "" { :file } else { :device(number) }
}

fn LocalHardware.number_under(self, name: Str) -> Text {
  path = DevicePath("/dev/{name}")
  found = @metadata(path)
  if @kernel_name(path, found) != name { fail Swapped {} }

  match take Drives.number_under(@real_path(path), node_of(found)) {
    :ok(number) => number
    :failed(e) => fail e
    :malformed | :timed_out | :canceled => fail NoAnswer {}
  }
}

fn fill_and_sync(file: Drive, size: Size, byte: u8) -> Hardware.overwrite {
  for at in 0..size by block_bytes {
    if not tasks.yield_now() { return :canceled }
    match file.fill(at, min(size - at, block_bytes), byte) {
      :ok(_) => {}
      :failed(e) => return :failed(e.message)
      :malformed => return :malformed
      :timed_out | :canceled => return :canceled
    }
  }

  match file.sync() {
    :ok(_) => :done
    :failed(e) => :failed(e.message)
    :malformed => :malformed
    :timed_out | :canceled => :canceled
  }
}

spec fn was_written(offset: Int, byte: u8) -> Bool {
  any Drives.fill(_, at, count, written) returned :ok(_) {
    at <= offset < at + count and written == byte
  }
}

// Nothing outside these three folders is read, so the program's limits need list no others.
fn LocalHardware.path(self, device: Str) -> Path {
  if device.starts_with("/sys/") { return below("{@root}/sys", "/sys/", device) }
  if device.starts_with("/proc/") { return below("{@root}/proc", "/proc/", device) }

  // Stet opens a device only by a path that may follow any link. So first make sure that this one's
  // links stay in /dev, or else `real_path` fails.
  path = @path_in_dev(device)
  _ = io.real_path(path)
  path.any_links()
}

fn LocalHardware.path_in_dev(self, device: Str) -> Path { below("{@root}/dev", "/dev/", device) }

// Where a drive's links lead, for drives.c. It fails if they leave /dev.
fn LocalHardware.real_path(self, drive: DevicePath) -> Text {
  io.real_path(@path_in_dev(Str(drive)))
}

data OutOfReach {}

OutOfReach is Shown {
  fn text(self) -> Text {
    "this program only reads /dev, /sys and /proc, and only writes /dev"
  }
}

fn below(folder: Path, prefix: Str, device: Str) -> Path {
  rest = device.strip_prefix(prefix) else fail OutOfReach {}
  folder.inside(rest) else panic("a device path has no detours")
}

fn LocalHardware.metadata(self, device: DevicePath) -> unix.Metadata {
  path = @path_in_dev(Str(device))
  file_details.metadata(path, true) else fail io.error(path, :missing)
}

fn node_of(file: unix.Metadata) -> Node {
  match file.kind {
    :block_device => Node { major: file.major, minor: file.minor }
    else => Node { file_system: file.device, inode: file.inode }
  }
}

// A drive can have many names in /dev, so this goes by its number. An image file has no number, and
// stands in for the drive that it's named after.
fn LocalHardware.kernel_name(self, device: DevicePath, found: unix.Metadata) -> Text {
  path = @path_in_dev(Str(device))
  link = match found.kind {
    :block_device => @path("/sys/dev/block/{found.major}:{found.minor}")
    :file => path
    else => fail io.error(path, :unsupported)
  }

  io.real_path(link).split('/').last() else panic("a split has at least one part")
}

fn LocalHardware.read_up_to(
  self,
  device: DevicePath,
  at: Size,
  size: Size,
  block: u32 = block_bytes,
) -> List<u8> {
  require block > 0
  claim if succeeds { result.size <= size }

  // A scan or a wipe finds its drive before it reads. Any other file is free to be replaced.
  if not Sightings.has(@number, device) { return @read_node(device, none, at, size, block) }

  bytes = @read_node(device, @keep_to_drive(device).node, at, size, block)
  _ = @keep_to_drive(device)
  bytes
}

fn LocalHardware.read_node(
  self,
  device: DevicePath,
  expected: Node?,
  at: Size,
  size: Size,
  block: u32,
) -> List<u8> {
  require block > 0
  claim if succeeds { result.size <= size }

  path = @path(Str(device))
  if file_details.metadata(path, true) is some(found) and found.kind is :block_device {
    drive = @real_path(device)
    node = expected else node_of(found)
    return read_blocks(
      size,
      block,
      (start, count, bytes) => read_drive(drive, node, at + start, count, edit bytes),
    )
  }

  cores.without_blocking(() => {
    file = io.open(path)
    if expected is some(node) and node != node_of(file_details.metadata_of(file)) {
      fail Swapped {}
    }

    read_blocks(
      size,
      block,
      (start, count, bytes) => read_file(file, at + start, count, edit bytes),
    )
  })
}

// A device or a file in /proc doesn't say how long it is, so it's read a block at a time. `add`
// is given the block's offset and size, and adds what there is of it to the list.
fn read_blocks<E>(size: Size, block: u32, add: fn(Size, Size, edit List<u8>) fails E) -> List<u8>
    fails E {
  require block > 0
  claim if succeeds { result.size <= size }

  var bytes = List<u8>()
  for start in 0..size by Int(block) {
    count = min(size - start, block)
    add(start, count, edit bytes)
    if bytes.size < start + count { break }
  }

  bytes
}

fn read_file(file: io.File, at: Size, size: Size, edit bytes: List<u8>) {
  start = bytes.size
  bytes.grow_by(size, 0)
  count = file.read_at(at, edit bytes[start..])
  bytes.truncate(start + count)
}

// Stet's own read could be answered from Linux's cache, and so pass a drive that has since died.
fn read_drive(path: Str, node: Node, at: Size, size: Size, edit bytes: List<u8>) {
  claim bytes.size <= (old bytes).size + size

  block = match take Drives.read(path, node, at, size) {
    :ok(read) => read
    :failed(e) => fail e
    :malformed | :timed_out | :canceled => fail NoAnswer {}
  }

  bytes.reserve(size)
  for start in 0..size by part_bytes {
    bytes.extend(block.part(start, min(size - start, part_bytes)))
  }
}

fn talk_to(peer: settings.Peer, request: [u8], repeats: Size) -> List<u8> {
  connection = net.connect(peer.host, peer.port)
  for _ in 0..repeats { connection.add(request) }
  Net.shutdown(connection)

  var reply = List<u8>()
  while connection.next() is some(piece) { reply.extend(piece) }
  reply
}
