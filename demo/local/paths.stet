// Finds the file or the device that a path leads to.

part of local

// Nothing outside these three folders is read, so the program's limits need list no others.
fn LocalHardware.path(self, device: Str) -> Path {
  if device.starts_with("/sys/") { return below("{@root}/sys", "/sys/", device) }
  if device.starts_with("/proc/") { return below("{@root}/proc", "/proc/", device) }

  // Stet opens a device only by a path that may follow any link. So first make sure that this one's
  // links stay in /dev, or else `real_path` fails.
  path = @path_in_dev(device)
  _ = io.real_path(path)
  path.any_links()
}

fn LocalHardware.path_in_dev(self, device: Str) -> Path { below("{@root}/dev", "/dev/", device) }

// Where a drive's links lead, for drives.c. It fails if they leave /dev.
fn LocalHardware.real_path(self, drive: DevicePath) -> Text {
  io.real_path(@path_in_dev(Str(drive)))
}

data OutOfReach {}

OutOfReach is Shown {
  fn text(self) -> Text {
    "this program only reads /dev, /sys and /proc, and only writes /dev"
  }
}

fn below(folder: Path, prefix: Str, device: Str) -> Path {
  rest = device.strip_prefix(prefix) else fail OutOfReach {}
  folder.inside(rest) else panic("a device path has no detours")
}

fn LocalHardware.metadata(self, device: DevicePath) -> unix.Metadata {
  path = @path_in_dev(Str(device))
  file_details.metadata(path, true) else fail io.error(path, :missing)
}

fn node_of(file: unix.Metadata) -> Node {
  match file.kind {
    :block_device => :device(DeviceNumber { major: file.major, minor: file.minor })
    else => :file(FileId { file_system: file.device, inode: file.inode })
  }
}

// A drive can have many names in /dev, so this goes by its number. An image file has no number, and
// stands in for the drive that it's named after.
fn LocalHardware.kernel_name(self, device: DevicePath, found: unix.Metadata) -> Text {
  path = @path_in_dev(Str(device))
  link = match found.kind {
    :block_device => @path("/sys/dev/block/{found.major}:{found.minor}")
    :file => path
    else => fail io.error(path, :unsupported)
  }

  io.real_path(link).split('/').last() else panic("a split has at least one part")
}

fn LocalHardware.find_drive(self, path: DevicePath) -> Topology.drive_of {
  // This provider reaches a drive only through /dev.
  if not Str(path).starts_with("/dev/") { return :no_drive }

  found = file_details.metadata(@path_in_dev(Str(path)), true) else return :no_drive
  if found.kind is not :block_device | :file { return :no_drive }
  @kernel.drive_of(@kernel_name(path, found))
}
