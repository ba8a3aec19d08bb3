// What Linux knows about its drives, for a provider of `Hardware` and `Topology` to answer with.

pub module

import grants
import io
import ./acceptance { Hardware, Topology }

// Handles on /sys and /proc. Its methods take the kernel's own name for a device, such as "sda" or
// "nvme0n1", so follow any link to that first.
pub type Kernel { pub sys: grants.Readable, pub proc: grants.Readable }

// A whole drive or one of its partitions. `folder` is below /sys, and `number` is as in "8:1".
type Volume { name: Text, folder: Text, number: Text }

// One line of /proc/self/mountinfo.
type Mount { number: Text, place: Text, kind: Text, source: Text, options: Text }

// A loop device that's set up. `file` is the path that it was given, which may since have been
// deleted, and whose name says nothing sure about what it is.
pub data LoopDevice { name: Text, file: Text, is_deleted: Bool }

// What a loop device is really on. The text in `device` is a number such as "8:1", and that in
// `unknown` says why nobody can tell.
pub type Backing = device(Text) | file | unknown(Text)

// These are by the loop device's name.
pub type Backings = Map<Text, Backing>

type CannotTell { why: Text }

// The size of a drive or a partition.
pub fn Kernel.size(self, name: Str) -> Hardware.size uses files.read {
  // The kernel counts in units of 512 bytes, whatever the size of the drive's own sectors.
  text = @sys.read_text("class/block/{name}/size") catch e { return :failed("{e}") }
  if text.trim().to_int() is some(units) and Size.of(i128(units) * 512) is some(bytes) {
    :ok(bytes)
  } else {
    :failed("the kernel gives no valid size for {name}")
  }
}

// Whether a whole drive, or any of its partitions, is in use under any of its names. Some mounts
// don't show in /sys or /proc, so also open the drive exclusively, as demo/local.stet does.
//
// Nor does /sys say what a loop device is on, so find that out for each of `loop_devices()`. One
// that isn't in `backings` is only judged by its file's name.
pub fn Kernel.mount_state(self, name: Str, backings: Backings = Map()) -> Hardware.mount_state
    uses files.read {
  // A drive is never called idle on the strength of a file that couldn't be read.
  claim if result is :unmounted { was_all_read() }

  use = @find_use(name, backings) catch problem {
    return match problem {
      CannotTell(doubt) => :unknown(doubt.why)
      io.Error(error) => :unknown("{error}")
    }
  }

  if use is some(how) { :mounted(how) } else { :unmounted }
}

pub fn Kernel.loop_devices(self) -> List<LoopDevice> fails io.Error uses files.read {
  var devices = List<LoopDevice>()
  for name in @sys.list_names("block") {
    listing = "block/{name}/loop/backing_file"
    if not @sys.exists(listing) { continue }

    text = @sys.read(listing).utf8_lossy()
    shown = text.trim_suffix("\n")
    file = shown.trim_suffix(" (deleted)")
    devices.push(LoopDevice { name, file, is_deleted: file != shown })
  }

  devices
}

// The drive that a drive or a partition belongs to. Two with the same size and worldwide id are
// one. A RAID array or a volume counts as a drive of its own, and not as those under it.
pub fn Kernel.drive_of(self, name: Str) -> Topology.drive_of uses files.read {
  // A path is never set apart from others on the strength of a file that couldn't be read.
  claim result is :unknown or was_all_read()

  key = @drive_key(name) catch io.Error(_) { return :unknown }
  if key is some(drive) { :drive(drive) } else { :no_drive }
}

// A count that Linux gives to a drive when it appears, and never to another until the next boot,
// though that may get the same name and number. A partition has its drive's. Before Linux 5.15,
// there's none.
pub fn Kernel.sequence_number(self, name: Str) -> Text? fails io.Error uses files.read {
  // A provider asks this at every read, so a whole drive is spared the search.
  drive = if @sys.exists("class/block/{name}/partition") { try @whole_drive(name) } else { name }
  file = "class/block/{drive}/diskseq"
  if @sys.exists(file) { @sys.read_text(file).trim() } else { none }
}

spec fn was_all_read() -> Bool {
  grants.Readable.read never failed
    and grants.Readable.read_text never failed
    and grants.Readable.list never failed
    and grants.Readable.list_names never failed
    and grants.Readable.exists never failed
}

fn Kernel.find_use(self, drive: Str, backings: Backings) -> Text? {
  mounts = @mounts()
  loops = @loop_devices()
  for volume in @names_of(drive).flat_map(name => @volumes(name)) {
    use = mount_of(volume, mounts)
      else @unlisted_mount_of(volume)
      else @holder_of(volume)
      else loop_on(volume, loops, backings)
    if use is some(how) { return "{volume.name} {how}" }
  }

  for name, backing in backings {
    if backing is :unknown(why) { fail CannotTell { why: "{name} may be on it: {why}" } }
  }

  if mounts.any(mount => mount.kind == "zfs") or @has_zfs_pool() {
    fail CannotTell { why: "ZFS is in use, and the kernel doesn't list a pool's drives" }
  }

  none
}

// A pool uses its drives even while none of its datasets is mounted, as when it only has volumes.
fn Kernel.has_zfs_pool(self) -> Bool {
  // Each pool has a folder here. The module's own figures are plain files.
  folder = "spl/kstat/zfs"
  @proc.exists(folder) and @proc.list(folder).any(entry => entry.stat.kind is :folder)
}

// A drive that's reached by two ports has a name for each.
fn Kernel.names_of(self, drive: Str) -> List<Text> {
  drives = @sys.list_names("block")
  if not drives.has(drive) { fail CannotTell { why: "{drive} isn't a whole drive" } }

  drives.filter(other => other == drive or @is_other_path_to(drive, other))
}

// Two names are one drive if these files hold the same for both: the size, and then the worldwide
// id. A drive with no id has none, and is only itself.
fn Kernel.fingerprint_files(self, drive: Str) -> [Text; 2]? {
  folder = "block/{drive}"
  if @sys.exists("{folder}/wwid") { return ["{folder}/size", "{folder}/wwid"] }

  // A SCSI drive's wwid is there even if it has no id.
  if @sys.exists("{folder}/device/vpd_pg83") { return ["{folder}/size", "{folder}/device/wwid"] }
  none
}

// This stops at the first file that differs, so that a USB stick whose id can't be read doesn't
// stop every wipe.
fn Kernel.is_other_path_to(self, drive: Str, other: Str) -> Bool {
  files = @fingerprint_files(drive) else return false
  other_files = @fingerprint_files(other) else return false

  // NVMe's hidden paths have no `dev`, and can't be used.
  if not @sys.exists("block/{other}/dev") { return false }

  for index, file in files {
    if @sys.read(file) != @sys.read(other_files[index]) { return false }
  }

  true
}

// Text that's the same for every name of a drive and of its partitions. With no other drive to
// compare, it needs the whole fingerprint, so it fails on any id that can't be read.
fn Kernel.drive_key(self, name: Str) -> Text? {
  drive = try @whole_drive(name)

  // No name has a space, so a drive with an id can't be taken for one without.
  [size_file, id_file] = @fingerprint_files(drive) else return drive
  "{@sys.read_text(size_file)} {@sys.read(id_file).utf8_lossy()}"
}

// A partition's name starts with its drive's, and its folder is inside the drive's. So `name` is a
// partition of the drive if this gives a folder, and that's there.
fn partition_folder(drive: Str, name: Str) -> Text? {
  if name.starts_with(drive) { "block/{drive}/{name}" } else { none }
}

// This looks for just the one folder, so another drive that can't be listed doesn't matter.
fn Kernel.whole_drive(self, name: Str) -> Text? {
  drives = @sys.list_names("block")
  drives.first_where(drive => {
    name == drive or (partition_folder(drive, name) is some(folder) and @sys.exists(folder))
  })
}

// The drive and all of its partitions. It fails if any can't be read, since that one may be in use.
fn Kernel.volumes(self, drive: Str) -> List<Volume> {
  var volumes: List<Volume> = [@volume(drive, "block/{drive}")]
  for name in @sys.list_names("block/{drive}") {
    if partition_folder(drive, name) is some(folder) { volumes.push(@volume(name, folder)) }
  }

  volumes
}

fn Kernel.volume(self, name: Str, folder: Str) -> Volume {
  Volume { name, folder, number: @sys.read_text("{folder}/dev").trim() }
}

fn Kernel.mounts(self) -> List<Mount> {
  mounts = @proc.read("self/mountinfo").utf8_lossy().lines().map(line => {
    parse_mount(line) else fail CannotTell { why: "the mount table has a line that makes no sense" }
  })

  // Something is always mounted, so this isn't the real table.
  if mounts.is_empty() { fail CannotTell { why: "the mount table is empty" } }
  mounts
}

// Reads a line such as "36 35 8:1 / /srv rw shared:1 - ext4 /dev/sda1 rw".
fn parse_mount(line: Str) -> Mount? {
  (before, after) = line.cut_text(" - ")
  [_, _, number, _, place, ..] = before.split(' ').list() else return none
  [kind, source, options, ..] = (try after).split(' ').list() else return none
  Mount { number, place, kind, source, options }
}

// The number finds a mount whatever name it was made by. Btrfs and bcachefs have numbers of their
// own, so the source counts too, where bcachefs lists its drives with colons between them.
// XFS may also keep its log or its real-time data on another drive, which it names in an option.
fn mount_of(volume: Volume, mounts: [Mount]) -> Text? {
  found = try mounts.first_where(mount => {
    mount.number == volume.number
      or mount.source.split(':').any(path => is_named(path, volume))
      or (mount.kind == "xfs" and mount.options.split(',').any(option => is_named(option, volume)))
  })

  "is mounted at {found.place}"
}

fn is_named(path: Str, volume: Volume) -> Bool { path.ends_with("/{volume.name}") }

// The mount table leaves out other containers' mounts, and all but one drive of a Btrfs.
fn Kernel.unlisted_mount_of(self, volume: Volume) -> Text? {
  for kind in ["ext4", "xfs", "f2fs"] {
    if @sys.exists("fs/{kind}/{volume.name}") { return "is mounted as {kind}" }
  }

  // An ext4 journal that has a drive to itself goes by that drive's name.
  if @proc.exists("fs/jbd2/{volume.name}") { return "is a mounted file system's journal" }

  if @sys.exists("fs/btrfs") {
    for id in @sys.list_names("fs/btrfs") {
      if @sys.exists("fs/btrfs/{id}/devices/{volume.name}") { return "is mounted as btrfs" }
    }
  }

  none
}

// Finds a RAID array, a logical or encrypted volume, or swap that's built on it.
fn Kernel.holder_of(self, volume: Volume) -> Text? {
  if @sys.list_names("{volume.folder}/holders").first() is some(holder) {
    return "is held by {holder}"
  }

  // A kernel that was built without swap has no such file.
  if @proc.exists("swaps")
      and @proc.read("swaps").utf8_lossy().words().any(word => is_named(word, volume)) {
    return "is swap"
  }

  none
}

fn loop_on(volume: Volume, loops: [LoopDevice], backings: Backings) -> Text? {
  found = try loops.first_where(device => match backings.get(device.name) {
    some(backing) => backing == :device(volume.number)
    none => is_named(device.file, volume)
  })

  "is held by {found.name}"
}
