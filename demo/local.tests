// The provider's paths, reads, writes, mounts and pins, on a fake disk and a fake drives.c. The
// scripts in test/ run it with the real drives.c, and on real sockets.

import acceptance { Machine }
import glue
import system { FakeDisk }
import unix { FileControl, FileInfo }
import ../standard
import ./drives { FakeDrives }

with Fs, Disk, FileInfo, FileControl = FakeDisk.new(),
  Drives = FakeDrives { image: "server/dev/sdb" }

// A container can be given the host's sda under the name /dev/sdb.
test "a block device is known by its number, whatever it's called" {
  Fs.write_file("server/dev/sdb", "")
  Fs.write_file("server/sys/block/sda/dev", "8:0\n")
  io.make_folders("server/sys/dev/block")
  file_details.make_symlink_below(
    io.Folder.open_to_edit("server/sys"),
    "dev/block/8:0",
    "../../block/sda",
  )
  hardware = LocalHardware.new("server", [])
  expect hardware.kernel_name("/dev/sdb", hardware.metadata("/dev/sdb")) == "sdb"

  file = file_details.metadata("server/dev/sdb", true) else panic("it was just written")
  FileInfo.stat.answer_next(:ok(unix.Metadata { ..file, kind: :block_device, major: 8, minor: 0 }))
  expect hardware.kernel_name("/dev/sdb", hardware.metadata("/dev/sdb")) == "sda"

  FileInfo.stat.answer_next(:ok(unix.Metadata { ..file, kind: :char_device, major: 8, minor: 0 }))
  expect hardware.mount_state("/dev/sdb") is :unknown(_)
}

test "nothing is read outside dev, sys and proc, or written outside dev" {
  Fs.write_file("server/etc/passwd", "root")
  Fs.write_file("server/proc/version", "Linux")
  hardware = LocalHardware.new("server", [])
  expect hardware.read("/etc/passwd", 0, 9) == :failed("{OutOfReach {}}")
  expect hardware.overwrite("/proc/version", 1, 0) == :failed("{OutOfReach {}}")
  expect hardware.read("/proc/version", 0, 9) == :ok(copy "Linux".bytes)
}

test "a link is followed only while it stays in dev" {
  Fs.write_file("server/etc/passwd", "root")
  Fs.write_file("server/dev/sdb", "data")
  server = io.Folder.open_to_edit("server")
  file_details.make_symlink_below(server, "dev/inside", "sdb")
  file_details.make_symlink_below(server, "dev/outside", "../etc/passwd")
  hardware = LocalHardware.new("server", [])
  expect hardware.read("/dev/inside", 0, 9) == :ok(copy "data".bytes)
  expect hardware.read("/dev/outside", 0, 9) is :failed(_)
  expect hardware.overwrite("/dev/outside", 1, 0) is :failed(_) and Drives.open.calls.is_empty()
}

test "a read starts at its offset, and is short only at the end" {
  Fs.write_file("server/dev/sdb", "abcdef")
  hardware = LocalHardware.new("server", [])
  expect hardware.read("/dev/sdb", 2, 3) == :ok(copy "cde".bytes)
  expect hardware.read("/dev/sdb", 4, 3) == :ok(copy "ef".bytes)
}

test "a short file can be read by asking for far more than it has" {
  Fs.write_file("server/proc/version", "Linux")
  expect LocalHardware.new("server", []).read("/proc/version", 0, 1 << 40)
    == :ok(copy "Linux".bytes)
}

test "a read gives just the bytes that are there, for any offset and size" {
  // The pattern's length doesn't divide a block's, so no two blocks are alike.
  length = each(0, block_bytes - 1, block_bytes, 2 * block_bytes + 1)
  pattern = "abcdefghi".repeat(length.ceil_div(9))
  contents = pattern.bytes[..length]
  Fs.write_file("server/dev/sdb", contents)
  at: Size = each(0, block_bytes - 1, 1 << 56)
  size: Size = each(0, 1, block_bytes, block_bytes + 1, 1 << 56)
  expect LocalHardware.new("server", []).read_up_to("/dev/sdb", at, size)
    == contents[min(at, contents.size)..].first_items(size)
}

test "a drive that isn't there has no size or bytes, and isn't unmounted" {
  hardware = LocalHardware.new("server", [])
  expect hardware.size("/dev/sdb") is :failed(_) and hardware.read("/dev/sdb", 0, 1) is :failed(_)
  expect hardware.mount_state("/dev/sdb") is :unknown(_)
}

fn add_idle_drive() {
  add_drive(1)
  Fs.write_file("server/sys/block/sdb/dev", "8:16\n")
  Fs.write_file("server/proc/self/mountinfo", "25 1 8:1 / / rw - ext4 /dev/root rw\n")
  io.make_folders("server/sys/block/sdb/holders")
}

test "a drive that /sys shows as idle is unmounted only if Linux says that nobody holds it" {
  add_idle_drive()
  hardware = LocalHardware.new("server", [])
  expect hardware.mount_state("/dev/sdb") == :unmounted
  Drives.is_held.answer_next(:ok(true))
  expect hardware.mount_state("/dev/sdb") is :mounted(_)
  Drives.is_held.answer_next(:failed(glue.LibraryError { message: "Permission denied" }))
  expect hardware.mount_state("/dev/sdb") == :unknown("Permission denied")
}

test "a question about mounts that drives.c doesn't answer is malformed or canceled" {
  add_idle_drive()
  (answer, state) = each<(Drives.is_held, Hardware.mount_state)>(
    (:malformed, :malformed),
    (:timed_out, :canceled),
    (:canceled, :canceled),
  )

  Drives.is_held.answer_next(answer)
  expect LocalHardware.new("server", []).mount_state("/dev/sdb") == state
}

fn add_drive(size: Size) { Fs.write_file("server/dev/sdb", List.filled(size, u8(0x5a))) }

fn count_on_drive(byte: u8) -> Size { io.read("server/dev/sdb").count(each => each == byte) }

test "a write that's done outlasts a power cut, and stops at its size" {
  size = each(1, block_bytes + 1)
  add_drive(size + 1)
  expect LocalHardware.new("server", []).overwrite("/dev/sdb", size, 0xff) == :done
  Disk.restart(0)  // All that wasn't synced is lost.
  expect count_on_drive(0xff) == size and count_on_drive(0x5a) == 1
}

test "a write isn't done if the drive refuses it or its sync, or isn't there" {
  hardware = LocalHardware.new("server", [])
  add_drive(8)
  expect hardware.overwrite("/dev/sdc", 8, 0) is :failed(_) and not Fs.files.has("server/dev/sdc")
  if each(true, false) {
    Fs.failing_syncs = 1
  } else {
    Disk.write_at.answer_next(:failed(:read_only))
  }

  expect hardware.overwrite("/dev/sdb", 8, 0) is :failed(_)
}

type WriteCall = open | fill | sync

test "a write that drives.c doesn't answer is malformed or canceled, and closes what it opened" {
  add_drive(8)
  (opened, filled, synced, written) = each<(
    Drives.open,
    Drives.fill,
    Drives.sync,
    Hardware.overwrite,
  )>(
    (:malformed, :malformed, :malformed, :malformed),
    (:timed_out, :timed_out, :timed_out, :canceled),
    (:canceled, :canceled, :canceled, :canceled),
  )

  call = each(WriteCall.all)
  match call {
    :open => Drives.open.answer_next(opened)
    :fill => Drives.fill.answer_next(filled)
    :sync => Drives.sync.answer_next(synced)
  }

  expect LocalHardware.new("server", []).overwrite("/dev/sdb", 8, 0) == written
  expect Drives.close.calls.size == if call is :open { 0 } else { 1 }
}

test "a cancel stops a write before its next block" {
  add_drive(3 * block_bytes)
  hardware = LocalHardware.new("server", [])
  answer = tasks.cancel_when(
    () => hardware.overwrite("/dev/sdb", 3 * block_bytes, 0),
    () => {
      while Disk.write_at.calls.is_empty() and tasks.sleep(0s) is :woke {}
    },
  )
  expect answer == :canceled and Disk.write_at.calls.size == 1
}

test "a cancel while a scan waits for the size or a read doesn't blame the drive" {
  add_drive(512)
  Fs.write_file("server/sys/class/block/sdb/size", "1\n")
  calls = each(1, 2)
  with Hardware = LocalHardware.new("server", []) {
    report = tasks.cancel_when(
      () => acceptance.run(Machine { name: "r12-07" }, [standard.surface_scan("/dev/sdb")]),
      () => {
        while Hardware.size.calls.size + Hardware.read.calls.size < calls
          and tasks.sleep(0s) is :woke {}
      },
    )

    expect report.entries[0].outcome == :failed(:canceled)
  }
}

test "a link and a partition are on their drive, and nothing else is" {
  for name in ["sdb", "sdb1", "notes"] { Fs.write_file("server/dev/{name}", "") }
  Fs.write_file("server/sys/block/sdb/sdb1/dev", "8:17\n")
  io.make_folders("server/dev/disk")
  dev = io.Folder.open_to_edit("server/dev")
  file_details.make_symlink_below(dev, "disk/a", "../sdb")
  file_details.make_symlink_below(dev, "disk/a-part1", "../sdb1")
  file_details.make_symlink_below(dev, "disk/gone", "../sdz")
  hardware = LocalHardware.new("server", [])
  on_sdb: List<DevicePath> = ["/dev/sdb", "/dev/sdb1", "/dev/disk/a", "/dev/disk/a-part1"]
  for path in on_sdb { expect hardware.drive_of(path) == :drive("sdb") }

  others: List<DevicePath> = [
    "/dev/sdz", "/dev/disk/gone", "/dev/disk", "/dev/notes", "/sys/block/sdb/sdb1/dev", "/etc/sdb",
  ]
  for path in others { expect hardware.drive_of(path) == :no_drive }
}

test "a block device's drive is found by its number, and is unknown if /sys doesn't have that" {
  Fs.write_file("server/dev/sdb", "")
  Fs.write_file("server/sys/block/sda/sda1/dev", "8:1\n")
  io.make_folders("server/sys/dev/block")
  sys = io.Folder.open_to_edit("server/sys")
  file_details.make_symlink_below(sys, "dev/block/8:1", "../../block/sda/sda1")
  file = file_details.metadata("server/dev/sdb", true) else panic("it was just written")
  (minor, drive) = each((1, Topology.drive_of.drive("sda")), (2, Topology.drive_of.unknown))
  FileInfo.stat.answer_next(:ok(unix.Metadata { ..file, kind: :block_device, major: 8, minor }))
  expect LocalHardware.new("server", []).drive_of("/dev/sdb") == drive
}

const link: DevicePath = "/dev/link"

// Each drive has just its own name in it.
fn point_link_at(drive: Str) {
  if not Fs.files.has("server/dev/{drive}") { Fs.write_file("server/dev/{drive}", drive) }
  Fs.write_file("server/sys/class/block/{drive}/size", "1\n")
  dev = io.Folder.open_to_edit("server/dev")
  file_details.make_symlink_below(dev, "new", drive)
  io.rename("server/dev/new", "server/dev/link")
}

test "a path that has led to another drive stays refused, but not by a new provider" {
  hardware = LocalHardware.new("server", [])
  point_link_at("sdb")
  expect hardware.size(link) == :ok(512)
  for drive in ["sdc", "sdb"] {
    point_link_at(drive)
    expect hardware.size(link) == :failed("{Swapped {}}")
    expect hardware.read(link, 0, 9) == :failed("{Swapped {}}")
    expect hardware.overwrite(link, 1, 0) == :failed("{Swapped {}}") and Drives.open never called
    expect hardware.mount_state(link) == :unknown("{Swapped {}}")
    expect hardware.size(DevicePath("/dev/{drive}")) == :ok(512)
    expect LocalHardware.new("server", []).size(link) == :ok(512)
  }
}

test "a path that has only been read or placed may lead somewhere new" {
  hardware = LocalHardware.new("server", [])
  for drive in ["sdb", "sdc"] {
    point_link_at(drive)
    _ = hardware.drive_of(link)
    expect hardware.read(link, 0, 9) == :ok(copy drive.bytes)
  }
}

test "callers that find a path at once never get two drives' bytes" {
  hardware = LocalHardware.new("server", [])
  point_link_at("sdb")
  (answers, _) = simulate(
    only: [],
    () => tasks.all(
      () => tasks.map_index(2, _ => {
        _ = hardware.size(link)
        hardware.read(link, 0, 9)
      }),
      () => {
        _ = tasks.sleep(0s)
        point_link_at("sdc")
      },
    ),
  )

  expect not (answers.has(:ok(copy "sdb".bytes)) and answers.has(:ok(copy "sdc".bytes)))
}

test "a loop device with no node is judged by its file, unless that's been deleted" {
  hardware = LocalHardware.new("server", [])
  device = linux.LoopDevice { name: "loop0", file: "/srv/data", is_deleted: false }
  expect hardware.backing_of(device) is :unknown(_)
  (node, backing) = each<(Node, linux.Backing)>(
    (:device(DeviceNumber { major: 8, minor: 16 }), :device("8:16")),
    (:file(FileId { file_system: 8, inode: 16 }), :file),
  )

  Drives.node_at.answer_next(:ok(node))
  expect hardware.backing_of(linux.LoopDevice { ..device, is_deleted: true }) is :unknown(_)
  expect hardware.backing_of(device) == backing
}
