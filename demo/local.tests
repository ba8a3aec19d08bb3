// test/demo.py runs the provider on image files. This covers what only a real device reaches.

import system { FakeDisk }
import unix { FileControl, FileInfo }

with Fs, Disk, FileInfo, FileControl = FakeDisk.new()

// A container can be given the host's sda under the name /dev/sdb.
test "a block device is known by its number, whatever it's called" {
  Fs.write_file("server/dev/sdb", "")
  Fs.write_file("server/sys/block/sda/dev", "8:0\n")
  io.make_folders("server/sys/dev/block")
  file_details.make_symlink_below(
    io.Folder.open_to_edit("server/sys"),
    "dev/block/8:0",
    "../../block/sda",
  )
  hardware = LocalHardware.new("server", [])
  expect hardware.kernel_name("/dev/sdb") == "sdb"

  file = file_details.metadata("server/dev/sdb", true) else panic("it was just written")
  FileInfo.stat.answer_next(:ok(unix.Metadata { ..file, kind: :block_device, major: 8, minor: 0 }))
  expect hardware.kernel_name("/dev/sdb") == "sda"

  FileInfo.stat.answer_next(:ok(unix.Metadata { ..file, kind: :char_device, major: 8, minor: 0 }))
  expect hardware.mount_state("/dev/sdb") is :unknown(_)
}

test "nothing is read outside dev, sys and proc, or written outside dev" {
  Fs.write_file("server/etc/passwd", "root")
  Fs.write_file("server/proc/version", "Linux")
  hardware = LocalHardware.new("server", [])
  expect hardware.read("/etc/passwd", 0, 9) == :failed("{OutOfReach {}}")
  expect hardware.overwrite("/proc/version", 1, 0) == :failed("{OutOfReach {}}")
  expect hardware.read("/proc/version", 0, 9) == :ok(copy "Linux".bytes)
}
