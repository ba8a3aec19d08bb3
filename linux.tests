import system { FakeDisk }
import unix { FileControl, FileInfo }

const root_mount: Str = "25 1 8:1 / / rw,relatime shared:1 - ext4 /dev/root rw\n"

// The system is on sda1. Nothing uses sdb, sdb1 or sdaa.
fn server_disk() -> FakeDisk {
  var disk = FakeDisk.new()
  for (folder, number) in [
    ("sda", "8:0"),
    ("sda/sda1", "8:1"),
    ("sdb", "8:16"),
    ("sdb/sdb1", "8:17"),
    ("sdaa", "65:160"),
  ] {
    disk.write_file("sys/block/{folder}/dev", "{number}\n")
    disk.folders["sys/block/{folder}/holders"] = true
  }

  disk.write_file("sys/fs/btrfs/features/raid56", "0\n")
  disk.write_file("proc/self/mountinfo", root_mount)
  disk.write_file("proc/swaps", "Filename\tType\tSize\tUsed\tPriority\n")
  disk
}

with Fs, Disk, FileInfo, FileControl = server_disk()

fn kernel() -> Kernel {
  Kernel { sys: grants.readable("./sys"), proc: grants.readable("./proc") }
}

fn add_mount(line: Str) { Fs.write_file("proc/self/mountinfo", "{root_mount}{line}\n") }

test "a drive is mounted if a partition is, but not if a drive with a similar name is" {
  expect kernel().mount_state("sda") == :mounted("sda1 is mounted at /")
  expect kernel().mount_state("sdaa") == :unmounted
  add_mount("30 25 8:161 / /a rw - ext4 /dev/sdba1 rw\n31 25 0:5 / /b rw - tmpfs  rw")
  expect kernel().mount_state("sdb") == :unmounted
}

test "a mount is found by its number or its source" {
  add_mount(
    each(
      "30 25 8:17 / /srv rw - ext4 /dev/disk/by-label/data rw",
      "30 25 0:44 /@ /srv rw shared:2 master:1 - btrfs /dev/sdb1 rw",
      "30 25 0:44 / /srv rw - bcachefs /dev/sdb1:/dev/sdc1 rw",
      "30 25 0:44 / /srv rw - bcachefs /dev/sdc1:/dev/sdb1 rw",
    )
  )

  expect kernel().mount_state("sdb") == :mounted("sdb1 is mounted at /srv")
}

test "a use that isn't in the mount table is found" {
  (file, contents, how) = each(
    ("sys/fs/ext4/sdb/errors_count", "", "sdb is mounted as ext4"),
    ("sys/fs/ext4/sdb1/errors_count", "", "sdb1 is mounted as ext4"),
    ("sys/fs/f2fs/sdb1/features", "", "sdb1 is mounted as f2fs"),
    ("sys/fs/xfs/sdb/stats", "", "sdb is mounted as xfs"),
    ("sys/fs/btrfs/1f0c/devices/sdb1", "", "sdb1 is mounted as btrfs"),
    ("sys/block/sdb/holders/md0", "", "sdb is held by md0"),
    ("sys/block/sdb/sdb1/holders/dm-0", "", "sdb1 is held by dm-0"),
    ("sys/block/loop0/loop/backing_file", "/dev/sdb\n", "sdb is held by loop0"),
    ("sys/block/loop0/loop/backing_file", "/dev/sdb (deleted)\n", "sdb is held by loop0"),
    ("proc/swaps", "Filename Type\n/dev/sdb1   partition\t8388604\t0\t-2\n", "sdb1 is swap"),
  )

  Fs.write_file(file, contents)
  expect kernel().mount_state("sdb") == :mounted(how)
  expect kernel().mount_state("sdaa") == :unmounted
}

test "a drive is found in any one of several Btrfs file systems, loop devices or swaps" {
  for other in ["sdc", "sdd", "sde"] {
    Fs.write_file("sys/fs/btrfs/id-{other}/devices/{other}", "")
    Fs.write_file("sys/block/loop-{other}/loop/backing_file", "/dev/{other}\n")
  }

  other = each("sdc", "sdd", "sde")
  (file, contents, how) = each(
    ("sys/fs/btrfs/id-{other}/devices/sdb", "", "sdb is mounted as btrfs"),
    ("sys/block/loop-{other}/loop/backing_file", "/dev/sdb\n", "sdb is held by loop-{other}"),
    (
      "proc/swaps",
      "Filename\n/dev/sdc partition\n/dev/sdb partition\n/dev/sdd partition\n",
      "sdb is swap",
    ),
  )

  Fs.write_file(file, contents)
  expect kernel().mount_state("sdb") == :mounted(how)
}

test "what a loop device is really on counts, and then its file's name doesn't" {
  Fs.write_file(
    "sys/block/loop0/loop/backing_file",
    each("/a/data\n", "/a/sdb\n", "/sdb (deleted)\n"),
  )
  identify("sdb", :scsi, "naa.2")
  identify("sdaa", :scsi, "naa.2")
  (backing, state) = each<(Backing, Hardware.mount_state)>(
    (:device("8:16"), :mounted("sdb is held by loop0")),
    (:device("8:17"), :mounted("sdb1 is held by loop0")),
    (:device("65:160"), :mounted("sdaa is held by loop0")),
    (:device("8:1"), :unmounted),
    (:file, :unmounted),
    (:unknown("no node"), :unknown("loop0 may be on it: no node")),
  )

  expect kernel().mount_state("sdb", Map.of_pairs([("loop0", backing)])) == state
}

test "a drive that holds another drive's journal or log is in use" {
  Fs.write_file("proc/fs/jbd2/sda1-8/info", "")  // This journal is inside its file system.
  add_mount("30 25 8:32 / /srv rw - xfs /dev/sdc rw,logdev=/dev/sdb10,noquota")
  expect kernel().mount_state("sdb") == :unmounted

  if each(true, false) {
    Fs.write_file("proc/fs/jbd2/sdb1/info", "")
    expect kernel().mount_state("sdb") == :mounted("sdb1 is a mounted file system's journal")
  } else {
    option = each("logdev", "rtdev")
    add_mount("30 25 8:32 / /srv rw - xfs /dev/sdc rw,{option}=/dev/sdb1,noquota")
    expect kernel().mount_state("sdb") == :mounted("sdb1 is mounted at /srv")
  }
}

// Linux has a drive's worldwide id in one place for SCSI, SAS and SATA, and in another for NVMe.
type Bus = scsi | nvme

fn identify(drive: Str, bus: Bus, id: Str, sectors: Int = 1000) {
  Fs.write_file("sys/block/{drive}/size", "{sectors}\n")
  match bus {
    :scsi => {
      Fs.write_file("sys/block/{drive}/device/vpd_pg83", "")
      Fs.write_file("sys/block/{drive}/device/wwid", "{id}\n")
    }
    :nvme => Fs.write_file("sys/block/{drive}/wwid", "{id}\n")
  }
}

test "a drive is mounted if it's mounted through its other port" {
  identify("sda", :scsi, "naa.5000c500a1b2c3d4")
  identify("sdb", :scsi, "naa.5000c500a1b2c3d4")
  expect kernel().mount_state("sdb") == :mounted("sda1 is mounted at /")
}

test "any use of a drive is found from each path to it, and from no other drive" {
  bus = each(Bus.all)
  identify("sda", bus, "naa.1")
  identify("sdb", bus, "naa.2")
  identify("sdaa", bus, "naa.2")
  expect kernel().mount_state("sdb") == :unmounted and kernel().mount_state("sdaa") == :unmounted

  (file, contents) = each(
    ("proc/self/mountinfo", "30 25 8:17 / /srv rw - vfat /dev/sdb1 rw\n"),
    ("sys/fs/xfs/sdb/stats", ""),
    ("sys/block/sdb/sdb1/holders/dm-0", ""),
    ("proc/swaps", "/dev/sdb1 partition\n"),
  )

  Fs.write_file(file, contents)
  expect kernel().mount_state("sdb") is :mounted(_)
  expect kernel().mount_state("sdaa") == kernel().mount_state("sdb")
}

test "an id that can't be read leaves it unknown, unless the drives' sizes differ" {
  sectors = each(1000, 8)
  identify("sda", :scsi, "naa.1", sectors)
  identify("sdb", :scsi, "naa.2")
  Fs.denied.push("sys/block/{each("sda", "sdb")}/device/wwid")
  state = kernel().mount_state("sdb")
  expect if sectors == 1000 { state is :unknown(_) } else { state == :unmounted }
}

test "a drive with no id, or one of NVMe's hidden paths, doesn't stop a wipe" {
  identify("sdb", :nvme, "eui.1")
  identify("nvme0c0n1", :nvme, "eui.1")  // It has no `dev`.

  // Without vpd_pg83, this file is there but can't be read.
  Fs.write_file("sys/block/sda/size", "1000\n")
  Fs.write_file("sys/block/sda/device/wwid", "")
  Fs.denied.push("sys/block/sda/device/wwid")
  expect kernel().mount_state("sdb") == :unmounted
}

test "a ZFS pool leaves it unknown, even if none of its datasets is mounted" {
  Fs.write_file("proc/spl/kstat/zfs/arcstats", "")  // The module is loaded, with no pool.
  expect kernel().mount_state("sdb") == :unmounted
  Fs.write_file("proc/spl/kstat/zfs/tank/state", "ONLINE\n")
  expect kernel().mount_state("sdb") is :unknown(_)
}

test "a use is found on the last partition, and on a drive whose partitions are p1 and so on" {
  for (folder, number) in [
    ("nvme0n1", "259:0"),
    ("nvme0n1/nvme0n1p1", "259:1"),
    ("nvme0n1/nvme0n1p2", "259:2"),
    ("nvme0n1/nvme0n1p3", "259:3"),
  ] {
    Fs.write_file("sys/block/{folder}/dev", "{number}\n")
    Fs.folders["sys/block/{folder}/holders"] = true
  }

  expect kernel().mount_state("nvme0n1") == :unmounted
  part = each(1, 2, 3)
  add_mount("30 25 259:{part} / /srv ro - vfat /dev/disk/by-label/data ro")
  expect kernel().mount_state("nvme0n1") == :mounted("nvme0n1p{part} is mounted at /srv")
}

test "only a whole drive can be found unmounted" {
  name = each("sdb1", "sdb/sdb1", "sdz", ".", "")
  expect kernel().mount_state(name) == :unknown("{name} isn't a whole drive")
}

test "a mount table that's empty, cut off or has ZFS leaves it unknown" {
  Fs.write_file(
    "proc/self/mountinfo",
    each("", "25 1 8:1 / / rw", "25 1 0:30 / / rw - zfs tank rw"),
  )
  expect kernel().mount_state("sdb") is :unknown(_)
}

test "one line that makes no sense leaves it unknown, even among lines that do" {
  add_mount(
    each(
      "30 25 8:17 / /srv rw",
      "30 25 8:17 - ext4 /dev/sdb1 rw",
      "30 25 8:17 / /srv rw - ext4",
      "30 25 8:17 / /srv rw - ext4 /dev/sdb1",
    )
  )
  expect kernel().mount_state("sdb") == :unknown("the mount table has a line that makes no sense")
}

test "a file that can't be read leaves it unknown" {
  Fs.write_file("sys/block/loop0/loop/backing_file", "/srv/image\n")
  Fs.write_file("sys/fs/ext4/sda1/errors_count", "0\n")
  expect kernel().mount_state("sdb") == :unmounted
  Fs.denied.push(
    each(
      "proc/self/mountinfo",
      "proc/swaps",
      "sys/block/sdb/sdb1/dev",
      "sys/block/sdb/holders",
      "sys/block",
      "sys/block/loop0/loop/backing_file",
      "sys/fs/ext4",
      "sys/fs/btrfs",
    )
  )
  expect kernel().mount_state("sdb") is :unknown(_)
}

test "a size is in units of 512 bytes" {
  Fs.write_file("sys/class/block/sdb/size", "39063650304\n")
  expect kernel().size("sdb") == :ok(20_000_588_955_648)
  Fs.write_file("sys/class/block/sdb/size", each("", "-1", "9223372036854775807"))
  expect kernel().size("sdb") is :failed(_) and kernel().size("sdz") is :failed(_)
}

fn are_on_one_drive(a: Str, b: Str) -> Bool {
  :drive(first) = kernel().drive_of(a) else panic("{a} is on a drive")
  :drive(second) = kernel().drive_of(b) else panic("{b} is on a drive")
  first == second
}

test "a partition is on its drive, and a drive with a similar name isn't" {
  for folder in ["nvme0n1/nvme0n1p1", "nvme0n1/nvme0n1p2", "nvme0n10/nvme0n10p1"] {
    Fs.write_file("sys/block/{folder}/dev", "")
  }

  expect are_on_one_drive("sda", "sda1") and are_on_one_drive("nvme0n1p1", "nvme0n1p2")
  expect are_on_one_drive("nvme0n10", "nvme0n10p1")
  expect not are_on_one_drive("sda", "sdaa") and not are_on_one_drive("sda1", "sdb1")
  expect not are_on_one_drive("nvme0n1", "nvme0n10p1")
}

test "two drives are one just if they have the same size and id, as they are for mounts" {
  (id, sectors, is_same) = each(("naa.1", 1000, true), ("naa.2", 1000, false), ("naa.1", 8, false))
  identify("sda", each(Bus.all), "naa.1")
  identify("sdb", each(Bus.all), id, sectors)
  expect are_on_one_drive(each("sda", "sda1"), each("sdb", "sdb1")) == is_same
  expect (kernel().mount_state("sdb") is :mounted(_)) == is_same
  expect not are_on_one_drive("sda", "sdaa")
}

test "an id that can't be read leaves a path's drive unknown, even where it stops no wipe" {
  identify("sda", :scsi, "naa.1")
  identify("sdb", :scsi, "naa.2", sectors: 8)
  Fs.denied.push("sys/block/sdb/device/wwid")
  expect kernel().drive_of("sdb") == :unknown and kernel().mount_state("sdb") == :unmounted
  expect kernel().drive_of("sda") is :drive(_)
}

test "a name that the kernel doesn't list is no drive" {
  expect kernel().drive_of(each("sdz", "sda2", "holders", "")) == :no_drive
}

test "a file that can't be read leaves a partition's drive unknown" {
  identify("sdb", :nvme, "eui.1")
  Fs.denied.push(each("sys/block", "sys/block/sdb", "sys/block/sdb/size", "sys/block/sdb/wwid"))
  expect kernel().drive_of("sdb1") == :unknown
}

test "a partition has its drive's sequence number, and an old kernel gives none" {
  Fs.write_file("sys/class/block/sdb/diskseq", "7\n")
  Fs.write_file("sys/class/block/sdb1/partition", "1\n")
  expect kernel().sequence_number(each("sdb", "sdb1")) == "7"
  expect kernel().sequence_number("sda") is none
}
