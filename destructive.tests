import ./acceptance { Entry, FakeDevice, Hardware, Machine, Targets }

with acceptance

fn wipe_sdb(take wipe_list: List<DevicePath>) -> Entry {
  acceptance.run(Machine { name: "r12-07", wipe_list }, [wipe("/dev/sdb")]).entries[0]
}

fn contents_of(drive: DevicePath) -> List<u8> {
  (Hardware.devices.get(drive) else panic("no such drive")).contents
}

test "an unmounted drive on the wipe list is left as zeros, and no other is touched" {
  Hardware.devices["/dev/sda"] = FakeDevice.drive(3)
  Hardware.devices["/dev/sdb"] = FakeDevice.drive(3)
  entry = wipe_sdb(["/dev/sda", "/dev/sdb"])
  expect "{entry}".ends_with(
    "passed: 3 bytes wiped and read back\n  read /dev/sdb\n  wrote /dev/sdb"
  )
  expect contents_of("/dev/sdb") == [0, 0, 0] and contents_of("/dev/sda") == [0x5a, 0x5a, 0x5a]
  expect Hardware.touched == Targets { read: ["/dev/sdb"], written: ["/dev/sdb"] }
}

test "a drive that isn't on the wipe list is skipped" {
  Hardware.devices["/dev/sdb"] = FakeDevice.drive(3)
  entry = if each(true, false) { wipe_sdb([]) } else { wipe_sdb(["/dev", "/dev/sd", "/dev/sdb1"]) }
  expect "{entry.outcome}" == "skipped: /dev/sdb isn't on the wipe list"
  expect entry.used == Targets {} and Hardware.touched == Targets {}
}

test "a mounted drive is skipped" {
  Hardware.devices["/dev/sdb"] = FakeDevice { ..FakeDevice.drive(3), mounted_at: "/srv" }
  entry = wipe_sdb(["/dev/sdb"])
  expect "{entry.outcome}" == "skipped: /dev/sdb is in use: mounted at /srv"
  expect entry.used == Targets {} and Hardware.touched == Targets {}
}

test "a drive is skipped if nobody can tell whether it's mounted" {
  Hardware.devices["/dev/sdb"] = FakeDevice.drive(3)
  Hardware.mount_state.answer_next(each(:unknown("no /proc"), :malformed, :timed_out, :canceled))
  expect wipe_sdb(["/dev/sdb"]).outcome is :skipped(:mount_unknown("/dev/sdb", _))
  expect Hardware.touched == Targets {}
}

test "each wipe asks about mounts for itself, when it starts" {
  Hardware.devices["/dev/sdb"] = FakeDevice.drive(3)
  Hardware.mount_state.answer_next(:unmounted)
  Hardware.mount_state.answer_next(:mounted("mounted at /mnt"))
  machine = Machine { name: "r12-07", wipe_list: ["/dev/sdb"] }
  entries = acceptance.run(machine, [wipe("/dev/sdb"), wipe("/dev/sdb")]).entries
  expect entries[0].outcome is :passed(_)
  expect entries[1].outcome == :skipped(:mounted("/dev/sdb", "mounted at /mnt"))
}

test "a byte that doesn't take a write fails the wipe, whatever it's stuck at" {
  at = each(0, surface.chunk_bytes)
  var drive = FakeDevice { ..FakeDevice.drive(surface.chunk_bytes + 1), stuck_at: at }
  (stuck, written) = each((u8(0), 255), (u8(255), 0))
  drive.contents[at] = stuck
  Hardware.devices["/dev/sdb"] = drive
  expect wipe_sdb(["/dev/sdb"]).outcome
    == :failed(:rejected("byte {at} of /dev/sdb reads {stuck} after {written} was written"))
}

test "a write that fails or hangs fails the wipe, and the drive is reported as written" {
  Hardware.devices["/dev/sdb"] = FakeDevice.drive(3)
  Hardware.overwrite.answer_next(each(:failed("read-only"), :malformed, :timed_out))
  entry = wipe_sdb(["/dev/sdb"])
  expect entry.outcome is :failed(_) and entry.used.written == ["/dev/sdb"]
  expect Hardware.overwrite.calls.size == 1
}

test "a wipe has 14 days, unless it's given another time limit" {
  expect wipe("/dev/sdb").time_limit == 24h * 14 and wipe("/dev/sdb", 7s).time_limit == 7s
}
