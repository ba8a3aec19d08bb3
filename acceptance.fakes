// Fake hardware, for teams to test their checks on.

import sim

pub data FakeDevice {
  contents: List<u8>,
  mounted_at: Text? = none,
  stuck_at: Size? = none,       // The byte at this offset silently ignores writes.
  unreadable_at: Size? = none,  // A read that includes this offset fails.
  delay: Duration = 0s,         // Each operation takes this long, in simulated time.

  // What `Topology` says of it, with no delay. With none, it's a drive that's named after its path,
  // so `:drive("/dev/sda")` puts this device on that one. Each keeps its own contents and mount.
  location: Topology.drive_of? = none,
}

// A drive that's full of old data.
pub fn FakeDevice.drive(size: Size) -> FakeDevice {
  FakeDevice { contents: List.filled(size, u8(0x5a)) }
}

// A file such as a firmware version in /sys.
pub fn FakeDevice.file(text: Str) -> FakeDevice {
  FakeDevice { contents: copy text.bytes, location: :no_drive }
}

pub data FakeHost {
  // With none, it replies with the number of bytes that it received, as `wc -c` does.
  reply: List<u8>? = none,
  delay: Duration = 0s,           // Each exchange takes this long, in simulated time.
  requests: List<List<u8>> = [],  // What it has been sent, without the repeats.
}

// Inside `simulate`, any of its operations may fail.
pub shared type FakeHardware {
  pub devices: Map<DevicePath, FakeDevice> = Map(),
  pub hosts: Map<ManagementHost, FakeHost> = Map(),

  // Every target that it has been asked for, whether or not that exists. Asking whether a drive
  // is mounted, or which drive a path is on, doesn't touch it.
  pub touched: Targets = Targets {},
}

pub FakeHardware is Hardware {
  fn size(edit self, device: DevicePath) -> Hardware.size {
    _ = @touched.read.push_unique(device)
    found = @devices.get(device) else return :failed("no such device")
    Sim.delay(found.delay.ms())
    if sim.should_fail("size") { return :failed("I/O error") }
    :ok(found.contents.size)
  }

  fn read(edit self, device: DevicePath, at: Size, size: Size) -> Hardware.read {
    _ = @touched.read.push_unique(device)
    found = @devices.get(device) else return :failed("no such device")
    Sim.delay(found.delay.ms())
    if sim.should_fail("read") { return :failed("I/O error") }
    if found.unreadable_at is some(bad) and at <= bad < at + size { return :failed("I/O error") }
    :ok(copy found.contents[min(at, found.contents.size)..].first_items(size))
  }

  fn mount_state(self, drive: DevicePath) -> Hardware.mount_state {
    found = @devices.get(drive) else return :unknown("no such device")
    Sim.delay(found.delay.ms())
    if sim.should_fail("mount_state") { return :unknown("I/O error") }
    if found.mounted_at is some(place) { :mounted("mounted at {place}") } else { :unmounted }
  }

  // Like a real drive, it takes the write even if it's mounted.
  fn overwrite(edit self, drive: DevicePath, size: Size, byte: u8) -> Hardware.overwrite {
    _ = @touched.written.push_unique(drive)
    edit found = @devices.get(drive) else return :failed("no such device")
    Sim.delay(found.delay.ms())
    if sim.should_fail("overwrite") { return :failed("I/O error") }
    for at in 0..min(size, found.contents.size) {
      if found.stuck_at != at { found.contents[at] = byte }
    }

    if size > found.contents.size { :failed("no space left on the device") } else { :done }
  }

  fn exchange(edit self, host: ManagementHost, request: [u8], repeats: Size) -> Hardware.exchange {
    _ = @touched.dialed.push_unique(host)
    edit found = @hosts.get(host) else return :failed("connection refused")
    Sim.delay(found.delay.ms())
    if sim.should_fail("exchange") { return :failed("connection reset") }
    found.requests.push(request)
    :ok(found.reply else copy "{request.size * repeats}\n".bytes)
  }
}

pub FakeHardware is Topology {
  fn drive_of(self, path: DevicePath) -> Topology.drive_of {
    found = @devices.get(path) else return :no_drive
    if sim.should_fail("drive_of") { return :unknown }
    found.location else :drive(Text(path))
  }
}

// A test that says `with acceptance` starts with nothing, and adds to `Hardware.devices` and
// `Hardware.hosts`.
with Hardware, Topology = replaceable(FakeHardware {})
