// Fake hardware, for teams to test their checks on.

import sim

pub data FakeDevice {
  contents: List<u8>,
  unreadable_at: Size? = none,  // A read that includes this offset fails.
  delay: Duration = 0s,         // Each operation takes this long, in simulated time.
}

// A drive that's full of old data.
pub fn FakeDevice.drive(size: Size) -> FakeDevice {
  FakeDevice { contents: List.filled(size, u8(0x5a)) }
}

// A file such as a firmware version in /sys.
pub fn FakeDevice.file(text: Str) -> FakeDevice { FakeDevice { contents: copy text.bytes } }

pub shared type FakeHardware {
  pub devices: Map<DevicePath, FakeDevice> = Map(),

  // Every target that it has been asked for, whether or not that exists.
  pub touched: Targets = Targets {},
}

pub FakeHardware is Hardware {
  fn size(edit self, device: DevicePath) -> Hardware.size {
    _ = @touched.read.push_unique(device)
    found = @devices.get(device) else return :failed("no such device")
    Sim.delay(found.delay.ms())
    :ok(found.contents.size)
  }

  fn read(edit self, device: DevicePath, at: Size, size: Size) -> Hardware.read {
    _ = @touched.read.push_unique(device)
    found = @devices.get(device) else return :failed("no such device")
    Sim.delay(found.delay.ms())
    if found.unreadable_at is some(bad) and at <= bad < at + size { return :failed("I/O error") }
    :ok(copy found.contents[min(at, found.contents.size)..].first_items(size))
  }
}

// A test that says `with acceptance` starts with no devices, and adds to `Hardware.devices`.
with Hardware = replaceable(FakeHardware {})
