// What a pass in the report means, in terms of the calls that `run` made to the hardware. Nothing
// calls these functions. They're here to carry claims that span the runner and a check.

import ./acceptance { DevicePath, Hardware, Machine }
import ./standard

// A scan passes only once every byte of the drive has been read.
pub fn scan_passes(machine: Machine, drive: DevicePath, time_limit: Duration) -> Bool {
  claim if result {
    any Hardware.size(measured) returned :ok(size) {
      measured == drive and size > 0 and every offset in 0..size { was_read(drive, offset, none) }
    }
  }

  acceptance.run(machine, [standard.surface_scan(drive, time_limit)]).all_passed()
}

// A read gave the drive's byte at this offset, and it was `expected` if that's given.
spec fn was_read(drive: DevicePath, offset: Int, expected: u8?) -> Bool {
  any Hardware.read(device, at, _) returned :ok(bytes) {
    device == drive
      and at <= offset < at + bytes.size
      and (expected is none or expected == bytes[offset - at])
  }
}
