// The one check that writes. It's in a module of its own so that using it is a visible choice.

pub module

import ./acceptance { Check, DevicePath, Step }
import ./surface

// Fills a drive with ones and then with zeros, and reads all of it back each time. It's skipped
// unless the drive is on the machine's wipe list, and isn't mounted when the check starts.
pub restricted fn wipe(drive: DevicePath, time_limit: Duration = 336h) -> Check {
  weakens "Everything on the drive is destroyed, if it's on the wipe list and isn't mounted."

  Check.wiping("wipe {drive}", drive, surface.measure(drive, wipe_steps(_, drive)), time_limit)
}

// With zeros alone, a blank drive that ignores every write would pass.
fn wipe_steps(size: Size, drive: DevicePath) -> Step {
  done = Step.passed("{size} bytes wiped and read back")
  fill_and_verify(drive, size, 0xff, fill_and_verify(drive, size, 0, done))
}

fn fill_and_verify(drive: DevicePath, size: Size, byte: u8, take then: Step) -> Step {
  verify = surface.read_all(surface.Pass { drive, size, expected: byte, then })
  Step.overwrite(drive, size, byte, verify)
}
