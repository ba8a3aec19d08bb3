// The one check that writes. It's in a module of its own so that using it is a visible choice.

pub module

part proofs/destructive

import ./acceptance { Answer, Check, DevicePath, History, Step }
import ./surface

// So a team that hasn't called `wipe` has no check that can write.
claim never uses Check.wiping except [wipe]

// Fills a drive with ones and then with zeros, and reads all of it back each time. It's skipped
// unless the drive is on the machine's wipe list, and isn't mounted when the check starts.
pub restricted fn wipe(drive: DevicePath, time_limit: Duration = 336h) -> Check {
  weakens "Everything on the drive is destroyed, if it's on the wipe list and isn't mounted."

  // It's marked as a wipe, so the runner's rules for those apply, and it has no other target.
  claim result.wipes == drive and result.reads == [drive] and result.dials.is_empty()
  claim every history: History {
    if result.passes_on(history.answers) { is_whole_wipe(history.answers, drive) }
  } by {
    wipe_is_whole(drive, history.answers)
  }

  Check.wiping("wipe {drive}", drive, first_step(drive), time_limit)
}

// The drive gave a size that isn't 0, and then went through a round of ones and a round of zeros.
internal spec fn is_whole_wipe(answers: [Answer], drive: DevicePath) -> Bool {
  answers.first() is some(:size(measured, size))
    and measured == drive
    and size > 0
    and any middle in 1..answers.size {
      is_round(answers[1..middle], drive, size, 0xff)
        and is_round(answers[middle..], drive, size, 0)
    }
}

// The whole drive was set to `byte`, and then every byte of it read back as that.
spec fn is_round(answers: [Answer], drive: DevicePath, size: Size, byte: u8) -> Bool {
  answers.first() == :overwritten(drive, size, byte)
    and surface.covers(answers[1..], drive, 0, size, byte)
}

fn first_step(drive: DevicePath) -> Step { surface.measure(drive, wipe_steps(_, drive)) }

// With zeros alone, a blank drive that ignores every write would pass.
fn wipe_steps(size: Size, drive: DevicePath) -> Step {
  fill_and_verify(drive, size, 0xff, fill_and_verify(drive, size, 0, wiped(size)))
}

fn wiped(size: Size) -> Step { Step.passed("{size} bytes wiped and read back") }

fn fill_and_verify(drive: DevicePath, size: Size, byte: u8, take then: Step) -> Step {
  verify = surface.read_all(surface.Pass { drive, size, expected: byte, then })
  Step.overwrite(drive, size, byte, verify)
}
