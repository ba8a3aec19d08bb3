// What a pass in the report means, in terms of the calls that `run` made to the hardware. Nothing
// calls these functions. They're here to carry claims that span the runner and a check.

import ./acceptance { Answer, AtOnce, Check, DevicePath, Hardware, History, Machine, Report, Tries }
import ./destructive
import ./linux  // So that the claim on who may make a wiping check covers every pub module.
import ./standard
import ./surface

// A scan passes only once every byte of the drive has been read, and never if a read has failed.
pub fn scan_passes(
  machine: Machine,
  drive: DevicePath,
  time_limit: Duration,
  tries: Tries,
  at_once: AtOnce?,
) -> Bool {
  claim if result { acceptance.were_transfers_sound() }
  claim if result {
    any Hardware.size(measured) returned :ok(size) {
      measured == drive and size > 0 and every offset in 0..size { was_read(drive, offset, none) }
    }
  }

  scan = standard.surface_scan(drive, time_limit).with_tries(tries)
  report = run_either_way(machine, [scan], at_once)
  prove every history: History {
    if standard.is_whole_scan(history.answers, drive)
        and history.answers.first() is some(:size(_, size))
        and (every answer in history.answers { acceptance.was_given(answer) }) {
      Hardware.size(drive) returned :ok(size)
        and every offset in 0..size { was_read(drive, offset, none) }
    }
  }

  report.all_passed()
}

// A wipe passes only once every byte of the drive has been written and read back, as ones and as
// zeros, and never if a read or a write has failed.
pub fn wipe_passes(
  machine: Machine,
  drive: DevicePath,
  time_limit: Duration,
  tries: Tries,
  at_once: AtOnce?,
) -> Bool {
  claim if result { acceptance.were_transfers_sound() }
  claim if result {
    machine.wipe_list.has(drive) and Hardware.mount_state(drive) returned :unmounted
  }

  claim if result {
    any Hardware.size(measured) returned :ok(size) {
      measured == drive
        and size > 0
        and was_filled(drive, size, 0xff)
        and was_filled(drive, size, 0)
    }
  }

  prove every history: History {
    if destructive.is_whole_wipe(history.answers, drive) {
      has_round(history.answers, drive, 0xff) and has_round(history.answers, drive, 0)
    }
  }

  wipe = destructive.wipe(drive, time_limit).with_tries(tries)
  report = run_either_way(machine, [wipe], at_once)
  prove every history: History, byte: u8 {
    if has_round(history.answers, drive, byte)
        and history.answers.first() is some(:size(_, size))
        and (every answer in history.answers { acceptance.was_given(answer) }) {
      was_filled(drive, size, byte)
    }
  }

  report.all_passed()
}

fn run_either_way(machine: Machine, checks: [Check], at_once: AtOnce?) -> Report {
  match at_once {
    some(number) => acceptance.run_at_once(machine, checks, number)
    none => acceptance.run(machine, checks)
  }
}

spec fn was_filled(drive: DevicePath, size: Size, byte: u8) -> Bool {
  Hardware.overwrite(drive, size, byte) returned :done
    and every offset in 0..size { was_read(drive, offset, byte) }
}

// A read gave the drive's byte at this offset, and it was `expected` if that's given.
spec fn was_read(drive: DevicePath, offset: Int, expected: u8?) -> Bool {
  any Hardware.read(device, at, _) returned :ok(bytes) {
    device == drive
      and at <= offset < at + bytes.size
      and (expected is none or expected == bytes[offset - at])
  }
}

// Like a round of `destructive.is_whole_wipe`, but in any order, as the recorded calls are.
spec fn has_round(answers: [Answer], drive: DevicePath, byte: u8) -> Bool {
  answers.first() is some(:size(_, size))
    and answers.has(:overwritten(drive, size, byte))
    and surface.covers(answers, drive, 0, size, byte)
}
