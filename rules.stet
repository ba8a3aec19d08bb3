// The words that the runner's claims use. None of this is built.

part of acceptance

// A cancel, the time limit or a crash can end a check at any point, and is then its outcome.
spec fn is_cut_short(outcome: Outcome) -> Bool {
  outcome is :skipped(:canceled) | :failed(:canceled | :timed_out(_) | :panicked | :out_of_memory)
}

// A wipe is skipped unless its drive is on the list, and was found unmounted.
spec fn respects_wipe_rule(outcome: Outcome, machine: Machine, drive: DevicePath) -> Bool {
  is_cut_short(outcome)
    or if machine.wipe_list.has(drive) {
      outcome is :skipped(_) or Hardware.mount_state(drive) returned :unmounted
    } else {
      outcome == :skipped(:not_on_wipe_list(drive))
    }
}

// Any answer but `unmounted` is given as the reason for a skip.
spec fn respects_mount_state(
  outcome: Outcome,
  drive: DevicePath,
  state: Hardware.mount_state,
) -> Bool {
  is_cut_short(outcome) or match state {
    :unmounted => true
    :mounted(details) => outcome == :skipped(:mounted(drive, details))
    :unknown(details) => outcome == :skipped(:mount_unknown(drive, details))
    else => outcome is :skipped(:mount_unknown(named, _)) and named == drive
  }
}

// No read, write or exchange has failed, broken or been interrupted.
spec fn has_hardware_answered() -> Bool { has_hardware_answered_unless(false) }

// The excuse is inside each `every`, since that's the form in which a caller's proof can use it.
spec fn has_hardware_answered_unless(is_excused: Bool) -> Bool {
  (every Hardware.size(_) returned answer { answer is :ok(_) or is_excused })
    and were_transfers_sound_unless(is_excused)
    and (every Hardware.exchange(_, _, _) returned answer { answer is :ok(_) or is_excused })
}

// The same, of just the reads and the writes.
internal spec fn were_transfers_sound() -> Bool { were_transfers_sound_unless(false) }

spec fn were_transfers_sound_unless(is_excused: Bool) -> Bool {
  (every Hardware.read(_, _, _) returned answer { answer is :ok(_) or is_excused })
    and (every Hardware.overwrite(_, _, _) returned answer { answer is :done or is_excused })
}

// No rule tells a cancel from the time limit.
spec fn Ending.outcome(self) -> Outcome {
  match self {
    :final(outcome) => outcome
    :glitch(failure) => :failed(failure)
    :interrupted => :failed(:canceled)
  }
}

// A check that never started has a count of 1 too.
spec fn is_count_of_tries(tries: Int, outcome: Outcome) -> Bool {
  try_once.calls.size == tries
    or (try_once never called and tries == 1 and outcome == :skipped(:canceled))
}

spec fn is_from_last_try(outcome: Outcome) -> Bool {
  last try_once returned ending and outcome == ending.outcome()
}

// If a target failed, so did the check, and its outcome names that target.
spec fn blames_failed_target(outcome: Outcome) -> Bool {
  (every Hardware.size(device) returned answer { answer is :ok(_) or blames(outcome, device) })
    and (every Hardware.read(device, _, _) returned answer {
      answer is :ok(_) or blames(outcome, device)
    })
    and (every Hardware.overwrite(drive, _, _) returned answer {
      answer is :done or blames(outcome, drive)
    })
    and (every Hardware.exchange(host, _, _) returned answer {
      answer is :ok(_) or (outcome is :failed(:host_error(named, _)) and named == host)
    })
}

spec fn blames(outcome: Outcome, device: DevicePath) -> Bool {
  outcome is :failed(:device_error(named, _)) and named == device
}

spec fn lists_all_asked(used: Targets) -> Bool {
  (every device: DevicePath { used.read.has(device) or not was_asked_to_read(device) })
    and (every drive: DevicePath {
      used.written.has(drive) or Hardware.overwrite(drive) never called
    })
    and (every host: ManagementHost {
      used.dialed.has(host) or Hardware.exchange(host) never called
    })
}

spec fn were_all_asked(used: Targets) -> Bool {
  (every device: DevicePath { was_asked_to_read(device) or not used.read.has(device) })
    and (every drive: DevicePath {
      Hardware.overwrite(drive) called or not used.written.has(drive)
    })
    and (every host: ManagementHost { Hardware.exchange(host) called or not used.dialed.has(host) })
}

spec fn was_asked_to_read(device: DevicePath) -> Bool {
  Hardware.size(device) called or Hardware.read(device) called
}

spec fn are_declared(used: Targets, check: Check) -> Bool {
  (every device: DevicePath { check.reads.has(device) or not used.read.has(device) })
    and (every drive: DevicePath { check.wipes == drive or not used.written.has(drive) })
    and (every host: ManagementHost { check.dials.has(host) or not used.dialed.has(host) })
}
