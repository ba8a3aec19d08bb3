// The words that the runner's claims use. None of this is built.

part of acceptance

// A cancel, the time limit or a crash can end a check at any point, and is then its outcome.
spec fn is_cut_short(outcome: Outcome) -> Bool {
  outcome is :skipped(:canceled) | :failed(:canceled | :timed_out(_) | :panicked | :out_of_memory)
}

// A wipe is skipped unless its drive is on the list, and was found unmounted.
spec fn respects_wipe_rule(outcome: Outcome, machine: Machine, drive: DevicePath) -> Bool {
  is_cut_short(outcome)
    or if machine.wipe_list.has(drive) {
      outcome is :skipped(_) or Hardware.mount_state(drive) returned :unmounted
    } else {
      outcome == :skipped(:not_on_wipe_list(drive))
    }
}

// Any answer but `unmounted` is given as the reason for a skip.
spec fn respects_mount_state(
  outcome: Outcome,
  drive: DevicePath,
  state: Hardware.mount_state,
) -> Bool {
  is_cut_short(outcome) or match state {
    :unmounted => true
    :mounted(details) => outcome == :skipped(:mounted(drive, details))
    :unknown(details) => outcome == :skipped(:mount_unknown(drive, details))
    else => outcome is :skipped(:mount_unknown(named, _)) and named == drive
  }
}

// No read, write or exchange has failed, broken or been interrupted.
spec fn has_hardware_answered() -> Bool {
  (every Hardware.size(_) returned answer { answer is :ok(_) })
    and (every Hardware.read(_, _, _) returned answer { answer is :ok(_) })
    and (every Hardware.overwrite(_, _, _) returned answer { answer is :done })
    and (every Hardware.exchange(_, _, _) returned answer { answer is :ok(_) })
}

// If a target failed, so did the check, and its outcome names that target.
spec fn blames_failed_target(outcome: Outcome) -> Bool {
  (every Hardware.size(device) returned answer { answer is :ok(_) or blames(outcome, device) })
    and (every Hardware.read(device, _, _) returned answer {
      answer is :ok(_) or blames(outcome, device)
    })
    and (every Hardware.overwrite(drive, _, _) returned answer {
      answer is :done or blames(outcome, drive)
    })
    and (every Hardware.exchange(host, _, _) returned answer {
      answer is :ok(_) or (outcome is :failed(:host_error(named, _)) and named == host)
    })
}

spec fn blames(outcome: Outcome, device: DevicePath) -> Bool {
  outcome is :failed(:device_error(named, _)) and named == device
}

spec fn lists_all_asked(used: Targets) -> Bool {
  (every device: DevicePath { used.read.has(device) or not was_asked_to_read(device) })
    and (every drive: DevicePath {
      used.written.has(drive) or Hardware.overwrite(drive) never called
    })
    and (every host: ManagementHost {
      used.dialed.has(host) or Hardware.exchange(host) never called
    })
}

spec fn were_all_asked(used: Targets) -> Bool {
  (every device: DevicePath { was_asked_to_read(device) or not used.read.has(device) })
    and (every drive: DevicePath {
      Hardware.overwrite(drive) called or not used.written.has(drive)
    })
    and (every host: ManagementHost { Hardware.exchange(host) called or not used.dialed.has(host) })
}

spec fn was_asked_to_read(device: DevicePath) -> Bool {
  Hardware.size(device) called or Hardware.read(device) called
}

spec fn are_declared(used: Targets, check: Check) -> Bool {
  (every device: DevicePath { check.reads.has(device) or not used.read.has(device) })
    and (every drive: DevicePath { check.wipes == drive or not used.written.has(drive) })
    and (every host: ManagementHost { check.dials.has(host) or not used.dialed.has(host) })
}
