// The words that the runner's claims use. None of this is built.
//
// A rule is defined once, here, but is claimed by each function from `try_once` up to the runners.
// The prover needs that. Where a function leaves one out, its callers' proofs have to go through
// all of the code below it, and get stuck.

part of acceptance

// What both runners promise of their report.
spec fn is_faithful_report(entries: [Entry], machine: Machine, checks: [Check]) -> Bool {
  entries.size == checks.size
    and (every i, check in checks { entries[i].name == check.name })
    and (every i, check in checks { entries[i].tries <= check.tries })
    // No check passes without taking all of its steps.
    and (every i, check in checks {
      if entries[i].outcome is :passed(_) { has_earned_pass(check) }
    })
    // A wipe that isn't allowed is reported as skipped, with its reason.
    and (every i, check in checks {
      if check.wipes is some(drive) { respects_wipe_rule(entries[i].outcome, machine, drive) }
    })
    and (every Hardware.mount_state(drive) returned state {
      any i, check in checks {
        check.wipes == drive and respects_mount_state(entries[i].outcome, drive, state)
      }
    })
    // A device or a host that fails is never lost from the report. Scans and wipes can't make up
    // for a failed read or write with another try.
    and has_hardware_answered_unless(
      entries.any(entry => entry.outcome is :failed(_) or entry.tries > 1)
    )
    and were_transfers_sound_unless(any i, check in checks {
      entries[i].outcome is :failed(_) or not check.tests_surface
    })
}

// Data is lost only where the team asked for that twice, by the wipe list and by a wipe check.
spec fn is_wipe_wanted(drive: DevicePath, machine: Machine, checks: [Check]) -> Bool {
  machine.wipe_list.has(drive) and checks.any(check => check.wipes == drive)
}

// A cancel, the time limit or a crash can end a check at any point, and is then its outcome.
spec fn is_cut_short(outcome: Outcome) -> Bool {
  outcome is :skipped(:canceled) | :failed(:canceled | :timed_out(_) | :panicked | :out_of_memory)
}

// Only a wipe asks about mounts, and if it isn't allowed, it's skipped with its reason.
spec fn keeps_wipe_rules(outcome: Outcome, machine: Machine, check: Check) -> Bool {
  (if check.wipes is some(drive) { respects_wipe_rule(outcome, machine, drive) })
    and (every Hardware.mount_state(drive) returned state {
      check.wipes == drive and respects_mount_state(outcome, drive, state)
    })
}

// A wipe is skipped unless its drive is on the list, and was found unmounted.
spec fn respects_wipe_rule(outcome: Outcome, machine: Machine, drive: DevicePath) -> Bool {
  is_cut_short(outcome)
    or if machine.wipe_list.has(drive) {
      outcome is :skipped(_) or Hardware.mount_state(drive) returned :unmounted
    } else {
      outcome == :skipped(:not_on_wipe_list(drive))
    }
}

// Any answer but `unmounted` is given as the reason for a skip.
spec fn respects_mount_state(
  outcome: Outcome,
  drive: DevicePath,
  state: Hardware.mount_state,
) -> Bool {
  is_cut_short(outcome) or match state {
    :unmounted => true
    :mounted(details) => outcome == :skipped(:mounted(drive, details))
    :unknown(details) => outcome == :skipped(:mount_unknown(drive, details))
    else => outcome is :skipped(:mount_unknown(named, _)) and named == drive
  }
}

// A failed request fails the check, unless it was tried again. Even then, a failed read or write
// fails a scan or a wipe.
spec fn accounts_for_failures(outcome: Outcome, tries: Int, check: Check) -> Bool {
  has_hardware_answered_unless(outcome is :failed(_) or tries > 1)
    and were_transfers_sound_unless(outcome is :failed(_) or not check.tests_surface)
}

// No read, write or exchange has failed, broken or been interrupted.
spec fn has_hardware_answered() -> Bool { has_hardware_answered_unless(false) }

// The excuse is inside each `every`, since that's the form in which a caller's proof can use it.
spec fn has_hardware_answered_unless(is_excused: Bool) -> Bool {
  (every Hardware.size(_) returned answer { answer is :ok(_) or is_excused })
    and were_transfers_sound_unless(is_excused)
    and (every Hardware.exchange(_, _, _) returned answer { answer is :ok(_) or is_excused })
}

// The same, of just the reads and the writes.
internal spec fn were_transfers_sound() -> Bool { were_transfers_sound_unless(false) }

spec fn were_transfers_sound_unless(is_excused: Bool) -> Bool {
  (every Hardware.read(_, _, _) returned answer { answer is :ok(_) or is_excused })
    and (every Hardware.overwrite(_, _, _) returned answer { answer is :done or is_excused })
}

// No rule tells a cancel from the time limit.
spec fn Ending.outcome(self) -> Outcome {
  match self {
    :final(outcome) => outcome
    :glitch(failure) => :failed(failure)
    :interrupted => :failed(:canceled)
  }
}

// A check that never started has a count of 1 too.
spec fn is_count_of_tries(tries: Int, outcome: Outcome) -> Bool {
  try_once.calls.size == tries
    or (try_once never called and tries == 1 and outcome == :skipped(:canceled))
}

spec fn is_from_last_try(outcome: Outcome) -> Bool {
  last try_once returned ending and outcome == ending.outcome()
}

// If a target failed, so did the check, and its outcome names that target.
spec fn blames_failed_target(outcome: Outcome) -> Bool {
  (every Hardware.size(device) returned answer { answer is :ok(_) or blames(outcome, device) })
    and (every Hardware.read(device, _, _) returned answer {
      answer is :ok(_) or blames(outcome, device)
    })
    and (every Hardware.overwrite(drive, _, _) returned answer {
      answer is :done or blames(outcome, drive)
    })
    and (every Hardware.exchange(host, _, _) returned answer {
      answer is :ok(_) or (outcome is :failed(:host_error(named, _)) and named == host)
    })
}

spec fn blames_unless_retried(outcome: Outcome, tries: Int) -> Bool {
  tries > 1 or is_cut_short(outcome) or blames_failed_target(outcome)
}

spec fn blames(outcome: Outcome, device: DevicePath) -> Bool {
  outcome is :failed(:device_error(named, _)) and named == device
}

spec fn lists_all_asked(used: Targets) -> Bool {
  (every device: DevicePath { used.read.has(device) or not was_asked_to_read(device) })
    and (every drive: DevicePath {
      used.written.has(drive) or Hardware.overwrite(drive) never called
    })
    and (every host: ManagementHost {
      used.dialed.has(host) or Hardware.exchange(host) never called
    })
}

spec fn were_all_asked(used: Targets) -> Bool {
  (every device: DevicePath { was_asked_to_read(device) or not used.read.has(device) })
    and (every drive: DevicePath {
      Hardware.overwrite(drive) called or not used.written.has(drive)
    })
    and (every host: ManagementHost { Hardware.exchange(host) called or not used.dialed.has(host) })
}

spec fn was_asked_to_read(device: DevicePath) -> Bool {
  Hardware.size(device) called or Hardware.read(device) called
}

spec fn are_declared(used: Targets, check: Check) -> Bool {
  (every device: DevicePath { check.reads.has(device) or not used.read.has(device) })
    and (every drive: DevicePath { check.wipes == drive or not used.written.has(drive) })
    and (every host: ManagementHost { check.dials.has(host) or not used.dialed.has(host) })
}
