// Carries out checks one after another, and gives each its time limit and its entry.

part of acceptance

// Runs the checks one after another. However one of them ends, the rest still run. If the
// caller's task is canceled, it still returns a report that has every check.
pub fn run(machine: Machine, checks: [Check]) -> Report uses Hardware, Clock, tasks {
  claim is_faithful_report(result.entries, machine, checks)
  claim before Hardware.overwrite(drive, _, _) { is_wipe_wanted(drive, machine, checks) }

  // So the claims on `run_check` hold of each entry, and of the calls that its own check made.
  claim run_check.calls.size == checks.size
  claim every i, call in run_check.calls { call.result == result.entries[i] }

  // So the claims on `follow_steps` cover all that happens to the hardware.
  claim never uses Hardware except [follow_steps]

  var entries = List<Entry>()
  for done, check in checks {
    invariant is_faithful_report(entries, machine, checks[..done])

    with Journal = Targets {} { entries.push(run_check(machine, check)) }
  }

  Report { machine: machine.name, entries }
}

fn run_check(machine: Machine, check: Check) -> Entry {
  claim keeps_wipe_rules(result.outcome, machine, check)
  claim accounts_for_failures(result.outcome, result.tries, check)
  claim blames_unless_retried(result.outcome, result.tries)
  claim if result.outcome is :passed(_) { has_earned_pass(check) }

  // The count is true, and within the check's number.
  claim result.tries <= check.tries and is_count_of_tries(result.tries, result.outcome)
  claim never uses follow_steps except [try_once]

  // So the claims on `try_once` hold of the outcome, and of the calls that one try made.
  claim is_cut_short(result.outcome) or is_from_last_try(result.outcome)

  // The entry lists just the targets that the hardware was asked for.
  claim if has_journal_kept_notes() { lists_all_asked(result.used) }
  claim if has_journal_kept_notes() { are_declared(result.used, check) }
  claim if has_journal_kept_notes() { is_cut_short(result.outcome) or were_all_asked(result.used) }
  claim before Journal.snapshot() { supervise returned _ }

  started = Clock.now()
  start = Clock.monotonic()
  (outcome, tries) = supervise(machine, check)
  took = Clock.monotonic() - start
  Entry { name: check.name, outcome, started, took, used: Journal.snapshot(), tries }
}

// Keeps all of the check's tries, and the waits between them, to its one time limit.
fn supervise(machine: Machine, check: Check) -> (Outcome, Tries) {
  claim are_notes_true(result.0, check)
  claim keeps_wipe_rules(result.0, machine, check)
  claim accounts_for_failures(result.0, result.1, check)
  claim result.1 <= check.tries and is_count_of_tries(result.1, result.0)
  claim is_cut_short(result.0) or is_from_last_try(result.0)
  claim blames_unless_retried(result.0, result.1)
  claim if result.0 is :passed(_) { has_earned_pass(check) }

  if tasks.is_canceled() { return (:skipped(:canceled), 1) }

  (ending, tries) = tasks.limit_waits(check.time_limit, () => keep_trying(machine, check))
  outcome: Outcome = match take ending {
    :final(last) => last
    :glitch(failure) => :failed(failure)
    :interrupted => :failed(interruption(check))
  }

  (outcome, tries)
}

fn interruption(check: Check) -> Failure {
  if tasks.is_canceled() { :canceled } else { :timed_out(check.time_limit) }
}
