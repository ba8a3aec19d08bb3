// Carries out checks.

part of acceptance

// How long a provider may go on computing after a time limit or a cancel, before it's stopped.
const grace_period = 1s

const wait_between_tries = 5s

const broken_answer: Str = "the hardware's provider gave a malformed answer"

// The check's time ran out, or the run was canceled. Only `supervise` can tell which.
type Interrupted {}

// A device or a host gave an error. Unless it's final, the check may be tried again.
data TargetError { failure: Failure, is_final: Bool = false }

// How one try of a check ended. Only a glitch can lead to another.
type Ending = final(Outcome) | glitch(Failure) | interrupted

// Runs the checks one after another. However one of them ends, the rest still run. If the
// caller's task is canceled, it still returns a report that has every check.
pub fn run(machine: Machine, checks: [Check]) -> Report uses Hardware, Clock, tasks {
  claim result.entries.size == checks.size
  claim every i, check in checks { result.entries[i].name == check.name }

  // So the claims on `run_check` hold of each entry, and of the calls that its own check made.
  claim run_check.calls.size == checks.size
  claim every i, call in run_check.calls { call.result == result.entries[i] }

  // A wipe that isn't allowed is reported as skipped, with its reason.
  claim every i, check in checks {
    if check.wipes is some(drive) {
      respects_wipe_rule(result.entries[i].outcome, machine, drive)
    }
  }

  claim every Hardware.mount_state(drive) returned state {
    any i, check in checks {
      check.wipes == drive and respects_mount_state(result.entries[i].outcome, drive, state)
    }
  }

  // No check passes without taking all of its steps.
  claim every i, check in checks {
    if result.entries[i].outcome is :passed(_) { has_earned_pass(check) }
  }

  // A device or a host that fails is never lost from the report. Scans and wipes can't make up
  // for a failed read or write with another try.
  claim has_hardware_answered_unless(
    result.entries.any(entry => entry.outcome is :failed(_) or entry.tries > 1)
  )

  claim were_transfers_sound_unless(any i, check in checks {
    result.entries[i].outcome is :failed(_) or not check.tests_surface
  })

  claim every i, check in checks { result.entries[i].tries <= check.tries }

  // Data is lost only where the team asked for that twice, by the wipe list and by a wipe check.
  claim before Hardware.overwrite(drive, _, _) {
    machine.wipe_list.has(drive) and checks.any(check => check.wipes == drive)
  }

  // So the claims on `follow_steps` cover all that happens to the hardware.
  claim never uses Hardware except [follow_steps]

  var entries = List<Entry>()
  for check in checks {
    with Journal = Targets {} { entries.push(run_check(machine, check)) }
  }

  Report { machine: machine.name, entries }
}

fn run_check(machine: Machine, check: Check) -> Entry {
  claim if check.wipes is some(drive) { respects_wipe_rule(result.outcome, machine, drive) }
  claim every Hardware.mount_state(drive) returned state {
    check.wipes == drive and respects_mount_state(result.outcome, drive, state)
  }

  claim has_hardware_answered_unless(result.outcome is :failed(_) or result.tries > 1)
  claim were_transfers_sound_unless(result.outcome is :failed(_) or not check.tests_surface)
  claim result.tries > 1 or is_cut_short(result.outcome) or blames_failed_target(result.outcome)
  claim if result.outcome is :passed(_) { has_earned_pass(check) }

  // The count is true, and within the check's number.
  claim result.tries <= check.tries and is_count_of_tries(result.tries, result.outcome)
  claim never uses follow_steps except [try_once]

  // So the claims on `try_once` hold of the outcome, and of the calls that one try made.
  claim is_cut_short(result.outcome) or is_from_last_try(result.outcome)

  // The entry lists just the targets that the hardware was asked for.
  claim if has_journal_kept_notes() { lists_all_asked(result.used) }
  claim if has_journal_kept_notes() { are_declared(result.used, check) }
  claim if has_journal_kept_notes() { is_cut_short(result.outcome) or were_all_asked(result.used) }
  claim before Journal.snapshot() { supervise returned _ }

  started = Clock.now()
  start = Clock.monotonic()
  (outcome, tries) = supervise(machine, check)
  took = Clock.monotonic() - start
  Entry { name: check.name, outcome, started, took, used: Journal.snapshot(), tries }
}

// Keeps all of the check's tries, and the waits between them, to its one time limit.
fn supervise(machine: Machine, check: Check) -> (Outcome, Tries) {
  claim is_cut_short(result.0) or were_notes_followed()
  claim are_notes_declared(check)
  claim is_all_noted()
  claim if result.0 is :passed(_) { has_earned_pass(check) }

  if tasks.is_canceled() { return (:skipped(:canceled), 1) }

  (ending, tries) = tasks.limit_waits(check.time_limit, () => keep_trying(machine, check))
  outcome: Outcome = match take ending {
    :final(last) => last
    :glitch(failure) => :failed(failure)
    :interrupted => :failed(interruption(check))
  }

  (outcome, tries)
}

fn keep_trying(machine: Machine, check: Check) -> (Ending, Tries) {
  // Another try follows only a glitch, and a glitch ends the check only if no try is left.
  claim before try_once(_, _) {
    every try_once returned ending { ending is :glitch(_) }
  }

  claim if result.0 is :glitch(_) { result.1 == check.tries }
  claim try_once.calls.size == result.1 and result.1 <= check.tries

  // What holds of each try holds of them all together.
  spec outcome = result.0.outcome()
  claim if check.wipes is some(drive) { respects_wipe_rule(outcome, machine, drive) }
  claim every Hardware.mount_state(drive) returned state {
    check.wipes == drive and respects_mount_state(outcome, drive, state)
  }

  claim is_cut_short(outcome) or were_notes_followed()
  claim are_notes_declared(check)
  claim is_all_noted()
  claim has_hardware_answered_unless(outcome is :failed(_) or result.1 > 1)
  claim were_transfers_sound_unless(outcome is :failed(_) or not check.tests_surface)
  claim result.1 > 1 or is_cut_short(outcome) or blames_failed_target(outcome)

  var tries: Tries = 1
  loop {
    ending = try_once(machine, check)
    if ending is not :glitch(_) or tries == check.tries { return (ending, tries) }

    // The wait may run its full length just as the time runs out.
    if tasks.sleep(wait_between_tries) is not :woke or tasks.is_canceled() {
      return (:interrupted, tries)
    }

    tries += 1
  }
}

// Runs the steps in a task of their own, so that the try has an ending whatever their code does.
fn try_once(machine: Machine, check: Check) -> Ending {
  claim follow_steps.calls.size <= 1
  claim if check.wipes is some(drive) { respects_wipe_rule(result.outcome(), machine, drive) }
  claim every Hardware.mount_state(drive) returned state {
    check.wipes == drive and respects_mount_state(result.outcome(), drive, state)
  }

  claim is_cut_short(result.outcome()) or were_notes_followed()
  claim are_notes_declared(check)
  claim is_all_noted()

  // A pass is this one try's own work, and none of its requests failed.
  claim if result is :final(:passed(_)) { has_earned_pass(check) and has_hardware_answered() }

  // If a target failed, the try names it. Nothing else is a glitch.
  claim has_hardware_answered_unless(result.outcome() is :failed(_))
  claim is_cut_short(result.outcome()) or blames_failed_target(result.outcome())
  claim if result is :glitch(failure) {
    failure is :device_error(_, _) | :host_error(_, _) and not has_hardware_answered()
  }

  claim were_transfers_sound_unless(result is not :glitch(_) or not check.tests_surface)
  claim every Hardware.mount_state(_) returned state {
    state is :unmounted or result is not :glitch(_)
  }

  limits = tasks.Limits { stop_after_cancel: grace_period }
  Ending.final(tasks.isolated(limits, () => follow_steps(machine, check))) catch problem {
    match problem {
      Failure(failure) => :final(:failed(failure))
      TargetError(error) => if error.is_final {
        :final(:failed(error.failure))
      } else {
        :glitch(error.failure)
      }
      Interrupted(_) => :interrupted
      tasks.StopReport(stop) => match failure_for(stop.reason) {
        some(failure) => :final(:failed(failure))
        none => :interrupted
      }
    }
  }
}

// It's none if the work was interrupted.
table failure_for(reason: tasks.StopReason) -> Failure? {
  :canceled or :cpu => none
  :shutdown         => :canceled
  :memory           => :out_of_memory
  :panic            => :panicked
}

fn interruption(check: Check) -> Failure {
  if tasks.is_canceled() { :canceled } else { :timed_out(check.time_limit) }
}

fn follow_steps(machine: Machine, check: Check) -> Outcome {
  // A drive is written only if it's on the wipe list, and this very check found it unmounted.
  claim before Hardware.overwrite(drive, _, _) {
    machine.wipe_list.has(drive) and last Hardware.mount_state(drive) returned :unmounted
  }

  // Otherwise the check is skipped, with its reason.
  claim if check.wipes is some(drive) and not machine.wipe_list.has(drive) {
    succeeds and result == :skipped(:not_on_wipe_list(drive))
  }

  claim every Hardware.mount_state(drive) returned state {
    match state {
      :unmounted => true
      :mounted(details) => succeeds and result == :skipped(:mounted(drive, details))
      else => succeeds and result is :skipped(:mount_unknown(_, _))
    }
  }

  // A check touches only what it declared.
  claim before Hardware.size(device) { check.reads.has(device) }
  claim before Hardware.read(device, _, _) { check.reads.has(device) }
  claim before Hardware.mount_state(drive) { check.wipes == drive }
  claim before Hardware.overwrite(drive, _, _) { check.wipes == drive }
  claim before Hardware.exchange(host, _, _) { check.dials.has(host) }

  // The journal is told only of declared targets, which the hardware is then asked for.
  claim before Journal.note_read(device) { check.reads.has(device) }
  claim before Journal.note_write(drive) { check.wipes == drive }
  claim before Journal.note_dial(host) { check.dials.has(host) }
  claim were_notes_followed()

  // It's told first, so it misses nothing wherever the steps are stopped.
  claim before Hardware.size(device) { Journal.note_read(device) called }
  claim before Hardware.read(device, _, _) { Journal.note_read(device) called }
  claim before Hardware.overwrite(drive, _, _) { Journal.note_write(drive) called }
  claim before Hardware.exchange(host, _, _) { Journal.note_dial(host) called }

  // A check can't pass if a device or a host failed it.
  claim if succeeds { has_hardware_answered() }
  claim if fails Failure(_) { has_hardware_answered() }
  claim if fails TargetError(error) {
    not has_hardware_answered()
      and blames_failed_target(:failed(error.failure))
      and (error.is_final or not check.tests_surface or were_transfers_sound())
  }

  claim if succeeds and result is :passed(_) { has_earned_pass(check) }

  if check.wipes is some(drive) and reason_not_to_wipe(machine, drive) is some(reason) {
    return :skipped(reason)
  }

  var step = check.first_step
  spec var answers: List<Answer> = []
  loop {
    invariant is_all_noted() and are_notes_declared(check)
    invariant every answer in answers { was_given(answer) }
    invariant check.first_step.after_all(answers) is some(reached) and identical(reached, step)

    // This comes before the last step too, so a check that finishes late doesn't pass.
    if not tasks.yield_now() { fail Interrupted {} }

    spec var answer: Answer = :computed(machine)
    step = match step.action {
      :finish(outcome) => {
        prove if outcome is :passed(_) { check.passes_on(History { answers }.answers) }
        return outcome
      }
      :compute(then) => compute_step(() => then(machine))
      :size(device, then) => {
        size = device_size(check, device)
        spec answer = :size(device, size)
        compute_step(() => then(size))
      }
      :read(device, at, size, then) => {
        reply = read_device(check, device, at, size)
        spec answer = :read(device, at, reply)
        compute_step(() => then(reply))
      }
      :overwrite(drive, size, byte, then) => {
        overwrite(check, drive, size, byte)
        spec answer = :overwritten(drive, size, byte)
        then
      }
      :exchange(host, request, repeats, then) => {
        reply = exchange(check, host, request, repeats)
        spec answer = :exchanged(host, reply)
        compute_step(() => then(reply))
      }
    }

    proof one_more_answer(check.first_step, answers, answer)
    spec answers += [answer]
  }
}

// Runs a check's own code. That can't wait, and a signal only arrives at a wait, so it's given time
// slices, and is stopped at the end of one.
fn compute_step(then: concurrent fn() -> Step) -> Step {
  claim if succeeds { identical(result, then()) }

  tasks.isolated_yielding(tasks.Limits {}, forever, then) catch tasks.StopReport(stop) {
    if failure_for(stop.reason) is some(failure) { fail failure }
    fail Interrupted {}
  }
}

fn reason_not_to_wipe(machine: Machine, drive: DevicePath) -> SkipReason? {
  if not machine.wipe_list.has(drive) { return :not_on_wipe_list(drive) }

  match Hardware.mount_state(drive) {
    :unmounted => none
    :mounted(details) => :mounted(drive, details)
    :unknown(details) => :mount_unknown(drive, details)
    :malformed => :mount_unknown(drive, broken_answer)
    :timed_out | :canceled => :mount_unknown(drive, "the answer didn't come in time")
  }
}

// Refuses a path that the check didn't declare, and records one that it did.
fn admit_read(check: Check, device: DevicePath) {
  if not check.reads.has(device) { fail Failure.undeclared_path(device) }
  Journal.note_read(device)
}

fn device_size(check: Check, device: DevicePath) -> Size {
  admit_read(check, device)
  match Hardware.size(device) {
    :ok(size) => size
    :failed(details) =>
      fail_unless_interrupted(:device_error(device, "can't find its size: {details}"))
    :malformed => fail TargetError { failure: :device_error(device, broken_answer) }
    :timed_out | :canceled => fail Interrupted {}
  }
}

fn read_device(check: Check, device: DevicePath, at: Size, size: Size) -> Reply {
  admit_read(check, device)

  // A drive that fails a read now and then mustn't pass its scan or its wipe on a lucky try.
  is_final = check.tests_surface
  start = Clock.monotonic()
  match take Hardware.read(device, at, size) {
    :ok(bytes) => Reply { bytes, took: Clock.monotonic() - start }
    :failed(details) => fail_unless_interrupted(
      :device_error(device, "can't read {size} bytes at {at}: {details}"),
      is_final,
    )
    :malformed => fail TargetError { failure: :device_error(device, broken_answer), is_final }
    :timed_out | :canceled => fail Interrupted {}
  }
}

fn overwrite(check: Check, drive: DevicePath, size: Size, byte: u8) {
  if check.wipes != drive { fail Failure.undeclared_path(drive) }
  Journal.note_write(drive)
  match Hardware.overwrite(drive, size, byte) {
    :done => {}
    :failed(details) =>
      fail_unless_interrupted(:device_error(drive, "can't write: {details}"), is_final: true)
    :malformed => fail TargetError { failure: :device_error(drive, broken_answer), is_final: true }
    :timed_out | :canceled => fail Interrupted {}
  }
}

fn exchange(check: Check, host: ManagementHost, request: [u8], repeats: Size) -> Reply {
  if not check.dials.has(host) { fail Failure.undeclared_host(host) }
  Journal.note_dial(host)
  start = Clock.monotonic()
  match take Hardware.exchange(host, request, repeats) {
    :ok(bytes) => Reply { bytes, took: Clock.monotonic() - start }
    :failed(details) => fail_unless_interrupted(:host_error(host, details))
    :malformed => fail TargetError { failure: :host_error(host, broken_answer) }
    :timed_out | :canceled => fail Interrupted {}
  }
}

// A provider's own calls fail when they're interrupted, and that says nothing about the target.
fn fail_unless_interrupted(take failure: Failure, is_final: Bool = false) -> never {
  if tasks.is_canceled() { fail Interrupted {} }
  fail TargetError { failure, is_final }
}
