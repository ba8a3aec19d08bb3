// Follows a check's steps, for one try.

part of acceptance

fn follow_steps(machine: Machine, check: Check) -> Outcome {
  // A drive is written only if it's on the wipe list, and this very check found it unmounted.
  claim before Hardware.overwrite(drive, _, _) {
    machine.wipe_list.has(drive) and last Hardware.mount_state(drive) returned :unmounted
  }

  // Otherwise the check is skipped, with its reason.
  claim if check.wipes is some(drive) and not machine.wipe_list.has(drive) {
    succeeds and result == :skipped(:not_on_wipe_list(drive))
  }

  claim every Hardware.mount_state(drive) returned state {
    match state {
      :unmounted => true
      :mounted(details) => succeeds and result == :skipped(:mounted(drive, details))
      else => succeeds and result is :skipped(:mount_unknown(_, _))
    }
  }

  // A check touches only what it declared.
  claim before Hardware.size(device) { check.reads.has(device) }
  claim before Hardware.read(device, _, _) { check.reads.has(device) }
  claim before Hardware.mount_state(drive) { check.wipes == drive }
  claim before Hardware.overwrite(drive, _, _) { check.wipes == drive }
  claim before Hardware.exchange(host, _, _) { check.dials.has(host) }

  // The journal is told only of declared targets, which the hardware is then asked for.
  claim before Journal.note_read(device) { check.reads.has(device) }
  claim before Journal.note_write(drive) { check.wipes == drive }
  claim before Journal.note_dial(host) { check.dials.has(host) }
  claim were_notes_followed()

  // It's told first, so it misses nothing wherever the steps are stopped.
  claim before Hardware.size(device) { Journal.note_read(device) called }
  claim before Hardware.read(device, _, _) { Journal.note_read(device) called }
  claim before Hardware.overwrite(drive, _, _) { Journal.note_write(drive) called }
  claim before Hardware.exchange(host, _, _) { Journal.note_dial(host) called }

  // A check can't pass if a device or a host failed it.
  claim if succeeds { has_hardware_answered() }
  claim if fails Failure(_) { has_hardware_answered() }
  claim if fails TargetError(error) {
    not has_hardware_answered()
      and blames_failed_target(:failed(error.failure()))
      and (error.request is :read(_, _, _) | :overwrite(_) or were_transfers_sound())
  }

  claim if succeeds and result is :passed(_) { has_earned_pass(check) }

  if check.wipes is some(drive) and reason_not_to_wipe(machine, drive) is some(reason) {
    return :skipped(reason)
  }

  var step = check.first_step
  spec var answers: List<Answer> = []
  loop {
    invariant is_all_noted() and are_notes_declared(check)
    invariant every answer in answers { was_given(answer) }
    invariant check.first_step.after_all(answers) is some(reached) and identical(reached, step)

    // This comes before the last step too, so a check that finishes late doesn't pass.
    if not tasks.yield_now() { fail Interrupted {} }

    spec var answer: Answer = :computed(machine)
    step = match step.action {
      :finish(outcome) => {
        prove if outcome is :passed(_) { check.passes_on(History { answers }.answers) }
        return outcome
      }
      :compute(then) => compute_step(() => then(machine))
      :size(device, then) => {
        size = device_size(check, device)
        spec answer = :size(device, size)
        compute_step(() => then(size))
      }
      :read(device, at, size, then) => {
        reply = read_device(check, device, at, size)
        spec answer = :read(device, at, reply)
        compute_step(() => then(reply))
      }
      :overwrite(drive, size, byte, then) => {
        overwrite(check, drive, size, byte)
        spec answer = :overwritten(drive, size, byte)
        then
      }
      :exchange(host, request, repeats, then) => {
        reply = exchange(check, host, request, repeats)
        spec answer = :exchanged(host, reply)
        compute_step(() => then(reply))
      }
    }

    proof one_more_answer(check.first_step, answers, answer)
    spec answers += [answer]
  }
}

// Runs a check's own code. That can't wait, and a signal only arrives at a wait, so it's given time
// slices, and is stopped at the end of one.
fn compute_step(then: concurrent fn() -> Step) -> Step {
  claim if succeeds { identical(result, then()) }

  tasks.isolated_yielding(tasks.Limits {}, forever, then) catch tasks.StopReport(stop) {
    if failure_for(stop.reason) is some(failure) { fail failure }
    fail Interrupted {}
  }
}
