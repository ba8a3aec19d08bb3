// Tries a check, and decides whether to try it again.

part of acceptance

// How long a provider may go on computing after a time limit or a cancel, before it's stopped.
const grace_period = 1s

const wait_between_tries = 5s

// How one try of a check ended. Only a glitch can lead to another.
type Ending = final(Outcome) | glitch(Failure) | interrupted

// Whether an error in this request is just a glitch. A drive that fails a read or a write now and
// then mustn't pass its scan or its wipe on a lucky try.
fn allows_another_try(check: Check, failed: Request) -> Bool {
  match failed {
    :size(_) | :exchange(_) => true
    :read(_, _, _) => not check.tests_surface
    :overwrite(_) => false
  }
}

fn keep_trying(machine: Machine, check: Check) -> (Ending, Tries) {
  // Another try follows only a glitch, and a glitch ends the check only if no try is left.
  claim before try_once(_, _) {
    every try_once returned ending { ending is :glitch(_) }
  }

  claim if result.0 is :glitch(_) { result.1 == check.tries }
  claim try_once.calls.size == result.1 and result.1 <= check.tries

  // What holds of each try holds of them all together.
  spec outcome = result.0.outcome()
  claim keeps_wipe_rules(outcome, machine, check)
  claim are_notes_true(outcome, check)
  claim accounts_for_failures(outcome, result.1, check)
  claim blames_unless_retried(outcome, result.1)
  claim if outcome is :passed(_) { has_earned_pass(check) }

  var tries: Tries = 1
  loop {
    ending = try_once(machine, check)
    if ending is not :glitch(_) or tries == check.tries { return (ending, tries) }

    // The wait may run its full length just as the time runs out.
    if tasks.sleep(wait_between_tries) is not :woke or tasks.is_canceled() {
      return (:interrupted, tries)
    }

    tries += 1
  }
}

// Runs the steps in a task of their own, so that the try has an ending whatever their code does.
fn try_once(machine: Machine, check: Check) -> Ending {
  claim follow_steps.calls.size <= 1
  claim keeps_wipe_rules(result.outcome(), machine, check)
  claim are_notes_true(result.outcome(), check)

  // A pass is this one try's own work, and none of its requests failed.
  claim if result is :final(:passed(_)) { has_earned_pass(check) and has_hardware_answered() }

  // If a target failed, the try names it. Nothing else is a glitch.
  claim has_hardware_answered_unless(result.outcome() is :failed(_))
  claim is_cut_short(result.outcome()) or blames_failed_target(result.outcome())
  claim if result is :glitch(failure) {
    failure is :device_error(_, _) | :host_error(_, _) and not has_hardware_answered()
  }

  claim were_transfers_sound_unless(result is not :glitch(_) or not check.tests_surface)
  claim every Hardware.mount_state(_) returned state {
    state is :unmounted or result is not :glitch(_)
  }

  limits = tasks.Limits { stop_after_cancel: grace_period }
  Ending.final(tasks.isolated(limits, () => follow_steps(machine, check))) catch problem {
    match problem {
      Failure(failure) => :final(:failed(failure))
      TargetError(error) => if allows_another_try(check, error.request) {
        :glitch(error.failure())
      } else {
        :final(:failed(error.failure()))
      }
      Interrupted(_) => :interrupted
      tasks.StopReport(stop) => match failure_for(stop.reason) {
        some(failure) => :final(:failed(failure))
        none => :interrupted
      }
    }
  }
}

// It's none if the work was interrupted.
table failure_for(reason: tasks.StopReason) -> Failure? {
  :canceled or :cpu => none
  :shutdown         => :canceled
  :memory           => :out_of_memory
  :panic            => :panicked
}
