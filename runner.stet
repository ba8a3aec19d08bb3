// Carries out checks.

part of acceptance

// How long a step may go on computing after its time limit or a cancel, before it's stopped.
const grace_period = 1s

// The check's time ran out, or the run was canceled. Only `supervise` can tell which.
type Interrupted {}

// Runs the checks one after another. However one of them ends, the rest still run. If the
// caller's task is canceled, it still returns a report that has every check.
pub fn run(machine: Machine, checks: [Check]) -> Report uses Clock, tasks {
  claim result.entries.size == checks.size
  claim every i, check in checks { result.entries[i].name == check.name }

  var entries = List<Entry>()
  for check in checks { entries.push(run_check(machine, check)) }
  Report { machine: machine.name, entries }
}

fn run_check(machine: Machine, check: Check) -> Entry {
  started = Clock.now()
  start = Clock.monotonic()
  outcome: Outcome = if tasks.is_canceled() {
    :skipped(:canceled)
  } else {
    supervise(machine, check)
  }

  Entry { name: check.name, outcome, started, took: Clock.monotonic() - start }
}

// Runs the check in a task of its own, so that it has an outcome whatever its code does.
fn supervise(machine: Machine, check: Check) -> Outcome {
  limits = tasks.Limits { stop_after_cancel: grace_period }
  tasks.limit_waits(check.time_limit, () => {
    tasks.isolated(limits, () => follow_steps(machine, check))
  }) catch problem {
    match problem {
      Interrupted(_) => :failed(interruption(check))
      tasks.StopReport(stop) => match stop.reason {
        :canceled | :cpu => :failed(interruption(check))
        :shutdown => :failed(:canceled)
        :memory => :failed(:crashed("out of memory"))
        :panic => :failed(:crashed(describe_panic()))
      }
    }
  }
}

fn interruption(check: Check) -> Failure {
  if tasks.is_canceled() { :canceled } else { :timed_out(check.time_limit) }
}

fn describe_panic() -> Text {
  details = runtime.last_stop() else return "a panic"
  "{details.kind} at {details.file}:{details.line} {details.message}".trim()
}

fn follow_steps(machine: Machine, check: Check) -> Outcome {
  var step = check.first_step
  loop {
    // This comes before the last step too, so a check that finishes late doesn't pass.
    if not tasks.yield_now() { fail Interrupted {} }

    step = match step.action {
      :finish(outcome) => return outcome
      :compute(then) => then(machine)
    }
  }
}
