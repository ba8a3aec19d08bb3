// Carries out checks.

part of acceptance

// Runs the checks one after another. However one of them ends, the rest still run.
pub fn run(machine: Machine, checks: [Check]) -> Report uses Clock {
  claim result.entries.size == checks.size
  claim every i, check in checks { result.entries[i].name == check.name }

  var entries = List<Entry>()
  for check in checks { entries.push(run_check(machine, check)) }
  Report { machine: machine.name, entries }
}

fn run_check(machine: Machine, check: Check) -> Entry {
  started = Clock.now()
  start = Clock.monotonic()
  outcome = follow_steps(machine, check)
  Entry { name: check.name, outcome, started, took: Clock.monotonic() - start }
}

fn follow_steps(machine: Machine, check: Check) -> Outcome {
  var step = check.first_step
  loop {
    step = match step.action {
      :finish(outcome) => return outcome
      :compute(then) => then(machine)
    }
  }
}
