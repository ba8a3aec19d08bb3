// Carries out several checks side by side.

part of acceptance

// How many checks may run at once.
pub type AtOnce = schedule.Limit

shared port Turns = Schedule { is_running, end }

// Like `run`, but with up to `at_once` checks running at a time. A check may overtake an earlier
// one, but never one that it clashes with. With 1, it's just `run`.
pub fn run_at_once(machine: Machine, checks: [Check], at_once: AtOnce) -> Report
    uses Hardware, Clock, tasks {
  if at_once == 1 { return run(machine, checks) }

  wakes = checks.map(_ => tasks.Notify.new())
  with Turns = Schedule.new(at_once, checks.map(needs_of)) {
    entries = tasks.map_index(checks.size, index => {
      take_turn(machine, checks[index], Size(index), wakes)
    })

    Report { machine: machine.name, entries }
  }
}

// Waits for the check's turn, runs it, and then wakes the checks that can follow.
fn take_turn(machine: Machine, check: Check, index: Size, wakes: [tasks.Notify]) -> Entry {
  if not wakes[index].wait_until(forever, () => Turns.is_running(index)) {
    outcome = Outcome.skipped(:canceled)
    return Entry { name: check.name, outcome, started: Clock.now(), took: 0s, used: Targets {} }
  }

  entry = with Journal = Targets {} { run_check(machine, check) }
  for next in Turns.end(index) { wakes[next].wake_all() }
  entry
}

// A wipe's drive is among its `reads`.
fn needs_of(check: Check) -> Needs {
  resources = check.reads.map(path => Resource.path(Text(path)))
    + check.dials.map(host => Resource.host(Text(host)))
  Needs { resources: Set.of(resources), is_alone: check.runs_alone }
}
