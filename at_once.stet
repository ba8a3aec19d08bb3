// Carries out several checks side by side.

part of acceptance

// How many checks may run at once.
pub type AtOnce = schedule.Limit

// How long the hardware has to say which drive a path is on.
const drive_answer_limit = 10s

// What the hardware said of each declared path.
type Locations = Map<DevicePath, Topology.drive_of>

shared port Turns = Schedule { is_running, end }

// Like `run`, but with up to `at_once` checks running at a time. A check may overtake an earlier
// one, but never one that it clashes with. With 1, it's just `run`.
pub fn run_at_once(machine: Machine, checks: [Check], at_once: AtOnce) -> Report
    uses Hardware, Topology, Clock, tasks {
  if at_once == 1 { return run(machine, checks) }

  locations = locate_paths(checks)
  wakes = checks.map(_ => tasks.Notify.new())
  with Turns = Schedule.new(at_once, checks.map(check => needs_of(check, locations))) {
    entries = tasks.map_index(checks.size, index => {
      take_turn(machine, checks[index], Size(index), wakes)
    })

    Report { machine: machine.name, entries }
  }
}

// Waits for the check's turn, runs it, and then wakes the checks that can follow.
fn take_turn(machine: Machine, check: Check, index: Size, wakes: [tasks.Notify]) -> Entry {
  if not wakes[index].wait_until(forever, () => Turns.is_running(index)) {
    outcome = Outcome.skipped(:canceled)
    return Entry { name: check.name, outcome, started: Clock.now(), took: 0s, used: Targets {} }
  }

  entry = with Journal = Targets {} { run_check(machine, check) }
  for next in Turns.end(index) { wakes[next].wake_all() }
  entry
}

// Asks about all of the paths together, so that those which hang share one wait.
fn locate_paths(checks: [Check]) -> Locations {
  paths = Set.of(checks.flat_map(check => check.reads)).into_list()
  Map.of_pairs(tasks.map(paths, path => (path, locate(path))))
}

// It asks from a task of its own, so that the run goes on whatever the provider does.
fn locate(path: DevicePath) -> Topology.drive_of {
  limits = tasks.Limits { stop_after_cancel: grace_period }
  tasks.limit_waits(drive_answer_limit, () => tasks.isolated(limits, () => {
    answer = Topology.drive_of(path)

    // A provider that was interrupted may have taken its own error for a missing path.
    if tasks.yield_now() { answer } else { :unknown }
  })) catch tasks.StopReport(_) {
    :unknown
  }
}

// A wipe's drive is among its `reads`.
fn needs_of(check: Check, locations: Locations) -> Needs {
  var needs = Needs { resources: Set(), is_alone: check.runs_alone }
  for host in check.dials { needs.resources.put(:host(Text(host))) }
  for path in check.reads {
    needs.resources.put(:path(Text(path)))
    match locations.get(path) else panic("every declared path was asked about") {
      :drive(drive) => needs.resources.put(:drive(drive))
      :no_drive => {}
      :unknown | :malformed | :timed_out | :canceled => needs.is_alone = true
    }
  }

  needs
}
