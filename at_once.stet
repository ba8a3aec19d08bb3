// Carries out several checks side by side.

part of acceptance

// How many checks may run at once.
pub type AtOnce = schedule.Limit

// How long the hardware has to say which drive a path is on.
const drive_answer_limit = 10s

// What the hardware said of each declared path.
type Locations = Map<DevicePath, Topology.drive_of>

shared port Turns = Schedule { is_running, end }

// Like `run`, but with up to `at_once` checks running at a time. A check may overtake an earlier
// one, but never one that it clashes with. With 1, it's just `run`.
pub fn run_at_once(machine: Machine, checks: [Check], at_once: AtOnce) -> Report
    uses Hardware, Topology, Clock, tasks {
  // What `run` claims of the report and the hardware holds at any number.
  claim is_faithful_report(result.entries, machine, checks)
  claim before Hardware.overwrite(drive, _, _) { is_wipe_wanted(drive, machine, checks) }
  claim never uses Hardware except [follow_steps]
  claim never uses run_check except [run, take_turn]

  // The hardware is asked only about declared paths, and only if checks may overlap.
  claim before Topology.drive_of(path) {
    at_once > 1 and checks.any(check => check.reads.has(path))
  }

  if at_once == 1 { return run(machine, checks) }

  locations = locate_paths(checks)
  with Turns = Schedule.new(at_once, checks.map(check => needs_of(check, locations))) {
    Report { machine: machine.name, entries: take_turns(machine, checks) }
  }
}

// Each check has a task, which sleeps until its turn.
fn take_turns(machine: Machine, checks: [Check]) -> List<Entry> {
  // So the claims on `take_turn` hold of each entry, and of the calls that its own check made.
  claim every i, entry in result { take_turn(index: i) returned entry }

  wakes = checks.map(_ => tasks.Notify.new())
  tasks.map_index(checks.size, index => take_turn(machine, checks[index], Size(index), wakes))
}

// Waits for the check's turn, runs it, and then wakes the checks that can follow.
fn take_turn(machine: Machine, check: Check, index: Size, wakes: [tasks.Notify]) -> Entry {
  claim result.name == check.name
  claim if result.outcome is :passed(_) { has_earned_pass(check) }
  claim accounts_for_failures(result.outcome, result.tries, check)
  claim result.tries <= check.tries
  claim keeps_wipe_rules(result.outcome, machine, check)

  // A check runs only in its turn, and its turn lasts until it has ended.
  claim before run_check(_, _) { Turns.is_running(index) returned true }
  claim before Turns.end(ended) { ended == index and run_check returned _ }

  // So the claims on `run_check` hold of the entry, unless the check never started.
  claim run_check.calls.size <= 1
  claim run_check returned result
    or (run_check never called
      and result.outcome == :skipped(:canceled)
      and result.used == Targets {}
      and result.tries == 1)

  if not wakes[index].wait_until(forever, () => Turns.is_running(index)) {
    outcome = Outcome.skipped(:canceled)
    return Entry { name: check.name, outcome, started: Clock.now(), took: 0s, used: Targets {} }
  }

  entry = with Journal = Targets {} { run_check(machine, check) }
  for next in Turns.end(index) { wakes[next].wake_all() }
  entry
}

// Asks about all of the paths together, so that those which hang share one wait.
fn locate_paths(checks: [Check]) -> Locations {
  paths = Set.of(checks.flat_map(check => check.reads)).into_list()
  Map.of_pairs(tasks.map(paths, path => (path, locate(path))))
}

// It asks from a task of its own, so that the run goes on whatever the provider does.
fn locate(path: DevicePath) -> Topology.drive_of {
  limits = tasks.Limits { stop_after_cancel: grace_period }
  tasks.limit_waits(drive_answer_limit, () => tasks.isolated(limits, () => {
    answer = Topology.drive_of(path)

    // A provider that was interrupted may have taken its own error for a missing path.
    if tasks.yield_now() { answer } else { :unknown }
  })) catch tasks.StopReport(_) {
    :unknown
  }
}

// A wipe's drive is among its `reads`.
fn needs_of(check: Check, locations: Locations) -> Needs {
  claim every host in check.dials { result.resources.has(:host(Text(host))) }
  claim every path in check.reads {
    result.resources.has(:path(Text(path))) and match locations.get(path) {
      some(:drive(drive)) => result.resources.has(:drive(drive))
      some(:no_drive) => true
      else => result.is_alone
    }
  }

  claim result.is_alone or not check.runs_alone

  var needs = Needs { resources: Set(), is_alone: check.runs_alone }
  for host in check.dials { needs.resources.put(:host(Text(host))) }
  for path in check.reads {
    needs.resources.put(:path(Text(path)))
    match locations.get(path) else panic("every declared path was asked about") {
      :drive(drive) => needs.resources.put(:drive(drive))
      :no_drive => {}
      :unknown | :malformed | :timed_out | :canceled => needs.is_alone = true
    }
  }

  needs
}
