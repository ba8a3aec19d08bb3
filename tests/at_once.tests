// Checks that run side by side, on fake hardware.

import acceptance {
  AtOnce, Check, DevicePath, Entry, FakeDevice, FakeHost, Hardware, Machine, ManagementHost,
  Outcome, Reply, Step, Targets, Topology,
}
import sim
import tasks
import ../destructive
import ../standard
import ./helpers { crash, pass, run_either_way }

with acceptance

// Times are exact, and count from the first check's start.
data Timed { entries: List<Entry>, starts: List<Duration>, took: Duration }

fn run_timed(at_once: AtOnce?, checks: [Check], take wipe_list: List<DevicePath> = []) -> Timed {
  sim.set_max_delay(0ms)
  machine = Machine { name: "r12-07", wipe_list }
  report = run_either_way(machine, checks, at_once)
  expect report.machine == "r12-07"
  expect report.entries.map(entry => entry.name) == checks.map(check => check.name)
  first = report.entries[0].started
  starts = report.entries.map(entry => entry.started - first)
  Timed { entries: report.entries, starts, took: Clock.now() - first }
}

fn Timed.outcomes(self) -> List<Outcome> { @entries.map(entry => entry.outcome) }
fn Timed.all_passed(self) -> Bool { @entries.all(entry => entry.outcome is :passed(_)) }

fn add_drive(path: DevicePath, delay: Duration) {
  Hardware.devices[path] = FakeDevice { ..FakeDevice.drive(2), delay }
}

// A scan of a small drive asks for its size, and reads it once.
fn scan(drive: DevicePath, time: Duration) -> Check {
  add_drive(drive, time / 2)
  standard.surface_scan(drive)
}

// A team's own check, which spends its time on a file that no other check declares.
fn own(
  name: Str,
  time: Duration,
  reads: List<DevicePath> = [],
  take dials: List<ManagementHost> = [],
  runs_alone: Bool = false,
) -> Check {
  file = DevicePath("/sys/{name}")
  Hardware.devices[file] = FakeDevice { ..FakeDevice.file("1"), delay: time }
  Check.new(name, Step.read(file, 0, 1, pass), reads + [file], dials, runs_alone: runs_alone)
}

test "scans of different drives overlap as far as the number allows" {
  (at_once, starts, took) = each<(AtOnce?, List<Duration>, Duration)>(
    (2, [0s, 0s, 10s, 20s], 30s),
    (4, [0s, 0s, 0s, 0s], 30s),
    (100, [0s, 0s, 0s, 0s], 30s),
    (Int.max_value(), [0s, 0s, 0s, 0s], 30s),
    (1, [0s, 30s, 40s, 50s], 55s),
    (none, [0s, 30s, 40s, 50s], 55s),
  )

  checks = [
    scan("/dev/sda", 30s),
    scan("/dev/sdb", 10s),
    scan("/dev/sdc", 10s),
    scan("/dev/sdd", 5s),
  ]
  run = run_timed(at_once, checks)
  expect run.starts == starts and run.took == took and run.all_passed()
  expect run.entries.map(entry => entry.took) == [30s, 10s, 10s, 5s]
  expect Topology.drive_of.calls.size == if at_once is none | some(1) { 0 } else { 4 }
}

test "no checks at all give an empty report" {
  expect acceptance.run_at_once(Machine { name: "r12-07" }, [], 4).entries.is_empty()
}

test "a check doesn't overtake a waiting one that declares the same path or host" {
  are_hosts = each(false, true)
  targets: List<List<Text>> = [["x"], ["x", "y"], ["y"], ["z"]]
  var checks = List<Check>()
  for index, names in targets {
    checks.push(
      if are_hosts {
        own("{index}", 10s, dials: names.map(name => ManagementHost(name)))
      } else {
        own("{index}", 10s, reads: names.map(name => DevicePath("/sys/{name}")))
      }
    )
  }

  run = run_timed(4, checks)
  expect run.starts == [0s, 10s, 20s, 0s] and run.all_passed()
}

test "a host doesn't clash with a path that's spelled the same" {
  expect run_timed(2, [own("a", 1s, reads: ["/x"]), own("b", 1s, dials: ["/x"])]).starts == [0s, 0s]
}

fn third_of_four(take third: Check) -> Timed {
  run_timed(4, [scan("/dev/sda", 10s), scan("/dev/sdb", 20s), third, scan("/dev/sdc", 10s)])
}

test "a check that must run alone waits for those before it, and holds up those after it" {
  Hardware.hosts["mgmt:7"] = FakeHost { delay: 5s }
  run = third_of_four(each(own("a", 5s, runs_alone: true), standard.throughput("mgmt:7", 1, 1)))
  expect run.starts == [0s, 0s, 20s, 25s] and run.all_passed()
}

test "the memory check runs alone" {
  expect third_of_four(standard.memory(1)).starts == [0s, 0s, 20s, 20s]
}

test "a wipe asks about mounts, and is timed, from its own start" {
  sda: DevicePath = "/dev/sda"
  checks = [scan(sda, 60s), destructive.wipe(sda, time_limit: 15s)]
  is_mounted_first = each(false, true)
  set_mounted(sda, is_mounted_first)
  (run, _) = tasks.all(
    () => run_timed(2, checks, [sda]),
    () => {
      _ = tasks.sleep(30s)
      set_mounted(sda, not is_mounted_first)

      // The scan's last call is under way. Of the wipe's calls, only the first takes any time.
      for (wait, delay) in [(1s, 10s), (30s, 0s)] {
        _ = tasks.sleep(wait)
        if edit Hardware.devices.get(sda) is some(device) { device.delay = delay }
      }
    },
  )

  expect run.starts == [0s, 60s] and run.entries[1].took == 10s
  if is_mounted_first {
    expect run.all_passed()
  } else {
    expect run.outcomes()[1] == :skipped(:mounted(sda, "mounted at /mnt"))
    expect Hardware.touched.written.is_empty()
  }
}

fn set_mounted(drive: DevicePath, is_mounted: Bool) {
  edit device = Hardware.devices.get(drive) else panic("no such drive")
  device.mounted_at = if is_mounted { "/mnt" } else { none }
}

test "a check that panics or runs out of time ends no other, and frees its targets" {
  sim.allow_panics(1)
  sda: DevicePath = "/dev/sda"
  add_drive(sda, 24h * 365)
  run = run_timed(4, [
    Check.new("crash", Step.compute(crash)),
    Check.new("hang", Step.read(sda, 0, 1, pass), reads: [sda], time_limit: 5s),
    scan("/dev/sdb", 10s),
    own("again", 1s, reads: [sda]),
  ])

  expect run.starts == [0s, 0s, 0s, 5s]
  expect run.outcomes()
    == [:failed(:panicked), :failed(:timed_out(5s)), :passed("2 bytes read"), :passed("fine")]
  expect run.entries[2].used == Targets { read: ["/dev/sdb"] }
}

test "a check that was waiting for one that panicked or failed goes ahead" {
  does_panic = each(true, false)
  if does_panic { sim.allow_panics(1) }
  step = if does_panic { Step.compute(crash) } else { Step.failed("bad") }
  run = run_timed(2, [Check.new("first", step, runs_alone: true), scan("/dev/sda", 2s)])
  expect run.outcomes()[1] is :passed(_) and run.took == 2s
}

test "a cancel fails each running check, and skips each that's waiting for a target or for room" {
  checks = [
    scan("/dev/sda", 2s),
    scan("/dev/sdb", 1h),
    standard.surface_scan("/dev/sdb"),
    scan("/dev/sdc", 1h),
    scan("/dev/sdd", 2s),
  ]

  run = if each(true, false) {
    tasks.limit_waits(1m, () => run_timed(2, checks))
  } else {
    tasks.cancel_when(() => run_timed(2, checks), () => _ = tasks.sleep(1m))
  }

  expect run.took == 1m
    and run.outcomes() == [
      :passed("2 bytes read"),
      :failed(:canceled),
      :skipped(:canceled),
      :failed(:canceled),
      :skipped(:canceled),
    ]
  expect run.entries.map(entry => entry.used.read)
    == [["/dev/sda"], ["/dev/sdb"], [], ["/dev/sdc"], []]
}

test "a run that's already canceled skips every check" {
  checks = [scan("/dev/sda", 2s), scan("/dev/sdb", 2s), scan("/dev/sdc", 2s)]
  run = tasks.limit_waits(1s, () => {
    _ = tasks.sleep(2s)
    run_timed(2, checks)
  })

  expect run.outcomes() == List.filled(3, Outcome.skipped(:canceled))
  expect Hardware.touched == Targets {}
}

fn put_on(drive: Str, path: DevicePath, delay: Duration) {
  Hardware.devices[path] = FakeDevice { ..FakeDevice.drive(2), delay, location: :drive(drive) }
}

test "checks of one drive take turns, by whichever of its names" {
  link: DevicePath = "/dev/disk/by-id/a"
  put_on("/dev/sda", link, 5s)  // A wipe of it makes six calls.
  put_on("/dev/sda", "/dev/sda1", 5s)
  checks = [
    scan("/dev/sda", 10s),
    destructive.wipe(link),
    Check.new("partition", Step.read("/dev/sda1", 0, 1, pass), reads: ["/dev/sda1"]),
    scan("/dev/sdb", 10s),
  ]

  if each(true, false) {
    run = run_timed(4, checks, [link])
    expect run.starts == [0s, 10s, 40s, 0s] and run.all_passed()
  } else {
    run = run_timed(4, checks, ["/dev/sda"])
    expect run.starts == [0s, 10s, 10s, 0s] and Hardware.touched.written.is_empty()
    expect run.outcomes()[1] == :skipped(:not_on_wipe_list(link))
  }
}

test "a check can't use another name for a drive that it declared" {
  add_drive("/dev/sda", 0s)
  put_on("/dev/sda", "/dev/sda1", 0s)
  run = run_timed(2, [Check.new("stray", Step.read("/dev/sda1", 0, 1, pass), reads: ["/dev/sda"])])
  expect run.outcomes() == [:failed(:undeclared_path("/dev/sda1"))]
}

test "each declared path is asked about once, and isn't listed as a target for that" {
  checks = [
    Check.new("a", Step.passed("fine"), reads: ["/dev/sda", "/sys/x", "/dev/sda"], dials: ["/y"]),
    Check.new("b", Step.read("/dev/sdz", 0, 1, pass), reads: ["/dev/sda"]),
    destructive.wipe("/dev/sdb"),
  ]

  run = run_timed(2, checks, ["/dev/sdc"])
  expect Topology.drive_of.calls.map(call => "{call.args.path}").sorted()
    == ["/dev/sda", "/dev/sdb", "/sys/x"]
  expect run.entries.all(entry => entry.used == Targets {}) and Hardware.touched == Targets {}
}

test "a check runs alone if the hardware can't tell which drive its path is on" {
  location = each<Topology.drive_of>(:unknown, :malformed, :canceled)
  Hardware.devices["/dev/odd"] = FakeDevice { ..FakeDevice.drive(2), delay: 2.5s, location }
  run = third_of_four(standard.surface_scan("/dev/odd"))
  expect run.starts == [0s, 0s, 20s, 25s] and run.all_passed()
}

test "a path that isn't there clashes with no other, and fails as it does in turn" {
  missing = standard.surface_scan("/dev/sdz")
  run = third_of_four(missing)
  expect run.starts == [0s, 0s, 0s, 0s]
  expect run.outcomes()[2] == run_timed(none, [missing]).outcomes()[0]
  expect run.outcomes()[2]
    == :failed(:device_error("/dev/sdz", "can't find its size: no such device"))
}

// It takes this long over each path below /dev/slow, or panics at it if there's no time. However
// its wait ends, it says that the path is no drive.
type SlowTopology { time: Duration? }

SlowTopology is Topology {
  fn drive_of(self, path: DevicePath) -> Topology.drive_of {
    if Str(path).starts_with("/dev/slow/") { _ = tasks.sleep(@time else panic("a bug")) }
    :no_drive
  }
}

test "the hardware has 10 seconds for all of its answers, and a path that it's late for runs alone" {
  (time, wait, starts) = each<(Duration?, Duration, List<Duration>)>(
    (9999ms, 9999ms, [0s, 0s, 0s, 0s, 0s]),
    (10001ms, 10s, [0s, 2s, 4s, 6s, 6s]),
    (24h, 10s, [0s, 2s, 4s, 6s, 6s]),
    (none, 0s, [0s, 2s, 4s, 6s, 6s]),
  )

  if time is none { sim.allow_panics(2) }
  checks = ["a", "slow/b", "slow/c", "d", "e"].map(name => scan(DevicePath("/dev/{name}"), 2s))
  asked = Clock.now()
  run = with Topology = SlowTopology { time } { run_timed(5, checks) }
  expect run.entries[0].started - asked == wait and run.starts == starts and run.all_passed()
}

test "a cancel while the hardware is being asked about paths skips every check" {
  checks = [scan("/dev/sda", 2s), scan("/dev/slow/b", 2s), Check.new("fans", Step.passed("6 fans"))]
  asked = Clock.now()
  run = with Topology = SlowTopology { time: 8s } {
    if each(true, false) {
      tasks.limit_waits(3s, () => run_timed(2, checks))
    } else {
      tasks.cancel_when(() => run_timed(2, checks), () => _ = tasks.sleep(3s))
    }
  }

  expect run.outcomes() == List.filled(3, Outcome.skipped(:canceled))
  expect Clock.now() - asked == 3s and Hardware.touched == Targets {}
}
