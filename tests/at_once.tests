// Checks that run side by side, on fake hardware.

import acceptance {
  AtOnce, Check, DevicePath, Entry, FakeDevice, FakeHost, Hardware, Machine, ManagementHost,
  Outcome, Reply, Step, Targets,
}
import sim
import tasks
import ../destructive
import ../standard

with acceptance

// Times are exact, and count from the first check's start.
data Timed { entries: List<Entry>, starts: List<Duration>, took: Duration }

fn run_timed(at_once: AtOnce?, checks: [Check], take wipe_list: List<DevicePath> = []) -> Timed {
  sim.set_max_delay(0ms)
  machine = Machine { name: "r12-07", wipe_list }
  report = match at_once {
    some(number) => acceptance.run_at_once(machine, checks, number)
    none => acceptance.run(machine, checks)
  }

  expect report.machine == "r12-07"
  expect report.entries.map(entry => entry.name) == checks.map(check => check.name)
  first = report.entries[0].started
  starts = report.entries.map(entry => entry.started - first)
  Timed { entries: report.entries, starts, took: Clock.now() - first }
}

fn Timed.outcomes(self) -> List<Outcome> { @entries.map(entry => entry.outcome) }
fn Timed.all_passed(self) -> Bool { @entries.all(entry => entry.outcome is :passed(_)) }

fn add_drive(path: DevicePath, delay: Duration) {
  Hardware.devices[path] = FakeDevice { ..FakeDevice.drive(2), delay }
}

// A scan of a small drive asks for its size, and reads it once.
fn scan(drive: DevicePath, time: Duration) -> Check {
  add_drive(drive, time / 2)
  standard.surface_scan(drive)
}

fn pass(_reply: Reply) -> Step { Step.passed("fine") }

// A team's own check, which spends its time on a file that no other check declares.
fn own(
  name: Str,
  time: Duration,
  reads: List<DevicePath> = [],
  take dials: List<ManagementHost> = [],
  runs_alone: Bool = false,
) -> Check {
  file = DevicePath("/sys/{name}")
  Hardware.devices[file] = FakeDevice { ..FakeDevice.file("1"), delay: time }
  Check.new(name, Step.read(file, 0, 1, pass), reads + [file], dials, runs_alone: runs_alone)
}

test "scans of different drives overlap as far as the number allows" {
  (at_once, starts, took) = each<(AtOnce?, List<Duration>, Duration)>(
    (2, [0s, 0s, 10s, 20s], 30s),
    (4, [0s, 0s, 0s, 0s], 30s),
    (100, [0s, 0s, 0s, 0s], 30s),
    (Int.max_value(), [0s, 0s, 0s, 0s], 30s),
    (1, [0s, 30s, 40s, 50s], 55s),
    (none, [0s, 30s, 40s, 50s], 55s),
  )

  checks = [
    scan("/dev/sda", 30s),
    scan("/dev/sdb", 10s),
    scan("/dev/sdc", 10s),
    scan("/dev/sdd", 5s),
  ]
  run = run_timed(at_once, checks)
  expect run.starts == starts and run.took == took and run.all_passed()
  expect run.entries.map(entry => entry.took) == [30s, 10s, 10s, 5s]
}

test "no checks at all give an empty report" {
  expect acceptance.run_at_once(Machine { name: "r12-07" }, [], 4).entries.is_empty()
}

test "a check doesn't overtake a waiting one that declares the same path or host" {
  are_hosts = each(false, true)
  targets: List<List<Text>> = [["x"], ["x", "y"], ["y"], ["z"]]
  var checks = List<Check>()
  for index, names in targets {
    checks.push(
      if are_hosts {
        own("{index}", 10s, dials: names.map(name => ManagementHost(name)))
      } else {
        own("{index}", 10s, reads: names.map(name => DevicePath("/sys/{name}")))
      }
    )
  }

  run = run_timed(4, checks)
  expect run.starts == [0s, 10s, 20s, 0s] and run.all_passed()
}

test "a host doesn't clash with a path that's spelled the same" {
  expect run_timed(2, [own("a", 1s, reads: ["/x"]), own("b", 1s, dials: ["/x"])]).starts == [0s, 0s]
}

fn third_of_four(take third: Check) -> Timed {
  run_timed(4, [scan("/dev/sda", 10s), scan("/dev/sdb", 20s), third, scan("/dev/sdc", 10s)])
}

test "a check that must run alone waits for those before it, and holds up those after it" {
  Hardware.hosts["mgmt:7"] = FakeHost { delay: 5s }
  run = third_of_four(each(own("a", 5s, runs_alone: true), standard.throughput("mgmt:7", 1, 1)))
  expect run.starts == [0s, 0s, 20s, 25s] and run.all_passed()
}

test "the memory check runs alone" {
  expect third_of_four(standard.memory(1)).starts == [0s, 0s, 20s, 20s]
}

test "a wipe asks about mounts, and is timed, from its own start" {
  sda: DevicePath = "/dev/sda"
  checks = [scan(sda, 60s), destructive.wipe(sda, time_limit: 15s)]
  is_mounted_first = each(false, true)
  set_mounted(sda, is_mounted_first)
  (run, _) = tasks.all(
    () => run_timed(2, checks, [sda]),
    () => {
      _ = tasks.sleep(30s)
      set_mounted(sda, not is_mounted_first)

      // The scan's last call is under way. Of the wipe's calls, only the first takes any time.
      for (wait, delay) in [(1s, 10s), (30s, 0s)] {
        _ = tasks.sleep(wait)
        if edit Hardware.devices.get(sda) is some(device) { device.delay = delay }
      }
    },
  )

  expect run.starts == [0s, 60s] and run.entries[1].took == 10s
  if is_mounted_first {
    expect run.all_passed()
  } else {
    expect run.outcomes()[1] == :skipped(:mounted(sda, "mounted at /mnt"))
    expect Hardware.touched.written.is_empty()
  }
}

fn set_mounted(drive: DevicePath, is_mounted: Bool) {
  edit device = Hardware.devices.get(drive) else panic("no such drive")
  device.mounted_at = if is_mounted { "/mnt" } else { none }
}

fn crash(_machine: Machine) -> Step { panic("no such sensor") }

test "a check that panics or runs out of time ends no other, and frees its targets" {
  sim.allow_panics(1)
  sda: DevicePath = "/dev/sda"
  add_drive(sda, 24h * 365)
  run = run_timed(4, [
    Check.new("crash", Step.compute(crash)),
    Check.new("hang", Step.read(sda, 0, 1, pass), reads: [sda], time_limit: 5s),
    scan("/dev/sdb", 10s),
    own("again", 1s, reads: [sda]),
  ])

  expect run.starts == [0s, 0s, 0s, 5s]
  expect run.outcomes()
    == [:failed(:panicked), :failed(:timed_out(5s)), :passed("2 bytes read"), :passed("fine")]
  expect run.entries[2].used == Targets { read: ["/dev/sdb"] }
}

test "a check that was waiting for one that panicked or failed goes ahead" {
  does_panic = each(true, false)
  if does_panic { sim.allow_panics(1) }
  step = if does_panic { Step.compute(crash) } else { Step.failed("bad") }
  run = run_timed(2, [Check.new("first", step, runs_alone: true), scan("/dev/sda", 2s)])
  expect run.outcomes()[1] is :passed(_) and run.took == 2s
}

test "a cancel fails each running check, and skips each that's waiting for a target or for room" {
  checks = [
    scan("/dev/sda", 2s),
    scan("/dev/sdb", 1h),
    standard.surface_scan("/dev/sdb"),
    scan("/dev/sdc", 1h),
    scan("/dev/sdd", 2s),
  ]

  run = if each(true, false) {
    tasks.limit_waits(1m, () => run_timed(2, checks))
  } else {
    tasks.cancel_when(() => run_timed(2, checks), () => _ = tasks.sleep(1m))
  }

  expect run.took == 1m
    and run.outcomes() == [
      :passed("2 bytes read"),
      :failed(:canceled),
      :skipped(:canceled),
      :failed(:canceled),
      :skipped(:canceled),
    ]
  expect run.entries.map(entry => entry.used.read)
    == [["/dev/sda"], ["/dev/sdb"], [], ["/dev/sdc"], []]
}

test "a run that's already canceled skips every check" {
  checks = [scan("/dev/sda", 2s), scan("/dev/sdb", 2s), scan("/dev/sdc", 2s)]
  run = tasks.limit_waits(1s, () => {
    _ = tasks.sleep(2s)
    run_timed(2, checks)
  })

  expect run.outcomes() == List.filled(3, Outcome.skipped(:canceled))
  expect Hardware.touched == Targets {}
}
