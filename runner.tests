import sim
import ./tests/helpers { crash, crash_next }

with acceptance

test "a check that panics has failed, and the next one still runs" {
  sim.allow_panics(1)
  [crashed, next] =
    outcomes([Check.new("sensors", Step.compute(crash)), passing()]) else panic("two")
  expect crashed == :failed(:panicked)
  expect next == :passed("6 fans")
}

test "a check with no time left doesn't pass, and the next one still runs" {
  late = Check.new("late", Step.passed("fine"), time_limit: 0s)
  expect outcomes([late, passing()]) == [:failed(:timed_out(0s)), :passed("6 fans")]
}

test "a run that's already canceled reports every check as skipped" {
  ended = tasks.limit_waits(1s, () => {
    _ = tasks.sleep(2s)
    outcomes([passing(), failing()])
  })

  expect ended == [:skipped(:canceled), :skipped(:canceled)]
}

fn measure(size: Size) -> Step { Step.passed("{size} bytes") }
fn quote(reply: Reply) -> Step { Step.passed(reply.bytes.utf8_lossy()) }
fn read_next(_reply: Reply, device: DevicePath) -> Step { Step.read(device, 0, 1, quote) }

fn entry_for(check: Check) -> Entry { run(server(), [check]).entries[0] }

test "an entry has the check's timing, and just the targets that it used" {
  sim.set_max_delay(0ms)
  Hardware.devices["/dev/sda"] = FakeDevice { ..FakeDevice.file("abc"), delay: 2s }
  step = Step.read("/dev/sda", 1, 1, read_next(_, "/dev/sda"))
  check = Check.new("twice", step, reads: ["/dev/sdb", "/dev/sda"])
  start = Clock.now()
  entries = run(server(), [check, check, passing()]).entries
  expect entries.map(entry => entry.started - start) == [0s, 4s, 8s]
  expect entries.map(entry => entry.took) == [4s, 4s, 0s]
  expect entries[1].used == Targets { read: ["/dev/sda"] } and entries[2].used == Targets {}
  expect "{entries[0]}" == "twice (4s): passed: a\n  read /dev/sda"
}

fn time_reply(reply: Reply) -> Step { Step.passed("{reply.took}") }
fn count_wipe_list(machine: Machine) -> Step { Step.passed("{machine.wipe_list.size} to wipe") }

test "a step is told how long its read took, and what the machine is" {
  sim.set_max_delay(0ms)
  Hardware.devices["/dev/sda"] = FakeDevice { ..FakeDevice.drive(1), delay: 2s }
  checks = [
    Check.new("latency", Step.read("/dev/sda", 0, 1, time_reply), reads: ["/dev/sda"]),
    Check.new("list", Step.compute(count_wipe_list)),
  ]
  report = run(Machine { name: "r12-07", wipe_list: ["/dev/sdb"] }, checks)
  expect report.entries.map(entry => entry.outcome) == [:passed("2s"), :passed("1 to wipe")]
}

test "a path that wasn't declared is refused before it's touched" {
  Hardware.devices["/dev/sda"] = FakeDevice.drive(8)
  Hardware.devices["/dev/sda1"] = FakeDevice.drive(8)
  step = each(Step.read("/dev/sda1", 0, 1, quote), Step.size("/dev/sda1", measure))
  entry = entry_for(Check.new("stray", step, reads: ["/dev", "/dev/sda"]))
  expect entry.outcome == :failed(:undeclared_path("/dev/sda1"))
  expect entry.used == Targets {} and Hardware.touched == Targets {}
}

test "a check can't use what another check declared" {
  Hardware.devices["/dev/sda"] = FakeDevice.drive(8)
  step = Step.size("/dev/sda", measure)
  expect outcomes([Check.new("a", step, reads: ["/dev/sda"]), Check.new("b", step)])
    == [:passed("8 bytes"), :failed(:undeclared_path("/dev/sda"))]
}

test "a device's error fails the check" {
  size = Check.new("size", Step.size("/dev/sda", measure), reads: ["/dev/sda"])
  read = Check.new("read", Step.read("/dev/sda", 4, 2, quote), reads: ["/dev/sda"])
  expect outcomes([size, read]) == [
    :failed(:device_error("/dev/sda", "can't find its size: no such device")),
    :failed(:device_error("/dev/sda", "can't read 2 bytes at 4: no such device")),
  ]

  Hardware.size.answer_next(:malformed)
  Hardware.read.answer_next(:malformed)
  broken = Outcome.failed(:device_error("/dev/sda", broken_answer))
  expect outcomes([size, read]) == [broken, broken]
}

test "a check that crashes still reports the targets that it had used" {
  sim.allow_panics(1)
  Hardware.devices["/dev/sda"] = FakeDevice.drive(8)
  entry =
    entry_for(Check.new("crash", Step.read("/dev/sda", 0, 1, crash_next), reads: ["/dev/sda"]))
  expect entry.outcome == :failed(:panicked) and entry.used == Targets { read: ["/dev/sda"] }
}

fn hanging(time_limit: Duration) -> Check {
  Hardware.devices["/dev/sda"] = FakeDevice { ..FakeDevice.drive(8), delay: 24h }
  Check.new("hang", Step.read("/dev/sda", 0, 1, quote), reads: ["/dev/sda"], time_limit: time_limit)
}

test "a device that hangs fails its check at the time limit" {
  entries = run(server(), [hanging(1m), passing()]).entries
  expect entries.map(entry => entry.outcome) == [:failed(:timed_out(1m)), :passed("6 fans")]
  expect entries[0].took == 1m and entries[0].used == Targets { read: ["/dev/sda"] }
}

test "a cancel fails the check that's running, and skips the rest" {
  checks = [passing(), hanging(1h), passing()]
  expect tasks.limit_waits(1m, () => outcomes(checks))
    == [:passed("6 fans"), :failed(:canceled), :skipped(:canceled)]
}

fn ping(take dials: List<ManagementHost>) -> Check {
  Check.new("ping", Step.exchange("mgmt:7", "ping", quote), dials: dials)
}

test "a check gets the reply of a host that it declared" {
  sim.set_max_delay(0ms)
  Hardware.hosts["mgmt:7"] = FakeHost { reply: copy "pong".bytes, delay: 1s }
  expect "{entry_for(ping(["spare:7", "mgmt:7"]))}" == "ping (1s): passed: pong\n  dialed mgmt:7"
  expect Hardware.hosts.get("mgmt:7")?.requests == [copy "ping".bytes]
}

test "a host that wasn't declared is refused before it's dialed" {
  Hardware.hosts["mgmt:7"] = FakeHost {}
  entry = entry_for(ping(["mgmt:70", "mgmt"]))
  expect entry.outcome == :failed(:undeclared_host("mgmt:7"))
  expect entry.used == Targets {} and Hardware.touched == Targets {}
}

test "a host that's down, broken or silent fails the check" {
  check = ping(["mgmt:7"])
  expect outcomes([check]) == [:failed(:host_error("mgmt:7", "connection refused"))]
  Hardware.exchange.answer_next(:malformed)
  expect outcomes([check]) == [:failed(:host_error("mgmt:7", broken_answer))]
  Hardware.hosts["mgmt:7"] = FakeHost { delay: 24h }
  expect outcomes([check]) == [:failed(:timed_out(10m))]
}

// No importer can build these two checks. They show that the runner doesn't rely on that.
test "a check can write only the drive that it declared it would wipe" {
  Hardware.devices["/dev/sda"] = FakeDevice.drive(8)
  Hardware.devices["/dev/sdb"] = FakeDevice.drive(8)
  step = Step.overwrite("/dev/sda", 8, 0, Step.passed("wiped"))
  check = each(
    Check.new("reader", step, reads: ["/dev/sda"]),
    Check.wiping("other", "/dev/sdb", step, 1m),
  )
  report = run(Machine { name: "r12-07", wipe_list: ["/dev/sda", "/dev/sdb"] }, [check])
  expect report.entries[0].outcome == :failed(:undeclared_path("/dev/sda"))
  expect Hardware.touched == Targets {}
}

// Like a provider that's built on io or net, which fail in their own words when they're stopped.
type Stalling { is_reply_malformed: Bool = false }

fn stall() -> Text {
  _ = tasks.sleep(24h)
  "it was stopped"
}

Stalling is Hardware {
  fn size(self, _device: DevicePath) -> Hardware.size { :failed(stall()) }
  fn read(self, _device: DevicePath, _at: Size, _size: Size) -> Hardware.read { :failed(stall()) }
  fn mount_state(self, _drive: DevicePath) -> Hardware.mount_state { :unmounted }

  fn overwrite(self, _drive: DevicePath, _size: Size, _byte: u8) -> Hardware.overwrite {
    :failed(stall())
  }

  fn exchange(self, _host: ManagementHost, _request: [u8], _repeats: Size) -> Hardware.exchange {
    details = stall()
    if @is_reply_malformed { :malformed } else { :failed(details) }
  }
}

test "an error after a cancel or the time limit isn't blamed on a target"
    with Hardware = Stalling {} {
  sda: DevicePath = "/dev/sda"
  check = each(
    Check.new("size", Step.size(sda, measure), reads: [sda]),
    Check.new("read", Step.read(sda, 0, 1, quote), reads: [sda]),
    Check.wiping("write", sda, Step.overwrite(sda, 1, 0, Step.passed("wiped")), 10m),
    ping(["mgmt:7"]),
  )

  (cancel_after, failure) = each((1m, Failure.canceled), (1h, Failure.timed_out(10m)))
  machine = Machine { name: "r12-07", wipe_list: [sda] }
  report = tasks.limit_waits(cancel_after, () => run(machine, [check]))
  expect report.entries[0].outcome == :failed(failure)
}

// The next two are among README.md's limits.
test "a provider's own timeout or cancel counts as the check's time limit, and is final" {
  Hardware.exchange.answer_next(each(:timed_out, :canceled))
  entry = entry_for(ping(["mgmt:7"]).with_tries(3))
  expect entry.outcome == :failed(:timed_out(10m)) and entry.tries == 1
}

test "a malformed answer after a cancel or the time limit is blamed on its target"
    with Hardware = Stalling { is_reply_malformed: true } {
  expect tasks.limit_waits(each(1m, 1h), () => outcomes([ping(["mgmt:7"])]))
    == [:failed(:host_error("mgmt:7", broken_answer))]
}
