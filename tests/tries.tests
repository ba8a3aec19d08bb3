// Checks that are tried again, on fake hardware.

import acceptance {
  AtOnce, Check, DevicePath, Entry, FakeDevice, FakeHost, Hardware, Machine, ManagementHost,
  Outcome, Reply, Step, Targets, Tries,
}
import sim
import tasks
import ../destructive
import ../standard
import ./helpers { crash, crash_next, pass }

with acceptance

const sda: DevicePath = "/dev/sda"
const mgmt: ManagementHost = "mgmt:7"

// Times are exact.
fn run(checks: [Check], at_once: AtOnce = 1) -> List<Entry> {
  sim.set_max_delay(0ms)
  acceptance.run_at_once(Machine { name: "r12-07", wipe_list: [sda] }, checks, at_once).entries
}

// Makes a change to the hardware, this long into the work.
fn with_change(
  at: Duration,
  change: concurrent fn(),
  work: concurrent fn() -> List<Entry>,
) -> List<Entry> {
  sim.set_max_delay(0ms)
  (entries, _) = tasks.all(work, () => {
    _ = tasks.sleep(at)
    change()
  })

  entries
}

fn summary(entry: Entry) -> (Outcome, Duration, Int) { (entry.outcome, entry.took, entry.tries) }

// Its host refuses connections until `up_at`, and then takes 1 s to count an upload of 1 MiB.
shared type SlowToStart { start: Moment, up_at: Duration, dials: List<Duration> = [] }

SlowToStart is Hardware {
  fn size(self, _device: DevicePath) -> Hardware.size { :failed("absent") }
  fn read(self, _device: DevicePath, _at: Size, _size: Size) -> Hardware.read { :failed("absent") }
  fn mount_state(self, _drive: DevicePath) -> Hardware.mount_state { :unknown("absent") }

  fn overwrite(self, _drive: DevicePath, _size: Size, _byte: u8) -> Hardware.overwrite {
    :failed("absent")
  }

  fn exchange(edit self, _host: ManagementHost, request: [u8], repeats: Size) -> Hardware.exchange {
    now = Clock.now() - @start
    @dials.push(now)
    if now < @up_at { return :failed("connection refused") }
    Sim.delay(1000)
    :ok(copy "{request.size * repeats}\n".bytes)
  }
}

fn up_at(time: Duration) -> SlowToStart { SlowToStart { start: Clock.now(), up_at: time } }

test "a host that refuses at first is dialed every 5 seconds, while tries are left"
    with Hardware = up_at(7s) {
  refused = "failed: mgmt:7: connection refused"
  (tries, dials, printed) = each<(Tries?, List<Duration>, Text)>(
    (3, [0s, 5s, 10s], "(11s, 3 tries): passed: 8 Mbit/s"),
    (100, [0s, 5s, 10s], "(11s, 3 tries): passed: 8 Mbit/s"),
    (Int.max_value(), [0s, 5s, 10s], "(11s, 3 tries): passed: 8 Mbit/s"),
    (2, [0s, 5s], "(5s, 2 tries): {refused}"),
    (1, [0s], "(0s): {refused}"),
    (none, [0s], "(0s): {refused}"),
  )

  check = standard.throughput(mgmt, 1, 1)
  entry = run([if tries is some(number) { check.with_tries(number) } else { check }])[0]
  expect Hardware.dials == dials and entry.tries == dials.size and entry.started == Hardware.start
  expect "{entry}" == "throughput mgmt:7 {printed}\n  dialed mgmt:7"
}

test "a file that comes late is judged once, whatever it holds" {
  (version, outcome) = each<(Text, Outcome)>(
    ("2.4.1", :passed("version 2.4.1")),
    ("2.3", :failed(:rejected("version 2.3 isn't one of: 2.4.1"))),
  )

  entries = with_change(
    2s,
    () => Hardware.devices["/sys/bios"] = FakeDevice.file(version),
    () => {
      run([standard.firmware("/sys/bios", ["2.4.1"]).with_tries(3)])
    },
  )

  expect entries.map(summary) == [(outcome, 5s, 2)] and Hardware.read.calls.size == 2
}

test "a scan of a drive that comes late passes, and lists it once" {
  entries = with_change(
    2s,
    () => Hardware.devices[sda] = FakeDevice.drive(8),
    () => { run([standard.surface_scan(sda).with_tries(3)]) },
  )

  expect "{entries[0]}" == "scan /dev/sda (5s, 2 tries): passed: 8 bytes read\n  read /dev/sda"
}

test "an ending that's no target's error is final" {
  sim.allow_panics(2)
  Hardware.devices[sda] = FakeDevice { ..FakeDevice.drive(8), mounted_at: "/srv" }
  checks = [
    Check.new("crash", Step.compute(crash)),
    Check.new("stray", Step.read(sda, 0, 1, pass)),
    Check.new("power", Step.failed("one supply is dead")),
    destructive.wipe(sda),
  ]

  entries = run(checks.map(check => check.with_tries(3)))
  expect entries.all(entry => entry.took == 0s and entry.tries == 1)
  expect entries.map(entry => "{entry}") == run(checks).map(entry => "{entry}")
}

fn ping(time_limit: Duration = 10m) -> Check {
  Check.new("ping", Step.exchange(mgmt, "ping", pass), dials: [mgmt], time_limit: time_limit)
}

fn fans() -> Check { Check.new("fans", Step.passed("6 fans")).with_tries(3) }

test "the time limit covers every try and every wait" with Hardware = up_at(24h) {
  (limit, dials) = each<(Duration, List<Duration>)>(
    (12s, [0s, 5s, 10s]),
    (10s, [0s, 5s]),  // It comes just as a wait ends.
    (1ms, [0s]),
  )

  entries = run([ping(limit).with_tries(10), fans()])
  expect Hardware.dials == dials
  expect entries.map(summary)
    == [(:failed(:timed_out(limit)), limit, dials.size), (:passed("6 fans"), 0s, 1)]
  expect entries[1].started - entries[0].started == limit
}

test "a cancel during a wait fails the check at once" with Hardware = up_at(24h) {
  checks = [ping(12s).with_tries(10), fans()]
  sim.set_max_delay(0ms)
  entries = if each(true, false) {
    tasks.limit_waits(7s, () => run(checks))
  } else {
    tasks.cancel_when(() => run(checks), () => _ = tasks.sleep(7s))
  }

  expect Hardware.dials == [0s, 5s]
  expect entries.map(summary) == [(:failed(:canceled), 7s, 2), (:skipped(:canceled), 0s, 1)]
}

test "a check keeps its turn while it waits" {
  Hardware.devices["/dev/sdb"] = FakeDevice { ..FakeDevice.drive(2), delay: 5s }
  checks = [ping().with_tries(2), ping(), standard.surface_scan("/dev/sdb")]
  entries =
    with_change(3s, () => Hardware.hosts[mgmt] = FakeHost { delay: 1s }, () => run(checks, 2))
  expect entries.map(entry => entry.started - entries[0].started) == [0s, 6s, 0s]
  expect entries.map(summary)
    == [(:passed("fine"), 6s, 2), (:passed("fine"), 1s, 1), (:passed("2 bytes read"), 10s, 1)]
}

// The drive is sound after that one error, so another try would pass.
test "a scan or a wipe isn't tried again once a read has failed" {
  Hardware.devices[sda] = FakeDevice.drive(8)
  tries = each(1, 2)
  if tries == 2 { Hardware.size.answer_next(:failed("no such device")) }
  Hardware.read.answer_next(each(:failed("I/O error"), :malformed))
  entry = run([each(standard.surface_scan(sda), destructive.wipe(sda)).with_tries(3)])[0]
  expect entry.outcome is :failed(:device_error(_, _)) and entry.tries == tries
  expect Hardware.read.calls.size == 1
}

test "a wipe isn't tried again once a write has failed" {
  Hardware.devices[sda] = FakeDevice.drive(8)
  Hardware.overwrite.answer_next(each(:failed("I/O error"), :malformed))
  entry = run([destructive.wipe(sda).with_tries(3)])[0]
  expect entry.outcome is :failed(:device_error(_, _)) and entry.tries == 1
  expect Hardware.overwrite.calls.size == 1
}

test "each try of a wipe asks about mounts afresh" {
  Hardware.devices[sda] = FakeDevice.drive(8)
  Hardware.size.answer_next(each(:failed("not ready"), :malformed))
  (state, outcome) = each<(Hardware.mount_state, Outcome)>(
    (:unmounted, :passed("8 bytes wiped and read back")),
    (:mounted("mounted at /mnt"), :skipped(:mounted(sda, "mounted at /mnt"))),
    (:unknown("no /proc"), :skipped(:mount_unknown(sda, "no /proc"))),
  )

  Hardware.mount_state.answer_next(:unmounted)
  Hardware.mount_state.answer_next(state)
  expect run([destructive.wipe(sda).with_tries(3)]).map(summary) == [(outcome, 5s, 2)]
  expect Hardware.touched.written.is_empty() == (state is not :unmounted)
}

fn dial_next(_reply: Reply) -> Step { Step.exchange(mgmt, "ping", crash_next) }

test "a try that panics is counted, and is the last" {
  sim.allow_panics(1)
  Hardware.devices[sda] = FakeDevice.drive(8)
  Hardware.hosts[mgmt] = FakeHost {}
  Hardware.exchange.answer_next(:malformed)
  check = Check.new("both", Step.read(sda, 0, 1, dial_next), [sda], [mgmt])
  entries = run([check.with_tries(3)])
  expect entries.map(summary) == [(:failed(:panicked), 5s, 2)] and Hardware.read.calls.size == 2
  expect entries[0].used == Targets { read: [sda], dialed: [mgmt] }
}

fn crash_at_size(_size: Size) -> Step { panic("no such size") }
fn crash_at_reply(_reply: Reply) -> Step { panic("no such reply") }

test "a panic in the very function that's given an answer is final, and its target is listed" {
  sim.allow_panics(1)
  Hardware.devices[sda] = FakeDevice.drive(8)
  Hardware.hosts[mgmt] = FakeHost {}
  (step, used) = each(
    (Step.size(sda, crash_at_size), Targets { read: [sda] }),
    (Step.read(sda, 0, 1, crash_at_reply), Targets { read: [sda] }),
    (Step.exchange(mgmt, "ping", crash_at_reply), Targets { dialed: [mgmt] }),
  )

  entries = run([Check.new("crash", step, [sda], [mgmt]).with_tries(3), fans()], each(1, 2))
  expect entries.map(summary) == [(:failed(:panicked), 0s, 1), (:passed("6 fans"), 0s, 1)]
  expect entries[0].used == used
}

test "a try that hangs has only the time that's left" {
  Hardware.hosts[mgmt] = FakeHost { delay: 24h }
  Hardware.exchange.answer_next(:failed("connection refused"))
  expect run([ping(12s).with_tries(3)]).map(summary) == [(:failed(:timed_out(12s)), 12s, 2)]
}

// What each try meets, in a check that measures a drive, reads it and then dials a host.
type Luck = no_size | no_read | no_reply | wrong_reply | sound
type Seconds = Int where 1 <= it <= 30
type FewTries = Int where 1 <= it <= 5

fn read_after(_size: Size) -> Step { Step.read(sda, 0, 1, dial_after) }
fn dial_after(_reply: Reply) -> Step { Step.exchange(mgmt, "ping", judge_pong) }

fn judge_pong(reply: Reply) -> Step {
  if reply.bytes == "pong".bytes { Step.passed("fine") } else { Step.failed("wrong reply") }
}

fn three_steps(time_limit: Duration = 10m) -> Check {
  Hardware.devices[sda] = FakeDevice.drive(2)
  Hardware.hosts[mgmt] = FakeHost { reply: copy "pong".bytes }
  Check.new("three steps", Step.size(sda, read_after), [sda], [mgmt], time_limit)
}

fn arrange(luck: Luck) {
  Hardware.size.answer_next(if luck is :no_size { :failed("gone") } else { :ok(2) })
  if luck is :no_size { return }
  Hardware.read.answer_next(if luck is :no_read { :failed("gone") } else { :ok([0]) })
  if luck is :no_read { return }
  reply = if luck is :sound { "pong" } else { "ping" }
  Hardware.exchange.answer_next(
    if luck is :no_reply { :failed("gone") } else { :ok(copy reply.bytes) }
  )
}

// The model, from "Trying a check again" in README.md. It returns the summary, and what each try
// met.
fn expected_tries(
  lucks: [Luck],
  tries: Int,
  limit: Duration,
) -> ((Outcome, Duration, Int), List<Luck>) {
  var met = List<Luck>()
  loop {
    now = 5s * met.size
    luck = lucks.get(met.size) else :sound
    met.push(luck)
    outcome: Outcome = match luck {
      :no_size => :failed(:device_error(sda, "can't find its size: gone"))
      :no_read => :failed(:device_error(sda, "can't read 1 bytes at 0: gone"))
      :no_reply => :failed(:host_error(mgmt, "gone"))
      :wrong_reply => :failed(:rejected("wrong reply"))
      :sound => :passed("fine")
    }

    if luck is :wrong_reply | :sound or met.size == tries { return ((outcome, now, met.size), met) }
    if limit <= now + 5s { return ((:failed(:timed_out(limit)), limit, met.size), met) }
  }
}

test "a check is tried just as the model says, and from its beginning each time" (
  lucks: List<Luck>,
  tries: FewTries,
  limit: Seconds,
) {
  (expected, met) = expected_tries(lucks, tries, 1s * limit)
  for luck in met { arrange(luck) }
  entries = run([three_steps(1s * limit).with_tries(tries)], each(1, 2))
  expect entries.map(summary) == [expected]

  reads = met.count(luck => luck is not :no_size)
  dials = met.count(luck => luck is not :no_size | :no_read)
  expect Hardware.size.calls.size == met.size
  expect Hardware.read.calls.size == reads and Hardware.exchange.calls.size == dials
  expect entries[0].used == Targets { read: [sda], dialed: if dials > 0 { [mgmt] } else { [] } }
}

test "whatever fails, checks that run at once keep to their own tries, and no bad drive passes" {
  (sdb, sdc) = (DevicePath("/dev/sdb"), DevicePath("/dev/sdc"))
  for drive in [sdb, sdc] { Hardware.devices[drive] = FakeDevice.drive(2) }
  checks = [
    three_steps().with_tries(3),
    standard.surface_scan(sdb).with_tries(2),
    destructive.wipe(sdc).with_tries(4),
  ]

  machine = Machine { name: "r12-07", wipe_list: [sdc] }
  entries = simulate(() => acceptance.run_at_once(machine, checks, 3)).entries
  for index, entry in entries {
    drive = checks[index].reads[0]
    expect entry.tries <= checks[index].tries

    // Each try asks for its drive's size once, unless it's skipped or is stopped first. The
    // simulation's cancel reaches only the try's own task, which is how a time limit looks.
    unasked = entry.tries - Hardware.size.calls.count(call => call.args.device == drive)
    expect match entry.outcome {
      :skipped(_) => unasked == 1
      :failed(:timed_out(_) | :out_of_memory) => unasked is 0 | 1
      else => unasked == 0
    }

    if index > 0 and entry.outcome is :passed(_) {
      expect Hardware.read.calls.all(
        call => call.args.device != drive or call.result is some(:ok(_))
      )
      expect Hardware.overwrite.calls.all(call => call.args.drive != drive or call.result == :done)
    }
  }
}
