// The rules in NOTES.md, tried on generated machines and checks through the public interface.

import acceptance {
  AtOnce, Check, DevicePath, Entry, FakeDevice, FakeHost, Hardware, Machine, ManagementHost, Step,
  Targets,
}
import sim
import tasks
import ../destructive
import ./helpers { run_either_way }

with acceptance

// With so few of each, checks often meet on the same one.
type Drive = sda | sdb | sdc
type Host = north | south

type Touch = read(Drive) | measure(Drive) | dial(Host)
type Plan = wipe(Drive) | custom(Custom)
data Custom { reads: List<Drive>, dials: List<Host>, touches: List<Touch> }
data Lab { wipe_list: List<Drive>, mounted: List<Drive> }

fn path(drive: Drive) -> DevicePath { DevicePath("/dev/{drive.name}") }
fn address(host: Host) -> ManagementHost { ManagementHost("{host.name}:7") }

fn set_up(lab: Lab) -> Machine {
  for drive in Drive.all {
    var device = FakeDevice.drive(2)
    if lab.mounted.has(drive) { device.mounted_at = "/mnt" }
    Hardware.devices[path(drive)] = device
  }

  for host in Host.all { Hardware.hosts[address(host)] = FakeHost {} }
  Machine { name: "r12-07", wipe_list: lab.wipe_list.map(path) }
}

fn touch_each(touches: [Touch]) -> Step {
  first = touches.first() else return Step.passed("done")
  rest = touches[1..]
  match first {
    :read(drive) => Step.read(path(drive), 0, 1, after_reply(_, rest))
    :measure(drive) => Step.size(path(drive), after_size(_, rest))
    :dial(host) => Step.exchange(address(host), "hello", after_reply(_, rest))
  }
}

fn after_reply(_reply: acceptance.Reply, rest: [Touch]) -> Step { touch_each(rest) }
fn after_size(_size: Size, rest: [Touch]) -> Step { touch_each(rest) }

fn check_for(plan: Plan) -> Check {
  match plan {
    :wipe(drive) => destructive.wipe(path(drive))
    :custom(custom) => Check.new(
      "custom",
      touch_each(custom.touches),
      reads: custom.reads.map(path),
      dials: custom.dials.map(address),
    )
  }
}

type Verdict = passed | failed | skipped

fn summary(entry: Entry) -> (Verdict, Targets) {
  verdict: Verdict = match entry.outcome {
    :passed(_) => :passed
    :failed(_) => :failed
    :skipped(_) => :skipped
  }

  (verdict, entry.used)
}

// The model, from the words of SPEC.md.
fn may_wipe(lab: Lab, drive: Drive) -> Bool {
  lab.wipe_list.has(drive) and not lab.mounted.has(drive)
}

fn expected_summary(lab: Lab, plan: Plan) -> (Verdict, Targets) {
  var used = Targets {}
  match plan {
    :wipe(drive) => {
      if not may_wipe(lab, drive) { return (:skipped, used) }
      used = Targets { read: [path(drive)], written: [path(drive)] }
    }
    :custom(custom) => for touch in custom.touches {
      match touch {
        :read(drive) | :measure(drive) => {
          if not custom.reads.has(drive) { return (:failed, used) }
          _ = used.read.push_unique(path(drive))
        }
        :dial(host) => {
          if not custom.dials.has(host) { return (:failed, used) }
          _ = used.dialed.push_unique(address(host))
        }
      }
    }
  }

  (:passed, used)
}

fn holds(drive: Drive, byte: u8) -> Bool {
  Hardware.devices.get(path(drive)) is some(device) and device.contents == [byte, byte]
}

test "a run agrees with the model, and with what the hardware saw" (lab: Lab, plans: List<Plan>) {
  at_once = each<AtOnce?>(none, 2, 100)
  entries = run_either_way(set_up(lab), plans.map(check_for), at_once).entries
  expect entries.map(summary) == plans.map(plan => expected_summary(lab, plan))

  seen = Hardware.touched
  expect Set.of(seen.read) == Set.of(entries.flat_map(entry => entry.used.read))
  expect Set.of(seen.written) == Set.of(entries.flat_map(entry => entry.used.written))
  expect Set.of(seen.dialed) == Set.of(entries.flat_map(entry => entry.used.dialed))
  for drive in Drive.all {
    expect holds(drive, if may_wipe(lab, drive) and plans.has(:wipe(drive)) { 0 } else { 0x5a })
  }
}

fn busy_lab() -> Lab { Lab { wipe_list: [:sda, :sdb], mounted: [:sda] } }

fn busy_plans() -> List<Plan> {
  [
    :wipe(:sda),
    :wipe(:sdb),
    :wipe(:sdc),
    :custom(Custom { reads: [:sda], dials: [:north], touches: [:read(:sda), :dial(:north)] }),
    :custom(Custom { reads: [:sdc], dials: [], touches: [:measure(:sdc), :dial(:south)] }),
  ]
}

test "whatever the hardware does, no check is missing and no data is lost" {
  machine = set_up(busy_lab())
  checks = busy_plans().map(check_for)
  at_once = each<AtOnce?>(none, 3)
  entries = simulate(() => run_either_way(machine, checks, at_once)).entries
  expect entries.map(entry => entry.name) == checks.map(check => check.name)
  expect holds(:sda, 0x5a) and holds(:sdc, 0x5a)
  expect holds(:sdb, 0) or entries[1].outcome is not :passed(_)
  expect holds(:sdb, 0x5a) or entries[1].used.written == ["/dev/sdb"]
  expect not Hardware.touched.dialed.has(address(:south))
}

test "runs that go on at once keep their declarations and their targets apart" {
  machine = set_up(busy_lab())
  reports = simulate(only: [], () => {
    tasks.map(busy_plans(), plan => acceptance.run(machine, [check_for(plan)]))
  })

  expect reports.flat_map(report => report.entries.map(summary))
    == busy_plans().map(plan => expected_summary(busy_lab(), plan))
}
