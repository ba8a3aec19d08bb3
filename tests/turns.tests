// When each check starts, tried on generated checks against a plain model of the rule.

import acceptance { Check, DevicePath, FakeDevice, Hardware, Machine, ManagementHost, Step }
import sim
import ./helpers { pass }

with acceptance

// With so few, checks often meet on the same one.
type Target = sda | sda1 | sdb | bios | missing | unclear | north | south
type Pace = quick | slow | slower

// A mark or an unclear path stops all overlap, so only one in four is kept.
data Plan { first: Target?, second: Target?, pace: Pace, is_marked: Bool, rarity: (Bool, Bool) }

fn Plan.is_rare(self) -> Bool { @rarity.0 and @rarity.1 }
fn Plan.runs_alone(self) -> Bool { @is_marked and @is_rare() }

fn Plan.targets(self) -> List<Target> {
  [@first, @second].filter_map(target => target).filter(target => target != :unclear or @is_rare())
}

// The last term differs for each check, so no two end at the same moment.
fn time_of(plan: Plan, index: Int) -> Duration { 100s * (1 + Int(plan.pace)) + 1ms * (1 << index) }

fn path(target: Target) -> DevicePath { DevicePath("/dev/{target.name}") }

fn set_up(plans: [Plan]) -> List<Check> {
  drive = FakeDevice.drive(1)
  Hardware.devices[path(:sda)] = drive
  Hardware.devices[path(:sda1)] = FakeDevice { ..drive, location: :drive("/dev/sda") }
  Hardware.devices[path(:sdb)] = drive
  Hardware.devices[path(:bios)] = FakeDevice.file("2.4.1")
  Hardware.devices[path(:unclear)] = FakeDevice { ..drive, location: :unknown }

  List.filled_by(plans.size, index => {
    plan = plans[index]
    file = DevicePath("/sys/{index}")
    Hardware.devices[file] = FakeDevice { ..FakeDevice.file("1"), delay: time_of(plan, index) }
    paths = plan.targets().filter(target => target is not :north | :south).map(path)
    hosts = plan.targets().filter(target => target is :north | :south)
    Check.new(
      "{index}",
      Step.read(file, 0, 1, pass),
      reads: paths + [file],
      dials: hosts.map(host => ManagementHost(host.name)),
      runs_alone: plan.runs_alone(),
    )
  })
}

// The model, from "Running checks side by side" in README.md.
fn do_clash(a: Plan, b: Plan) -> Bool {
  a.targets().any(target => b.targets().has(target))
    or [a, b].all(plan => plan.targets().any(target => target is :sda | :sda1))
    or [a, b].any(plan => plan.runs_alone() or plan.targets().has(:unclear))
}

fn expected_starts(plans: [Plan], at_once: Int) -> List<Duration> {
  var starts = List.filled(plans.size, 0s), now = 0s
  var waiting = List.filled_by(plans.size, index => index), running = List<Int>()
  while not waiting.is_empty() {
    next = waiting.find_where(index => {
      (running + waiting.filter(other => other < index)).all(other => {
        not do_clash(plans[other], plans[index])
      })
    })

    if running.size < at_once and next is some(at) {
      starts[waiting[at]] = now
      running.push(waiting.remove(at))
    } else {
      ends = running.map(index => starts[index] + time_of(plans[index], index))
      now = ends.min() else panic("something is running")
      _ = running.remove(ends.find(now) else panic("it's the least of them"))
    }
  }

  starts
}

type Number = Int where 1 <= it <= 5
type Plans = List<Plan> where 1 <= it.size <= 12

test "each check starts just when the model says" (plans: Plans, at_once: Number) {
  sim.set_max_delay(0ms)
  entries = acceptance.run_at_once(Machine { name: "r12-07" }, set_up(plans), at_once).entries
  expect entries.map(entry => entry.started - entries[0].started) == expected_starts(plans, at_once)
  expect entries.all(entry => entry.outcome == :passed("fine"))
}

fn plain(first: Target, second: Target? = none) -> Plan {
  Plan { first, second, pace: :quick, is_marked: false, rarity: (false, false) }
}

test "whatever fails or is late, checks that clash never overlap, and no more run than allowed" {
  plans = [plain(:sda), plain(:sda1, :north), plain(:north), plain(:sdb), plain(:bios), plain(:sdb)]
  checks = set_up(plans)
  machine = Machine { name: "r12-07" }

  // `started` is a date, so it can't show the order if the clock is set back.
  entries =
    simulate(except: [:clock_jump], () => acceptance.run_at_once(machine, checks, 2)).entries
  for later, entry in entries {
    now = entry.started
    expect entries.count(other => other.started <= now < other.started + other.took) <= 2
    for earlier, other in entries[..later] {
      expect other.started + other.took <= now or not do_clash(plans[earlier], plans[later])
    }
  }
}
