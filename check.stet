// What a team writes: checks, and the steps that they're made of.

part of acceptance

// The server that's being checked. A drive can be wiped only under the very path that's in
// `wipe_list`, and not under another name for it.
pub data Machine { name: Text, wipe_list: List<DevicePath> = [] }

// How many times a check may be tried, or was.
pub type Tries = Int where it >= 1

pub type Check {
  pub readonly name: Text,
  pub readonly reads: List<DevicePath>,
  pub readonly wipes: DevicePath?,
  pub readonly dials: List<ManagementHost>,
  pub readonly time_limit: Duration,
  pub readonly runs_alone: Bool,
  pub readonly tries: Tries = 1,
  tests_surface: Bool = false,  // It's a scan or a wipe.
  first_step: Step,
}

// A check that may read the paths in `reads`, and connect to the hosts in `dials`. It fails if a
// step asks for any other. It also fails if it's still running after `time_limit`, so that it can't
// hold up the report. With `runs_alone`, `run_at_once` runs no other check beside it.
pub fn Check.new(
  name: Str,
  take first_step: Step,
  take reads: List<DevicePath> = [],
  take dials: List<ManagementHost> = [],
  time_limit: Duration = 10m,
  runs_alone: Bool = false,
) -> Check {
  claim result.reads == old reads and result.dials == old dials and result.wipes is none

  Check { name, reads, wipes: none, dials, time_limit, runs_alone, first_step }
}

// The same check, with up to this many tries. If a device or a host gives it an error and it has a
// try left, it waits 5 seconds and starts again. Its time limit covers all of its tries and waits.
// A scan or a wipe isn't tried again once a read or a write of its drive has failed.
pub fn Check.with_tries(take self, tries: Tries) -> Check {
  claim identical(result, Check { ..old self, tries })

  Check { ..self, tries }
}

internal fn Check.scanning(
  name: Str,
  drive: DevicePath,
  take first_step: Step,
  time_limit: Duration,
) -> Check {
  Check { ..Check.new(name, first_step, [drive], time_limit: time_limit), tests_surface: true }
}

// This isn't public, so that `destructive.wipe` is a team's only way to get a check that writes.
internal fn Check.wiping(
  name: Str,
  drive: DevicePath,
  take first_step: Step,
  time_limit: Duration,
) -> Check {
  Check { ..Check.scanning(name, drive, first_step, time_limit), wipes: drive }
}

// What a check does next. It either ends the check, or asks the runner for one thing and names the
// function, `then`, that turns the answer into the step after it. If the request fails, so
// does that try of the check.
//
// `then` is a stored function and not a closure, because a stored function can't use any port. That
// leaves a check no way to reach a path or a host except by asking the runner.
pub type Step { action: Action }

type Action =
  | finish(Outcome)
  | compute(fn(Machine) -> Step)
  | size(DevicePath, fn(Size) -> Step)
  | read(DevicePath, Size, Size, fn(Reply) -> Step)
  | overwrite(DevicePath, Size, u8, Step)
  | exchange(ManagementHost, List<u8>, Size, fn(Reply) -> Step)

// What a target answered, and how long it took to.
pub data Reply { bytes: List<u8>, took: Duration }

// Passes the check. `finding` is for the report, as in "BIOS 2.4.1".
pub fn Step.passed(finding: Str) -> Step { Step { action: :finish(:passed(finding)) } }

// Fails the check, because the machine isn't as it should be.
pub fn Step.failed(finding: Str) -> Step { Step { action: :finish(:failed(:rejected(finding))) } }

// Skips the check, because it doesn't apply to this machine.
pub fn Step.skipped(reason: Str) -> Step {
  Step { action: :finish(:skipped(:not_applicable(reason))) }
}

// Calls `then` once the check is running. It's for work that needs no device or host.
pub fn Step.compute(take then: fn(Machine) -> Step) -> Step { Step { action: :compute(then) } }

// Asks for a device's capacity in bytes.
pub fn Step.size(take device: DevicePath, take then: fn(Size) -> Step) -> Step {
  Step { action: :size(device, then) }
}

// Reads `size` bytes from the offset `at`, or fewer if the device ends first.
pub fn Step.read(
  take device: DevicePath,
  at: Size,
  size: Size,
  take then: fn(Reply) -> Step,
) -> Step {
  Step { action: :read(device, at, size, then) }
}

// Reads the whole of a text file, such as one in /sys, without the whitespace at its ends.
pub fn Step.read_text(
  device: DevicePath,
  take then: fn(Str) -> Step,
  max_bytes: u32 = 1 << 20,
) -> Step {
  Step.read(device, 0, Int(max_bytes) + 1, decode_text(_, device, max_bytes, then))
}

fn decode_text(
  reply: Reply,
  device: DevicePath,
  max_bytes: u32,
  take then: fn(Str) -> Step,
) -> Step {
  if reply.bytes.size > max_bytes {
    return Step.failed("{device} is longer than the max_bytes of {max_bytes}")
  }

  text = reply.bytes.utf8() else return Step.failed("{device} isn't UTF-8 text")
  then(text.trim())
}

// Sends a request to a host over a new connection, and waits for the whole reply. To send more than
// fits in memory, have the request sent `repeats` times over.
pub fn Step.exchange(
  take host: ManagementHost,
  request: [u8],
  take then: fn(Reply) -> Step,
  repeats: Size = 1,
) -> Step {
  Step { action: :exchange(host, request, repeats, then) }
}

internal fn Step.overwrite(take drive: DevicePath, size: Size, byte: u8, take then: Step) -> Step {
  Step { action: :overwrite(drive, size, byte, then) }
}

internal spec fn Step.is_pass(self) -> Bool { @action is :finish(:passed(_)) }
