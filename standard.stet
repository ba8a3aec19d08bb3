// Ready-made checks. None of them writes to a device.

pub module

part proofs/standard

import random
import ./acceptance { Answer, Check, DevicePath, History, Machine, ManagementHost, Reply, Step }
import ./surface

const mebibyte = 1 << 20

// It starts at 1, since a test of nothing would always pass.
pub type Mebibytes = Int where 1 <= it <= 1 << 30

// Writes patterns to this much memory, and reads them back. The memory is this process's own, so
// the program has to run on the machine that it checks. It runs alone.
pub fn memory(mebibytes: Mebibytes, time_limit: Duration = 4h) -> Check {
  step = Step.compute(test_memory(_, mebibytes))
  Check.new("memory", step, time_limit: time_limit, runs_alone: true)
}

fn test_memory(_machine: Machine, mebibytes: Mebibytes) -> Step {
  try_patterns(mebibytes, _ => {})
}

// `disturb` is called between each write and its read, so that a test can stand in for bad memory.
// To a proof, memory always reads back what was written.
fn try_patterns(mebibytes: Mebibytes, disturb: fn(edit [u64])) -> Step {
  var words = List.filled(mebibytes * mebibyte / 8, u64(0))

  // The second round inverts the first, so that every bit has held both a 0 and a 1.
  for mask in [0, ~u64(0)] {
    write_pattern(edit words, mask)
    disturb(edit words)
    if find_wrong_word(words, mask) is some(index) {
      return Step.failed("the word at byte {index * 8} of {mebibytes} MiB read back wrong")
    }
  }

  Step.passed("{mebibytes} MiB read back right")
}

// The multiplier is odd, so no two words are the same, and two addresses that lead to one cell
// show.
fn pattern(index: Size, mask: u64) -> u64 { (u64(index) *% 0x9e37_79b9_7f4a_7c15) ^ mask }

fn write_pattern(edit words: [u64], mask: u64) {
  for index in 0..words.size { words[index] = pattern(index, mask) }
}

fn find_wrong_word(words: [u64], mask: u64) -> Size? {
  claim (result is none) == every index, word in words { word == pattern(index, mask) }

  for index, word in words {
    if word != pattern(index, mask) { return index }
  }

  none
}

// Reads every byte of a drive, and fails at the first part that can't be read.
pub fn surface_scan(drive: DevicePath, time_limit: Duration = 72h) -> Check {
  claim every history: History {
    if result.passes_on(history.answers) { is_whole_scan(history.answers, drive) }
  } by {
    scan_is_whole(drive, history.answers)
  }

  Check.scanning("scan {drive}", drive, scan_steps(drive), time_limit)
}

// The drive gave a size that isn't 0, and then every byte up to that was read.
internal spec fn is_whole_scan(answers: [Answer], drive: DevicePath) -> Bool {
  answers.first() is some(:size(measured, size))
    and measured == drive
    and size > 0
    and surface.covers(answers, drive, 0, size, none)
}

fn scan_steps(drive: DevicePath) -> Step { surface.measure(drive, scan(_, drive)) }

fn scan(size: Size, drive: DevicePath) -> Step {
  surface.read_all(surface.Pass { drive, size, then: scanned(size) })
}

fn scanned(size: Size) -> Step { Step.passed("{size} bytes read") }

// Times an upload to a host. That has to read it to its end and reply with the number of bytes, as
// `wc -c` does, so that data which was dropped or is still in a buffer doesn't count as sent.
// It runs alone, since other work would slow it.
pub fn throughput(
  host: ManagementHost,
  mebibytes: Mebibytes,
  min_megabits_per_second: u32,
  time_limit: Duration = 10m,
) -> Check {
  // A link that compresses would make regular data look faster than it is.
  var rng = random.new(1)
  block = rng.bytes(mebibyte)
  judge = judge_upload(_, mebibytes * mebibyte, min_megabits_per_second)
  step = Step.exchange(host, block, judge, repeats: mebibytes)
  Check.new("throughput {host}", step, dials: [host], time_limit: time_limit, runs_alone: true)
}

fn judge_upload(reply: Reply, sent: Size, min_megabits_per_second: u32) -> Step {
  // It passes just if the host counted what was sent, no more and no less, and soon enough.
  claim result.is_pass()
    == (reply.bytes.trim().to_int() == sent
      and sent * 8 >= min_megabits_per_second * max(reply.took.micros(), 1))

  received = reply.bytes.trim().to_int()
    else return Step.failed("the host didn't reply with a count of bytes")

  if received != sent {
    return Step.failed("the host received {received} of {sent} bytes")
  }

  // A bit per microsecond is a megabit per second. The clock can't show less than a microsecond.
  rate = sent * 8 / max(reply.took.micros(), 1)
  if rate < min_megabits_per_second {
    return Step.failed("{rate} Mbit/s is below {min_megabits_per_second} Mbit/s")
  }

  Step.passed("{rate} Mbit/s")
}

// Reads a version from a file such as /sys/class/dmi/id/bios_version, and passes if it's exactly
// one of those that are accepted.
pub fn firmware(
  version_file: DevicePath,
  accepted: List<Text>,
  time_limit: Duration = 10m,
) -> Check {
  step = Step.read_text(version_file, judge_version(_, accepted))
  Check.new("firmware {version_file}", step, reads: [version_file], time_limit: time_limit)
}

fn judge_version(version: Str, accepted: [Text]) -> Step {
  claim result.is_pass() == any each in accepted { each == version }

  if accepted.has(version) {
    Step.passed("version {version}")
  } else {
    Step.failed("version {version} isn't one of: {accepted.join(", ")}")
  }
}
