import sim
import ./acceptance { FakeDevice, FakeHost, Hardware, Outcome, Targets }

with acceptance

fn outcome_of(check: Check) -> Outcome {
  acceptance.run(Machine { name: "r12-07" }, [check]).entries[0].outcome
}

test "sound memory passes, and no target is touched" {
  expect outcome_of(memory(1)) == :passed("1 MiB read back right")
  expect Hardware.touched == Targets {}
}

test "a flipped bit, or two addresses that share a cell, is found" {
  var words = List.filled(16, u64(0))
  mask = each(u64(0), ~u64(0))
  write_pattern(edit words, mask)
  expect find_wrong_word(words, mask) is none
  words[15] ^= u64(1) << each(0, 31, 63)
  expect find_wrong_word(words, mask) == 15
  words[0] = words[8]
  expect find_wrong_word(words, mask) == 0
}

const last_word = 2 * mebibyte / 8 - 1

fn wrong_at(index: Size) -> Step {
  Step.failed("the word at byte {index * 8} of 2 MiB read back wrong")
}

// Whatever the pattern has there, one of these two bits agrees with it until it's inverted.
test "a stuck bit fails the memory check, whatever it's stuck at" {
  index = each(0, last_word)
  bit = u64(1) << each(0, 63)
  stuck = each(u64(0), bit)
  expect try_patterns(2, words => words[index] = (words[index] & ~bit) | stuck) == wrong_at(index)
}

test "a dead address line fails the memory check" {
  line = 1 << each(0, 8, 17)
  expect try_patterns(2, words => words[0] = words[line]) == wrong_at(0)
}

test "the memory check tries all the memory that it was asked to, twice" {
  var sizes = List<Size>()
  expect try_patterns(2, words => sizes.push(words.size * 8))
    == Step.passed("2 MiB read back right")
  expect sizes == [2 << 20, 2 << 20]
}

const chunk = surface.chunk_bytes

test "a scan reads each byte once" {
  size = each(1, chunk, chunk + 1)
  Hardware.devices["/dev/sda"] = FakeDevice.drive(size)
  expect outcome_of(surface_scan("/dev/sda")) == :passed("{size} bytes read")
  expect Hardware.read.calls.sum(call => call.args.size) == size
}

test "a scan finds a bad byte at either end of a chunk" {
  bad = each(0, chunk - 1, chunk)
  Hardware.devices["/dev/sda"] = FakeDevice { ..FakeDevice.drive(chunk + 1), unreadable_at: bad }
  part = if bad < chunk { "{chunk} bytes at 0" } else { "1 bytes at {chunk}" }
  expect outcome_of(surface_scan("/dev/sda"))
    == :failed(:device_error("/dev/sda", "can't read {part}: I/O error"))
}

test "a drive that's empty, or smaller than it says, fails its scan" {
  Hardware.devices["/dev/sda"] = FakeDevice.drive(0)
  expect outcome_of(surface_scan("/dev/sda")) == :failed(:rejected("/dev/sda has a size of 0"))
  Hardware.devices["/dev/sda"] = FakeDevice.drive(99)
  Hardware.size.answer_next(:ok(100))
  expect outcome_of(surface_scan("/dev/sda"))
    == :failed(:rejected("/dev/sda ends after 99 of its 100 bytes"))
}

test "throughput has to reach the minimum" {
  sim.set_max_delay(0ms)

  // 1,000 MiB is 8,388.6 megabits.
  Hardware.hosts["mgmt:5201"] = FakeHost { delay: 1s }
  expect outcome_of(throughput("mgmt:5201", 1000, 8388)) == :passed("8388 Mbit/s")
  expect outcome_of(throughput("mgmt:5201", 1000, 8389))
    == :failed(:rejected("8388 Mbit/s is below 8389 Mbit/s"))
}

test "an upload that the host didn't count in full fails, however fast it was" {
  Hardware.hosts["short:1"] = FakeHost { reply: copy "1048575\n".bytes }
  Hardware.hosts["silent:1"] = FakeHost { reply: List<u8>() }
  expect outcome_of(throughput("short:1", 1, 0))
    == :failed(:rejected("the host received 1048575 of 1048576 bytes"))
  expect outcome_of(throughput("silent:1", 1, 0))
    == :failed(:rejected("the host didn't reply with a count of bytes"))
}

test "a host that counts more than was sent fails" {
  count = each(1048577, 2097152)
  Hardware.hosts["mgmt:5201"] = FakeHost { reply: copy "{count}\n".bytes }
  expect outcome_of(throughput("mgmt:5201", 1, 0))
    == :failed(:rejected("the host received {count} of 1048576 bytes"))
}

test "the upload is irregular, so a link that compresses gains nothing" {
  Hardware.hosts["mgmt:5201"] = FakeHost {}
  expect outcome_of(throughput("mgmt:5201", 3, 0)) is :passed(_)
  sent = Hardware.exchange.calls[0].args
  expect sent.request.size == mebibyte and sent.repeats == 3
  expect Set.of(sent.request.chunks(4096).map(page => page.le64(0) else 0)).size == 256
}

test "firmware has to be exactly an accepted version" {
  Hardware.devices["/sys/bios"] = FakeDevice.file("2.4.1\n")
  expect outcome_of(firmware("/sys/bios", ["2.4.0", "2.4.1"])) == :passed("version 2.4.1")
  expect outcome_of(firmware("/sys/bios", ["2.4", "2.4.10"]))
    == :failed(:rejected("version 2.4.1 isn't one of: 2.4, 2.4.10"))
}

test "a version with a line break is printed on one line, and its finding stays raw" {
  Hardware.devices["/sys/bios"] = FakeDevice.file("bad\nscan /dev/sdz (1s): passed: 5 bytes read")
  outcome = outcome_of(firmware("/sys/bios", ["2.4.1"]))
  expect outcome == :failed(
    :rejected("version bad\nscan /dev/sdz (1s): passed: 5 bytes read isn't one of: 2.4.1")
  )
  expect "{outcome}"
    == `failed: version bad\nscan /dev/sdz (1s): passed: 5 bytes read isn't one of: 2.4.1`
}

test "each check declares just its own target, and has the time limit that README.md gives" {
  checks = [
    memory(1),
    surface_scan("/dev/sda"),
    throughput("mgmt:1", 1, 0),
    firmware("/sys/bios", []),
  ]
  expect checks.map(check => check.reads.map(path => "{path}").join(" "))
    == ["", "/dev/sda", "", "/sys/bios"]
  expect checks.map(check => check.dials.map(host => "{host}").join(" ")) == ["", "", "mgmt:1", ""]
  expect checks.all(check => check.wipes is none)
  expect checks.map(check => check.time_limit) == [4h, 72h, 10m, 10m]
}

test "each check's time limit can be changed" {
  checks = [
    memory(1, 7s),
    surface_scan("/dev/sda", 7s),
    throughput("mgmt:1", 1, 0, 7s),
    firmware("/sys/bios", [], 7s),
  ]
  expect checks.all(check => check.time_limit == 7s)
}
