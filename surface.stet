// Steps that go over the whole of a drive.

part proofs/surface

import ./acceptance { Answer, DevicePath, Reply, Step }

// Large enough to keep a drive streaming, even if the provider opens it again for each read.
internal const chunk_bytes: Size = 4 << 20

// One trip from the start of a drive to its end, and the step that follows it. If `expected` is
// given, every byte has to be that.
internal data Pass { drive: DevicePath, size: Size, expected: u8? = none, then: Step }

// Finds the drive's size. An empty drive fails, or else a dead one or an empty bay would pass by
// having nothing to read.
internal fn measure(drive: DevicePath, take then: fn(Size) -> Step) -> Step {
  Step.size(drive, refuse_empty(_, drive, then))
}

fn refuse_empty(size: Size, drive: DevicePath, take then: fn(Size) -> Step) -> Step {
  if size == 0 { Step.failed("{drive} has a size of 0") } else { then(size) }
}

internal fn read_all(pass: Pass) -> Step { read_from(pass, 0) }

fn read_from(pass: Pass, at: Size) -> Step {
  if at >= pass.size { return pass.then }

  end = min(at + chunk_bytes, pass.size)
  Step.read(pass.drive, at, end - at, check_chunk(_, pass, at, end))
}

fn check_chunk(reply: Reply, pass: Pass, at: Size, end: Size) -> Step {
  claim never panics

  reached = at + reply.bytes.size
  if reached < end {
    return Step.failed("{pass.drive} ends after {reached} of its {pass.size} bytes")
  }

  if pass.expected is some(expected)
      and reply.bytes.find_where(byte => byte != expected) is some(index) {
    found = reply.bytes[index]
    return Step.failed(
      "byte {at + index} of {pass.drive} reads {found} after {expected} was written"
    )
  }

  read_from(pass, end)
}

// Each of the drive's bytes in `start..end` was read, and was `expected` if that's given.
internal spec fn covers(
  answers: [Answer],
  drive: DevicePath,
  start: Int,
  end: Int,
  expected: u8?,
) -> Bool {
  every offset in start..end {
    any answer in answers { has_byte(answer, drive, offset, expected) }
  }
}

internal spec fn has_byte(answer: Answer, drive: DevicePath, offset: Int, expected: u8?) -> Bool {
  answer is :read(device, at, reply)
    and device == drive
    and at <= offset < at + reply.bytes.size
    and (expected is none or expected == reply.bytes[offset - at])
}
