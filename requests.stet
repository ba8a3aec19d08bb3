// Makes a check's calls on the hardware, for just the targets that it declared.

part of acceptance

const broken_answer: Str = "the hardware's provider gave a malformed answer"

// The check's time ran out, or the run was canceled. Only `supervise` can tell which.
type Interrupted {}

// A device or a host gave an error. Unless it's final, the check may be tried again.
data TargetError { failure: Failure, is_final: Bool = false }

fn reason_not_to_wipe(machine: Machine, drive: DevicePath) -> SkipReason? {
  if not machine.wipe_list.has(drive) { return :not_on_wipe_list(drive) }

  match Hardware.mount_state(drive) {
    :unmounted => none
    :mounted(details) => :mounted(drive, details)
    :unknown(details) => :mount_unknown(drive, details)
    :malformed => :mount_unknown(drive, broken_answer)
    :timed_out | :canceled => :mount_unknown(drive, "the answer didn't come in time")
  }
}

// Refuses a path that the check didn't declare, and records one that it did.
fn admit_read(check: Check, device: DevicePath) {
  if not check.reads.has(device) { fail Failure.undeclared_path(device) }
  Journal.note_read(device)
}

fn device_size(check: Check, device: DevicePath) -> Size {
  admit_read(check, device)
  match Hardware.size(device) {
    :ok(size) => size
    :failed(details) =>
      fail_unless_interrupted(:device_error(device, "can't find its size: {details}"))
    :malformed => fail TargetError { failure: :device_error(device, broken_answer) }
    :timed_out | :canceled => fail Interrupted {}
  }
}

fn read_device(check: Check, device: DevicePath, at: Size, size: Size) -> Reply {
  admit_read(check, device)

  // A drive that fails a read now and then mustn't pass its scan or its wipe on a lucky try.
  is_final = check.tests_surface
  start = Clock.monotonic()
  match take Hardware.read(device, at, size) {
    :ok(bytes) => Reply { bytes, took: Clock.monotonic() - start }
    :failed(details) => fail_unless_interrupted(
      :device_error(device, "can't read {size} bytes at {at}: {details}"),
      is_final,
    )
    :malformed => fail TargetError { failure: :device_error(device, broken_answer), is_final }
    :timed_out | :canceled => fail Interrupted {}
  }
}

fn overwrite(check: Check, drive: DevicePath, size: Size, byte: u8) {
  if check.wipes != drive { fail Failure.undeclared_path(drive) }
  Journal.note_write(drive)
  match Hardware.overwrite(drive, size, byte) {
    :done => {}
    :failed(details) =>
      fail_unless_interrupted(:device_error(drive, "can't write: {details}"), is_final: true)
    :malformed => fail TargetError { failure: :device_error(drive, broken_answer), is_final: true }
    :timed_out | :canceled => fail Interrupted {}
  }
}

fn exchange(check: Check, host: ManagementHost, request: [u8], repeats: Size) -> Reply {
  if not check.dials.has(host) { fail Failure.undeclared_host(host) }
  Journal.note_dial(host)
  start = Clock.monotonic()
  match take Hardware.exchange(host, request, repeats) {
    :ok(bytes) => Reply { bytes, took: Clock.monotonic() - start }
    :failed(details) => fail_unless_interrupted(:host_error(host, details))
    :malformed => fail TargetError { failure: :host_error(host, broken_answer) }
    :timed_out | :canceled => fail Interrupted {}
  }
}

// A provider's own calls fail when they're interrupted, and that says nothing about the target.
fn fail_unless_interrupted(take failure: Failure, is_final: Bool = false) -> never {
  if tasks.is_canceled() { fail Interrupted {} }
  fail TargetError { failure, is_final }
}
