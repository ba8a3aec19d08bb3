// Makes a check's calls on the hardware, for just the targets that it declared.

part of acceptance

const broken_answer: Str = "the hardware's provider gave a malformed answer"

// The check's time ran out, or the run was canceled. Only `supervise` can tell which.
type Interrupted {}

// What a check asked of a device or a host.
type Request =
  | size(DevicePath)
  | read(DevicePath, at: Size, size: Size)
  | overwrite(DevicePath)
  | exchange(ManagementHost)

// A device or a host gave an error. `details` is none if the provider's answer was malformed.
data TargetError { request: Request, details: Text? }

fn TargetError.failure(self) -> Failure {
  text = if @details is some(details) { explain(@request, details) } else { Text(broken_answer) }
  match @request {
    :size(device) | :read(device, _, _) | :overwrite(device) => :device_error(device, text)
    :exchange(host) => :host_error(host, text)
  }
}

fn explain(request: Request, details: Str) -> Text {
  match request {
    :size(_) => "can't find its size: {details}"
    :read(_, at, size) => "can't read {size} bytes at {at}: {details}"
    :overwrite(_) => "can't write: {details}"
    :exchange(_) => details
  }
}

fn reason_not_to_wipe(machine: Machine, drive: DevicePath) -> SkipReason? {
  if not machine.wipe_list.has(drive) { return :not_on_wipe_list(drive) }

  match Hardware.mount_state(drive) {
    :unmounted => none
    :mounted(details) => :mounted(drive, details)
    :unknown(details) => :mount_unknown(drive, details)
    :malformed => :mount_unknown(drive, broken_answer)
    :timed_out | :canceled => :mount_unknown(drive, "the answer didn't come in time")
  }
}

// Refuses a path that the check didn't declare, and records one that it did.
fn admit_read(check: Check, device: DevicePath) {
  if not check.reads.has(device) { fail Failure.undeclared_path(device) }
  Journal.note_read(device)
}

fn device_size(check: Check, device: DevicePath) -> Size {
  admit_read(check, device)
  match Hardware.size(device) {
    :ok(size) => size
    :failed(details) => fail_request(:size(device), details)
    :malformed => fail_request(:size(device), none)
    :timed_out | :canceled => fail Interrupted {}
  }
}

fn read_device(check: Check, device: DevicePath, at: Size, size: Size) -> Reply {
  admit_read(check, device)
  start = Clock.monotonic()
  match take Hardware.read(device, at, size) {
    :ok(bytes) => Reply { bytes, took: Clock.monotonic() - start }
    :failed(details) => fail_request(:read(device, at, size), details)
    :malformed => fail_request(:read(device, at, size), none)
    :timed_out | :canceled => fail Interrupted {}
  }
}

fn overwrite(check: Check, drive: DevicePath, size: Size, byte: u8) {
  if check.wipes != drive { fail Failure.undeclared_path(drive) }
  Journal.note_write(drive)
  match Hardware.overwrite(drive, size, byte) {
    :done => {}
    :failed(details) => fail_request(:overwrite(drive), details)
    :malformed => fail_request(:overwrite(drive), none)
    :timed_out | :canceled => fail Interrupted {}
  }
}

fn exchange(check: Check, host: ManagementHost, request: [u8], repeats: Size) -> Reply {
  if not check.dials.has(host) { fail Failure.undeclared_host(host) }
  Journal.note_dial(host)
  start = Clock.monotonic()
  match take Hardware.exchange(host, request, repeats) {
    :ok(bytes) => Reply { bytes, took: Clock.monotonic() - start }
    :failed(details) => fail_request(:exchange(host), details)
    :malformed => fail_request(:exchange(host), none)
    :timed_out | :canceled => fail Interrupted {}
  }
}

fn fail_request(take request: Request, take details: Text?) -> never {
  // A provider's own calls fail when they're interrupted, and that says nothing about the target.
  // A malformed answer isn't let off in that way.
  if details is not none and tasks.is_canceled() { fail Interrupted {} }
  fail TargetError { request, details }
}
