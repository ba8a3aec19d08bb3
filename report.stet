// What a run returns.

part of acceptance

// It has an entry for each chosen check, in the order that they were given.
pub data Report { machine: Text, entries: List<Entry> }

// The outcome is that of the check's last try. The timing and the targets cover all of its tries.
pub data Entry {
  name: Text,
  outcome: Outcome,
  started: Moment,
  took: Duration,
  used: Targets,
  tries: Tries = 1,  // It's 1 unless another try began, even for a check that never started.
}

// Each target is listed once, in the order of first use, whether or not it answered.
pub data Targets {
  read: List<DevicePath> = [],
  written: List<DevicePath> = [],
  dialed: List<ManagementHost> = [],
}

pub type Outcome = passed(Text) | failed(Failure) | skipped(SkipReason)

pub type Failure =
  | rejected(Text)                   // The check's own finding.
  | undeclared_path(DevicePath)      // It asked for this without declaring it, and was refused.
  | undeclared_host(ManagementHost)  // The same, for a host.
  | device_error(DevicePath, Text)
  | host_error(ManagementHost, Text)
  | timed_out(Duration)  // It ran past this time limit.
  | canceled             // The run was canceled while this check was running.
  | panicked             // The runtime logs where.
  | out_of_memory

pub type SkipReason =
  | not_on_wipe_list(DevicePath)
  | mounted(DevicePath, Text)
  | mount_unknown(DevicePath, Text)
  | not_applicable(Text)  // The check's own reason.
  | canceled              // The run was canceled before this check started.

// Whether there were checks, and they all passed. A skipped check has shown nothing about the
// machine, so it doesn't count as a pass.
pub fn Report.all_passed(self) -> Bool {
  claim result == (@entries.size > 0 and every entry in @entries { entry.outcome is :passed(_) })

  not @entries.is_empty() and @entries.all(entry => entry.outcome is :passed(_))
}

Report is Shown {
  fn text(self) -> Text {
    // After the totals, there's just a line for each check and each target, whatever they said.
    claim line_breaks(result) == @entries.sum(entry => 1 + entry.used.count())

    passed = @entries.count(entry => entry.outcome is :passed(_))
    failed = @entries.count(entry => entry.outcome is :failed(_))
    skipped = @entries.count(entry => entry.outcome is :skipped(_))
    var text = one_line("{@machine}: {passed} passed, {failed} failed, {skipped} skipped")
    for entry in @entries { text.add("\n{entry}") }
    text
  }
}

Entry is Shown {
  fn text(self) -> Text {
    claim line_breaks(result) == @used.count()

    tries = if @tries > 1 { ", {@tries} tries" } else { "" }
    var text = one_line("{@name} ({@took}{tries}): {@outcome}")
    targets = @used.read.map(device => "read {device}")
      + @used.written.map(drive => "wrote {drive}")
      + @used.dialed.map(host => "dialed {host}")
    for target in targets { text.add("\n  {one_line(target)}") }
    text
  }
}

Outcome is Shown {
  fn text(self) -> Text {
    one_line(match self {
      :passed(finding) => "passed: {finding}"
      :failed(failure) => "failed: {failure}"
      :skipped(reason) => "skipped: {reason}"
    })
  }
}

Failure is Shown {
  fn text(self) -> Text {
    one_line(match self {
      :rejected(finding) => finding
      :undeclared_path(device) => "it asked for {device}, which it hadn't declared"
      :undeclared_host(host) => "it asked for {host}, which it hadn't declared"
      :device_error(device, details) => "{device}: {details}"
      :host_error(host, details) => "{host}: {details}"
      :timed_out(limit) => "it ran past its time_limit of {limit}"
      :canceled => "the run was canceled before it finished"
      :panicked => "it panicked"
      :out_of_memory => "it ran out of memory"
    })
  }
}

SkipReason is Shown {
  fn text(self) -> Text {
    one_line(match self {
      :not_on_wipe_list(drive) => "{drive} isn't on the wipe list"
      :mounted(drive, details) => "{drive} is in use: {details}"
      :mount_unknown(drive, details) => "can't tell whether {drive} is mounted: {details}"
      :not_applicable(reason) => reason
      :canceled => "the run was canceled before it started"
    })
  }
}

// Escapes whatever could start a line or move a terminal's cursor. A backslash is left alone, so
// text that's escaped twice comes out the same.
fn one_line(text: Str) -> Text {
  claim line_breaks(result) == 0

  var line = ""
  for char in text.chars {
    match Int(char) {
      0x0a => line.add(`\n`)
      0x0d => line.add(`\r`)
      0x09 => line.add(`\t`)
      0..=0x1f | 0x7f..=0x9f | 0x2028 | 0x2029 => line.add("\\u\{{Int(char).hex(1)}}")
      else => line.push_char(char)
    }
  }

  line
}

spec fn line_breaks(text: [u8]) -> Int { text.count(byte => byte == '\n') }

spec fn Targets.count(self) -> Int { @read.size + @written.size + @dialed.size }
