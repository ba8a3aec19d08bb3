with acceptance

fn describe(outcome: Outcome) -> Text { "{outcome}" }

test describe {
  :failed(:undeclared_path("/dev/sda"))            => "failed: it asked for /dev/sda, which it hadn't declared"
  :failed(:undeclared_host("mgmt:7"))              => "failed: it asked for mgmt:7, which it hadn't declared"
  :failed(:device_error("/dev/sda", "I/O error"))  => "failed: /dev/sda: I/O error"
  :failed(:host_error("mgmt:7", "refused"))        => "failed: mgmt:7: refused"
  :skipped(:mount_unknown("/dev/sda", "no /proc")) => "skipped: can't tell whether /dev/sda is mounted: no /proc"
}

test "a tab in a check's name is escaped, and a backslash in its finding isn't" {
  report = run(server(), [Check.new("fan\t1", Step.passed(`45 °C at My\x20Disk`))])
  expect "{report.entries[0]}" == `fan\t1 (0s): passed: 45 °C at My\x20Disk`
}

test "a count of tries is printed after the timing, if it's above 1" {
  outcome = Outcome.passed("6 fans")
  entry = Entry { name: "fans", outcome, started: Moment.epoch(), took: 11s, used: Targets {} }
  expect entry.tries == 1 and "{entry}" == "fans (11s): passed: 6 fans"
  expect "{Entry { ..entry, tries: 2 }}" == "fans (11s, 2 tries): passed: 6 fans"
}

// The model, from the words of README.md.
fn printed_form(char: Char) -> Text {
  match Int(char) {
    0x0a => `\n`
    0x0d => `\r`
    0x09 => `\t`
    0..=0x1f | 0x7f..=0x9f | 0x2028 | 0x2029 => `\u{` + Int(char).to_radix(16, 1) + "}"
    else => "{char}"
  }
}

test "each character is printed as README.md says" {
  // The first range has the marks that change the text's direction, which aren't escaped.
  (first, last) = each((0, 0x20ff), (0xfeff, 0x1_00ff), (0x10_ff00, 0x10_ffff))
  for code in first..=last {
    char = Char.of(u32(code)) else panic("none is a surrogate")
    expect describe(:passed("<{char}>")) == "passed: <{printed_form(char)}>"
  }
}

// It has this text in every place that can hold any.
fn report_full_of(text: Str) -> Report {
  path = DevicePath("/{text}")
  host = ManagementHost("{text}")
  endings: List<Outcome> = [
    :passed(text),
    :failed(:rejected(text)),
    :failed(:undeclared_path(path)),
    :failed(:undeclared_host(host)),
    :failed(:device_error(path, text)),
    :failed(:host_error(host, text)),
    :skipped(:not_on_wipe_list(path)),
    :skipped(:mounted(path, text)),
    :skipped(:mount_unknown(path, text)),
    :skipped(:not_applicable(text)),
  ]
  used = Targets { read: [path], written: [path], dialed: [host] }
  Report {
    machine: text,
    entries: endings.map(outcome => {
      Entry { name: text, outcome, started: Moment.epoch(), took: 1s, used }
    }),
  }
}

// The report, and then each part of it that can be printed by itself.
fn printed_parts(report: Report) -> List<Text> {
  var parts: List<Text> = ["{report}"]
  for entry in report.entries {
    parts += ["{entry}", "{entry.outcome}"]
    if entry.outcome is :failed(failure) { parts.push("{failure}") }
    if entry.outcome is :skipped(reason) { parts.push("{reason}") }
  }

  parts
}

test "text is escaped once, wherever it is and whichever part is printed" {
  raw = "a\n\r\t\u{1b}\u{85}\u{2029}\\n°\n"
  printed = `a\n\r\t\u{1b}\u{85}\u{2029}\n°\n`
  expect printed_parts(report_full_of(raw))
    == printed_parts(report_full_of("TEXT")).map(part => part.replace("TEXT", printed))
}

test "a report has a line of totals, one for each check and one for each target" (report: Report) {
  lines = "{report}".split('\n').list()
  targets = report.entries.sum(entry => {
    entry.used.read.size + entry.used.written.size + entry.used.dialed.size
  })

  expect lines.size == 1 + report.entries.size + targets
  expect lines.all(line => line.char_list().all(char => printed_form(char) == "{char}"))
}
