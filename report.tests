with acceptance

fn describe(outcome: Outcome) -> Text { "{outcome}" }

test describe {
  :failed(:undeclared_path("/dev/sda"))            => "failed: it asked for /dev/sda, which it hadn't declared"
  :failed(:undeclared_host("mgmt:7"))              => "failed: it asked for mgmt:7, which it hadn't declared"
  :failed(:device_error("/dev/sda", "I/O error"))  => "failed: /dev/sda: I/O error"
  :failed(:host_error("mgmt:7", "refused"))        => "failed: mgmt:7: refused"
  :skipped(:mount_unknown("/dev/sda", "no /proc")) => "skipped: can't tell whether /dev/sda is mounted: no /proc"
}

test "a tab in a check's name is escaped, and a backslash in its finding isn't" {
  report = run(server(), [Check.new("fan\t1", Step.passed(`45 °C at My\x20Disk`))])
  expect "{report.entries[0]}" == `fan\t1 (0s): passed: 45 °C at My\x20Disk`
}
