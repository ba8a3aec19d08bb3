test "a device path is absolute, and has no detours" {
  for text in ["/dev/sda", "/dev/disk/by-path/pci-0000:00:17.0-ata-1", "/sys/..a/.b"] {
    expect DevicePath.of(text) is not none
  }

  for text in [
    "", "/", "sda", "/dev/", "/dev//sda", "/dev/./sda", "/dev/sda/../sdb", "/dev/..", "/dev/.",
    "/a\0",
  ] {
    expect DevicePath.of(text) is none
  }
}

test "a device path is no longer than Linux allows" {
  expect DevicePath.of("/" + "a".repeat(4094)) is not none
  expect DevicePath.of("/" + "a".repeat(4095)) is none
}
