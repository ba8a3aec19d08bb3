// The targets that checks touch, and the ports that the runner reaches them through.

part of acceptance

// An absolute path on the machine, such as "/dev/sda" or "/sys/class/dmi/id/bios_version". It
// stands for that one file, and not for anything below it. It has no empty, "." or ".." part, so
// that a declaration can't seem to name one device and lead to another. Linux can't open a
// path of 4,096 bytes or more.
pub type DevicePath = distinct Text where it.size < 4096 and is_device_path(it)

fn is_device_path(text: Str) -> Bool {
  text.starts_with("/")
    and not text.has(0)
    and ["//", "/./", "/../"].all(part => not text.contains(part))
    and ["/", "/.", "/.."].all(ending => not text.ends_with(ending))
}

// A management host, such as "mgmt.lab.example:5201". The provider of `Hardware` gives the name its
// meaning. A check has to dial a host by the same spelling that it declared.
pub type ManagementHost = distinct Text where not it.is_empty()

// The program provides this, for the machine that's being checked. Its operations are called from
// a task, so a provider that changes its own state has to be a shared type. The text in `failed` is
// for the report.
//
// To the runner, a drive is just its path. So once a provider has found a drive for `size`,
// `mount_state` or `overwrite`, it has to keep that path to that drive, and answer `failed` or
// `unknown` if the path leads to another.
//
// The operations have no verbs, because a package that calls one with a verb has to be trusted with
// all of its importer's rights. Each check's time limit bounds their waits.
pub port Hardware {
  // The device's capacity in bytes.
  size(device: DevicePath) within forever -> ok(Size) | failed(Text)

  // Reads `size` bytes from the offset `at`, or fewer only if the device ends first.
  read(device: DevicePath, at: Size, size: Size) within forever -> ok(List<u8>) | failed(Text)
    guarded claim if result is :ok(bytes) { bytes.size <= size }

  // Whether the drive, or any part of it, is mounted or otherwise in use right now. The text in
  // `mounted` says how. Only `unmounted` lets a wipe go ahead, so if in doubt, answer `unknown`.
  mount_state(drive: DevicePath) within forever -> unmounted | mounted(Text) | unknown(Text)

  // Sets the drive's first `size` bytes to `byte`, and waits until the drive has them.
  overwrite(drive: DevicePath, size: Size, byte: u8) keeps within forever -> done | failed(Text)

  // Connects, sends `request` `repeats` times over and ends its side. It returns all that the host
  // then replies, up to when that closes the connection.
  exchange(host: ManagementHost, request: [u8], repeats: Size) within forever
    -> ok(List<u8>) | failed(Text)
}

// A program that calls `run_at_once` provides this too. It's a port of its own, so that a provider
// which is only used with `run` needn't answer it.
pub port Topology {
  // Which drive a path is on. Every path to one drive, or to a part of it, has to give the same
  // text in `drive`, which means nothing else. `no_drive` is also for a path that isn't there. If
  // in doubt, answer `unknown`, and the checks that declare the path run alone.
  drive_of(path: DevicePath) within forever -> drive(Text) | no_drive | unknown
}
