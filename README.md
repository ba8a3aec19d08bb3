# acceptance

This Stet package runs acceptance checks on a new server before it joins a fleet. It has checks for memory, drives, network throughput and firmware, and you can write your own. Each check declares the device paths and management hosts that it touches, and can't reach any other. A run returns a report with every check's result, timing and targets.

One check wipes a drive. You have to opt in to it, and it runs only on a drive that's on the machine's wipe list and isn't mounted. Read the [limits](#limits) before you use it.

## Running checks

The package opens no device and no connection itself. Your program does that through a *provider* of the port `Hardware`, and demo/ has one for Linux that you can copy. In a new folder, with PACKAGE set to this folder's path, run these commands. You need `cc` as well as `stet`.

```sh
echo 'stet 55' > package.stet
stet add "$PACKAGE" lab/acceptance
cat >> package.stet <<END
  may use Clock, files.read, tasks

foreign drives trusted

limits main.stet
  may read /dev, /sys, /proc
  may connect to mgmt.lab.example:5201
END

cp -r "$PACKAGE/demo/local" "$PACKAGE/demo/drives.stet" "$PACKAGE/demo/drives.c" .
sed -e 's|import acceptance|import lab/acceptance|' -e 's|\.\./linux|lab/acceptance/linux|' \
  "$PACKAGE/demo/local.stet" > local.stet
```

Then save this as main.stet. It runs one ready-made check and one of its own. It works on any Linux machine, needs no root and wipes nothing.

```stet
import sockets
import lab/acceptance { Check, DevicePath, Hardware, Machine, Report, Step }
import lab/acceptance/standard
import ./local

const version_file: DevicePath = "/proc/version"

fn kernel() -> Check {
  Check.new("kernel", Step.read_text(version_file, judge_kernel), reads: [version_file])
}

fn judge_kernel(version: Str) -> Step {
  if version.starts_with("Linux") { Step.passed("it's Linux") } else { Step.failed(version) }
}

// A signal cancels the run, which still returns its report. The end of a login may send a second
// signal, so those are ignored until the report is out.
fn run_and_print(machine: Machine, checks: [Check]) -> Report {
  sockets.ignore_signals([:term, :hup], () => {
    (report, _) =
      sockets.until_signal([:int, :term, :hup], 2m, () => acceptance.run(machine, checks))
    Console.print("{report}")
    _ = Stdout.flush()  // If output was lost, the program says so as it exits.
    report
  })
}

fn main() -> u8 {
  checks = [standard.memory(64), kernel()]
  with Hardware = local.LocalHardware.new("/", []) {
    if run_and_print(Machine { name: "r12-07" }, checks).all_passed() { 0 } else { 1 }
  }
}
```

`stet build main.stet -o main && ./main` prints this report, with your own timings. The targets that a check used are listed below it.

```text
r12-07: 2 passed, 0 failed, 0 skipped
memory (15.693ms): passed: 64 MiB read back right
kernel (0.651ms): passed: it's Linux
  read /proc/version
```

## What's proved

These hold whenever `run` or `run_at_once` returns a report, for any checks, any number at once, any number of tries and any answers from the hardware. A check is *cut short* if its entry says that it was canceled, ran out of time or memory, or panicked. Whether that's the true reason isn't proved.

- A drive is written only if it's on the wipe list, a wipe of it was among the checks, and that same check has asked and been told that the drive isn't mounted. No check but `destructive.wipe` may write.
- A wipe is skipped, with the reason, if its drive isn't on the list, is mounted or can't be shown not to be, unless the wipe was cut short.
- A check reads, writes and dials only what it declared.
- The report has one entry for each check, in order. `all_passed` is true exactly when there's at least one entry and all of them passed.
- No check is tried more often than its number allows. Its entry's count is the number of tries that began, or 1 if none did.
- A check is tried again only after a device's or a host's error. Unless it was cut short, its entry has the outcome of its last try.
- If a read, a write or a request to a host fails, so does that try. The failure names the device or the host, unless the check was cut short.
- A check passes only if its own steps lead to a pass, on answers that its devices and hosts gave in a single try.
- A scan or a wipe never passes if one of its reads or writes failed, in any try.
- A scan passes only if the drive gave a size that isn't 0, and every byte up to that size was read.
- A wipe passes only if the drive gave a size that isn't 0, and every byte up to that size was written and read back, both as ones and as zeros.
- An entry lists every target that its check tried to read, write or dial, and none that it didn't declare. Unless it was cut short, it lists no other. This assumes that the list isn't changed between noting a target and making the entry, which is only tested.
- `run_at_once` asks `Topology` only about declared paths, and not at all if its number is 1.
- With a number above 1, a check runs only when the schedule gives it a turn, and keeps that turn until it has ended.

The rest are about single parts. How those are put together is only tested.

- The schedule never gives more checks a turn at once than the number allows, and never gives one a turn until each earlier one that it clashes with has ended. It leaves no check waiting while there's room and nothing is in its way.
- The schedule is told of each path and host that a check declared, and each drive that was found for those paths. It's told to run a check alone if the check is marked so, or if the provider couldn't tell which drive one of its paths is on.
- A printed report has just one line feed for each entry and each target listed, whatever text it holds.
- Given an upload's size, its time and the host's reply, the throughput check passes exactly when the host counted that size and the rate reaches the minimum.
- Given a version, the firmware check passes exactly when that's an accepted one.
- The memory check's comparison finds any word that differs from its pattern.
- `linux.Kernel` never answers "unmounted", or says which drive a path is on, once a file or a folder couldn't be read.
- The demo's provider answers "unmounted" only if `linux.Kernel` did, and drives.c found that nobody holds the drive.
- The demo's provider says that a write is done only after drives.c has said that it wrote every byte and then synced. It asks for no write past the size that it was given.
- The demo's provider never says that a read or a write succeeded if drives.c said that one of its reads, writes or syncs failed.

## What's only tested

The proofs don't show that a run returns, or that any check ever passes. To them, a drive is just its path, and they take the provider's word for its size, its bytes and whether it's mounted. Tests cover the following, on fake hardware, made-up servers, loopback sockets and, as root, loop devices. No physical drive has been read or written.

- There's a report at all when a check panics, hangs, runs out of memory or is stopped by a signal, and it says which. The [limits](#limits) have the exceptions.
- Sound hardware passes, an allowed wipe does run, and a check's own finding reaches its entry.
- A check's requests are made, ordered and timed as its steps say. For a wipe, that's ones and then zeros, each read back after it's written.
- The right errors lead to another try, after a wait that the time limit or a cancel can end.
- `run_at_once` as a whole keeps to its number, keeps clashing checks in order and overlaps the others, even while a drive is slow.
- The report has the right timings, wording, escapes and order of targets.
- The memory check fails on a stuck bit or a dead address line.
- The demo's provider finds which drive a path is on and whether that's mounted. It reads and writes the right drive, and keeps to it if the path moves.
- drives.c reports each open, read, write or sync that fails, and a cancel stops a write.
- A scan or a wipe fits in 64 MiB, on loop devices of up to 8 GiB. Their speed was only measured by hand.

Three things are checked as the program runs. A `DevicePath` has to be absolute, with no detours and under 4,096 bytes. A `ManagementHost` can't be empty. A provider can't answer a read with more bytes than were asked for.

## The details

### The checks and the report

| Ready-made check | It passes if | Time limit |
|-|-|-|
| `standard.memory(mebibytes)` | That much of this process's memory reads back two patterns | 4 h |
| `standard.surface_scan(drive)` | Every byte can be read | 72 h |
| `standard.throughput(host, mebibytes, min_megabits_per_second)` | The upload is that fast, and the host replies with its size in bytes, as `wc -c` would | 10 min |
| `standard.firmware(version_file, accepted)` | The file holds one of those versions | 10 min |
| `destructive.wipe(drive)` | The drive reads back all ones, and then all zeros | 14 days |

To change a time limit, pass `time_limit`. For a check of your own, it starts at 10 minutes.

Each of `report.entries` has a `name`, an `outcome` (`:passed`, `:failed` or `:skipped`, with its finding or reason), when it `started`, how long it `took`, the targets that it `used`, and its count of `tries`.

Those values are raw, but whatever a report, an entry or an outcome prints is escaped, so that no text can pose as another line. A line feed is printed as `\n`, a carriage return as `\r` and a tab as `\t`. Any other character in U+0000 to U+001F or U+007F to U+009F, and U+2028 and U+2029, is printed like `\u{1b}`. Everything else, including a backslash, is printed as it is.

### Writing a check

A check is a chain of steps. `Step.passed`, `Step.failed` and `Step.skipped` end it. `Step.read_text`, `Step.read`, `Step.size`, `Step.exchange` and `Step.compute` each ask for one thing, and name the function that turns the answer into the next step. To carry values along, store them with the function, as in `judge(_, expected)`. For thousands of steps, have each one make the next, since a chain that's built ahead of time is copied at every step.

Those functions can't use any port, so a step that opens a file or a socket by itself doesn't compile. A step that asks for a path that isn't in the check's `reads`, or a host that isn't in its `dials`, is refused, and the check fails.

To test a check, use the package's fake hardware. [acceptance.fakes](acceptance.fakes) has drives that are mounted, slow or bad, and hosts that record what they're sent.

```stet
import lab/acceptance { FakeDevice }

test "another kernel fails" with acceptance {
  Hardware.devices[version_file] = FakeDevice.file("Plan 9\n")
  report = acceptance.run(Machine { name: "fake" }, [kernel()])
  expect report.entries[0].outcome == :failed(:rejected("Plan 9"))
}
```

### Wiping a drive

The wipe is the only check that writes. To opt in, import `lab/acceptance/destructive`, add `destructive.wipe("/dev/sdb")` to the checks, and list the drive in `Machine { name: "r12-07", wipe_list: ["/dev/sdb"] }`. Names such as sdb can change at boot, so prefer those in /dev/disk/by-id.

A drive also counts as mounted if it, a partition of it or a second path to it is in use. That covers mounts, swap, RAID arrays, volume groups, loop devices and other drives' journals. While there's any ZFS pool, nobody can tell, so every wipe is skipped.

Your program's limits don't apply to drives.c. To rule out writes, put this in its `limits` block. A program that calls the wipe then doesn't build.

      nobody may use lab/acceptance/destructive.wipe

### Trying a check again

A new server may still be settling when its checks begin. A check has one try, unless you give it more, as in `kernel().with_tries(3)`. When a device or a host gives it an error and it has a try left, it waits 5 seconds and starts again from its beginning, so a host is sent each request again. Any other ending is final, including a provider's own `:timed_out`. A scan or a wipe is tried again only if its drive's size couldn't be found, since a drive that fails now and then mustn't pass.

The check still has one entry, with the outcome of its last try and the targets of them all. A count above 1 is printed after the timing, as in `(11s, 3 tries)`. Its timing and time limit cover the waits, and it keeps its turn during them. If the time limit or a cancel comes during a wait, the check fails at once.

### Running checks side by side

`run_at_once` is `run` with a number: how many checks may run at once. With 1, it's just `run`. This program wipes three drives together.

```stet
import sockets
import lab/acceptance { DevicePath, Hardware, Machine, Topology }
import lab/acceptance/destructive
import ./local

fn main() -> u8 {
  drives: List<DevicePath> =
    ["/dev/disk/by-id/ata-0", "/dev/disk/by-id/ata-1", "/dev/disk/by-id/ata-2"]
  machine = Machine { name: "r12-07", wipe_list: drives }
  checks = drives.map(drive => destructive.wipe(drive))
  with Hardware, Topology = local.LocalHardware.new("/", []) {
    // Signals are handled as in `run_and_print`, above.
    sockets.ignore_signals([:term, :hup], () => {
      (report, _) = sockets.until_signal([:int, :term, :hup], 2m, () => {
        acceptance.run_at_once(machine, checks, 3)
      })

      Console.print("{report}")
      _ = Stdout.flush()
      if report.all_passed() { 0 } else { 1 }
    })
  }
}
```

Two checks *clash* if they declare the same path or host, if they declare paths on the same drive, or if either must run alone. The memory and throughput checks must, and so must one of yours that's made with `runs_alone: true`. Whenever there's room, the earliest waiting check starts, of those that clash with no running check and no earlier waiting one. Its timing and time limit count from then. The report is still in the order that you gave.

Before the first check, the port `Topology` is asked which drive each declared path is on. The demo's provider knows links, partitions, and a second path with the same size and worldwide id. A path that's missing or is no drive clashes only by its spelling. If the provider can't tell, or hasn't answered in 10 seconds, each check that declares the path runs alone. In a test, a `FakeDevice`'s `location` gives that answer.

### Signals and long runs

A package can't catch signals, so copy `run_and_print` into your program. Without it, a signal ends the program with no report, even in the middle of a wipe. With it, Ctrl-C, the terminate signal or a hangup cancels the run, even if a step never stops computing. Each check that was running has failed, those that hadn't started are skipped, and the report has all of them.

A dropped login sends a hangup, so start a long run under `nohup`, which lets it go on. Send the report to a file, since a terminal that has hung up can't show it.

### The provider

Give your management hosts to `LocalHardware.new`, and list them after `may connect to`. The provider reads and writes drives through drives.c, since Stet can't write to a block device or read one past Linux's cache. So ship the folder NAME.foreign along with your program. Copy the provider again whenever you update the package, since it's what keeps a wipe to its drive.

It pins a path to the drive that's there when it's first asked about that path's size or mounts. If a link then moves, or another drive takes the first one's place, the check fails or is skipped with `the path now leads to another drive`, and writes nothing there. A write that's under way goes on to its end, on the first drive. The path is refused to every later check too, so make a new `LocalHardware` after you change drives.

To write your own provider, see [hardware.stet](hardware.stet). It has to pin paths too. None of its methods may block the core or compute for long, or checks won't overlap and a signal won't stop it. It can ask `linux.Kernel` about mounts, which is all that the package needs `files.read` for. But that misses some, such as FAT in another container, and by itself knows a loop device's drive only by name. So also open the drive exclusively and ask each loop device what it's on, as the demo's does.

### The demo

[demo/main.stet](demo/main.stet) checks the server that it runs on. `--help` lists its checks.

    stet build demo/main.stet -o tmp/demo
    tmp/demo --name r12-07 --root / --memory 256
    tmp/demo --name r12-07 --root / --at-once 2 --scan /dev/sda --scan /dev/sdb
    tmp/demo --name r12-07 --root / --tries 3 --link /sys/class/net/eth0/speed

## Limits

Those that mention Linux's devices or files are limits of the demo's provider.

### These can lose data

- **A drive that a program merely has open is still wiped.** A virtual machine or a database may use a raw drive that way, so stop those before you list their drives.
- **A listed loop device is wiped while the drive under it is in use,** even if that drive isn't listed.
- **A drive that's in use through a second path can be wiped.** That happens if it has no worldwide id, or if `linux.Kernel` misses that use.
- **A drive under a loop device can be missed** if that can't be opened. It's then judged by what's now at its file's path, which may be wrong if it was set up in another container.
- **The wipe list has paths, and not drives.** The drive that's wiped is the one that the path leads to when it's first pinned.
- **A write that's held up can land after its wipe has run out of time,** even after a later check of that drive, or after the report. A second wipe meanwhile is skipped, and blames a mount.

### These can pass bad or unwiped hardware

- **A plain file below /dev stands in for the drive that it's named after,** so its wipe passes and the drive keeps its data. A stray `dd of=/dev/sdb` while the drive is absent leaves such a file.
- **Some swaps of one drive for another go unnoticed,** so a scan or a wipe carries on with the second drive. Linux doesn't see those behind a RAID controller, a device-mapper table or a hypervisor, and before 5.15 it can't tell two drives with one device number apart. A changed card or cartridge is noticed only after a round of writes. On a made-up server, images with the same name and inode number look alike.
- **A check of your own can pass on another try after a drive's I/O error,** and the report doesn't show the error. So give it one try if it looks for bad spots.

### These can lose the report

- **A panic in a shared provider's `edit self` method ends the program.** In a provider without state, it fails just that check.
- **There's no report if the process dies,** as it does by SIGKILL or a second Ctrl-C, or if the provider is stuck in a system call or is still computing when a signal's grace runs out.
- **Linux may kill a process that uses up its memory.** For a memory check near the machine's size, set STET_MEMORY, which fails the check first. Each running scan or wipe also takes up to 64 MiB, and a host's reply has no limit on its size.
- **After a signal, the report waits for a memory check's memory to be freed.** That can take 1 s for each 16 GiB, so raise the 2 minutes' grace for more than a terabyte.

### These can fail or skip sound hardware, or give the wrong reason

- **A provider's own `:timed_out` or `:canceled` is reported as the check's time limit,** and isn't tried again. So have yours answer `:failed` when it gives up on a target.
- **A malformed answer after the time limit or a cancel is blamed on the device or the host,** unless the check would have been tried again.
- **An NFS export that's named after an idle drive stops its wipe,** as nas:/backups/sdb does for sdb.
- **Some glitches get no second try.** They include a link whose speed is still -1, a drive whose size is still 0, a wipe's drive that's missing or can't be opened to write, and a host that closes with no reply. A step can't ask for another try.
- **The throughput check also times the wait for the host to close,** so a host that lingers looks slow.
- **A step that computes for long slows every other check,** since all steps share one core. The others' time limits go on counting, so give such a check `runs_alone: true`.
- **All scans together read about 2 GB/s at most,** and one alone about 1 GB/s, as measured on loop devices with 4 cores. Sixteen 20 TB drives need about 45 hours, and wipes take more than twice as long, so set `time_limit` well above that.
- **A file in /proc/sys can't be read by asking for 4 MiB or more,** however short it is.

### Other limits

- **Paths are matched to drives only once,** before the first check. So two checks of a drive that appears later, or whose link changes, may overlap.
- **A RAID array, a volume or a character device such as /dev/sg0 isn't matched to its drives,** so their checks may overlap. To keep them apart, declare the drive as well, or mark them to run alone.
- **A fake's `delay` is rounded down to a millisecond,** and one of more than a day is reported as the check's time limit.
