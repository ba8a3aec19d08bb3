# acceptance

Acceptance checks for new servers, as a Stet package. Each check declares the device paths and management hosts that it touches, and can't reach any other. `run` carries out the checks that you choose, and returns a report with each one's result, timing and targets.

## Adding it

    stet add PATH/TO/THIS/FOLDER lab/acceptance

Then put this below its entry in your package.stet. `files.read` is only for the `linux` module, which reads /sys and /proc.

      may use Clock, files.read, tasks

The package opens no device and no connection itself. Your program does, by providing the port `Hardware`. For the Linux machine that it runs on, copy [local.stet](demo/local.stet), the folder [local/](demo/local), [drives.stet](demo/drives.stet) and [drives.c](demo/drives.c) from demo/. In local.stet, change the two imports of this package to `lab/acceptance` and `lab/acceptance/linux`. Then add this to your package.stet, with your own management hosts:

    foreign drives trusted

    limits main.stet
      may read /dev, /sys, /proc
      may connect to mgmt.lab.example:5201

Copy them all again when you update the package, since they're what keeps a wipe to its drive and finds the loop devices on it.

drives.c reads and writes the drives, since Stet can't write to a block device, or read one past Linux's cache. So you need `cc` to build, and have to ship the folder NAME.foreign along with the program. Your limits don't apply to that C code, so to rule out writes, ban the wipe as shown below.

## Running checks

```stet
import sockets
import lab/acceptance { Check, DevicePath, Hardware, Machine, Report, Step }
import lab/acceptance/standard
import ./local

const speed_file: DevicePath = "/sys/class/net/eth0/speed"

fn link_speed() -> Check {
  Check.new("link speed", Step.read_text(speed_file, judge_speed), reads: [speed_file])
}

fn judge_speed(speed: Str) -> Step {
  if speed == "25000" { Step.passed("25 Gbit/s") } else { Step.failed("{speed} Mbit/s") }
}

// A signal cancels the run, which still returns its report. The end of a login may send a second
// signal, so those are ignored until the report is out.
fn run_and_print(machine: Machine, checks: [Check]) -> Report {
  sockets.ignore_signals([:term, :hup], () => {
    (report, _) =
      sockets.until_signal([:int, :term, :hup], 2m, () => acceptance.run(machine, checks))
    Console.print("{report}")
    _ = Stdout.flush()  // If output was lost, the program says so as it exits.
    report
  })
}

fn main() -> u8 {
  checks = [standard.memory(1024), standard.surface_scan("/dev/sda"), link_speed()]
  with Hardware = local.LocalHardware.new("/", []) {
    if run_and_print(Machine { name: "r12-07" }, checks).all_passed() { 0 } else { 1 }
  }
}
```

Each of `report.entries` has a `name`, an `outcome` (`:passed`, `:failed` or `:skipped`, with its finding or reason), when it `started`, how long it `took`, the targets that it `used`, and its count of `tries`.

Those values are raw, but whatever a report, an entry or an outcome prints is escaped, so that no text can pose as another line. A line feed is printed as `\n`, a carriage return as `\r` and a tab as `\t`. Any other character in U+0000 to U+001F or U+007F to U+009F, and U+2028 and U+2029, is printed like `\u{1b}`. Everything else, including a backslash, is printed as it is.

| Ready-made check | It passes if | Time limit |
|-|-|-|
| `standard.memory(mebibytes)` | That much of this process's memory reads back two patterns | 4 h |
| `standard.surface_scan(drive)` | Every byte can be read | 72 h |
| `standard.throughput(host, mebibytes, min_megabits_per_second)` | The upload is that fast, and the host replies with its size in bytes, as `wc -c` would | 10 min |
| `standard.firmware(version_file, accepted)` | The file holds one of those versions | 10 min |
| `destructive.wipe(drive)` | The drive reads back all ones, and then all zeros | 14 days |

To change a limit, pass `time_limit`. For a check of your own, it starts at 10 minutes.

## Signals and long runs

A package can't catch signals, so copy `run_and_print` into your program. Without it, a signal ends the program with no report, even in the middle of a wipe. With it, Ctrl-C, the terminate signal or a hangup cancels the run. Each check that was running has failed, those that hadn't started are skipped, and the report is printed with all of them.

That includes a memory check, and a step of your own that never stops computing. The report waits for a memory check's memory to be freed, which took 0.1 s for 16 GiB, or 1 s without huge pages. So keep the 2 minutes' grace, and raise it for a check of more than a terabyte. A provider of your own isn't stopped that way, so it mustn't compute for long without a wait.

A dropped login sends a hangup, so start a long run under `nohup`, which lets it go on. Send the report to a file, since a terminal that has hung up can't show it.

    nohup tmp/demo --name r12-07 --root / --scan /dev/sda > report.txt &

## Writing a check

A check is a chain of steps. `Step.passed`, `Step.failed` and `Step.skipped` end it. `Step.read_text`, `Step.read`, `Step.size`, `Step.exchange` and `Step.compute` each ask for one thing, and name the function that turns the answer into the next step. To carry values along, store them with the function, as in `judge(_, expected)`. For thousands of steps, have each one make the next, since a chain that's built ahead of time is copied at every step.

Those functions can't use any port, so a step that opens a file or a socket by itself doesn't compile. A step that asks for a path that isn't in the check's `reads`, or a host that isn't in its `dials`, is refused, and the check fails.

To test a check, use the package's fake hardware. [acceptance.fakes](acceptance.fakes) has drives that are mounted, slow or bad, and hosts that record what they're sent.

```stet
import lab/acceptance { FakeDevice }

test "a slow link fails" with acceptance {
  Hardware.devices[speed_file] = FakeDevice.file("1000\n")
  report = acceptance.run(Machine { name: "fake" }, [link_speed()])
  expect report.entries[0].outcome == :failed(:rejected("1000 Mbit/s"))
}
```

## Trying a check again

A new server may still be settling when its checks begin. `with_tries` gives any check, ready-made or your own, a number of tries from 1 up. Without it, a check has one.

```stet
checks = [standard.throughput("mgmt:7", 1, 1).with_tries(3), link_speed().with_tries(2)]
```

When a device or a host gives a check an error and it has a try left, it waits 5 seconds and starts again from its beginning. Any other ending is final: a pass, a skip, the check's own finding, an undeclared target, a panic, running out of time or memory, or a cancel.

The check still has one entry, with the outcome of its last try and the targets of them all. `entry.tries` is 1 unless another try began, and a count above 1 is printed after the timing:

    throughput mgmt:7 (11s, 3 tries): passed: 8 Mbit/s
      dialed mgmt:7

A check is running from its first try until it ends, so its start time, timing and time limit cover the waits, and checks that clash with it go on waiting. If the time limit or a cancel comes during a wait, the check fails at once.

- **A scan or a wipe isn't tried again once a read, a write or a sync of its drive has failed,** since a drive that fails now and then mustn't pass. It's tried again only if the drive's size couldn't be found, as in a scan of a drive that isn't there yet. A check of your own is tried again after any failed read, so give it one try if it looks for bad spots.
- **A wipe doesn't wait for its drive to appear.** Each try asks about mounts, and nobody can tell whether a missing drive is mounted, so the wipe is skipped.
- **A host is sent each request again,** even those that it answered in an earlier try.

## Wiping a drive

The wipe is the only check that writes. To opt in, import `lab/acceptance/destructive`, add `destructive.wipe("/dev/sdb")` to the checks, and list the drive in `Machine { name: "r12-07", wipe_list: ["/dev/sdb"] }`. It's skipped, with its reason, if the drive isn't on that list, is mounted when the check starts, or can't be shown not to be. Names such as sdb can change at boot, so prefer those in /dev/disk/by-id.

**A drive that a program merely has open isn't mounted, and is still wiped.** A virtual machine or a database may use a raw drive that way, so stop those before you list their drives.

To ban the wipe, put this in your program's `limits` block. A program that calls it then doesn't build.

      nobody may use lab/acceptance/destructive.wipe

## When a path moves to another drive

A scan or a wipe keeps to the drive that it first found, in every try. If a link moves, or another drive takes the first one's place, the check fails or is skipped with `the path now leads to another drive`, and writes nothing there. A write that's under way goes on to its end, on the first drive.

That's the provider's job, and one of your own has to do it too. The demo's remembers the drive from when it's first asked about a path's size or mounts, and compares it before and after each read, and each time that it opens the drive. Once a path has led to another drive, it refuses that path to every later check, so make a new `LocalHardware` after you change drives. It can't notice these:

- **A swap before the check has found its drive.** The wipe list has paths, so the drive that's wiped is the one that the path leads to when the wipe starts.
- **A drive that gets the first one's device number, on Linux before 5.15.** Later kernels tell them apart, by `diskseq` in /sys.
- **A swap that Linux doesn't see as a new drive,** as behind a RAID controller, a device-mapper table or a hypervisor. A card or a cartridge that's changed during a round of writes is only noticed after that round.
- **On a made-up server, an image that's rewritten in place,** or replaced by one with the same name and inode number.
- **A link that moves away and back between two looks.** That does no harm, since all of the work is on the first drive.

## Running checks side by side

`run_at_once` is `run` with a number: how many checks may run at once. With 1, it's just `run`. This program wipes three drives together.

```stet
import sockets
import lab/acceptance { DevicePath, Hardware, Machine, Topology }
import lab/acceptance/destructive
import ./local

fn main() -> u8 {
  drives: List<DevicePath> =
    ["/dev/disk/by-id/ata-0", "/dev/disk/by-id/ata-1", "/dev/disk/by-id/ata-2"]
  machine = Machine { name: "r12-07", wipe_list: drives }
  checks = drives.map(drive => destructive.wipe(drive))
  with Hardware, Topology = local.LocalHardware.new("/", []) {
    // Signals are handled as in `run_and_print`, above.
    sockets.ignore_signals([:term, :hup], () => {
      (report, _) = sockets.until_signal([:int, :term, :hup], 2m, () => {
        acceptance.run_at_once(machine, checks, 3)
      })

      Console.print("{report}")
      _ = Stdout.flush()
      if report.all_passed() { 0 } else { 1 }
    })
  }
}
```

Two checks *clash* if they declare the same path or host, if they declare paths on the same drive, or if either must run alone. The memory and throughput checks must, and so must one of yours that's made with `runs_alone: true`. Whenever there's room, the earliest waiting check starts, of those that clash with no running check and no earlier waiting one. Its timing and time limit count from then. The report is still in the order that you gave.

Before the first check, the port `Topology` is asked which drive each declared path is on. The demo's provider knows links, partitions, and a second path with the same size and worldwide id. A provider of your own needs one more method, `drive_of` in [hardware.stet](hardware.stet). Several checks call it at once, so none of its methods may block the core, or they won't overlap. A path that's missing or is no drive clashes only by its spelling. If the provider can't tell, or hasn't answered in 10 seconds, each check that declares the path runs alone. Two names for one drive still differ for the wipe list, and for what a check may touch.

In a test, `FakeDevice { ..FakeDevice.drive(8), location: :drive("/dev/sda") }` is on the same drive as the fake at /dev/sda, though it has its own contents and mount. `location: :unknown` is one that the hardware can't place.

These are the limits:

- **Paths are matched to drives only once,** before the first check. A drive that's plugged in later, or a link that changes, doesn't change which checks clash, even when a check is tried again.
- **A RAID array or a volume isn't matched to the drives under it,** so their checks may overlap. Nor is a character device such as /dev/sg0 or /dev/nvme0 matched to its drive. To keep such checks apart, declare the drive as well, or mark them to run alone.
- **A step that computes for long slows every other check,** since all steps share one core, and another long step may have to wait until it's done. The others' timings and time limits go on counting meanwhile, so give such a check `runs_alone: true`.
- **All scans together read about 2 GB/s at most,** since that core handles every byte. That was measured with the demo's provider, on 6 and on 16 loop devices in a virtual machine with 4 cores, where one scan alone read about 1 GB/s. Divide the drives' total size by that rate, or by what you measure, and set `time_limit` well above the result. Sixteen 20 TB drives need about 45 hours. A wipe reads its drive twice and also compares each byte on that core, so it takes more than twice as long.
- **Each running check has its own buffers,** and a scan or a wipe fits in 64 MiB whatever its drive's size. The whole demo peaked at 14 MiB for a scan of 8 GiB or a wipe of 1 GiB, 43 MiB for 6 scans at once, and 81 MiB for 16. Running thousands at once can use up the process's memory, and lose the report.

## The demo

[demo/main.stet](demo/main.stet) checks the server that it runs on. `--help` lists its checks.

    stet build demo/main.stet -o tmp/demo
    tmp/demo --name r12-07 --root / --memory 256
    tmp/demo --name r12-07 --root / --at-once 2 --scan /dev/sda --scan /dev/sdb
    tmp/demo --name r12-07 --root / --tries 3 --link /sys/class/net/eth0/speed

## What's proved

These hold whenever `run` or `run_at_once` returns a report, for any checks, any number at once, any number of tries and any answers from the hardware. A check is *cut short* if its entry says that it was canceled, ran out of time or memory, or panicked. Whether that's the true reason isn't proved.

- A drive is written only if it's on the wipe list, a wipe of it was among the checks, and that same check has asked and been told that the drive isn't mounted. No check but `destructive.wipe` may write.
- A wipe is skipped, with the reason, if its drive isn't on the list, is mounted or can't be shown not to be, unless the wipe was cut short.
- A check reads, writes and dials only what it declared.
- The report has one entry for each check, in order. `all_passed` is true exactly when there's at least one entry and all of them passed.
- No check is tried more often than its number allows. Its entry's count is the number of tries that began, or 1 if none did.
- A check is tried again only after a device's or a host's error. Unless it was cut short, its entry has the outcome of its last try.
- If a read, a write or a request to a host fails, so does that try. The failure names the device or the host, unless the check was cut short.
- A check passes only if its own steps lead to a pass, on answers that its devices and hosts gave in a single try.
- A scan or a wipe never passes if one of its reads or writes failed, in any try.
- A scan passes only if the drive gave a size that isn't 0, and every byte up to that size was read.
- A wipe passes only if the drive gave a size that isn't 0, and every byte up to that size was written and read back, both as ones and as zeros.
- An entry lists every target that its check tried to read, write or dial, and none that it didn't declare. Unless it was cut short, it lists no other. This assumes that the list isn't changed between noting a target and making the entry, which is only tested.
- `run_at_once` asks `Topology` only about declared paths, and not at all if its number is 1.
- With a number above 1, a check runs only when the schedule gives it a turn, and keeps that turn until it has ended.

The rest are about single parts. How those are put together is only tested.

- The schedule never gives more checks a turn at once than the number allows, and never gives one a turn until each earlier one that it clashes with has ended. It leaves no check waiting while there's room and nothing is in its way.
- The schedule is told of each path and host that a check declared, and each drive that was found for those paths. It's told to run a check alone if the check is marked so, or if the provider couldn't tell which drive one of its paths is on.
- A printed report has just one line feed for each entry and each target listed, whatever text it holds.
- Given an upload's size, its time and the host's reply, the throughput check passes exactly when the host counted that size and the rate reaches the minimum.
- Given a version, the firmware check passes exactly when that's an accepted one.
- The memory check's comparison finds any word that differs from its pattern.
- `linux.Kernel` never answers "unmounted", or says which drive a path is on, once a file or a folder couldn't be read.
- The demo's provider answers "unmounted" only if `linux.Kernel` did, and drives.c found that nobody holds the drive.
- The demo's provider says that a write is done only after drives.c has said that it wrote every byte and then synced. It asks for no write past the size that it was given.
- The demo's provider never says that a read or a write succeeded if drives.c said that one of its reads, writes or syncs failed.

The proofs leave these out:

- **That there's a report at all,** after a signal, a hang or a crash, or that any check ever passes.
- **Which drive a path leads to.** To the proofs, a drive is just its path. They take the provider's word for its size, its bytes and whether it's mounted. Even for the demo's provider, it's only tested that the right drive is asked about, read and written.
- **That a check's requests are made just as its steps say.** Their order, what's sent to a host and the time measured for each are only tested. That includes a wipe's order: ones and then zeros, each read back after it's written.

## What's checked at run time

- That a `DevicePath` is absolute, has no detours and is under 4,096 bytes, and that a `ManagementHost` isn't empty.
- That the provider doesn't answer a read with more bytes than were asked for.

## What's only tested

- That sound hardware passes, that an allowed wipe does run, and that a check's own finding reaches its entry.
- Which errors do lead to another try, the 5 seconds between tries, and that the time limit or a cancel ends that wait. The tries of a generated check are compared with a plain model's.
- Each entry's timing, the order of its targets, and the report's wording and escapes, including that no other control character is printed.
- That `run_at_once` as a whole keeps clashing checks in order and keeps to its number, that the earliest check goes first, and that checks which don't clash overlap. Its starts are compared with a plain model's on generated checks. The 10 seconds are tested too.
- That a scan or a wipe keeps to its drive, with the demo's provider. A link is moved, a node is replaced and a drive is swapped at each of their calls on the drive, and between tries.
- Finding which drive a path is on, on made-up /dev and /sys trees, and as root on loop devices.
- That a scan or a wipe fits in 64 MiB, as root on loop devices of up to 8 GiB. Their speed was only measured by hand.
- That the demo's other checks go on while a drive is slow to open, read, write, sync or close.
- That a run still returns when a check panics, hangs, runs out of memory or is canceled, that it says which, and that nothing else cuts a check short.
- That the demo and the first example above print their report after Ctrl-C, the terminate signal or a hangup, and that the demo goes on under `nohup`. That includes a signal during a memory check, and during each kind of step that never stops computing.
- That the memory check fails on a stuck bit or a dead address line. The tests plant those, since to a proof memory always reads back right.
- Finding out whether a drive is mounted. `linux.Kernel` counts partitions, swap, RAID, volume groups, loop devices, other drives' journals and a second path to the same drive, and answers "unknown" while there's any ZFS pool. That's tested on made-up /sys and /proc trees. It misses some mounts, such as FAT in another container, so a provider mustn't rely on it alone. By itself it only knows a loop device's drive by the name of its file. The demo's also asks each loop device what it's on, which is tested as root, and opens the drive exclusively, which Linux refuses for any mount. Neither sees a program that merely has the raw drive open, or a second path to a drive that has no worldwide id. Through a second path, only the uses that `linux.Kernel` counts are seen. A loop device that can't be opened is judged by what's now at its file's path, which may be wrong if it was set up in another container.
- The rest of the demo's provider, including drives.c, which drive it opens, and that a cancel stops a write. It's tested on a fake disk, image files and loopback sockets, and as root on loop devices. [faults.c](test/faults.c) gives it a bad sector, and fails each open, read, write and sync of a scan and a wipe in turn. It hasn't read or written a physical drive.

No report is returned if the whole process dies, as it does by SIGKILL or a second Ctrl-C, or if the provider is stuck in a system call that never returns, or is still computing when a signal's grace runs out. So for a memory test near the machine's size, set STET_MEMORY, which fails the check before Linux kills the process.
