# Reviews

## 2027-01-07, of a912c9f

Tried the built demo and a throwaway program, on made-up servers, loop devices and loopback hosts: odd device names and options, drives that are late, empty, cut short, stacked or swapped, hosts that reset or reply in part, long files in /proc, a byte changed under the memory check, 20,000 checks, and signals during waits and computing. On fakes, tried the edges of sizes, time limits and tries, and providers that answer oddly. No physical drive or real mount was used.

### Bugs, worst first

**1. One signal during a memory check loses the whole report.**

- Input: `tmp/demo --name x --root SERVER --memory 16384 --bios 2.4.1`, and a second later the terminate signal, a hangup or one Ctrl-C. SERVER is from `make_server` in test/lab.py. Any size will do that has over 5 seconds still to run.
- Right: a report, with the memory check failed as canceled and the firmware check skipped. SPEC.md says that no started check is missing. So do rule 5 in NOTES.md, and "Signals and long runs" in README.md.
- Seen: after 5 seconds it prints `stopped: the grace period after a signal ran out`, and dies of the signal with no report. `--at-once 2` is the same.
- Earlier results go too. A program that handles signals as README.md shows ran a wipe and then `standard.memory(16384)`. The drive was wiped, and nothing said so. A team's own step that never stops computing does the same.
- With under 5 seconds left, the report comes but is wrong. `--memory 2048`, with the signal at 0.2 s, passes and exits with 0. With `--scan /dev/sdc` too, the scan starts a second after the signal, and is listed as failed, with `read /dev/sdc`. It should be skipped.

**2. A provider's own timeout is reported as the check's time limit, and isn't tried again.**

- Input: a team's provider whose `exchange` gives up on a silent host after 3 s and answers `:timed_out`, which the port allows. The check is `standard.throughput("mgmt:7", 1, 1).with_tries(3)`, and nothing cancels it.
- Right: a failure that names the host, after 3 tries. The host gave an error, and the check had used 3 s of its 10 minutes. README.md says that nothing else cuts a check short.
- Seen: `throughput mgmt:7 (3s): failed: it ran past its time_limit of 600s`, with one try. A `read` that answers so gives `scan /dev/sda (3s): failed: it ran past its time_limit of 259200s`.

**3. A malformed answer after the time limit or a cancel is blamed on the host.** This one is minor.

- Input: a provider whose `exchange` sleeps until it's interrupted, and then answers `:malformed`. The check is `standard.throughput("mgmt:7", 1, 1, 12s)`.
- Right: it ran past its time limit. NOTES.md says that a malformed answer counts as the host's error, and that an error after a cancel or the time limit "is reported as that". With 2 tries, it is.
- Seen: `throughput mgmt:7 (12s): failed: mgmt:7: the hardware's provider gave a malformed answer`. Canceling the run at 2 s gives the same failure.

### For the owner to decide

Each of these was seen, and most are known limits. Those that can lose data or pass a bad drive come first.

- **A listed drive is wiped while a program has it open,** as a virtual machine or a database might.
- **A listed drive is wiped while it's mounted through a second path, if it has no worldwide id.** With an id, it's skipped. This was on a made-up server.
- **A scan follows a link that changes under it.** /dev/disk/by-id/ata-1 led to an image that was cut short, and its scan failed. When the link was moved to a sound image of the same size during the scan, it passed, with neither drive read in full.
- **A team's own check passes on a second try after an I/O error from a drive.** The report shows `2 tries`, and not the error.
- **Two checks of a drive that appears late can overlap.** With `--at-once 2`, wipes of /dev/sdb and of its by-id name ran together, when the drive appeared during an earlier memory check.
- **`--tries` doesn't wait for a link that has no speed yet,** which is the ticket's first example. Where Linux gives the speed as -1, `--tries 3 --link` fails at once with `only -1 Mbit/s`, since that's the check's own finding. README.md's `link_speed` judges it likewise, and a team's step has no way to ask for another try.
- **Other glitches are final too:** a drive whose size is still 0, a wipe's drive that's missing (skipped) or can't be opened to write, and a host that reads the upload and closes with no reply.
- **A step that computes for long can fail a sound drive.** Beside one that ran for 3 s, a 10 ms scan with a limit of 1 s ran out of time.

## 2027-01-07, second review, of db2aeba

The code is as it was for the review above, so its bugs still stand. This one tried the built demo, a release of it and a program set up as README.md says. It measured time and memory on loop devices of up to 64 GiB, and tried drives under other names, files and mounts that are named like a drive, calls that outlast a time limit, binary files in /sys and /proc, hosts that echo, linger or flood, deep recursion, long chains of steps, and the fakes' delays. No physical drive or real mount was used. An exclusive open stood in for a mount, as in test/real_devices.py.

### Bugs, worst first

**1. A drive under a loop device that's in use is wiped, if the loop was set up through a node with another name.**

- Input: DRIVE is a loop device full of data. Make a second node for it with `mknod data b MAJOR MINOR`, as a container or a /dev/mapper without udev would have. Run `losetup --find data`, and hold that new device exclusively. Then run `tmp/demo --name x --root / --wipe DRIVE --wipe-list DRIVE`.
- Right: skipped, with `is held by loop1`, as it is after `losetup --find DRIVE`. README.md says that loop devices count, and rule 2 in NOTES.md that such a drive isn't written.
- Seen: `passed: 9437184 bytes wiped and read back`, and the data is gone. The same happens if the node has the drive's own name, but has since been deleted.

**2. A scan takes hundreds of MiB, so a sound drive fails under a memory limit.**

- Input: `STET_MEMORY=256M tmp/demo --name x --root / --scan DRIVE`, on a sound loop device of 8 GiB. Or six of 2 GiB, with `--at-once 6` and `STET_MEMORY=1G`.
- Right: they pass. README.md says that a scan or a wipe has "several MiB" of buffers, that it takes tens of thousands at once to use up memory, and itself advises STET_MEMORY.
- Seen: `failed: it ran out of memory` within 2 s, for the one and for all six. A wipe of 1 GiB under 128M fails likewise, after it has written its ones.
- With no limit, one scan peaks at 93 MiB for a drive of 64 MiB, and at 577 MiB for 8 or 64 GiB. Six at once take over 2 GiB. A release is the same.

**3. Scans are held to about 0.6 GB/s by the processor, and `--at-once` adds little.**

- Input: `tmp/demo --name x --root / --scan DRIVE`, on a sparse loop device of 8 GiB that has been read once already.
- Right: near the drive's own speed, since a scan compares nothing. `dd bs=4M iflag=direct` reads it in 1.3 s. README.md names only a wipe's comparing as a limit on speed.
- Seen: 15 s, nearly all of it the program's own computing, in a release too. 64 GiB took 2 minutes. Six drives of 2 GiB took 13 to 24 s with `--at-once 6`, where six `dd`s took 0.5 s.
- The best total seen was under 1 GB/s. By arithmetic, and not tried, sixteen 20 TB drives at once would all run past their 72 hours.

**4. An idle drive is skipped as in use, because something else is named after it.**

- Input: on a server from `make_server`, add `30 25 0:50 / /mnt/backup rw - nfs4 nas:/backups/sdb rw` to the mount table, and run `--wipe /dev/sdb --wipe-list /dev/sdb`. Or attach a copy of the drive, such as /srv/images/sdb, to a loop device.
- Right: it's wiped, since it's listed and nothing uses it. At the least, the reason should be true.
- Seen: `skipped: /dev/sdb is in use: sdb is mounted at /mnt/backup`, or `sdb is held by loop0`. The second was also seen on real loop devices.

**5. A fake's delay isn't kept below a millisecond, or above a day.** This one is minor.

- Input: `FakeHost { delay: 839us }`, which is 10 Gbit/s for 1 MiB, with `sim.set_max_delay(0ms)` and `standard.throughput("mgmt:7", 1, 25000)`.
- Right: it fails, at about 10,000 Mbit/s. acceptance.fakes says that each exchange takes that long.
- Seen: `(0s): passed: 8388608 Mbit/s`. A delay of 1900us counts as 1 ms. A scan of a `FakeDevice` with a delay of 25h gives `(86400s): failed: it ran past its time_limit of 259200s`, where it should pass after 50 hours.

**6. A short file in /proc/sys can't be read by asking for 4 MiB or more.** This one is minor.

- Input: `Step.read("/proc/sys/kernel/osrelease", 0, 4194304, …)`, with the demo's provider on the real /proc.
- Right: its few bytes, as with a size of 4194303. A read gives "fewer if the device ends first".
- Seen: `can't read 4194304 bytes at 0: "//proc/sys/kernel/osrelease": the system reported an error`.

### For the owner to decide

Each of these was seen. Those that can lose data or pass a bad drive come first.

- **A wipe follows a link that changes under it, to a drive that isn't listed.** /dev/disk/by-id/ata-1 was moved from sdb to sdc just after the question about mounts. The wipe zeroed sdc and passed, and sdb kept its data. README.md names this gap. This was on a made-up server.
- **A listed loop device is wiped while the drive under it is in use.** That drive wasn't listed, and was held exclusively. It lost its data.
- **A plain file below /dev passes for the drive that it's named after,** even with `--root /`. A wipe of a 1-byte /dev/shm/loop0 grew that file to the size of loop0 and passed, and loop0 kept its data. A stray `dd of=/dev/sdb` while the drive is absent leaves such a file.
- **A write can land after its wipe has run out of time.** With one write held up, the wipe failed, a scan of the same drive ran and passed, and the report was printed. Then the write reached the drive. A second wipe in the scan's place is skipped, and blames "a mount in another container".
- **A panic in a provider that changes its own state loses the whole report.** hardware.stet tells a team to make that a shared type, and a panic in its `edit self` method ends the program, with 101. In a provider without state, it fails just that check. README.md doesn't warn of this.
- **A host's reply has no limit on its size.** One that answered the throughput check with 2 GiB had all of it kept in memory.
- **The throughput check also times the wait for the host to close.** A host that sent its count at once and closed 7 s later got 304 Mbit/s, on a link that otherwise gave 48,000.
