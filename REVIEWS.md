# Reviews

## 2027-01-07, of a912c9f

Tried the built demo and a throwaway program, on made-up servers, loop devices and loopback hosts: odd device names and options, drives that are late, empty, cut short, stacked or swapped, hosts that reset or reply in part, long files in /proc, a byte changed under the memory check, 20,000 checks, and signals during waits and computing. On fakes, tried the edges of sizes, time limits and tries, and providers that answer oddly. No physical drive or real mount was used.

### Bugs, worst first

**1. One signal during a memory check loses the whole report.**

- Input: `tmp/demo --name x --root SERVER --memory 16384 --bios 2.4.1`, and a second later the terminate signal, a hangup or one Ctrl-C. SERVER is from `make_server` in test/lab.py. Any size will do that has over 5 seconds still to run.
- Right: a report, with the memory check failed as canceled and the firmware check skipped. SPEC.md says that no started check is missing. So do rule 5 in NOTES.md, and "Signals and long runs" in README.md.
- Seen: after 5 seconds it prints `stopped: the grace period after a signal ran out`, and dies of the signal with no report. `--at-once 2` is the same.
- Earlier results go too. A program that handles signals as README.md shows ran a wipe and then `standard.memory(16384)`. The drive was wiped, and nothing said so. A team's own step that never stops computing does the same.
- With under 5 seconds left, the report comes but is wrong. `--memory 2048`, with the signal at 0.2 s, passes and exits with 0. With `--scan /dev/sdc` too, the scan starts a second after the signal, and is listed as failed, with `read /dev/sdc`. It should be skipped.

**2. A provider's own timeout is reported as the check's time limit, and isn't tried again.**

- Input: a team's provider whose `exchange` gives up on a silent host after 3 s and answers `:timed_out`, which the port allows. The check is `standard.throughput("mgmt:7", 1, 1).with_tries(3)`, and nothing cancels it.
- Right: a failure that names the host, after 3 tries. The host gave an error, and the check had used 3 s of its 10 minutes. README.md says that nothing else cuts a check short.
- Seen: `throughput mgmt:7 (3s): failed: it ran past its time_limit of 600s`, with one try. A `read` that answers so gives `scan /dev/sda (3s): failed: it ran past its time_limit of 259200s`.

**3. A malformed answer after the time limit or a cancel is blamed on the host.** This one is minor.

- Input: a provider whose `exchange` sleeps until it's interrupted, and then answers `:malformed`. The check is `standard.throughput("mgmt:7", 1, 1, 12s)`.
- Right: it ran past its time limit. NOTES.md says that a malformed answer counts as the host's error, and that an error after a cancel or the time limit "is reported as that". With 2 tries, it is.
- Seen: `throughput mgmt:7 (12s): failed: mgmt:7: the hardware's provider gave a malformed answer`. Canceling the run at 2 s gives the same failure.

### For the owner to decide

Each of these was seen, and most are known limits. Those that can lose data or pass a bad drive come first.

- **A listed drive is wiped while a program has it open,** as a virtual machine or a database might.
- **A listed drive is wiped while it's mounted through a second path, if it has no worldwide id.** With an id, it's skipped. This was on a made-up server.
- **A scan follows a link that changes under it.** /dev/disk/by-id/ata-1 led to an image that was cut short, and its scan failed. When the link was moved to a sound image of the same size during the scan, it passed, with neither drive read in full.
- **A team's own check passes on a second try after an I/O error from a drive.** The report shows `2 tries`, and not the error.
- **Two checks of a drive that appears late can overlap.** With `--at-once 2`, wipes of /dev/sdb and of its by-id name ran together, when the drive appeared during an earlier memory check.
- **`--tries` doesn't wait for a link that has no speed yet,** which is the ticket's first example. Where Linux gives the speed as -1, `--tries 3 --link` fails at once with `only -1 Mbit/s`, since that's the check's own finding. README.md's `link_speed` judges it likewise, and a team's step has no way to ask for another try.
- **Other glitches are final too:** a drive whose size is still 0, a wipe's drive that's missing (skipped) or can't be opened to write, and a host that reads the upload and closes with no reply.
- **A step that computes for long can fail a sound drive.** Beside one that ran for 3 s, a 10 ms scan with a limit of 1 s ran out of time.
