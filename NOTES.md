# Notes

## Open questions
None.

## Rules that must always hold
Each holds at any number of checks at once. README.md's limits have the known cases where the program falls short of one.

1. A drive is written only if the team has opted in to the wipe, and the drive is on the machine's wipe list.
2. A wipe writes only the drive that it found unmounted when it started. If that drive was mounted, or nobody could tell, the wipe is skipped and says why.
3. No check touches a path or a host that it didn't declare.
4. Every chosen check is in the report once, as passed, failed or skipped, even if it crashes, hangs or is canceled. That includes a hangup, the terminate signal or Ctrl-C during any ready-made check or a team's own step.
5. The report lists exactly the paths and hosts that each check used.
6. A printed report has one line of totals, one for each check and one for each target listed, whatever a device, a host or a check said.
7. A check passes only if a single try did all of its work. For a scan or a wipe, that's every byte of one and the same drive, read from the drive itself and not from a cache.
8. A scan or a wipe never passes if one of its reads, writes or syncs failed, in any try.
9. No more checks run at once than the number allows. Of two that clash, the later one in the list never starts until the earlier has ended.
10. No check is tried more often than its number of tries allows, and its entry's count is true.
11. Each running scan or wipe fits in 64 MiB, whatever the drive's size.

## Other rules
- A path or a host matches a declaration, or the wipe list, only if it's spelled the same. Declaring a folder doesn't declare what's in it.
- Asking whether a drive is mounted, or which drive a path is on, isn't listed among a check's targets.
- A check that fails, panics or runs out of time ends no other, and those that were waiting for it go ahead.
- Two checks may have the same name.
- With a number above 1, each declared path is asked about once, all at the same time. A provider that panics at that counts as one that can't tell.
- Every check waits its turn, even a wipe that will be skipped.
- A cancel while the run is asking about paths skips every check. A wipe that's still asking about mounts is skipped too.
- A provider's malformed answer counts as the device's or the host's error, so it can lead to another try.
- A provider's `:failed` answer that comes after a cancel or the time limit is reported as that, and isn't blamed on the device or the host. That doesn't hold for a malformed answer.
- Each try of a wipe asks about mounts afresh, and is skipped as the first would be.
- If the time limit or a cancel comes just as a wait between tries ends, no further try begins or is counted.
- A scan or a wipe stops at its first bad spot.
- On Linux, only a whole drive can be wiped. The wipe of a partition is skipped.
- On Linux, a check of a drive whose worldwide id is there but can't be read runs alone. That id stops a wipe only if another drive with an id has the same size.
- A drive under a loop device counts as mounted even if the loop device is idle. If the demo's provider can't open one, and its file has been deleted or can't be found, every wipe is skipped. For an image on a made-up server, only the file's name counts.
- With the demo's provider, a second path to a drive, such as its other port, counts as another drive if a link moves to it. A link or a node that's made again for the same device doesn't.
- With the demo's provider, a drive can't be mounted while it's being written. If it's mounted between a wipe's two rounds, the wipe fails and writes no more.
- A provider may use trusted C. The package itself has none.
- The demo's `--at-once` and `--tries` each take a whole number from 1 up. For anything else it exits with 2, and touches no drive.
- The demo exits with 1 after a signal has canceled a check. If the run hasn't ended 2 minutes after the signal, it dies of it. While its report waits for a slow reader, it ignores a hangup and the terminate signal, and Ctrl-C still ends it.
