#!/usr/bin/env python3
"""Runs the demo on drives whose system calls fail, by faults.c, to test how drives.c takes that."""

import errno
import os

from builds import build_for_faults
from lab import DRIVE_BYTES, OLD_DATA, Server, expect, scan_entry, wipe_entry, wipes

SDB = "/dev/sdb"
SCAN = f"--scan {SDB}"
WIPE = wipes(SDB)
ONE_FAILED = "r12-07: 0 passed, 1 failed, 0 skipped"
CHUNK_BYTES = 4 << 20


def run(arguments, **settings):
    server.write(SDB, OLD_DATA)
    return server.start(demo, arguments, server.fault(SDB, **settings))


def cannot_read(at):
    return f"can't read {min(CHUNK_BYTES, DRIVE_BYTES - at)} bytes at {at}: Input/output error"


def expect_failed_scan(process, error):
    expect(process, 1, [ONE_FAILED, *scan_entry(SDB, f"failed: {SDB}: {error}")])


def a_bad_sector_fails_a_scan():
    for bad_at, read_at in [(0, 0), (5 << 20, 4194304), (DRIVE_BYTES - 512, 8388608)]:
        for manner in [{}, {"short": 1}]:
            expect_failed_scan(run(SCAN, bad_at=bad_at, **manner), cannot_read(read_at))


def expect_failed_wipe(process, error):
    expect(process, 1, [ONE_FAILED, *wipe_entry(SDB, f"failed: {SDB}: {error}")])


def a_write_that_stops_short_fails_a_wipe():
    process = run(WIPE, bad_at=5 << 20, short=1)
    expect_failed_wipe(process, "can't write: the drive stopped taking bytes at 5242880")


def a_failed_sync_ends_a_wipe():
    for number, last_written in [(1, b"\xff"), (2, b"\0")]:
        process = run(WIPE, call="sync", number=number, error=errno.EIO)
        expect_failed_wipe(process, "can't write: Input/output error")
        assert server.read(SDB) == last_written * DRIVE_BYTES


def any_one_failed_call_fails_its_check():
    """Each call fails just once, so a check that went on from it would pass."""
    reads = [cannot_read(at) for at in range(0, DRIVE_BYTES, CHUNK_BYTES)]
    write = "can't write: Input/output error"
    for call in ["open", "ioctl", "read"]:
        for number, error in enumerate(reads, 1):
            expect_failed_scan(run(SCAN, call=call, number=number, error=errno.EIO), error)

    # A wipe's first open asks about mounts. Then it has two rounds of these calls.
    for call, first, errors in [("open", 2, [write, *reads]), ("write", 1, [write] * len(reads)),
                                ("ioctl", 1, reads), ("read", 1, reads)]:
        for number, error in enumerate(2 * errors, first):
            expect_failed_wipe(run(WIPE, call=call, number=number, error=errno.EIO), error)


def a_failed_call_is_final_whatever_tries_are_left():
    """Again each call fails just once, so a second try would pass."""
    fails = {"number": 1, "error": errno.EIO}
    expect_failed_scan(run(f"{SCAN} --tries 3", call="read", **fails), cannot_read(0))
    write = "can't write: Input/output error"
    for call, error in [("read", cannot_read(0)), ("write", write), ("sync", write)]:
        expect_failed_wipe(run(f"{WIPE} --tries 3", call=call, **fails), error)


def a_wipe_is_skipped_if_linux_will_not_say_who_holds_the_drive():
    """Its first open is the exclusive one that asks. The later ones would succeed."""
    for error in [errno.EACCES, errno.EPERM, errno.EIO, errno.ENXIO, errno.EMFILE]:
        expect(run(WIPE, call="open", number=1, error=error), 1, [
            "r12-07: 0 passed, 0 failed, 1 skipped",
            f"wipe /dev/sdb: skipped: can't tell whether /dev/sdb is mounted: {os.strerror(error)}",
        ])
        assert server.read(SDB) == OLD_DATA


demo, server = build_for_faults(), Server()
a_bad_sector_fails_a_scan()
a_write_that_stops_short_fails_a_wipe()
a_failed_sync_ends_a_wipe()
any_one_failed_call_fails_its_check()
a_failed_call_is_final_whatever_tries_are_left()
a_wipe_is_skipped_if_linux_will_not_say_who_holds_the_drive()
