#!/usr/bin/env python3
"""Runs the demo on a made-up server, and makes a path lead to another drive while it's in use."""

import os
import shutil
import time

from builds import build_demo, build_for_faults
from lab import DRIVE_BYTES, OLD_DATA, ZEROS, Server, expect, scan_entry, wipe_entry, wipes

LINK = "/dev/disk/by-id/ata-1"
SCAN = f"--scan {LINK}"
WIPE = wipes(LINK)
SIZE_FILE = "/sys/block/sdb/size"
SWAPPED = "the path now leads to another drive"


def move_link(server, drive="sdc"):
    server.link(LINK, f"../../{drive}")


def replace_node(server):
    os.link(server.file("/dev/sdc"), server.file("/dev/new"))
    server.file("/dev/new").rename(server.file("/dev/sdb"))


def replace_drive(server):
    """Linux counts the drives that it has seen, even those that get another's name and number."""
    server.write("/sys/block/sdb/diskseq", "9\n")


def skipped_wipe(drive):
    return f"wipe {drive}: skipped: can't tell whether {drive} is mounted: {SWAPPED}"


def a_wipe_is_skipped_if_its_link_moves_during_the_question_about_mounts():
    for tries in [1, 3]:
        server = Server()
        with server.start_with_slow_file(plain_demo, f"{WIPE} --tries {tries}",
                                   "/proc/self/mountinfo") as process:
            move_link(server)
        expect(process, 1, ["r12-07: 0 passed, 0 failed, 1 skipped", skipped_wipe(LINK)])
        assert server.read("/dev/sdb") == server.read("/dev/sdc") == OLD_DATA


def a_bad_drive_fails_its_scan_if_its_link_moves_to_a_sound_one():
    server = Server()
    os.truncate(server.file("/dev/sdb"), DRIVE_BYTES - (4 << 20))
    process = server.start_held_up(demo, SCAN, ["/dev/sdb"], "close", 1)
    move_link(server)
    expect(process, 1, [
        "r12-07: 0 passed, 1 failed, 0 skipped",
        f"scan {LINK}: failed: {LINK}: can't read 4194304 bytes at 0: {SWAPPED}",
        f"  read {LINK}",
    ])


def a_drive_that_is_replaced_as_it_is_opened_is_not_written():
    """A wipe's first open is the exclusive one that asks about mounts, and its second is to write."""
    sdb = "/dev/sdb"
    for number, totals, entry in [
        (1, "0 failed, 1 skipped", [skipped_wipe(sdb)]),
        (2, "1 failed, 0 skipped", wipe_entry(sdb, f"failed: {sdb}: can't write: {SWAPPED}")),
    ]:
        server = Server()
        process = server.start_held_up(plain_demo, wipes(sdb), [sdb], "open", number)
        replace_drive(server)
        expect(process, 1, [f"r12-07: 0 passed, {totals}", *entry])
        assert server.read(sdb) == OLD_DATA


def a_wipe_is_skipped_if_its_link_has_moved_since_an_earlier_scan():
    server = Server()
    process = server.start_held_up(demo, f"{SCAN} --scan /dev/sdc {WIPE}", ["/dev/sdc"], "read")
    move_link(server)
    expect(process, 1, ["r12-07: 2 passed, 0 failed, 1 skipped", *scan_entry(LINK),
                        *scan_entry("/dev/sdc"), skipped_wipe(LINK)])
    assert server.read("/dev/sdb") == server.read("/dev/sdc") == OLD_DATA


def a_path_that_comes_late_has_not_moved():
    server = Server()
    server.file(LINK).unlink()
    process = server.start(plain_demo, f"{SCAN} --tries 3")
    time.sleep(2)
    move_link(server, "sdb")
    expect(process, 0, [
        "r12-07: 1 passed, 0 failed, 0 skipped",
        f"scan {LINK} (2 tries): passed: {DRIVE_BYTES} bytes read",
        f"  read {LINK}",
    ])


def expect_swap_noticed(process, server, case):
    report = process.communicate(timeout=120)[0]
    assert server.read("/dev/sdc") == OLD_DATA, (case, report)
    assert process.returncode == 1 and report.splitlines()[1].endswith(SWAPPED), (case, report)


# How many times each check makes each call on its drive.
CALLS = {
    SCAN: {"open": 3, "read": 3, "close": 3},
    WIPE: {"open": 9, "read": 6, "write": 6, "sync": 2, "close": 9},
}


def no_swap_at_any_call_gets_a_pass_or_reaches_the_other_drive():
    for check, counts in CALLS.items():
        for call, count in counts.items():
            for number in range(1, count + 1):
                for swap in [move_link, replace_node, replace_drive]:
                    server = Server()
                    process = server.start_held_up(demo, f"{check} --tries 3", ["/dev/sdb"], call, number)
                    swap(server)
                    expect_swap_noticed(process, server, (check, call, number, swap.__name__))
                    shutil.rmtree(server.root)


def a_swap_that_lasts_for_just_one_open_is_noticed():
    for check, counts in CALLS.items():
        for number in range(1, counts["open"] + 1):
            server = Server()
            settings = server.fault("/dev/sdb", call="open", number=number, other=server.file("/dev/sdc"))
            expect_swap_noticed(server.start(demo, check, settings), server, (check, number))


def a_later_try_keeps_to_the_drive_that_the_first_found():
    """The first try finds sdb, but can't make out its size."""
    runs = []
    for check in CALLS:
        for swap in [move_link, replace_node, replace_drive]:
            server = Server()
            server.write(SIZE_FILE, "not ready\n")
            with server.start_with_slow_file(plain_demo, f"{check} --tries 2", SIZE_FILE) as process:
                runs.append((process, server, check, swap))
    time.sleep(1)
    for _, server, _, swap in runs:
        swap(server)
        server.write(SIZE_FILE, f"{DRIVE_BYTES // 512}\n")
    for process, server, check, swap in runs:
        expect_swap_noticed(process, server, (check, swap.__name__))


def a_link_that_is_made_again_for_the_same_drive_has_not_moved():
    server = Server()
    process = server.start_held_up(demo, WIPE, ["/dev/sdb"], "write", 1)
    move_link(server, "sdb")
    report = process.communicate(timeout=120)[0]
    assert process.returncode == 0 and server.read("/dev/sdb") == ZEROS, report


demo, plain_demo = build_for_faults(), build_demo()
a_wipe_is_skipped_if_its_link_moves_during_the_question_about_mounts()
a_bad_drive_fails_its_scan_if_its_link_moves_to_a_sound_one()
a_drive_that_is_replaced_as_it_is_opened_is_not_written()
a_wipe_is_skipped_if_its_link_has_moved_since_an_earlier_scan()
a_path_that_comes_late_has_not_moved()
no_swap_at_any_call_gets_a_pass_or_reaches_the_other_drive()
a_swap_that_lasts_for_just_one_open_is_noticed()
a_later_try_keeps_to_the_drive_that_the_first_found()
a_link_that_is_made_again_for_the_same_drive_has_not_moved()
