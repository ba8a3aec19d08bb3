#!/usr/bin/env python3
"""Runs the demo on a made-up server, and makes a path lead to another drive while it's in use."""

import os
import shutil
import time

from builds import build_demo, build_for_faults, new_folder
from lab import (DRIVE_BYTES, OLD_DATA, expect, fault, make_server, start, start_paused,
                 start_with_slow_file)

LINK = "/dev/disk/by-id/ata-1"
SCAN = f"--scan {LINK}"
WIPE = f"--wipe {LINK} --wipe-list {LINK}"
SIZE_FILE = "/sys/block/sdb/size"
SWAPPED = "the path now leads to another drive"


def new_server():
    root = new_folder()
    make_server(root)
    return root


def move_link(root, drive="sdc"):
    (root / "dev/disk/by-id/new").symlink_to(f"../../{drive}")
    (root / "dev/disk/by-id/new").rename(root / LINK[1:])


def replace_node(root):
    os.link(root / "dev/sdc", root / "dev/new")
    (root / "dev/new").rename(root / "dev/sdb")


def replace_drive(root):
    """Linux counts the drives that it has seen, even those that get another's name and number."""
    (root / "sys/block/sdb/diskseq").write_text("9\n")


def start_held_up(root, arguments, call, number):
    command = [demo, "--name", "r12-07", "--root", root, *arguments.split()]
    return start_paused(command, fault(drive=root / "dev/sdb", call=call, number=number))


def a_wipe_is_skipped_if_its_link_moves_during_the_question_about_mounts():
    for tries in [1, 3]:
        root = new_server()
        with start_with_slow_file(plain_demo, root, f"{WIPE} --tries {tries}",
                                  "/proc/self/mountinfo") as process:
            move_link(root)
        expect(process, 1, [
            "r12-07: 0 passed, 0 failed, 1 skipped",
            f"wipe {LINK}: skipped: can't tell whether {LINK} is mounted: {SWAPPED}",
        ])
        assert (root / "dev/sdb").read_bytes() == (root / "dev/sdc").read_bytes() == OLD_DATA


def a_bad_drive_fails_its_scan_if_its_link_moves_to_a_sound_one():
    root = new_server()
    os.truncate(root / "dev/sdb", DRIVE_BYTES - (4 << 20))
    process = start_held_up(root, SCAN, "close", 1)
    move_link(root)
    expect(process, 1, [
        "r12-07: 0 passed, 1 failed, 0 skipped",
        f"scan {LINK}: failed: {LINK}: can't read 4194304 bytes at 0: {SWAPPED}",
        f"  read {LINK}",
    ])


def a_path_that_comes_late_has_not_moved():
    root = new_server()
    (root / LINK[1:]).unlink()
    process = start(plain_demo, root, f"{SCAN} --tries 3")
    time.sleep(2)
    move_link(root, "sdb")
    expect(process, 0, [
        "r12-07: 1 passed, 0 failed, 0 skipped",
        f"scan {LINK} (2 tries): passed: {DRIVE_BYTES} bytes read",
        f"  read {LINK}",
    ])


def expect_swap_noticed(process, root, case):
    report = process.communicate(timeout=120)[0]
    assert (root / "dev/sdc").read_bytes() == OLD_DATA, (case, report)
    assert process.returncode == 1 and report.splitlines()[1].endswith(SWAPPED), (case, report)


# How many times each check makes each call on its drive.
CALLS = {
    SCAN: {"open": 3, "read": 3, "close": 3},
    WIPE: {"open": 9, "read": 6, "write": 6, "sync": 2, "close": 9},
}


def no_swap_at_any_call_gets_a_pass_or_reaches_the_other_drive():
    for check, counts in CALLS.items():
        for call, count in counts.items():
            for number in range(1, count + 1):
                for swap in [move_link, replace_node, replace_drive]:
                    root = new_server()
                    process = start_held_up(root, f"{check} --tries 3", call, number)
                    swap(root)
                    expect_swap_noticed(process, root, (check, call, number, swap.__name__))
                    shutil.rmtree(root)


def a_swap_that_lasts_for_just_one_open_is_noticed():
    for check, counts in CALLS.items():
        for number in range(1, counts["open"] + 1):
            root = new_server()
            settings = fault(drive=root / "dev/sdb", call="open", number=number, other=root / "dev/sdc")
            expect_swap_noticed(start(demo, root, check, settings), root, (check, number))


def a_later_try_keeps_to_the_drive_that_the_first_found():
    """The first try finds sdb, but can't make out its size."""
    runs = []
    for check in CALLS:
        for swap in [move_link, replace_node, replace_drive]:
            root = new_server()
            (root / SIZE_FILE[1:]).write_text("not ready\n")
            with start_with_slow_file(plain_demo, root, f"{check} --tries 2", SIZE_FILE) as process:
                runs.append((process, root, check, swap))
    time.sleep(1)
    for _, root, _, swap in runs:
        swap(root)
        (root / SIZE_FILE[1:]).write_text(f"{DRIVE_BYTES // 512}\n")
    for process, root, check, swap in runs:
        expect_swap_noticed(process, root, (check, swap.__name__))


def a_link_that_is_made_again_for_the_same_drive_has_not_moved():
    root = new_server()
    process = start_held_up(root, WIPE, "write", 1)
    move_link(root, "sdb")
    report = process.communicate(timeout=120)[0]
    assert process.returncode == 0 and (root / "dev/sdb").read_bytes() == bytes(DRIVE_BYTES), report


demo, plain_demo = build_for_faults(), build_demo()
a_wipe_is_skipped_if_its_link_moves_during_the_question_about_mounts()
a_bad_drive_fails_its_scan_if_its_link_moves_to_a_sound_one()
a_path_that_comes_late_has_not_moved()
no_swap_at_any_call_gets_a_pass_or_reaches_the_other_drive()
a_swap_that_lasts_for_just_one_open_is_noticed()
a_later_try_keeps_to_the_drive_that_the_first_found()
a_link_that_is_made_again_for_the_same_drive_has_not_moved()
