#!/usr/bin/env python3
"""Runs the demo on a made-up server, and makes a path lead to another drive while it's in use."""

import os
import subprocess
import tempfile
import time
from pathlib import Path

from lab import (DRIVE_BYTES, OLD_DATA, build_faults, build_for_faults, expect, make_server, start,
                 start_paused, start_with_slow_file)

LINK = "/dev/disk/by-id/ata-1"
SCAN = f"--scan {LINK}"
WIPE = f"--wipe {LINK} --wipe-list {LINK}"
SWAPPED = "the path now leads to another drive"


def new_server():
    root = Path(tempfile.mkdtemp(dir=folder))
    make_server(root)
    return root


def move_link(root, drive="sdc"):
    (root / "dev/disk/by-id/new").symlink_to(f"../../{drive}")
    (root / "dev/disk/by-id/new").rename(root / LINK[1:])


def start_held_up(root, arguments, call, number):
    command = [demo, "--name", "r12-07", "--root", root, *arguments.split()]
    return start_paused(command, fault(drive=root / "dev/sdb", call=call, number=number))


def a_wipe_is_skipped_if_its_link_moves_during_the_question_about_mounts():
    for tries in [1, 3]:
        root = new_server()
        with start_with_slow_file(plain_demo, root, f"{WIPE} --tries {tries}",
                                  "/proc/self/mountinfo") as process:
            move_link(root)
        expect(process, 1, [
            "r12-07: 0 passed, 0 failed, 1 skipped",
            f"wipe {LINK}: skipped: can't tell whether {LINK} is mounted: {SWAPPED}",
        ])
        assert (root / "dev/sdb").read_bytes() == (root / "dev/sdc").read_bytes() == OLD_DATA


def a_bad_drive_fails_its_scan_if_its_link_moves_to_a_sound_one():
    root = new_server()
    os.truncate(root / "dev/sdb", DRIVE_BYTES - (4 << 20))
    process = start_held_up(root, SCAN, "close", 1)
    move_link(root)
    expect(process, 1, [
        "r12-07: 0 passed, 1 failed, 0 skipped",
        f"scan {LINK}: failed: {LINK}: can't read 4194304 bytes at 0: {SWAPPED}",
        f"  read {LINK}",
    ])


def a_path_that_comes_late_has_not_moved():
    root = new_server()
    (root / LINK[1:]).unlink()
    process = start(plain_demo, root, f"{SCAN} --tries 3")
    time.sleep(2)
    move_link(root, "sdb")
    expect(process, 0, [
        "r12-07: 1 passed, 0 failed, 0 skipped",
        f"scan {LINK} (2 tries): passed: {DRIVE_BYTES} bytes read",
        f"  read {LINK}",
    ])


with tempfile.TemporaryDirectory() as name:
    folder = Path(name)
    fault = build_faults(folder)
    demo = build_for_faults(folder / "demo", Path("demo/main.stet").read_text())
    plain_demo = folder / "plain"
    subprocess.run(["stet", "build", "demo/main.stet", "-o", plain_demo], check=True)
    a_wipe_is_skipped_if_its_link_moves_during_the_question_about_mounts()
    a_bad_drive_fails_its_scan_if_its_link_moves_to_a_sound_one()
    a_path_that_comes_late_has_not_moved()
