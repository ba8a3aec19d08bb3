#!/usr/bin/env python3
"""Runs the demo with --at-once, while some of its drives are held up."""

import signal
import time

from builds import build_demo, build_example_for_faults, build_for_faults, readme_block
from lab import (OLD_DATA, ZEROS, Server, expect, scan_entry, start_paused, wait_for_output,
                 wait_until, wipe_entry, wipes)

THREE = ["/dev/sda", "/dev/sdb", "/dev/sdc"]


def wait_until_blank(server, drive):
    wait_until(lambda: server.read(drive) == ZEROS)


def expect_wiped(process, drives):
    entries = [line for drive in drives for line in wipe_entry(drive)]
    expect(process, 0, [f"r12-07: {len(drives)} passed, 0 failed, 0 skipped", *entries])


def the_other_wipes_go_on_while_one_is_held_up():
    # A wipe opens its drive to ask about mounts, then to write, and then for each read.
    calls = [(call, number) for call in ["open", "close"] for number in [1, 2, 3]]
    for call, number in [("write", 1), ("sync", 1), ("read", 1), *calls]:
        server = Server(is_idle=True)
        process = server.start_held_up(demo, f"--at-once 2 {wipes(*THREE)}", ["/dev/sda"], call, number)
        wait_until_blank(server, "/dev/sdc")
        assert server.read("/dev/sdb") == ZEROS
        assert server.read("/dev/sda") != ZEROS
        expect_wiped(process, THREE)


def the_other_wipes_go_on_while_a_file_is_slow_to_open():
    server = Server(is_idle=True)
    with server.start_with_slow_file(plain_demo, f"--at-once 2 --scan /dev/sda {wipes(*THREE[1:])}",
                                     "/dev/sda") as process:
        wait_until_blank(server, "/dev/sdc")
    expect(process, 0, ["r12-07: 3 passed, 0 failed, 0 skipped", *scan_entry("/dev/sda"),
                        *wipe_entry("/dev/sdb"), *wipe_entry("/dev/sdc")])

    # A wipe reads these for its drive's size, and for its mounts.
    for path in ["/sys/block/sda/size", "/sys/block/sda/dev"]:
        server = Server(is_idle=True)
        with server.start_with_slow_file(plain_demo, f"--at-once 2 {wipes(*THREE)}", path) as process:
            wait_until_blank(server, "/dev/sdc")
        expect_wiped(process, THREE)


def a_whole_shelf_of_drives_is_written_at_once():
    server = Server(is_idle=True)
    names = [f"nvme{index}n1" for index in range(90)]
    for index, name in enumerate(names):
        server.add_device(name, f"259:{index}", OLD_DATA[:512])
    drives = [f"/dev/{name}" for name in names]
    process = server.start_held_up(demo, f"--at-once 90 {wipes(*drives)}", drives, "write")
    wiped = "passed: 512 bytes wiped and read back"
    entries = [line for drive in drives for line in wipe_entry(drive, wiped)]
    expect(process, 0, ["r12-07: 90 passed, 0 failed, 0 skipped", *entries])


def a_path_whose_drive_is_never_found_can_be_canceled_or_waited_out():
    server = Server(is_idle=True)
    server.write("/sys/block/sda/wwid", b"naa.1\n")
    scans = "--at-once 2 --scan /dev/sda --scan /dev/sdb"
    with server.start_with_slow_file(plain_demo, scans, "/sys/block/sda/wwid") as process:
        process.send_signal(signal.SIGTERM)
        expect(process, 1, [
            "r12-07: 0 passed, 0 failed, 2 skipped",
            "scan /dev/sda: skipped: the run was canceled before it started",
            "scan /dev/sdb: skipped: the run was canceled before it started",
        ])

    started = time.monotonic()
    with server.start_with_slow_file(plain_demo, scans, "/sys/block/sda/wwid") as process:
        expect(process, 0, ["r12-07: 2 passed, 0 failed, 0 skipped", *scan_entry("/dev/sda"),
                            *scan_entry("/dev/sdb")])
    assert 10 <= time.monotonic() - started < 40


def a_hangup_ends_both_running_wipes():
    server = Server(is_idle=True)
    process = server.start_held_up(demo, f"--at-once 2 {wipes(*THREE)}", THREE[:2], "write", 2)
    process.send_signal(signal.SIGHUP)
    wait_for_output(process.stdout)
    canceled = "failed: the run was canceled before it finished"
    expect(process, 1, [
        "r12-07: 0 passed, 2 failed, 1 skipped",
        *wipe_entry("/dev/sda", canceled),
        *wipe_entry("/dev/sdb", canceled),
        "wipe /dev/sdc: skipped: the run was canceled before it started",
    ])
    assert server.read("/dev/sdc") == OLD_DATA


def a_drive_and_a_link_to_it_are_wiped_in_turn():
    """If the link's wipe didn't wait, it would write the drive while the first is held up."""
    server = Server(is_idle=True)
    drives = ["/dev/sdb", "/dev/disk/by-id/ata-1", "/dev/sdc"]
    process = server.start_held_up(demo, f"--at-once 4 {wipes(*drives)}", ["/dev/sdb"], "write")
    wait_until_blank(server, "/dev/sdc")
    assert server.read("/dev/sdb") == OLD_DATA
    expect_wiped(process, drives)


def a_second_path_to_a_drive_waits_for_the_first():
    server = Server(is_idle=True)
    for name, worldwide_id in [("sda", b"naa.1\n"), ("sdb", b"naa.1\n"), ("sdc", b"naa.2\n")]:
        server.write(f"/sys/block/{name}/wwid", worldwide_id)
    process = server.start_held_up(demo, f"--at-once 4 {wipes(*THREE)}", ["/dev/sda"], "write")
    wait_until_blank(server, "/dev/sdc")
    assert server.read("/dev/sdb") == OLD_DATA
    expect_wiped(process, THREE)


def the_example_wipes_three_drives_at_once():
    server = Server(is_idle=True)
    example = build_example_for_faults(readme_block("Running checks side by side"), server.root)
    process = start_paused([example], server.fault(*THREE, call="write", number=1), pauses=3)
    expect_wiped(process, [f"/dev/disk/by-id/ata-{index}" for index in range(3)])


def a_bad_number_is_refused():
    server = Server(is_idle=True)
    for number in ["0", "-1", "1.5", "two", ""]:
        expect(server.start(demo, f"{wipes(*THREE)} --at-once {number}"), 2, [])
    assert all(server.read(drive) == OLD_DATA for drive in THREE)


demo, plain_demo = build_for_faults(), build_demo()
the_other_wipes_go_on_while_one_is_held_up()
the_other_wipes_go_on_while_a_file_is_slow_to_open()
a_whole_shelf_of_drives_is_written_at_once()
a_path_whose_drive_is_never_found_can_be_canceled_or_waited_out()
a_hangup_ends_both_running_wipes()
a_drive_and_a_link_to_it_are_wiped_in_turn()
a_second_path_to_a_drive_waits_for_the_first()
the_example_wipes_three_drives_at_once()
a_bad_number_is_refused()
