#!/usr/bin/env python3
"""Sends signals to the built demo, while faults.c has it paused in the middle of a check."""

import select
import signal
import subprocess
import tempfile
import time
from pathlib import Path
from signal import SIGHUP

from lab import DRIVE_BYTES, OLD_DATA, build_faults, expect, make_server

CHECKS = "--scan /dev/sda --wipe /dev/sdb --wipe /dev/sdc --wipe-list /dev/sdb --wipe-list /dev/sdc"
SCANNED = [f"scan /dev/sda: passed: {DRIVE_BYTES} bytes read", "  read /dev/sda"]


def stop_ignoring_signals():
    """This script may itself be under nohup."""
    signal.signal(SIGHUP, signal.SIG_DFL)


def start_paused(command, environment):
    process = subprocess.Popen(command, env=environment, preexec_fn=stop_ignoring_signals, text=True,
                               stdin=subprocess.PIPE, stdout=subprocess.PIPE, stderr=subprocess.PIPE)
    said = process.stderr.readline()
    assert said == "paused\n", said
    return process


def wait_for_output(pipe):
    assert select.select([pipe], [], [], 60)[0]


def a_hangup_during_a_wipe_is_reported(demo, root, fault):
    process = start_paused(demo, fault(drive=root / "dev/sdb", call="write", number=2))
    process.send_signal(SIGHUP)
    wait_for_output(process.stdout)
    expect(process, 1, [
        "r12-07: 1 passed, 1 failed, 1 skipped",
        *SCANNED,
        "wipe /dev/sdb: failed: the run was canceled before it finished",
        "  read /dev/sdb",
        "  wrote /dev/sdb",
        "wipe /dev/sdc: skipped: the run was canceled before it started",
    ])
    assert (root / "dev/sdc").read_bytes() == OLD_DATA


def a_run_under_nohup_goes_on(demo, root, fault):
    process = start_paused(["nohup", *demo], fault(drive=root / "dev/sdb", call="write", number=2))
    process.send_signal(SIGHUP)
    time.sleep(0.2)  # Time for a cancel, if there were one.
    expect(process, 0, [
        "r12-07: 3 passed, 0 failed, 0 skipped",
        *SCANNED,
        f"wipe /dev/sdb: passed: {DRIVE_BYTES} bytes wiped and read back",
        "  read /dev/sdb",
        "  wrote /dev/sdb",
        f"wipe /dev/sdc: passed: {DRIVE_BYTES} bytes wiped and read back",
        "  read /dev/sdc",
        "  wrote /dev/sdc",
    ])


with tempfile.TemporaryDirectory() as name:
    folder = Path(name)
    root = folder / "server"
    make_server(root)
    fault = build_faults(folder)
    subprocess.run(["stet", "build", "demo/main.stet", "-o", folder / "demo"], check=True)
    demo = [folder / "demo", "--name", "r12-07", "--root", root, *CHECKS.split()]
    a_hangup_during_a_wipe_is_reported(demo, root, fault)
    a_run_under_nohup_goes_on(demo, root, fault)
