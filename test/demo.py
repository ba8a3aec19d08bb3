#!/usr/bin/env python3
"""Runs the built demo on a made-up server, whose drives are image files, and on real sockets."""

import re
import signal
import socket
import subprocess
import tempfile
import threading
import time
from pathlib import Path

DRIVE_BYTES = (9 << 20) + 512  # Not a whole number of chunks.
OLD_DATA = b"Z" * DRIVE_BYTES


def make_server(root):
    """sda1 is mounted, and sdb and sdc are idle. Each drive has a second name in by-id."""
    files = {
        "proc/self/mountinfo": "25 1 8:1 / / rw - ext4 /dev/root rw\n",
        "sys/class/dmi/id/bios_version": "2.4.1\n",
        "sys/class/net/eth0/speed": "1000\n",
        "sys/block/sda/sda1/dev": "8:1\n",
    }
    (root / "dev/disk/by-id").mkdir(parents=True)
    (root / "sys/block/sda/sda1/holders").mkdir(parents=True)
    for index, name in enumerate(["sda", "sdb", "sdc"]):
        (root / "dev" / name).write_bytes(OLD_DATA)
        (root / f"dev/disk/by-id/ata-{index}").symlink_to(f"../../{name}")
        (root / f"sys/block/{name}/holders").mkdir(parents=True)
        files[f"sys/block/{name}/dev"] = f"8:{16 * index}\n"
        files[f"sys/block/{name}/size"] = f"{DRIVE_BYTES // 512}\n"
    for name, text in files.items():
        (root / name).parent.mkdir(parents=True, exist_ok=True)
        (root / name).write_text(text)
    (root / "sys/class/block").symlink_to("../block")


def listen():
    listener = socket.create_server(("127.0.0.1", 0))
    listener.settimeout(60)
    return listener, f"127.0.0.1:{listener.getsockname()[1]}"


def count_bytes(listener):
    with listener, listener.accept()[0] as connection:
        count = 0
        while piece := connection.recv(1 << 20):
            count += len(piece)
        # A reply may come in pieces.
        reply = f"{count}\n".encode()
        connection.sendall(reply[:1])
        time.sleep(0.1)
        connection.sendall(reply[1:])


def start(demo, root, arguments):
    command = [demo, "--name", "r12-07", "--root", root, *arguments.split()]
    return subprocess.Popen(command, stdout=subprocess.PIPE, text=True)


def expect(process, code, lines):
    """Compares the report, apart from what was measured."""
    report = process.communicate(timeout=120)[0]
    report = re.sub(r" \([0-9.hms ]+\):", ":", report)
    report = re.sub(r"passed: \d+ Mbit/s", "passed: N Mbit/s", report)
    assert (process.returncode, report.splitlines()) == (code, lines), (process.returncode, report)


def sound_server_passes(demo, root):
    listener, host = listen()
    threading.Thread(target=count_bytes, args=[listener], daemon=True).start()
    expect(start(demo, root, f"--memory 64 --bios 2.4.1 --host {host} --scan /dev/sda"), 0, [
        "r12-07: 4 passed, 0 failed, 0 skipped",
        "memory: passed: 64 MiB read back right",
        "firmware /sys/class/dmi/id/bios_version: passed: version 2.4.1",
        "  read /sys/class/dmi/id/bios_version",
        f"throughput {host}: passed: N Mbit/s",
        f"  dialed {host}",
        f"scan /dev/sda: passed: {DRIVE_BYTES} bytes read",
        "  read /dev/sda",
    ])


def each_upload_goes_to_its_own_host(demo, root):
    listener, up = listen()
    threading.Thread(target=count_bytes, args=[listener], daemon=True).start()
    with socket.socket() as refusing:  # It holds the port, but doesn't listen.
        refusing.bind(("127.0.0.1", 0))
        down = f"127.0.0.1:{refusing.getsockname()[1]}"
        expect(start(demo, root, f"--host {down} --host {up}"), 1, [
            "r12-07: 1 passed, 1 failed, 0 skipped",
            f"throughput {down}: failed: {down}: connection refused",
            f"  dialed {down}",
            f"throughput {up}: passed: N Mbit/s",
            f"  dialed {up}",
        ])


def interrupted_run_reports_every_check(demo, root):
    listener, host = listen()
    process = start(demo, root, f"--host {host} --wipe /dev/sdb --wipe-list /dev/sdb")
    with listener, listener.accept()[0]:
        process.send_signal(signal.SIGTERM)
        expect(process, 1, [
            "r12-07: 0 passed, 1 failed, 1 skipped",
            f"throughput {host}: failed: the run was canceled before it finished",
            f"  dialed {host}",
            "wipe /dev/sdb: skipped: the run was canceled before it started",
        ])
    assert (root / "dev/sdb").read_bytes() == OLD_DATA


def only_the_listed_idle_drive_is_wiped(demo, root):
    sda, sdb = "/dev/disk/by-id/ata-0", "/dev/disk/by-id/ata-1"
    arguments = f"""--link /sys/class/net/eth0/speed --wipe {sda} --wipe {sdb} --wipe /dev/sdc
        --wipe-list {sda} --wipe-list {sdb}"""
    expect(start(demo, root, arguments), 1, [
        "r12-07: 1 passed, 1 failed, 2 skipped",
        "link speed: failed: only 1000 Mbit/s",
        "  read /sys/class/net/eth0/speed",
        f"wipe {sda}: skipped: {sda} is in use: sda1 is mounted at /",
        f"wipe {sdb}: passed: {DRIVE_BYTES} bytes wiped and read back",
        f"  read {sdb}",
        f"  wrote {sdb}",
        "wipe /dev/sdc: skipped: /dev/sdc isn't on the wipe list",
    ])
    drives = [(root / "dev" / name).read_bytes() for name in ["sda", "sdb", "sdc"]]
    assert drives == [OLD_DATA, bytes(DRIVE_BYTES), OLD_DATA]


with tempfile.TemporaryDirectory() as folder:
    demo, root = Path(folder, "demo"), Path(folder, "server")
    subprocess.run(["stet", "build", "demo/main.stet", "-o", demo], check=True)
    make_server(root)
    sound_server_passes(demo, root)
    each_upload_goes_to_its_own_host(demo, root)
    interrupted_run_reports_every_check(demo, root)
    only_the_listed_idle_drive_is_wiped(demo, root)
