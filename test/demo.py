#!/usr/bin/env python3
"""Runs the built demo on a made-up server, whose drives are image files, and on real sockets."""

import re
import signal
import socket
import subprocess
import threading
import time

from builds import build_demo
from lab import OLD_DATA, ZEROS, Server, expect, scan_entry, untimed, wipe_entry, wipes


def listen():
    listener = socket.create_server(("127.0.0.1", 0))
    listener.settimeout(60)
    return listener, f"127.0.0.1:{listener.getsockname()[1]}"


def count_bytes(listener):
    with listener, listener.accept()[0] as connection:
        count = 0
        while piece := connection.recv(1 << 20):
            count += len(piece)
        # A reply may come in pieces.
        reply = f"{count}\n".encode()
        connection.sendall(reply[:1])
        time.sleep(0.1)
        connection.sendall(reply[1:])


def sound_server_passes():
    listener, host = listen()
    threading.Thread(target=count_bytes, args=[listener], daemon=True).start()
    expect(server.start(demo, f"--memory 64 --bios 2.4.1 --host {host} --scan /dev/sda"), 0, [
        "r12-07: 4 passed, 0 failed, 0 skipped",
        "memory: passed: 64 MiB read back right",
        "firmware /sys/class/dmi/id/bios_version: passed: version 2.4.1",
        "  read /sys/class/dmi/id/bios_version",
        f"throughput {host}: passed: N Mbit/s",
        f"  dialed {host}",
        *scan_entry("/dev/sda"),
    ])


def each_upload_goes_to_its_own_host():
    listener, up = listen()
    threading.Thread(target=count_bytes, args=[listener], daemon=True).start()
    with socket.socket() as refusing:  # It holds the port, but doesn't listen.
        refusing.bind(("127.0.0.1", 0))
        down = f"127.0.0.1:{refusing.getsockname()[1]}"
        expect(server.start(demo, f"--host {down} --host {up}"), 1, [
            "r12-07: 1 passed, 1 failed, 0 skipped",
            f"throughput {down}: failed: {down}: connection refused",
            f"  dialed {down}",
            f"throughput {up}: passed: N Mbit/s",
            f"  dialed {up}",
        ])


def interrupted_run_reports_every_check():
    listener, host = listen()
    process = server.start(demo, f"--host {host} {wipes('/dev/sdb')}")
    with listener, listener.accept()[0]:
        process.send_signal(signal.SIGTERM)
        expect(process, 1, [
            "r12-07: 0 passed, 1 failed, 1 skipped",
            f"throughput {host}: failed: the run was canceled before it finished",
            f"  dialed {host}",
            "wipe /dev/sdb: skipped: the run was canceled before it started",
        ])
    assert server.read("/dev/sdb") == OLD_DATA


def only_the_listed_idle_drive_is_wiped():
    sda, sdb = "/dev/disk/by-id/ata-0", "/dev/disk/by-id/ata-1"
    arguments = f"--link /sys/class/net/eth0/speed {wipes(sda, sdb)} --wipe /dev/sdc"
    expect(server.start(demo, arguments), 1, [
        "r12-07: 1 passed, 1 failed, 2 skipped",
        "link speed: failed: only 1000 Mbit/s",
        "  read /sys/class/net/eth0/speed",
        f"wipe {sda}: skipped: {sda} is in use: sda1 is mounted at /",
        *wipe_entry(sdb),
        "wipe /dev/sdc: skipped: /dev/sdc isn't on the wipe list",
    ])
    drives = [server.read(f"/dev/{name}") for name in ["sda", "sdb", "sdc"]]
    assert drives == [OLD_DATA, ZEROS, OLD_DATA]


def a_partition_is_scanned_but_not_wiped():
    sdb1, split = "/dev/sdb1", Server()
    split.add_partition("sdb", "sdb1", "8:17", OLD_DATA[:4096])
    expect(split.start(demo, f"--scan {sdb1} {wipes(sdb1)}"), 1, [
        "r12-07: 1 passed, 0 failed, 1 skipped",
        *scan_entry(sdb1, "passed: 4096 bytes read"),
        f"wipe {sdb1}: skipped: can't tell whether {sdb1} is mounted: sdb1 isn't a whole drive",
    ])
    assert split.read(sdb1) == OLD_DATA[:4096] and split.read("/dev/sdb") == OLD_DATA


def a_wipe_does_not_wait_for_a_missing_drive():
    process = Server().start(demo, f"--tries 3 {wipes('/dev/sdz', '/dev/sdc')}")
    report = process.communicate(timeout=120)[0]
    totals, skipped, *rest = untimed(report).splitlines()
    assert process.returncode == 1 and totals == "r12-07: 1 passed, 0 failed, 1 skipped", report
    assert skipped.startswith("wipe /dev/sdz: skipped: can't tell whether /dev/sdz is mounted: "), report
    assert rest == wipe_entry("/dev/sdc"), report

    # It took less than one wait between tries.
    assert re.search(r"wipe /dev/sdz \(([0-9.]+ms|[0-4](\.\d+)?s)\)", report), report


def a_link_is_judged_once_whatever_its_speed():
    file, linked = "/sys/class/net/eth0/speed", Server()
    for speed, failed, outcome in [
        ("10000", 0, "passed: 10000 Mbit/s"),
        ("9999", 1, "failed: only 9999 Mbit/s"),
        ("-1", 1, "failed: only -1 Mbit/s"),
        ("fast", 1, "failed: fast isn't a speed"),
    ]:
        linked.write(file, f"{speed}\n")
        expect(linked.start(demo, f"--tries 3 --link {file}"), failed, [
            f"r12-07: {1 - failed} passed, {failed} failed, 0 skipped",
            f"link speed: {outcome}",
            f"  read {file}",
        ])


def a_version_stays_on_its_own_line():
    file = "/sys/class/dmi/id/bios_version"
    scan = "scan /dev/sdz (1s): passed: 5 bytes read"
    for version, printed in [
        (f"bad\n{scan}", rf"bad\n{scan}"),
        ("2.3\r\x1b[2K\0\x85\u2028x", r"2.3\r\u{1b}[2K\u{0}\u{85}\u{2028}x"),
    ]:
        server.write(file, version)
        done = subprocess.run(server.command(demo, "--bios 2.4.1"), stdout=subprocess.PIPE, timeout=120)
        report = re.sub(r"\(.*?\)", "(TIME)", done.stdout.decode(), count=1)
        assert (done.returncode, report) == (1, (
            "r12-07: 0 passed, 1 failed, 0 skipped\n"
            f"firmware {file} (TIME): failed: version {printed} isn't one of: 2.4.1\n"
            f"  read {file}\n"
        )), done


def a_file_that_never_comes_is_tried_twice():
    file = "/sys/class/net/eth9/speed"
    began = time.monotonic()
    process = server.start(demo, f"--tries 2 --link {file}")
    report = process.communicate(timeout=120)[0]
    found = re.fullmatch(
        "r12-07: 0 passed, 1 failed, 0 skipped\n"
        rf"link speed \(([0-9.]+)s, 2 tries\): failed: {file}: can't read .*\n  read {file}\n", report)
    assert process.returncode == 1 and found, (process.returncode, report)
    assert 5 <= float(found[1]) < 10 and time.monotonic() - began >= 5, report


def drop_once(listener):
    """The check's first try has ended once this returns, or is just about to."""
    with listener.accept()[0] as connection:
        connection.recv(1)  # A close with bytes unread resets the connection.


def a_host_that_drops_one_connection_passes():
    listener, host = listen()
    process = server.start(demo, f"--tries 3 --host {host} --scan /dev/sda")
    drop_once(listener)
    count_bytes(listener)
    expect(process, 0, [
        "r12-07: 2 passed, 0 failed, 0 skipped",
        f"throughput {host} (2 tries): passed: N Mbit/s",
        f"  dialed {host}",
        *scan_entry("/dev/sda"),
    ])


def a_signal_ends_the_wait_between_tries():
    listener, host = listen()
    with listener:
        process = server.start(demo, f"--tries 3 --host {host} --scan /dev/sda")
        drop_once(listener)
        time.sleep(0.5)
        process.send_signal(signal.SIGTERM)
        expect(process, 1, [
            "r12-07: 0 passed, 1 failed, 1 skipped",
            f"throughput {host}: failed: the run was canceled before it finished",
            f"  dialed {host}",
            "scan /dev/sda: skipped: the run was canceled before it started",
        ])


def a_bad_number_of_tries_is_refused():
    for number in ["0", "-1", "1.5", "two", ""]:
        expect(server.start(demo, f"{wipes('/dev/sdc')} --tries {number}"), 2, [])
    assert server.read("/dev/sdc") == OLD_DATA


demo, server = build_demo(), Server()
sound_server_passes()
each_upload_goes_to_its_own_host()
interrupted_run_reports_every_check()
only_the_listed_idle_drive_is_wiped()
a_partition_is_scanned_but_not_wiped()
a_wipe_does_not_wait_for_a_missing_drive()
a_link_is_judged_once_whatever_its_speed()
a_version_stays_on_its_own_line()
a_file_that_never_comes_is_tried_twice()
a_host_that_drops_one_connection_passes()
a_signal_ends_the_wait_between_tries()
a_bad_number_of_tries_is_refused()
